# Used battery module grading

A library, with a small command, that grades salvaged electric car battery modules from their bench
results. It corrects cold readings, finds weak cells, and grades each module `vehicle`, `stationary`,
`recycle` or `retest`. For a customer's pack, it lists the compatible replacements, and the module
that would limit the pack's capacity with each. If the pack has several bad modules, it plans the
repair with the fewest swaps.

## Running it
Build it with `stet release -o out/battery`, and try it on the files in demo/. Their numbers are made
up, so use the manufacturer's for real modules.

    $ out/battery grade demo/stock.json --limits demo/limits.json
    Module  Type     Grade           Ah  Highest mΩ  Weak cells
    S1      leaf-24  vehicle     50.350      1.4000  -
    S2      leaf-24  vehicle     47.515      1.5000  -
    S3      leaf-24  vehicle     58.000      1.2500  -
    S4      leaf-24  stationary  50.880      1.8900  2
    S5      leaf-24  recycle     58.300      1.3300  2
    S6      leaf-24  retest           -           -  -

    S4: stationary
      it has 1 weak cell, and vehicle use allows 0

    S5: recycle
      UNSAFE: cell 2 rests at 2.1 V, under 3 V

    S6: retest
      -4 °C is outside the correction table

    $ out/battery replace demo/pack.json --stock demo/stock.json --limits demo/limits.json
    Replacing P3 (leaf-24, 2 cells, stationary)

    Replacement  Limited by  Pack Ah  Spread Ah  Spread mΩ  Spread V
    S1           P2           48.760      1.590     0.2100   0.02000
    S2           S2           47.515      2.305     0.1400   0.02000

    Not offered:
      S3: the pack would spread by 9.24 Ah (4 allowed)
      S4: it's graded stationary
      S5: it's graded recycle
      S6: it's graded retest

`replace` takes out the pack's worst module, unless you name one with `--module ID`. That's an unsafe
one if the pack's file or the stock shows any. The offers that leave the most capacity come first,
and among those the closest in capacity.

A module that's safe but graded `recycle` may stay in the pack. The report warns of each one, below
its heading, and the offers and the exit code are the same as without it:

    Warning: P1 would stay in the pack, and it's graded recycle.

`repair` plans for several modules at once. It takes out every module that either file shows to be
unsafe, every one that you name with `--module`, and as few others as it takes to bring the whole
pack within its spread. `--max-swaps N` is the most swaps allowed, and is 6 if it isn't given.
NOTES.md says which of several such plans is chosen.

    $ out/battery repair demo/pack.json --stock demo/stock.json --limits demo/limits.json --module P1
    Swaps: 2

    Take out  State       Put in
    P1        vehicle     S1
    P3        stationary  S2

    Limited by  Pack Ah  Spread Ah  Spread mΩ  Spread V
    S2           47.515      2.835     0.2100   0.02000

It gives the same warnings as `replace`. If a module that's neither unsafe nor named needs a retest,
it says that and plans nothing. If there's no plan, it lists what to take out, and the readings that
the modules you buy or charge have to suit:

    $ out/battery repair demo/pack.json --stock demo/stock.json --limits demo/limits.json --max-swaps 0
    No repair is possible from this stock (swaps allowed: 0).

    Take out  State
    P3        stationary

    The rest has 48.76 to 49.82 Ah, 1.4 to 1.54 mΩ and 3.84 to 3.86 V.

It lists the unsafe and the named modules, those that are too worn for a vehicle-grade module of any
type in the pack to match, and as few others as leave the rest within the spread. In a pack of one
type, vehicle-grade modules with suitable readings can always complete that rest, though it may take
a higher `--max-swaps`. **In a mixed pack, the advice may still be impossible to follow,** since the
rest may only suit another type than the one that has to go in.

With a stock of 3,000, a pack of 96 that needs a few swaps takes well under a second. If most of the
pack has to come out, or the readings were made up to be slow, it can take a few seconds.

If you've charged or warmed some of the stock and measured it again, give `replace` or `repair` the
bench's file with `--remeasured FILE`. It's a list of modules, like the stock. Each record is used
whole in the place of the stock's, whether it's better or worse, and no file is changed. An id that
the stock doesn't list is refused.

**New readings don't clear a safety failure.** If the stock's record is unsafe and the new one isn't,
the stock's is kept, and the module is still graded `recycle`. If a new record is unsafe, copy it into
the stock file, since a later run without that file won't know of it.

Every report of `replace` and `repair` begins with a warning for each module whose records disagree,
whether or not it's used. They're in the stock's order, and change nothing else:

    Warning: P1 is graded vehicle in the pack, but recycle in the stock.
    Warning: S1 is unsafe by its new readings. Copy them into the stock file.
    Warning: S5 is unsafe in the stock file, so its new readings are ignored.

The first is for a module that the pack and the stock both list, if neither record is unsafe. It goes
by the stock's record after any new readings, while offers and plans go by the pack's.

The command exits with 1 if there's no replacement to offer or no plan, with 2 if an argument or a
file is wrong, and with 3 if the report couldn't be written.

## The files
A stock or a pack is a JSON list of modules, as in demo/stock.json. Each has its measured capacity,
its temperature on the bench, and a resistance and a resting voltage for each cell. A reading is
taken as typed, however good it looks. So 475 Ah, typed for 47.5, is graded `vehicle`.

Ids that differ only in upper and lower case, such as `Å1` and `å1`, are one module: in a file,
between the pack and the stock, and for `--module`. So are those that differ only in the ways that
NOTES.md lists, such as a space at the end. No other typo is caught. `Å1` and `A1` are two modules, so
a failed record of one doesn't stop the other from being offered. An id that's given to `--module` has
to be UTF-8, like the files, or it's refused.

The limits, as in demo/limits.json, have an entry for each type of module. A reading that's right on
a limit passes.

| Field | What it says |
|-|-|
| `correction` | What to multiply capacity and resistance by at each temperature, from cold to warm. Factors between two rows are interpolated. |
| `safety` | The voltage and resistance that every cell must be within, for any reuse. |
| `weak_cell` | How far a cell may be behind the best in its module before it's weak. |
| `vehicle`, `stationary` | The capacity, cell resistance and number of weak cells that each use accepts. |
| `pack_spread` | How far the highest reading in a repaired pack may be above the lowest. A pack of mixed types gets the lowest of each of the three limits that its types have. |

NOTES.md has the finer rules.

## The library
battery.stet is the library. It works on plain values, and doesn't read files or print. Another Stet
project adds it with `stet add FOLDER shop/battery`, and then writes:

```stet
import shop/battery { Module, ModuleType, Offer }

pub fn best_offer(pack: [Module], stock: [Module], types: [ModuleType]) -> Offer? {
  graded_pack = battery.grade_all(pack, types)
  graded_stock = battery.grade_all(stock, types)
  slot = try battery.find_worst(graded_pack, graded_stock)
  battery.find_replacements(graded_pack, slot, graded_stock).offers.first()
}
```

`battery.plan_repair(graded_pack, graded_stock, named, max_swaps)` returns the `Plan` that `repair`
prints, or fails with a `NoPlan` that says why there's none. The last two arguments are optional.

`battery.apply_remeasured(graded_stock, graded_new)` returns the stock that `--remeasured` would use,
or fails with a `NotInStock` that has the first id that the stock doesn't list.

`battery.find_conflicts(graded_pack, graded_stock, graded_new)` returns a `Conflict` for each warning
that a report would begin with. Give it the stock as it was before `apply_remeasured`. The last
argument is optional.

## What's proved
These hold for all readings and limits. A record is *unsafe* if a cell's voltage or corrected
resistance is outside the safety limits. Outside the correction table, only voltage is judged.

In grading:
- A module is only graded for reuse if all of its cells were measured, and are within the safety
  limits. An unsafe one is recycled, whatever its capacity.
- A module that was measured outside the table gets a retest, unless its voltage is unsafe.
- A reading is corrected by the factor on the straight line between the table's rows on either side
  of its temperature. Capacity is rounded down and resistance up, by less than the last decimal place.
- The weak cells that are found are exactly those too far behind another cell of their module.
- A safe, fully measured module gets the best grade whose limits it meets, by its own type's limits.
  One that's vehicle grade meets the stationary limits too.
- A grade's reasons are all of its safety failures if it has any, or else all that calls for a retest,
  or else all that keeps it from the next grade up. Each names the right cell.
- A list of modules is graded if and only if no id or type is repeated, and each module's type has
  limits. Matching only takes a list that was graded whole, so a record that passes can't hide one
  that fails under the same id.

In applying new readings:
- No module is added to the stock, dropped or moved, and one that wasn't measured again keeps its
  record.
- One that was measured again gets the whole new record, unless only the old one is unsafe. Then it
  keeps the old one. So if either record of a module is unsafe, the stock that results shows it.
- Once they're graded, new readings are refused if and only if the stock doesn't list one of their
  ids. The first such id is given.

In finding conflicts:
- A module's old and new records are found to disagree on safety if and only if just one of them is
  unsafe. The conflict says which, and spells the id as that record does.
- A module is found to have two grades if and only if the pack's record and the stock's, after any new
  readings, get those grades and neither is unsafe. Its id is spelled as in the stock's.

In matching, as for `replace`:
- A module in stock is offered if and only if it's vehicle grade, matches in type and cell count, isn't
  in the pack already, and leaves a pack whose modules are all known to be safe, and within the spread
  that every type in the pack allows. A module that stays in the pack doesn't count as safe if the
  stock has an unsafe record of it.
- No module is offered if the pack or the stock has an unsafe record of it.
- An offer gives the repaired pack's exact spread and lowest capacity, and names the first module in
  the pack that has that capacity.
- The offers that leave the most capacity come first, and among those the least spread in capacity.
- Unless the rest of the pack rules out any repair, each module in stock is either offered or given a
  reason, just once.
- The modules that are found for a warning are exactly those graded `recycle` that would stay.
- A reason for not offering a module, or for offering nothing, is true, and so is the spread that
  it measured.
- The worst module is one that's unsafe by the pack's readings, if there is one. If not, it's the
  first that has an unsafe record in stock. Otherwise it's the first with the least corrected capacity
  in the lowest grade. One that needs a retest is only chosen if they all do.

In planning a repair:
- No plan leaves in or puts in a module that needs a retest, or that has an unsafe record in the pack
  or the stock. Nor does it leave in one that was named.
- Each replacement is from the stock, is vehicle grade, has the type and cell count of the module that
  it replaces, isn't listed in the pack, and is used once.
- The repaired pack is within the spread that every type in it allows.
- A plan has no more swaps than are allowed, and no repair has fewer. There's a plan whenever such a
  repair exists, unless a retest is called for or a named module isn't in the pack. An empty pack is
  refused. Which of several repairs with the fewest swaps is chosen is only tested.
- A plan lists exactly the places that change, in pack order. It gives the repaired pack's exact
  spread and lowest capacity, and names the first module that has that capacity.
- The retests that are called for are exactly those of the modules that need one and are neither
  unsafe nor named.
- If there's no repair, the modules that are said to come out include the unsafe and the named ones.
  The readings that are given are the lowest and highest of the rest. Which others come out is only
  tested.
- If the pack is of one type, there are corrected readings within its safety and vehicle limits that
  keep that rest within the allowed spread. That modules bought with such readings get a plan is only
  tested.

In the command:
- Every module that's read from a file is graded. The whole pack is matched with the whole stock, and
  a report of grades or offers is given all of them.
- With `--remeasured`, `replace` and `repair` use every new record, except one that would clear a
  safety failure in the stock.
- Every outcome of `replace` and `repair`, other than a refusal, comes with all of the conflicts
  between the whole files. Printing them is only tested.
- If you name no module, and the pack or the stock shows one in the pack to be unsafe, `replace` looks
  for replacements for an unsafe one.
- A repair is planned from the whole pack, the whole stock, and the names and number of swaps that
  were given, and a report of a plan is given that plan.
- If writing the report fails, the exit code is 3. A closed pipe isn't covered by this.

Correcting, grading, applying new readings, matching and planning don't crash, given a position that's
in the pack and a number of swaps that isn't negative. Nor can the report fail to find a module, a
cell or a reading that it names.

## Where the proofs stop
They're about the values that were read and the values that are handed to the report, and not about
the text of either. Matching and planning trust the limits that each batch was graded by, so a caller
of the library has to grade the pack, the stock and any new readings by the same ones, as above.

A module that's in the pack is judged by the pack's readings. Another record of it, in the stock or
the new readings, only counts if it's unsafe. So the module can stay in the pack, with just a
warning, when its other record is badly worn or needs a retest.

These are checked at run time, as a file is read or a value is built: the ranges of numbers, that a
table is in rising order, and that no vehicle limit is looser than the stationary one. So is that the
position to replace is in the pack, that the number of swaps isn't negative, and that
`grading.grade` is given the module's own type.

## What's only tested
- Reading the files, and refusing a missing or unknown field or a number with too many places.
- Which spellings of an id count as the same one. The proofs take that from `spelling.key`.
- That an id that isn't UTF-8 is refused.
- The text of the reports and the errors, and that a name can't put control characters in them.
- That a report has the warnings that were found, in pack order, and the right "allowed" figures.
- That a report begins with the conflicts that were found, once each and in the stock's order.
- That the report gives the reason that was found for offering nothing, or for having no plan.
- That a plan's report warns of the `recycle` modules that stay, and that retests are in pack order.
- That a module that's taken out is called unsafe if either file shows that it is.
- That the command uses the limits that it read, takes out the module that was named or else the
  worst, makes a report and prints it, and exits with 0, 1 or 2 when it should. A closed pipe ends it
  with 141.
- That battery.stet passes its calls on to the proved code.
- A stock of 20,000 modules for `grade` and `replace`, and a pack of 96 with a stock of 500 for
  `repair`, through the built program, also with the whole stock measured again.
- That `repair` takes 10 s at most with a stock of 3,000, for several kinds of stock and pack. It's
  only proved that the search for a repair ends.

Grades and offers are also compared with a separate, plain model, both in the library and as the
command prints them for packs and stocks of mixed types, and for modules that are listed in both.
Plans, and what's said when there's none, are compared with a model that tries every repair, for
packs of up to five modules. The warnings that a report begins with are compared with a model's, for
each kind of outcome. Below those, reports with `--remeasured` are compared with those for a stock
file that has the new records pasted in.
