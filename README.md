# Used battery module grading

This program helps a repair shop to reuse salvaged electric car battery modules. It grades each
module from its bench results, and works out how to repair a customer's pack from the shop's stock.
It's a library, with a small command that drives it.

## Grading a stock and repairing a pack
Build the command with `stet release -o out/battery`. The examples use the files in demo/, whose
numbers are made up, so use the manufacturer's limits for real modules.

First, grade the stock. Readings are corrected for temperature, and each module is graded for
`vehicle` use, for `stationary` use, to `recycle`, or for a `retest`.

    $ out/battery grade demo/stock.json --limits demo/limits.json
    Module  Type     Grade           Ah  Highest mΩ  Weak cells
    S1      leaf-24  vehicle     50.350      1.4000  -
    S2      leaf-24  vehicle     47.515      1.5000  -
    S3      leaf-24  vehicle     58.000      1.2500  -
    S4      leaf-24  stationary  50.880      1.8900  2
    S5      leaf-24  recycle     58.300      1.3300  2
    S6      leaf-24  retest           -           -  -

    S4: stationary
      it has 1 weak cell, and vehicle use allows 0

    S5: recycle
      UNSAFE: cell 2 rests at 2.1 V, under 3 V

    S6: retest
      -4 °C is outside the correction table

A module is *unsafe* if a cell's voltage or corrected resistance is outside the safety limits. A grade
says nothing about insulation or swelling.

Then plan the repair of the customer's pack.

    $ out/battery repair demo/pack.json --stock demo/stock.json --limits demo/limits.json
    Swaps: 1

    Take out  State       Put in
    P3        stationary  S1

    Limited by  Pack Ah  Spread Ah  Spread mΩ  Spread V
    P2           48.760      1.590     0.2100   0.02000

This says to put S1 in the place of P3. The pack then holds 48.76 Ah, since P2 has the least capacity.
The *spread* is how far the highest reading in the pack is above the lowest.

A plan takes out every module that either file shows to be unsafe, every one that you name with
`--module ID`, and as few others as it takes to bring the pack within its allowed spread. It has six
swaps at most, unless you give another number with `--max-swaps N`. If any other module of the pack
needs a retest, the command says so and plans nothing.

### When there's no plan
The report then says what to take out, and the readings that the modules you buy or charge have to
suit.

    $ out/battery repair demo/pack.json --stock demo/stock.json --limits demo/limits.json --max-swaps 0
    No repair is possible from this stock (swaps allowed: 0).

    Take out  State
    P3        stationary

    The rest has 48.76 to 49.82 Ah, 1.4 to 1.54 mΩ and 3.84 to 3.86 V.

In a pack of one type, vehicle-grade modules with suitable readings can always complete that rest,
though it may take a higher `--max-swaps`. **In a mixed pack, the advice may be impossible to
follow,** since the rest may only suit another type than the one that has to go in.

### Choosing one replacement yourself
`replace` lists every module that could replace the pack's worst one, or the one that you name with
`--module ID`. The offers that leave the most capacity come first, and among those the closest in
capacity.

    $ out/battery replace demo/pack.json --stock demo/stock.json --limits demo/limits.json
    Replacing P3 (leaf-24, 2 cells, stationary)

    Replacement  Limited by  Pack Ah  Spread Ah  Spread mΩ  Spread V
    S1           P2           48.760      1.590     0.2100   0.02000
    S2           S2           47.515      2.305     0.1400   0.02000

    Not offered:
      S3: the pack would spread by 9.24 Ah (4 allowed)
      S4: it's graded stationary
      S5: it's graded recycle
      S6: it's graded retest

### Using new readings
If you've charged or warmed some of the stock and measured it again, give `repair` or `replace` the
bench's file with `--remeasured FILE`. Each new record is used in the place of the stock's, whether
it's better or worse, and no file is changed. An id that the stock doesn't list is refused.

**New readings don't clear a safety failure.** If only the stock's record is unsafe, that one is kept.
If a new record is unsafe, copy it into the stock file, since a later run won't know of it otherwise.

### Warnings and exit codes
A report of `repair` or `replace` begins with a warning for each module whose records disagree, whether
or not that module is used. It also warns of each module that's safe but graded `recycle`, and would
stay in the pack. A warning changes neither the answer nor the exit code.

    Warning: S1 is unsafe by its new readings. Copy them into the stock file.
    Warning: S5 is unsafe in the stock file, so its new readings are ignored.
    Warning: P1 is graded vehicle in the pack, but recycle in the stock.
    Warning: P2 would stay in the pack, and it's graded recycle.

The command exits with 1 if there's no plan or no replacement to offer, with 2 if an argument or a file
is wrong, and with 3 if the report couldn't be written. A closed pipe ends it with 141.

## The files
A stock, a pack or a file of new readings is a JSON list of modules, as in demo/stock.json. Each module
has its measured capacity, its temperature on the bench, and a resistance and a resting voltage for
each cell. Ids that differ only in case, such as `Å1` and `å1`, are the same module everywhere.

The limits, as in demo/limits.json, have an entry for each type of module. A reading that's right on
a limit passes. NOTES.md has the finer rules.

| Field | What it says |
|-|-|
| `correction` | What to multiply capacity and resistance by at each temperature, from cold to warm. Factors between two rows lie on the straight line between them. |
| `safety` | The voltage and resistance that every cell must be within, for any reuse. |
| `weak_cell` | How far a cell may be behind the best in its module, in resistance or in voltage, before it's weak. |
| `vehicle`, `stationary` | The capacity, cell resistance and number of weak cells that each use accepts. |
| `pack_spread` | The spread that a repaired pack may have. A pack of mixed types gets the lowest of each of the three limits that its types have. |

## What the program can't promise
- **A reading is taken as typed,** however good it looks. So 475 Ah, typed for 47.5, is graded `vehicle`.
- **A typo in an id can hide a failure.** `Å1` and `A1` are two modules, so a failed record of one
  doesn't stop the other from being used.
- **A module in the pack is judged by the pack's readings.** Another record of it, in the stock or the
  new readings, only counts if it's unsafe. So it can stay in the pack, with just a warning, when its
  other record is badly worn or needs a retest.
- **Some repairs are slow.** With a stock of 3,000, a pack of 96 that needs a few swaps takes well under
  a second. It can take a few seconds if most of the pack has to come out, or the readings were made
  up to be slow.

## The library
battery.stet is the library. It works on plain values, and doesn't read files or print. Another Stet
project adds it with `stet add FOLDER shop/battery`, and then writes:

```stet
import shop/battery { Module, ModuleType, Plan }

pub fn plan(pack: [Module], stock: [Module], types: [ModuleType]) -> Plan {
  battery.plan_repair(battery.grade_all(pack, types), battery.grade_all(stock, types))
}
```

If there's no plan, that fails with a `NoPlan` that says why. `find_worst` and `find_replacements` do
the work of `replace`, `apply_remeasured` applies new readings, and `find_conflicts` finds the records
that disagree. The comments in battery.stet say how to call each. **Grade the pack, the stock and any
new readings by the same limits,** since the library doesn't check that you did.

## What's proved
`stet prove` shows that these hold for all readings and limits.

- **Grades are right.** Readings are corrected by the table and never rounded in a module's favor. An
  unsafe module is recycled, one that can't be judged gets a retest, and any other gets the best grade
  whose limits it meets. The weak cells and the reasons are exactly those that apply.
- **No safety failure is overlooked.** No offer or plan puts in or leaves in a module that needs a
  retest, or that has an unsafe record in any file. A list that repeats an id is refused.
- **Replacements fit.** Each is vehicle grade, matches in type and cell count, isn't listed in the pack
  and is used once. The repaired pack is within the allowed spread, and its figures are exact.
- **Nothing is missed.** `replace` offers every module that fits, in the order above, and its reasons
  for refusing are true. Unless a retest is called for or the request is wrong, `repair` finds a plan
  whenever there's one within the allowed swaps. It takes out the named modules, and no repair has
  fewer swaps.
- **The advice can be followed in a pack of one type,** in that some safe, vehicle-grade readings would
  suit the rest. The unsafe and the named modules come out, and the rest's readings are exact.
- **New readings are applied as described,** and all records that call for a warning are found.
- **The command uses every module in its files.** If you name none, `replace` takes out an unsafe one
  whenever the pack has one. If writing the report fails, other than to a closed pipe, it exits with 3.

It's also proved that grading, matching and planning don't crash, given a position that's in the pack
and a number of swaps that isn't negative. Those two are checked on every call.

## What's only tested
The proofs are about the values that were read and the values that go into a report. `stet test
--scripts` covers the rest:

- It tests reading the files, refusing bad ones, and which spellings of an id count as the same.
- It tests the text of the reports and errors, including that warnings are printed and in what order.
- It tests that the command uses the limits that it read, that `replace` takes out the module that you
  named or else the worst, the other exit codes, and that battery.stet passes its calls on.
- It tests which of several equally short plans is chosen, which other modules the advice takes out,
  and that modules bought on that advice get a plan.
- It tests speed, with a stock of 20,000 for each command, and a limit of 10 s for `repair` with a
  stock of 3,000. It's only proved that the search for a repair ends.

Grades, offers, warnings, plans and advice are also compared with a slow, separate model, in thousands
of random workshops. For plans, the model tries every repair of packs of up to five modules.
