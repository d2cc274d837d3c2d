# Reviews

## 2027-01-07, at b851b9d
One bug, which is about speed. No wrong grade, offer or plan was found.

### What was tried
- 16,000 random workshops through the built program, against a new model that uses exact fractions
  and tries every repair. They had packs of up to nine, mixed types, many ties, readings on the
  limits, ids in both files and in another case, and `--remeasured`. Each row of `grade`'s table, and
  each report and exit code of `replace` and `repair`, agreed with it, apart from padding, which
  wasn't compared.
- Odd numbers and ids, a field given twice, and files that were empty, cut short, doubled, piped in,
  in UTF-16 or had a byte-order mark. Repeated, empty and extreme options. A full disk and a closed
  output. Each was read rightly, or refused with the right exit code.
- Packs of 4 to 96 with a stock of 500, on random readings and on ones made up to be slow: 2 s at most.
  `replace` with a pack of 96 and a stock of 20,000: 0.3 s.
- The library, with new readings applied twice, and with batches graded by different limits.

### Bug: `repair` takes minutes to find one swap, or none, in a stock of a few thousand
**Input.** The demo's pack of four, and 3,000 modules with ordinary, bell-shaped readings:

    python3 - 3000 > big.json <<'END'
    import json, random, sys
    g = random.Random(1).gauss
    print(json.dumps([{"id": f"S{n}", "type_name": "leaf-24", "cell_count": 2, "temperature_c": 25,
        "capacity_ah": round(g(50, 2), 3),
        "cells": [{"resistance_mohm": round(g(1.45, 0.15), 4), "voltage_v": round(g(3.85, 0.02), 5)}] * 2}
      for n in range(int(sys.argv[1]))]))
    END
    out/battery repair demo/pack.json --stock big.json --limits demo/limits.json

**Right answer.** One swap, S13 for P3, within seconds. `replace` finds that swap in the same files
in 0.1 s.

**What it did.** A release build gave that plan after 190 s, and printed nothing until then.

| Stock | 500 | 1,000 | 2,000 | 3,000 | 4,000 |
|-|-|-|-|-|-|
| Time | 0.4 s | 3.5 s | 47 s | 190 to 210 s | stopped after 9 minutes |

With P3 left out of the pack's file, so that nothing needs repair, and with `--max-swaps 0`, the stock
of 3,000 still took 209 s to give "Swaps: 0".

The ticket for `repair` only asked for a stock of 500, which is met, and README.md warns that the time
grows steeply. It's counted since this is the easiest repair there is, and `grade` and `replace` are
tested with a stock of 20,000.

### For the owner to decide
README.md or NOTES.md names each of these, so none is counted as a bug. Each was tried, with the files
in demo/ unless it says otherwise. Those that could put a bad module in a car come first.

1. **A safety failure that's only in the new readings is forgotten.** With S1 measured again at 2.1 V,
   `repair --remeasured` puts in S2. The next run without that file puts in S1. Neither report says
   that S1 is unsafe. Should the first one warn that the stock file needs mending?
2. **Bad new readings of a module that's in the pack are ignored, unless they're unsafe.** List P1 in
   the stock too, and measure it again at 20 Ah (`recycle`), or at 50 mΩ and 30 °C (`retest`).
   `repair` leaves P1 in with no warning, and promises 48.760 Ah, since it goes by the pack's readings.
   Should it warn when the two records get different grades?
3. **A typo in an id hides a failure.** With `S1` at 2.1 V and the same module passing as `S-1`,
   `repair` puts in `S-1`. And 475 Ah, typed for 47.5, is graded `vehicle`. You've accepted both before.
4. **The library doesn't notice batches that were graded by different limits.** Give S1 a weak cell,
   so that it's `stationary`, and grade the new readings by a looser `weak_cell` limit. After
   `apply_remeasured`, it's offered for the car. The command can't do this. Should the library refuse?
5. **Good new readings of an unsafe module are dropped without a word.** The ticket uses a new record
   "whether its readings are better or worse". With S5 measured again at 3.85 V, `replace` still says
   only "S5: it's graded recycle". That's the safer choice, and is the open question in NOTES.md. If it
   stays, should the report say that the record was ignored? As it is, someone who wonders why may paste
   it into the stock by hand, which erases the failure.

## 2027-01-07, second review, at 4bd7579
One small bug, in how `--module` is read. No wrong grade was found, nor any other wrong offer or plan.
The code hasn't changed since the review above, so its bug and its five questions still stand.

### What was tried
- 4,000 random repairs of packs of 10 to 96, with stocks of up to about 200, against a new model. They
  had up to three types, modules of 1 to 12 cells, many ties, named modules and `--remeasured`. Of
  them, 965 had a plan, of up to 47 swaps. Each report agreed byte for byte, and so did its exit code.
- 3,000 numbers with exponents or long digits, against exact fractions. Each field of a module and of
  the limits left out, misspelled or given the wrong kind of value. 3,000 runs with readings and limits
  at the ends of their ranges, checked only for a crash or a refusal.
- Files reached through a link or a slow named pipe, standard input given twice, the pack as its own
  stock, and the limits in place of the modules. Ids and file names that aren't UTF-8.
- Speed with modules of up to 108 cells, and with 96 types in a pack: 2 s at most. A pack of 400 with
  a stock of 500: 3.5 s. An uneven pack of 1,000 took 34 s to get no plan, which isn't counted, since
  that's ten times the pack that was asked for.
- The library, added to another project. README.md's example works, and a repaired pack needs no more
  swaps. A caller couldn't forge a grade, join two batches, or put a correction table out of order.

### Bug: a `--module` id that isn't UTF-8 can take out another module
**Input.** A pack that has both `H1` and `HØ1`, and `HØ1` named from a terminal or a script in Latin-1
or Windows-1252, where Ø is the one byte 0xD8:

    sed 's/"P1"/"H1"/; s/"P2"/"HØ1"/' demo/pack.json > pack.json
    tmp/main repair pack.json --stock demo/stock.json --limits demo/limits.json --module "$(printf 'H\3301')"

**Right answer.** Exit with 2, as for any id that isn't in the pack, or else take out `HØ1`. NOTES.md
lists the ways in which two ids may differ and still be the same, and a missing letter isn't one.

**What it did.** It exited with 0 and no warning. The plan takes out `H1`, and leaves `HØ1` in the car:

    Take out  State       Put in
    H1        vehicle     S1
    P3        stationary  S2

`replace` says "Replacing H1". Likewise, `Å1` or `Ø1` in Latin-1 takes out the module `1`.

It's small, since it takes an old encoding and an id that's in the pack without that letter, and the
report does name the module that it took.

### For the owner to decide
6. **When there's no plan, the advice on what to buy can be impossible to follow.** Take the demo's
   limits, and a worn pack: P1 to P3 at 38 Ah, P4 at 46 Ah, and P5 unsafe at 2.1 V. All else is at
   25 °C, 1.45 mΩ and 3.85 V. With an empty stock, `repair` says to take out P4 and P5, and that "The
   rest has 38 to 38 Ah". But a module that suits those has 42 Ah at most, and vehicle grade needs 45.
   With two each of 38, 42 and 45 Ah in stock, the report is the same. With four of 46 Ah there's a
   plan, which **keeps P4**, and takes out the three that were to stay.

   That's the rule in the ticket for `repair` and in NOTES.md, so it isn't counted as a bug. But the
   shop could buy modules that it can't use, and README.md calls the list "what has to come out
   whatever goes in". Should the advice only keep modules that a vehicle-grade one could suit, or say
   when none could?
