# Reviews

## 2027-01-07, at b851b9d
One bug, which is about speed. No wrong grade, offer or plan was found.

### What was tried
- 16,000 random workshops through the built program, against a new model that uses exact fractions
  and tries every repair. They had packs of up to nine, mixed types, many ties, readings on the
  limits, ids in both files and in another case, and `--remeasured`. Each row of `grade`'s table, and
  each report and exit code of `replace` and `repair`, agreed with it, apart from padding, which
  wasn't compared.
- Odd numbers and ids, a field given twice, and files that were empty, cut short, doubled, piped in,
  in UTF-16 or had a byte-order mark. Repeated, empty and extreme options. A full disk and a closed
  output. Each was read rightly, or refused with the right exit code.
- Packs of 4 to 96 with a stock of 500, on random readings and on ones made up to be slow: 2 s at most.
  `replace` with a pack of 96 and a stock of 20,000: 0.3 s.
- The library, with new readings applied twice, and with batches graded by different limits.

### Bug: `repair` takes minutes to find one swap, or none, in a stock of a few thousand
**Input.** The demo's pack of four, and 3,000 modules with ordinary, bell-shaped readings:

    python3 - 3000 > big.json <<'END'
    import json, random, sys
    g = random.Random(1).gauss
    print(json.dumps([{"id": f"S{n}", "type_name": "leaf-24", "cell_count": 2, "temperature_c": 25,
        "capacity_ah": round(g(50, 2), 3),
        "cells": [{"resistance_mohm": round(g(1.45, 0.15), 4), "voltage_v": round(g(3.85, 0.02), 5)}] * 2}
      for n in range(int(sys.argv[1]))]))
    END
    out/battery repair demo/pack.json --stock big.json --limits demo/limits.json

**Right answer.** One swap, S13 for P3, within seconds. `replace` finds that swap in the same files
in 0.1 s.

**What it did.** A release build gave that plan after 190 s, and printed nothing until then.

| Stock | 500 | 1,000 | 2,000 | 3,000 | 4,000 |
|-|-|-|-|-|-|
| Time | 0.4 s | 3.5 s | 47 s | 190 to 210 s | stopped after 9 minutes |

With P3 left out of the pack's file, so that nothing needs repair, and with `--max-swaps 0`, the stock
of 3,000 still took 209 s to give "Swaps: 0".

The ticket for `repair` only asked for a stock of 500, which is met, and README.md warns that the time
grows steeply. It's counted since this is the easiest repair there is, and `grade` and `replace` are
tested with a stock of 20,000.

### For the owner to decide
README.md or NOTES.md names each of these, so none is counted as a bug. Each was tried, with the files
in demo/ unless it says otherwise. Those that could put a bad module in a car come first.

1. **A safety failure that's only in the new readings is forgotten.** With S1 measured again at 2.1 V,
   `repair --remeasured` puts in S2. The next run without that file puts in S1. Neither report says
   that S1 is unsafe. Should the first one warn that the stock file needs mending?
2. **Bad new readings of a module that's in the pack are ignored, unless they're unsafe.** List P1 in
   the stock too, and measure it again at 20 Ah (`recycle`), or at 50 mΩ and 30 °C (`retest`).
   `repair` leaves P1 in with no warning, and promises 48.760 Ah, since it goes by the pack's readings.
   Should it warn when the two records get different grades?
3. **A typo in an id hides a failure.** With `S1` at 2.1 V and the same module passing as `S-1`,
   `repair` puts in `S-1`. And 475 Ah, typed for 47.5, is graded `vehicle`. You've accepted both before.
4. **The library doesn't notice batches that were graded by different limits.** Give S1 a weak cell,
   so that it's `stationary`, and grade the new readings by a looser `weak_cell` limit. After
   `apply_remeasured`, it's offered for the car. The command can't do this. Should the library refuse?
5. **Good new readings of an unsafe module are dropped without a word.** The ticket uses a new record
   "whether its readings are better or worse". With S5 measured again at 3.85 V, `replace` still says
   only "S5: it's graded recycle". That's the safer choice, and is the open question in NOTES.md. If it
   stays, should the report say that the record was ignored? As it is, someone who wonders why may paste
   it into the stock by hand, which erases the failure.
