# Notes

## Open questions
None.

## Rules that must always hold
1. A module that fails a safety measurement is never reused, whatever its capacity.
2. A module is never passed on a guess. If it was measured outside the correction table, or a cell
   wasn't measured, it needs a retest.
3. A correction follows the technician's table, and rounding never makes a module look better.
4. A module gets the best grade whose limits it meets, and no better.
5. A replacement is offered only if it's vehicle grade, its type and cell count match, and the pack
   stays within the allowed spread. `replace` offers every such module in stock, unless one that
   would stay in the pack is unsafe or needs a retest.
6. The module that's said to limit the pack has the lowest capacity in it after the swap.
7. No module is offered, or stays in a pack that gets an offer, if any record of it failed on safety,
   in whatever case its id was typed.
8. A repaired pack is within the allowed spread of every type in it.
9. If either file shows a module of the pack to be unsafe, and none is named, the one that `replace`
   takes out is an unsafe one.
10. No plan leaves in or puts in a module that has an unsafe record in either file, or that needs a
    retest. Nor does it leave in one that was named.
11. Each replacement in a plan is vehicle grade, has the type and cell count of the module that it
    replaces, isn't listed in the pack, and is used once.
12. Unless a retest is called for, `repair` gives a plan whenever a repair within the allowed number
    of swaps exists, and no repair has fewer swaps.
13. New readings never add a module to the stock, drop one, or change its order.
14. A module that wasn't measured again keeps its record.
15. New readings never clear a safety failure, and one that they show counts as the stock's.
16. If just one of a module's old and new records is unsafe, the report says so.
17. In a pack of one type, vehicle-grade modules with suitable readings could always complete the
    rest that `repair` describes.
18. `--module` only ever picks the module that was named.

## Other rules
- The safety measurements are each cell's resting voltage, which has a lowest and a highest limit,
  and its corrected resistance. A grade says nothing about insulation or swelling.
- A module that fails on safety and also needs a retest is recycled. Voltage isn't corrected, so it
  can fail at any temperature. Resistance is only judged inside the table.
- A cell is weak if it's further behind the best cell of its module, in resistance or in voltage,
  than the technician allows. An average would hide a module whose cells are mostly weak.
- The spread is of corrected capacity between the pack's modules, and of corrected resistance and
  resting voltage between all of its cells, each as the highest minus the lowest. So a module in
  stock has to be charged to the pack's level and measured before it's offered.
- The modules that stay in the pack needn't be vehicle grade, since a customer's pack may be evenly
  worn. But nothing is offered while one of them is unsafe or needs a retest.
- `repair` calls for a retest of each module that needs one and is neither unsafe nor named, and then
  prints nothing else, apart from the warnings that begin every report.
- Of the repairs with the fewest swaps, `repair` chooses the one that leaves in the fewest `recycle`
  modules, and then the fewest `stationary`. Then it goes by the most capacity, the least spread in
  capacity, the modules taken out being earliest in the pack, and the replacements, read down the
  table, being earliest in the stock.
- If there's no plan, `repair` lists the unsafe and named modules, those that are too worn for every
  type in the pack, and as few others as leave the rest within the allowed spread, whatever the stock
  and `--max-swaps` are. It chooses among them as it does among repairs, judging only the rest.
- A module is too worn for a type if its corrected capacity is more than the pack's allowed spread
  under that type's vehicle minimum, or a cell's corrected resistance is more than that spread over
  its vehicle maximum. It's listed with its usual state. A plan may leave such a module in.
- If the pack and the stock both list a module, the pack's readings are used, unless those in stock
  fail on safety. Then nothing is offered while that module would stay in the pack, `repair` takes
  it out, and it's called unsafe when it's taken out. So a customer's modules need ids that the
  stock doesn't use for other modules.
- Two records of a pack's module only get a warning if their grades differ and neither is unsafe.
  Other differences, such as in capacity within one grade, or in type, get none.
- A record given by `--remeasured` is used whole, with its spelling of the id, its type and its cell
  count, in the place of the stock's record. But if the stock's record is unsafe and the new one
  isn't, the new one is ignored, with a warning. If the failure was a mistake of the bench, the stock
  file has to be mended by hand.
- The pack and the stock are checked whole before the new readings. Those are checked as a stock is,
  and then for the first id, in their own order, that the stock doesn't list.
- A reading isn't refused for being too good to be true, since the limits have no highest capacity.
- Safety and acceptance limits on capacity and resistance apply to corrected readings, as does the
  spread. Those are rounded once: capacity down to 0.001 Ah, and resistance up to 0.0001 mΩ. So
  a spread can differ from the unrounded one by less than that, either way.
- A module with more readings than cells needs a retest, like one with fewer.
- A pack may mix types and cell counts. The replacement has to match the module that's taken out.
- The check on the rest of a mixed pack uses the same allowed spread as the offers do, so the type
  of the module that's taken out counts there too. So it does for the rest that `repair` describes
  when there's no plan.
- A module in stock isn't offered if its id is in the pack, even as the one that's taken out.
- Two ids are the same if they differ only in case, in spaces at either end, in the kind or amount of
  space between words, in invisible characters, or in whether a letter such as å is one character or
  two. So are two types in the limits. A module's type has to be spelled exactly as it is there.
- Case follows Unicode's default rules. So ß is the same as SS and ss, and the Turkish ı and İ are
  other letters than i and I.
- A report keeps each file's own spelling of an id.
- The warnings of `recycle` modules go by the pack's readings, and are in pack order. A report that
  says "Nothing can be offered" has none.
- If several modules tie for the lowest capacity, the first in the pack is named. The replacement
  takes the place of the one that's taken out.
- A pack's worst module is one that's unsafe by the pack's readings, if it has one. If not, it's the
  first in the pack that has an unsafe record in stock. Otherwise, and among several that the pack
  shows to be unsafe, it's the one with the least capacity in the lowest grade, after correction. Of
  a tie, it's the first. A module that needs a retest ranks after all the other grades.
- An option that's given twice is refused, except for `--module` in `repair`. There, a module that's
  named twice counts once.
- `--max-swaps` is a whole number from 0, and 6 if it isn't given. It has to fit in 64 bits.
- A whole file is refused for a missing or unknown field, a repeated id or type, a type with no
  limits, a resistance of zero, a table that isn't in rising order, or a vehicle limit that's looser
  than the stationary one.
- A number is refused, and not rounded, if it has too many decimal places: more than 3 for Ah, 4 for
  mΩ and factors, 5 for V, and 2 for °C and percent. So is one outside the ranges in src/units.stet,
  which are far beyond any real module.
