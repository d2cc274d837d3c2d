# Notes

## Open questions
None.

## Rules that must always hold
1. A module that has an unsafe record in any file is never reused, whatever its capacity and however
   its id was cased. No offer or plan puts it in or leaves it in, and new readings never clear it. If
   the pack has such a module and none is named, `replace` takes out an unsafe one.
2. A module is never passed on a guess. If it was measured outside the correction table, or a cell
   wasn't measured, it needs a retest, and no offer or plan puts it in or leaves it in.
3. A correction follows the technician's table, and rounding never makes a module look better.
4. A module gets the best grade whose limits it meets, and no better.
5. A replacement is vehicle grade, has the type and cell count of the module that it replaces, isn't
   listed in the pack, and is used once. The repaired pack is within the allowed spread of every type
   in it.
6. Nothing that these rules allow is missed. `replace` offers every such replacement. Unless a retest
   is called for, `repair` gives a plan whenever there's a repair within the allowed number of swaps,
   and no repair has fewer.
7. The module that's said to limit the pack has the lowest capacity in it after the swaps.
8. `--module` only ever picks the module that was named, and no plan leaves that one in.
9. New readings never add a module to the stock, drop one or change its order, and a module that
   wasn't measured again keeps its record.
10. If just one of a module's old and new records is unsafe, the report says so.
11. In a pack of one type, vehicle-grade modules with suitable readings could always complete the
    rest that `repair` describes when there's no plan.

## Other rules
### Grades
- Limits and spreads apply to corrected capacity and resistance. Those are rounded once: capacity down
  to 0.001 Ah, and resistance up to 0.0001 mΩ. So a spread can differ from the unrounded one by less
  than that, either way.
- A module that's unsafe and also needs a retest is recycled. Voltage isn't corrected, so it can fail
  at any temperature. Resistance is only judged inside the table.
- A module with more readings than cells needs a retest, like one with fewer.
- A grade's reasons are all of its safety failures if it has any, or else all that calls for a retest,
  or else all that keeps it from the next grade up.

### Offers and plans
- The spread in capacity is between the pack's modules, and in resistance and resting voltage between
  all of its cells. So a module in stock has to be charged to the pack's level and measured first.
- A pack may mix types and cell counts. The type of a module that's taken out still counts toward the
  allowed spread, also when only the rest of the pack is judged.
- The modules that stay needn't be vehicle grade, since a customer's pack may be evenly worn.
- A module of the pack that has an unsafe record in stock is called unsafe when it's taken out. So a
  customer's modules need ids that the stock doesn't use for other modules.
- A replacement takes the place of the module that comes out. If several modules then tie for the
  lowest capacity, the first in the pack is named.
- A pack's worst module is one that's unsafe by the pack's readings, if it has one. If not, it's the
  first in the pack that has an unsafe record in stock. Otherwise, and among several that the pack
  shows to be unsafe, it's the one with the least corrected capacity in the lowest grade, and the first
  of a tie. A module that needs a retest ranks after all the other grades.
- `replace` gives a reason for each module in stock that it doesn't offer, unless the rest of the pack
  rules out any repair.
- `repair` lists its swaps, or the retests that it calls for, in pack order.
- Of the repairs with the fewest swaps, `repair` chooses the one that leaves in the fewest `recycle`
  modules, and then the fewest `stationary`. Then it goes by the most capacity, the least spread in
  capacity, the modules taken out being earliest in the pack, and the replacements, read down the
  table, being earliest in the stock.
- If there's no plan, `repair` lists the unsafe and named modules, those that are too worn for every
  type in the pack, and as few others as leave the rest within the allowed spread, whatever the stock
  and `--max-swaps` are. It chooses among them as it does among repairs, judging only the rest.
- A module is too worn for a type if its corrected capacity is more than the pack's allowed spread
  under that type's vehicle minimum, or a cell's corrected resistance is more than that spread over
  its vehicle maximum. It's listed with its usual state. A plan may leave such a module in.

### New readings and warnings
- A new record is used whole, with its spelling of the id, its type and its cell count. If a safety
  failure in the stock was a mistake of the bench, the stock file has to be mended by hand.
- The pack's record of a module and the stock's, after any new readings, only get a warning if their
  grades differ and neither is unsafe.
- Warnings of records that disagree are in the stock's order, and spell an id as the stock's record
  that's used does. A run that's refused prints none.
- Warnings of `recycle` modules go by the pack's readings, and are in pack order, below the report's
  heading. A report that has no plan, or says "Nothing can be offered", has none.

### Ids, files and options
- Two ids are the same if they differ only in case, in spaces at either end, in the kind or amount of
  space between words, in invisible characters, or in whether a letter such as å is one character or
  two. So are two types in the limits. A module's type has to be spelled exactly as it is there.
- Case follows Unicode's default rules. So ß is the same as SS and ss, and the Turkish ı and İ are
  other letters than i and I.
- A report keeps each file's own spelling of an id, but replaces any control characters in it.
- A whole file is refused for a missing or unknown field, a repeated id or type, a type with no
  limits, a resistance of zero, a table that isn't in rising order, or a vehicle limit that's looser
  than the stationary one. `replace` and `repair` refuse an empty pack.
- A number is refused, and not rounded, if it has too many decimal places: more than 3 for Ah, 4 for
  mΩ and factors, 5 for V, and 2 for °C and percent. So is one outside the ranges in src/units.stet,
  which are far beyond any real module.
- The pack and the stock are checked whole before the new readings. Those are checked as a stock is,
  and then for the first id, in their own order, that the stock doesn't list.
- An id that's given to `--module` is refused if it isn't UTF-8, or isn't in the pack.
- An option that's given twice is refused, except for `--module` in `repair`. There, a module that's
  named twice counts once.
- `--max-swaps` is a whole number from 0 that fits in 64 bits.
