# Notes

## Open questions
SPEC.md leaves these open. Each has the answer that the program gives today.

1. **Which measurements are the safety ones?** Each cell's resting voltage, which has a lowest and a
   highest limit, and its corrected resistance. SPEC.md names no insulation test or inspection for
   swelling, so a grade says nothing about those.
2. **What if a module fails on safety and also needs a retest?** It's recycled. Voltage isn't
   corrected, so it can fail at any temperature. Resistance is only judged inside the table.
3. **What makes a cell weak?** Being further behind the best cell of its module, in resistance or in
   voltage, than the technician allows. An average would hide a module whose cells are mostly weak.
4. **The spread of what?** Of corrected capacity between the pack's modules, and of corrected
   resistance and resting voltage between all of its cells, each as the highest minus the lowest.
   So a module in stock has to be charged to the pack's level and measured before it's offered.
5. **Must the modules that stay in the pack be vehicle grade?** No, since a customer's pack may be
   evenly worn. But nothing is offered while one of them is unsafe or needs a retest.
6. **Can several modules be replaced at once?** No. For two, list a likely replacement for one of
   them in the pack, and ask for the other.

## Rules that must always hold
1. A module that fails a safety measurement is never reused, whatever its capacity.
2. A module is never passed on a guess. If it was measured outside the correction table, or a cell
   wasn't measured, it needs a retest.
3. A correction follows the technician's table, and rounding never makes a module look better.
4. A module gets the best grade whose limits it meets, and no better.
5. A replacement is offered only if it's vehicle grade, its type and cell count match, and the pack
   stays within the allowed spread. Every such module in stock is offered.
6. The module that's said to limit the pack has the lowest capacity in it after the swap.
