# Notes

## Open questions
- **Is a rare detail that repeats a pattern or a fault?** The threshold alone decides. One crossing in 16 of a 16-end satin differs from the rest, so at 90% its unit is one cell and the binding points are faults. At 95% it's a satin. Absorbing whatever recurs would hide a loom's periodic faults, which seems the greater harm.
- **What does "fits twice" mean for a repeat that steps?** Here the sample has to be twice as wide and twice as high as the unit's rectangle. A 2/2 twill is a 4 by 1 unit that steps by 1, so it needs 8 ends and 2 picks.

## Rules that always hold
1. A repeat is accepted only if it fits in the sample at least twice in each direction.
2. A repeat is accepted only if it meets the agreement threshold.
3. Every crossing maps to exactly one cell of the unit.
4. Unclear comparisons never count as faults or as agreement.
5. The unit is the smallest that's acceptable, and each cell looks like the majority of its crossings.
6. Every departure is listed once, alone or in a run along one thread, and nothing else is listed.
