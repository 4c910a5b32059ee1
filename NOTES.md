# Notes

## Open questions
- **What if a near miss is copies of a unit that meets the threshold?** The screen can drop such a unit in a badly damaged sample. Here it's passed over, since accepting it would break rule 5, and naming it as below the threshold would be false. So a 64 by 64 twill with picks 34 to 49 stained is told 4 by 1 at 750 if the threshold is 751, but 4 by 27 at 546 if it's 750. Accepting it would serve a lab better, if rule 5 may change.
- **In a cell of four, do two answers of different outweigh one of alike?** Here they do, so two wrong answers can still list a sound crossing there. A true fault with one wrong answer looks just the same, and is far likelier. The three others are the crossing's witnesses, so no further answer can be had.

## Rules that always hold
1. A repeat is accepted only if it fits in the sample at least twice in each direction.
2. A repeat is accepted only if it meets the agreement threshold.
3. Every crossing maps to exactly one cell of the unit.
4. Unclear comparisons never count as faults or as agreement.
5. The unit is the smallest that survives the screen and is acceptable, or a smaller one that it's copies of, unless one of less than twice its area fits better, and each cell looks like the majority of its crossings.
6. Every departure is listed once, alone or in a run along one thread, and nothing else is listed.
7. No report has a smaller share of clear crossings than the caller asked for.

## Other rules
- Agreement is the share of the crossings that match their cell, among all that aren't unclear. Disputed crossings count against it.
- The threshold alone decides whether a rare detail is pattern. A 16-end satin is one cell with faults at 900, and a satin at 950. If the true repeat just misses the threshold, a larger unit that takes in some faults may meet it.
- A repeat of less than twice the smallest's area wins if more crossings match it, so a check of 200 threads isn't reported as one of 198.
- "Fits twice" is measured on the unit's rectangle. A 2/2 twill is a 4 by 1 unit that steps by 1, so it needs 8 ends and 2 picks.
- A crossing is judged against up to three members of its cell's majority, its witnesses. It's unclear if their clear answers are tied, or if there are none.
- If they call it different, it's compared with the cell's other matching crossings, until different leads by three, alike leads by six or none is left. It departs if none of those is alike to it, or if at least three of all its clear answers, and most of them, say different. Otherwise it matches if most of the further clear answers say alike, and is unclear if they're tied. The agreement counts these marks.
- A cell has a majority if at least two of its crossings, and over half of its clear ones, look alike, counting those with tied answers as clear. Otherwise it's unknown. Over half of a unit's cells have to be known.
- A cell's example is a crossing that matches it, so it's never listed as a fault. Unclear answers never give two cells the same look.
- A repeat needs some clear comparisons along each of its two shifts.
- An accepted unit gives way to a smaller, acceptable one that it's copies of, apart from a few absorbed faults, even if the screen dropped that one.
- Of two units that survive the screen, have the same area and fit equally well, the squarer is chosen, and then the wider.
- Thresholds down to 501 are allowed, but whatever the threshold, the screen drops a shift under which fewer than about 63% of the pairs are alike. So it may miss a repeat when a fifth of the sample is faulty, or less in a tiny one.
- After a repeat is accepted, or is rejected once 100,000 crossings have been verified, another is tried only if it explains about a third of that one's misfits. So a detail that's fainter than the faults may be missed, and its sample refused.
- The search stops early if all of a repeat's misfits match on a second look, as the scanner's mistakes do.
- Of two groups in a cell that can't be compared with each other, one wins and the other is unclear, even if that hides a fault there. The one with more alike crossings is tried first, or the earlier if they're equal.
- In a cell, a group that can't be compared with the others is passed over if 16 looks stand before it, or if three or more smudges lie between each of its crossings and the next.
- A cell counts as all unclear if none of its crossings gives a clear answer against any of the next 32.
- `min_clear_per_mille` plays no part in choosing the repeat. It's tested on the one that's chosen, so other refusals keep their reasons.
- A refusal for low agreement names the smallest repeat that was verified, unless a larger one had at most half its misfits. That near miss then gives way to the smallest unit that it's copies of and that agrees at least as well, in whole thousandths, and gives that unit's agreement. The agreement that's named is always below the threshold.
- Unclear and disputed crossings neither end a run nor count toward its size.
- A departure that could be in a warp run and a weft run goes to the one with more departures, or to the warp if they're equal. It still bridges a gap in the other run, so a broken end isn't cut in two by a broken pick.
- The same answers always give the same report.
