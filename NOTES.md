# Notes

## Open questions
- Should the let-off apply in sound cloth too? It clashes with "cloth with no slip keeps its report". Flawless blocks of 6 by 3, spaced 17, 17 and 16 ends apart, are 50 by 20 at 200 by 120. Let off against a rival of 33 ends, a unit of 17 with a slip and 198 faults would win, and about 4 in 100 drawn uneven motifs would change like that. The report is kept, by rule 5's first exception. With under four copies the let-off stands, and 6 in 100 such samples now get the small unit.
- Should a near rival count if it's outscored itself? Judging it as before clashes with "at most one and a half times the woven area". Blocks of 16 by 4 in 28 by 20, at 124 by 120 with end 64 doubled, are outscored by 29 by 20, and that by 57 by 20, which would win with no slip. That's about 1 in 200 drawn block motifs with a slip that pays. The bound is kept, by rule 5's second exception, and the true unit is reported with its slip.

## Rules that always hold
1. A repeat is accepted only if it fits at least twice in each direction, in some rectangle of the body that has no slip inside it.
2. A repeat is accepted only if it meets the agreement threshold, with its slips charged.
3. Every crossing maps to exactly one cell of the unit, slips counted, and is marked against that cell.
4. Unclear comparisons never count as faults or as agreement.
5. The unit is the smallest acceptable repeat that no acceptable repeat of less than twice its own area outscores. Against a rival that has over one and a half times its area, and fewer slips, a repeat is let off the charge for its dearest slip. The repeats that count are those that survive the screen, and those that the unit or the near miss is copies of. Each cell looks like the majority of its crossings.
   - It isn't let off if it would still be behind a repeat, of any size, that has no slips and fits four times each way.
   - A winner without slips gives way to a repeat with one slip that's let off against it and then isn't behind, even if a nearer rival outscores that one.
6. Every departure is listed once, alone or in a run along one thread, and nothing else is listed as a fault.
7. No report has a smaller share of clear crossings than the caller asked for. The share is of the body's crossings, and margins count neither for it nor against it.
8. A report with no slips is the one that `find_slips` off gives.
9. A cell's example is one of its own matching crossings, and unclear answers never give two cells the same look.
10. Nothing in a margin is ever compared, listed as a fault or used as a cell's example.

## Other rules
- The body is what's inside the margins. A report's repeat, slips, runs and isolated faults are those that the body would get if it were cut out and scanned alone. The sample is refused just if the body alone would be, and for the same reason.
- A crossing in a margin is marked and tallied as unclear. It maps to a cell like any other.
- A negative margin, or margins that leave no body, are an error, and the scanner is asked nothing.
- A slip's thread is the first that's moved, so it's never the body's first. From there on, across the whole sample, the pattern is one thread further on if it's left out, and one back if it's doubled. Slips add up, and two may share a thread. They're listed warp first, then by thread.
- A repeat's score is its matching crossings, less the body's width for each weft slip and its height for each warp slip.
- A repeat is let off a slip only against a rival. The threshold, and the choice of its slips, charge every one.
- Agreement is the score's share of all the crossings that aren't unclear. Disputed crossings count against it.
- A repeat's slips are those that give the best score, however near an edge of the body they are. Ties go to fewer slips, then to earlier threads, then to left out. If they leave no rectangle for rule 1, it's judged without slips.
- A single slip that pays only by settling disputed cells is listed if it leaves almost no misfits, or no more than a winner that it would be let off against. Otherwise it may just have broken a tie in sound cloth, and isn't sought.
- A repeat's slips are also set aside if a repeat of similar size, which lacks only room, explains its faults. That one has over half its area and under twice, no more slips, and fewer misfits by over an eighth of a thread. This doesn't apply to the repeat that's accepted without slips.
- The threshold alone decides whether a regular skip is pattern.
- Crossing (0, 0) is always in the first cell, even if it's in a margin, so margins don't move the unit. Positions are the whole sample's, in questions too. A run goes on through a slip, and a slip adds nothing to the tally.
- If no repeat is acceptable, the refusal takes no account of slips.
- With `find_slips` on, flawless cloth takes at most twice the comparisons that it does with it off. That doesn't cover cloth whose regular skip is reported as slips, and it has two exceptions. One is cloth that's refused because its unit doesn't fit twice: about 2 in 100 such samples take more, up to about seven times. The other is a tiny sample that a repeat with slips nearly displaces: about 1 in 2,000 small ones took more, all at a threshold of 800, up to three times.
- Seeking a repeat that's let off a slip costs a flawless plain weave, twill or satin no comparisons, unless the sample is too small to hold its unit four times. Of 4,860 samples, four took up to 23 more, and none of those held its unit twice.
- So that a caller can cancel, long work between comparisons is broken up by questions whose answers aren't used.
- The threshold alone decides whether a rare detail is pattern. A 16-end satin is one cell with faults at 900, and a satin at 950. If the true repeat just misses the threshold, a larger unit that takes in some faults may meet it.
- "Twice" in rule 5 is measured from whichever repeat is winning. So a check of 200 threads isn't reported as one of 198, and a satin of 32 ends that's acceptable as 16 isn't reported as 31.
- Rule 8 outranks rule 5. A repeat without slips can't displace one with slips if it has at least twice the area of the unit that `find_slips` off gives.
- In large cloth that holds its unit four times each way, with at most one stained thread or one slip and a faultless scanner, a report scores at least as well as the cloth was woven, unless its unit has at most half the area or is let off a slip against the woven one. If the slip pays, the unit has at most one and a half times the woven area. README.md says when the search can still miss.
- "Fits twice" is measured on the unit's rectangle. A 2/2 twill is a 4 by 1 unit that steps by 1, so it needs 8 ends and 2 picks.
- A crossing is judged against up to three members of its cell's majority, its witnesses. It's unclear if their clear answers are tied, or if there are none.
- If they call it different, it's compared with the cell's other matching crossings, until different leads by three, alike leads by six or none is left. It departs if none of those is alike to it, or if at least three of all its clear answers, and most of them, say different. Otherwise it matches if most of the further clear answers say alike, and is unclear if they're tied. The agreement counts these marks.
- In a cell of four, two answers of different outweigh one of alike.
- A cell has a majority if at least two of its crossings, and over half of its clear ones, look alike, counting those with tied answers as clear. Otherwise it's unknown. Over half of a unit's cells have to be known.
- Where each cell has hundreds of crossings, at least 99 in 100 samples get a right unit with the scanners in README.md's table of units, wherever the damage lies.
- A cell's example and look come from up to ten of its matches, drawn from the whole body. The example is the first of those for which the others' answers of alike lead by three, or else the one with the best lead.
- If no crossing departs, the examples aren't checked, so flawless cloth takes no comparisons for them.
- A cell takes the first look whose first cell is alike to it. Pairs of their drawn matches are compared until alike or different leads by six, or none is left, and alike has to be ahead. Cells take their turns from the body's corner, but the looks are numbered in the report's order.
- A repeat needs some clear comparisons along each of its two shifts.
- An accepted unit, with or without slips, gives way to a smaller, acceptable one that it's copies of, apart from a few absorbed faults, even if the screen dropped that one. It doesn't if that one is outscored under rule 5.
- Of two units that survive the screen, have the same area and fit equally well, the squarer is chosen, and then the wider.
- Thresholds down to 501 are allowed, but whatever the threshold, the screen drops a shift under which fewer than about 63% of the pairs are alike. So it may miss a repeat when a fifth of the sample is faulty, or less in a tiny one.
- After a repeat is accepted, or is rejected once 100,000 crossings have been verified, another is tried only if it explains about a third of that one's misfits, or of those that are left once one stained thread is set aside. So a detail that's fainter than the faults may be missed, and its sample refused.
- The search stops early if all of a repeat's misfits match on a second look, as the scanner's mistakes do.
- Of two groups in a cell that can't be compared with each other, one wins and the other is unclear, even if that hides a fault there. The one with more alike crossings is tried first, or the earlier if they're equal.
- In a cell, a group that can't be compared with the others is passed over if 16 looks stand before it, or if three or more smudges lie between each of its crossings and the next.
- A cell counts as all unclear if none of its crossings gives a clear answer against any of the next 32.
- `min_clear_per_mille` plays no part in choosing the repeat. It's tested on the one that's chosen, so other refusals keep their reasons.
- A refusal for low agreement names the smallest repeat that was verified, unless a larger one had at most half its misfits. If that near miss is copies of an acceptable unit, that unit is accepted, though the screen dropped it. Otherwise it gives way to the smallest unit that it's copies of and that agrees at least as well, in whole thousandths, and gives that unit's agreement. The agreement that's named is always below the threshold.
- Unclear and disputed crossings neither end a run nor count toward its size.
- A departure that could be in a warp run and a weft run goes to the one with more departures, or to the warp if they're equal. It still bridges a gap in the other run, so a broken end isn't cut in two by a broken pick.
- The same answers always give the same report.
