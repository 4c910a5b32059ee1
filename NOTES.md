# Notes

README.md explains the terms, such as body, slip and score. A *misfit* is a crossing that departs or is disputed.

## Rules that always hold
1. A repeat is accepted only if it fits at least twice in each direction, in some rectangle of the body that has no slip inside it.
2. A repeat is accepted only if it meets the agreement threshold, with all its slips charged.
3. Every crossing maps to exactly one cell of the unit, slips counted, and is marked against that cell.
4. Unclear comparisons never count as faults or as agreement.
5. The unit is the smallest acceptable repeat that no acceptable repeat of less than twice its own area outscores. Against a rival that has over one and a half times its area, and fewer slips, a repeat is let off the charge for its dearest slip. The repeats that count are those that survive the screen, and those that the unit or the near miss is copies of. Each cell looks like the majority of its crossings. There are two exceptions:
   - A repeat isn't let off if it would still be behind one, of any size, that has no slips and fits four times each way.
   - A winner without slips gives way to a repeat with one slip that's let off against it and then isn't behind, even if a nearer rival outscores that one.
6. Every departure is listed once, alone or in a run along one thread, and nothing else is listed as a fault.
7. No report has a smaller share of clear crossings than the caller asked for. The share is of the body's crossings, and margins count neither for it nor against it.
8. A report with no slips, or a refusal, is the one that `find_slips` off gives. This outranks rule 5, so a repeat without slips can't displace one with slips if it has at least twice the area of the unit that `find_slips` off gives.
9. A cell's example is one of its own matching crossings, and unclear answers never give two cells the same look.
10. Nothing in a margin is ever compared, listed as a fault or used as a cell's example.

## Other rules

### Choosing the repeat
- "Fits twice" is measured on the unit's rectangle. A 2/2 twill is a 4 by 1 unit that steps by 1, so it needs 8 ends and 2 picks.
- A repeat needs some clear comparisons along each of its two shifts.
- Of two units that have the same area and fit equally well, the squarer is chosen, and then the wider.
- Whatever the threshold, the screen drops a shift under which fewer than about 63% of the pairs are alike.
- After a repeat is accepted, or is rejected once 100,000 crossings have been verified, another is tried only if it explains about a third of that one's misfits, or of those that are left once one stained thread is set aside. The search stops if all of a repeat's misfits match on a second look, as the scanner's mistakes do.
- A unit or a near miss, even one with slips, gives way to a smaller, acceptable unit that it's copies of, apart from a few absorbed faults, unless that one is outscored under rule 5.
- A refusal for low agreement names the smallest repeat that was verified, unless a larger one had at most half its misfits. That near miss gives way to the smallest unit that it's copies of and that agrees at least as well, in whole thousandths. The agreement that's named is that unit's, and is always below the threshold.
- `min_clear_per_mille` is tested only on the repeat that's chosen, so it changes neither the choice nor another refusal's reason.

### Slips
- From a slip's thread on, across the whole sample, the pattern is one thread further on if it's left out, and one back if it's doubled. That thread is never the body's first. Slips add up, and two may share a thread. A slip adds nothing to the tally, and doesn't end a run.
- A repeat's slips are those that give the best score with every one charged, however near an edge they are. Ties go to fewer slips, then to earlier threads, then to left out. If they leave no rectangle for rule 1, it's judged without slips.
- A single slip that pays only by settling disputed cells is listed if it leaves almost no misfits, or no more than a winner that it would be let off against. Otherwise it may just have broken a tie in sound cloth.
- A repeat's slips are set aside if a repeat of similar size, which lacks only room, explains its faults. That one has over half its area and under twice, no more slips, and fewer misfits by over an eighth of a thread. This doesn't apply to the repeat that's accepted without slips.
- With `find_slips` on, flawless cloth takes at most twice the comparisons that it does with it off, unless its regular skip is reported as slips. There are two rare exceptions: cloth that's refused because its unit doesn't fit twice (up to about seven times), and a tiny sample that a repeat with slips nearly displaces at a low threshold (up to three times).

### Marks
- A cell has a majority if at least two of its crossings, and over half of its clear ones, look alike, counting those with tied answers as clear. Otherwise it's unknown.
- A crossing is judged against up to three members of its cell's majority, its witnesses. It's unclear if their clear answers are tied, or if there are none.
- If they call it different, it's compared with the cell's other matching crossings, until different leads by three, alike leads by six or none is left. It departs if none of those is alike to it, or if most of all its clear answers say different, and at least three do (two in a cell of four). Otherwise it matches if most of the further clear answers say alike, and is unclear if they're tied.
- Of two groups in a cell that can't be compared with each other, one wins and the other is unclear, even if that hides a fault there. The one with more alike crossings is tried first, or the earlier if they're equal. A group is passed over if 16 looks stand before it, or if three or more smudges lie between each of its crossings and the next.
- A cell counts as all unclear if none of its crossings gives a clear answer against any of the next 32.

### Examples and looks
- A cell's example and look come from up to ten of its matches, drawn from the whole body. The example is the first of those for which the others' answers of alike lead by three, or else the one with the best lead. If no crossing departs, it's just the first.
- A cell takes the first look whose first cell is alike to it. Pairs of their drawn matches are compared until alike or different leads by six, or none is left, and alike has to be ahead. Cells take their turns from the body's corner, but the looks are numbered in the report's order.
- Where each cell has hundreds of crossings, at least 99 in 100 samples get a right unit with the scanners in README.md's table of units, wherever the damage lies.

### Runs
- Unclear and disputed crossings neither end a run nor count toward its size.
- A departure that could be in a warp run and a weft run goes to the one with more departures, or to the warp if they're equal. It still bridges a gap in the other run, so a broken end isn't cut in two by a broken pick.

### The scanner
- The same answers always give the same report.
- So that a caller can cancel, long work between comparisons is broken up by questions whose answers aren't used.
