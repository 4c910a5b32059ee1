# Reviews

## 2027-01-08, at 8553acd

One bug was found. Samples are 240 by 240, with a faultless scanner and the default options, unless given. The twill is `#` where (x - y) mod 4 is 0 or 1, and `.` elsewhere.

### What was tried

All of it ran against a release build, through `scan` or a C++ caller.

- About 8,000 samples built from a known answer: 19 weaves and drawn checks, stripes and motifs, with slips, stains, broken threads and smudges. Over 700 were also given margins, and each got its body's repeat, marks and number of questions.
- 40,000 small samples with drawn options, and scanners that are wrong, unclear or change their minds. None panicked, or asked about a margin.
- One slip near an edge in nine weaves, and about 3,000 flawless stripes.
- 18 kinds of cloth at sizes from 16 by 20,000 to 4,000 by 240. Most took under 10 s. The slowest were refusals of very thin strips: 30 s for random stripes at 20,000 by 24, and over 40 s, when it was stopped, for a blank border at 16 by 20,000.
- Six threads at once, a call from inside a comparison, canceling at 100 points, an answer that's out of range, and a sample of 2^28 each way.

### Bug: a slip near the first end or pick is missed or misplaced, and sound threads are listed as runs

This happens in large cloth that has no other damage, so it's none of the cases in which README.md says that slips may be missed. NOTES.md says that a repeat's slips are those that give the best score.

**Missed.** A pinstripe is the twill with `o` on each end where x mod 12 is 5. Leave out end 5, so that each end from 5 on shows what the next would have.

    awk 'BEGIN { for (y = 0; y < 240; y++) { for (x = 0; x < 240; x++) {
      e = x + (x >= 5); printf "%s", (e % 12 == 5 ? "o" : (e + 3 * y) % 4 < 2 ? "#" : ".")
    } print "" } }' > pinstripe.txt
    dist/scan pinstripe.txt

- Right: 12 by 4, 57,600 matching, `slip at end 5: left out` and no faults. That scores 57,360. The mirror image gets just that, with its slip at end 235.
- Got: no slip, and 720 faults in five runs, on ends 0 to 4. That scores 56,880.

It's the same at 1000 by 1000, and with ends and picks exchanged.

**Misplaced.** A herringbone is the twill where x mod 16 is under 8, and elsewhere shows what the twill has at (1 - x, y). Leave out end 24 and pick 58, and run `scan FILE 950 20 20 0 0`.

- Right: 48,000 matching, slips at end 24 and pick 58, and no faults. That scores 47,560. Both slips are found with no margins.
- Got: `slip at end 29: left out`, the slip at pick 58, and 600 faults in five runs, on ends 24 to 28. That scores 46,960.
- At a threshold of 985 it's refused, at 871 in 1000, though the right answer has 990.
- With end 24 alone left out, there's no slip, and 600 faults on ends 20 to 23.

With one slip within ten ends of an edge, 8 of 448 herringbones and 7 of 448 pinstripes scored less than they were woven with, all at the left edge. Seven other weaves had none. A wider stripe is misplaced further in: with `o` where x mod 24 is 11, and end 11 left out, a threshold of 970 gives a slip at end 16 and 720 faults.

### For the owner to decide

Each of these is allowed by README.md or NOTES.md, but could hurt a lab.

1. **Flawless cloth can get a unit that's one end short.** Take a satin that's raised where (x - 3y) mod 8 is 0, whose raised ends have a second color where x mod 32 is under 12. Its repeat is 32 by 8, and a threshold of 990 finds that. By default it's 31 by 8 dropping 5, with 720 isolated faults and 480 disputed. Rule 5 allows this, since 16 by 8 meets the threshold, at 956, and the true unit is exactly twice that. But the rule is there so that a check of 200 isn't reported as 198. Of 220 such striped satins, 12 got a unit like this. Should a unit of exactly twice the area be able to beat one that's nearly twice?
2. **Margins can get sound cloth refused.** The flawless twill is accepted with margins of 35 all round, and is refused as too unclear with 36. `scan` can't lower `min_clear_per_mille`. This is the open question in NOTES.md.
3. **A stricter threshold can hide a fault.** The twill with pick 120 left out has one slip by default. At 996 it's accepted as 4 by 120, with no slip, no fault and no warning.
4. **A weave of which one look is always unclear passes as plain cloth.** The twill with `?` for each `.` is accepted as 1 by 1 with no faults. Only the tally, which is half unclear, shows it.
5. **A scanner that can't compare distant crossings gets refusals.** One that's unclear about crossings over 150 threads apart gets the twill, with one broken end, refused as too unclear, though every crossing has thousands that it can be compared with.
6. **`scan` counts code points, and not what's seen as a character.** A twill of 24 by 8 that's drawn in emoji with variation selectors (U+FE0F) is read as 48 ends wide. It's reported as 2 by 4, and a fault at (9, 3) is put at (18, 3).
