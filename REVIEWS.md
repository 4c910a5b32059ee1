# Reviews

## 2027-01-08, at 8553acd

One bug was found. Samples are 240 by 240, with a faultless scanner and the default options, unless given. The twill is `#` where (x - y) mod 4 is 0 or 1, and `.` elsewhere.

### What was tried

All of it ran against a release build, through `scan` or a C++ caller.

- About 8,000 samples built from a known answer: 19 weaves and drawn checks, stripes and motifs, with slips, stains, broken threads and smudges. Over 700 were also given margins, and each got its body's repeat, marks and number of questions.
- 40,000 small samples with drawn options, and scanners that are wrong, unclear or change their minds. None panicked, or asked about a margin.
- One slip near an edge in nine weaves, and about 3,000 flawless stripes.
- 18 kinds of cloth at sizes from 16 by 20,000 to 4,000 by 240. Most took under 10 s. The slowest were refusals of very thin strips: 30 s for random stripes at 20,000 by 24, and over 40 s, when it was stopped, for a blank border at 16 by 20,000.
- Six threads at once, a call from inside a comparison, canceling at 100 points, an answer that's out of range, and a sample of 2^28 each way.

### Bug: a slip near the first end or pick is missed or misplaced, and sound threads are listed as runs

This happens in large cloth that has no other damage, so it's none of the cases in which README.md says that slips may be missed. NOTES.md says that a repeat's slips are those that give the best score.

**Missed.** A pinstripe is the twill with `o` on each end where x mod 12 is 5. Leave out end 5, so that each end from 5 on shows what the next would have.

    awk 'BEGIN { for (y = 0; y < 240; y++) { for (x = 0; x < 240; x++) {
      e = x + (x >= 5); printf "%s", (e % 12 == 5 ? "o" : (e + 3 * y) % 4 < 2 ? "#" : ".")
    } print "" } }' > pinstripe.txt
    dist/scan pinstripe.txt

- Right: 12 by 4, 57,600 matching, `slip at end 5: left out` and no faults. That scores 57,360. The mirror image gets just that, with its slip at end 235.
- Got: no slip, and 720 faults in five runs, on ends 0 to 4. That scores 56,880.

It's the same at 1000 by 1000, and with ends and picks exchanged.

**Misplaced.** A herringbone is the twill where x mod 16 is under 8, and elsewhere shows what the twill has at (1 - x, y). Leave out end 24 and pick 58, and run `scan FILE 950 20 20 0 0`.

- Right: 48,000 matching, slips at end 24 and pick 58, and no faults. That scores 47,560. Both slips are found with no margins.
- Got: `slip at end 29: left out`, the slip at pick 58, and 600 faults in five runs, on ends 24 to 28. That scores 46,960.
- At a threshold of 985 it's refused, at 871 in 1000, though the right answer has 990.
- With end 24 alone left out, there's no slip, and 600 faults on ends 20 to 23.

With one slip within ten ends of an edge, 8 of 448 herringbones and 7 of 448 pinstripes scored less than they were woven with, all at the left edge. Seven other weaves had none. A wider stripe is misplaced further in: with `o` where x mod 24 is 11, and end 11 left out, a threshold of 970 gives a slip at end 16 and 720 faults.

### For the owner to decide

Each of these is allowed by README.md or NOTES.md, but could hurt a lab.

1. **Flawless cloth can get a unit that's one end short.** Take a satin that's raised where (x - 3y) mod 8 is 0, whose raised ends have a second color where x mod 32 is under 12. Its repeat is 32 by 8, and a threshold of 990 finds that. By default it's 31 by 8 dropping 5, with 720 isolated faults and 480 disputed. Rule 5 allows this, since 16 by 8 meets the threshold, at 956, and the true unit is exactly twice that. But the rule is there so that a check of 200 isn't reported as 198. Of 220 such striped satins, 12 got a unit like this. Should a unit of exactly twice the area be able to beat one that's nearly twice?
2. **Margins can get sound cloth refused.** The flawless twill is accepted with margins of 35 all round, and is refused as too unclear with 36. `scan` can't lower `min_clear_per_mille`. This is the open question in NOTES.md.
3. **A stricter threshold can hide a fault.** The twill with pick 120 left out has one slip by default. At 996 it's accepted as 4 by 120, with no slip, no fault and no warning.
4. **A weave of which one look is always unclear passes as plain cloth.** The twill with `?` for each `.` is accepted as 1 by 1 with no faults. Only the tally, which is half unclear, shows it.
5. **A scanner that can't compare distant crossings gets refusals.** One that's unclear about crossings over 150 threads apart gets the twill, with one broken end, refused as too unclear, though every crossing has thousands that it can be compared with.
6. **`scan` counts code points, and not what's seen as a character.** A twill of 24 by 8 that's drawn in emoji with variation selectors (U+FE0F) is read as 48 ends wide. It's reported as 2 by 4, and a fault at (9, 3) is put at (18, 3).

## 2027-01-08, second review, at 132b018

Two more bugs were found. The code is the same as above, and so are the defaults and the twill. This review looked where that one didn't: large stepped motifs, slips with a poor scanner, and scanners that measure shade.

### What was tried

All of it ran against a release build, through `scan` or a C++ caller.

- About 5,500 samples with a faultless scanner, each compared with the score of the repeat and slips that it was woven with. They had straight, brick and half-drop motifs of up to 64 by 64, with broken threads, stains or scattered faults, or else up to six slips away from the edges.
- About 1,600 samples of 14 weaves, most with slips, and scanners with up to 3% of pairs wrong or up to 70% unclear. In the drawn ones that got no slips, `find_slips` off gave the same marks or refusal.
- Scanners that compare shades within a tolerance, under uneven light.
- 1,600 calls in one process that were accepted, refused, canceled or out of range. Memory didn't grow. A thread with a stack of 64 KB was enough for a slipped twill of 60 by 60.
- Folded corners, round swatches, two cloths in one sample, 295 slips in 8,000 picks, and a threshold of 1000, at up to 1000 by 1000.
- `scan` on a pipe, which works, and on a folder, a byte order mark and a blank last line, which each exit with 2.

Nothing panicked.

### Bug 1: one broken thread gives a brick motif a wrong unit, false runs and slips that aren't there

The cloth has blocks of 30 by 20 in a unit of 60 by 60, which steps by 30. One pick, `p`, is stained, and nothing else is wrong.

    awk -v p=180 'BEGIN { for (y = 0; y < 240; y++) { for (x = 0; x < 240; x++)
      printf "%s", (y == p ? "o" : (x + 30 * int(y / 60)) % 60 < 30 && y % 60 < 20 ? "#" : ".")
    print "" } }' > brick.txt
    dist/scan brick.txt

- Right: 60 by 60 stepping 30, no slips, and one run of 240 faults on pick `p`. That scores 57,360. It's what `p=100` gets, and what `p=180` gets at a threshold of 990.
- Got: 60 by 59, `slip at pick 61: doubled`, `slip at pick 121: doubled`, and 12 more runs, on the sound picks 0, 199 and 239. That scores 56,520.
- With `p=65` it got 59 by 60 stepping 28, with 1,419 faults in 63 runs and 87 disputed. That scores 56,094, and is the same with `find_slips` off.
- With `p=120` it got 60 by 61, with 480 faults and 840 disputed. That's both larger than the true unit and a worse fit, at 56,280.

Rule 5 in NOTES.md says that a repeat of less than twice the area wins if it scores better, so that a check of 200 isn't reported as 198. NOTES.md lets the search pass over one that explains under about a third of the misfits, but here the true repeat leaves only 240 of 1,506 at `p=65`. The sample is 0.4% faulty, and there's no warning.

Of the 240 places for the stained pick, 80 got a wrong answer, and 24 of those had false slips. It also happens with five copies each way: at 300 by 300, `p=124` gets 60 by 61 and two slips. So does a brick of 150 by 150 with blocks of 75 by 50, at 600 by 600 with pick 300 stained, which gets 150 by 149 and two slips.

Among 792 drawn block motifs that fit four to six times each way, 7 got such a unit. All were bricks or half drops on a blank ground, with a stained end or pick. It wasn't seen in flawless cloth, with a small stain, or where the broken thread had one of the cloth's own looks.

### Bug 2: with slips and a scanner that's sometimes wrong, the unit can be two copies of the true one

This one is rare: it was 1 of about 950 slipped samples with 3% of pairs wrong. The cloth is a 3/1 twill with end 45 doubled and end 119 left out. `poor_scanner_of` is in hosts/cpp/check.hpp.

    Look look = [](int64_t x, int64_t y) {
      x += (x >= 119) - (x >= 45);
      return int((x + 3 * y + 3) % 4 < 3);
    };
    auto report = weave::analyze({244, 228}, poor_scanner_of(look, 244, 0, 30));

- Right: 4 by 1 stepping 1, with the two slips, as a faultless scanner gets. SPEC.md asks for the smallest unit, and NOTES.md says that an accepted unit gives way to a smaller, acceptable one that it's copies of, even if the screen dropped that one.
- Got: 4 by 2 stepping 2, with the same slips, and every crossing matching.

### For the owner to decide

These follow on from the six above.

7. **A scanner that's often unclear can get slipped cloth refused.** Take the herringbone above with pick 80 left out, and `poor_scanner_of(look, 240, 700, 0)`, which is never wrong. It's refused, with a near miss of 4 by 2 at 751. Without the slip it's accepted. Of 17 places for the slip, 6 were refused, and none were with 60% unclear. Ten drawn samples, of six weaves, were refused at 70% too. README.md warns that slips may be missed in cloth that's half smudged, but its table of units gives this scanner 100% in large samples.
8. **Uneven light makes false faults, with no warning.** Give the twill shades of 0 and 120, add 0 to 9 of noise and a rise of 60 from left to right, stain (100, 100), and call two crossings alike if they're under 45 apart. Every sound crossing is still alike to the nearby ones of its cell, but 401 sound ones were listed as faults. With a rise of 80, it was accepted as 40 by 4 with over 2,300. README.md's rates of false faults are for independent mistakes, and it doesn't say that the light has to be even.
9. **A refusal can take minutes.** A sample of two flat tones, split where x > y, took about 60 s at 600 by 600. At 1000 by 1000 it took 385 s and 1.1 billion comparisons. With the twill in place of one tone, that took 40 s. README.md says that there's no limit on the work, and `scan` sets none.
