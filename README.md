# weave

This library finds the smallest repeating unit of a woven sample, and lists the places that break the pattern. It's for a fabric testing lab whose scanner program is in C++. Your program keeps the images, and says whether two thread crossings look alike, different or unclear.

The library returns a unit that's straight, steps sideways like a twill, or drops. With it come the isolated faults, the runs of faults along one thread, and the *slips*, which are threads that were left out or doubled. Before you rely on a report, read the [limits](#limits).

## Try it

You need Stet, make and a C++20 compiler.

    stet release --lib c weave.stet -o dist/c
    make dist/scan
    dist/scan hosts/cpp/twill.txt

That prints:

    repeat: 4 by 1, stepping 1 to the right
      ##..
    crossings: 232 match, 6 depart, 2 unclear, 0 disputed
    run on end 6: 5 faults from (6, 1) to (6, 9)
    isolated fault at (17, 7)

[scan](hosts/cpp/scan.cpp) is a small caller. Its image is a UTF-8 text file with a character for each crossing, and `?` for a smudge. It can also take a threshold and four margins, as `scan FILE [AGREEMENT_PER_MILLE [LEFT RIGHT TOP BOTTOM]]`.

## Call it

In a crossing, `x` counts warp ends and `y` counts weft picks, both from 0. Save this as hosts/cpp/example.cpp, and run `make dist/example && dist/example`.

```cpp
#include <iostream>
#include "weave.hpp"

int main() {
  auto look = [](weave::Crossing at) { return at.x == 5 && at.y == 9 ? 2 : (at.x + at.y) % 2; };
  auto options = weave::default_options();
  options.min_agreement_per_mille = 980;

  auto report = weave::analyze({.width = 40, .height = 30}, [&](auto a, auto b) {
    return look(a) == look(b) ? weave::Likeness::alike : weave::Likeness::different;
  }, options);

  std::cout << report.repeat().width << " by " << report.repeat().height << "\n";  // 2 by 1
  for (auto at : report.isolated()) std::cout << at.x << ", " << at.y << "\n";     // 5, 9
}
```

Start from `default_options()`, since C++ makes a field that you leave out 0 or false.

| Option | Default | Meaning |
|-|-|-|
| `min_agreement_per_mille` | 950 | The threshold, from 501 to 1000, which is the least score for each 1000 clear crossings |
| `min_run` | 3 | The fewest departures along one thread that make a run, at least 2 |
| `max_gap` | 4 | The most matching crossings between two departures of a run |
| `min_clear_per_mille` | 500 | How many in 1000 of the body's crossings have to be clear, from 0 to 1000 |
| `find_slips` | true | Whether to look for slips |
| `margins` | all 0 | How many ends to leave out at the `left` and `right`, and picks at the `top` and `bottom` |

If no repeat is acceptable, or too little is clear, `analyze` throws `weave::NoRepeat`, which says why. To cancel, throw from your comparison. A size or an option that's out of range, or margins that leave nothing, throw `std::logic_error` before any question is asked.

## Read the report

[weave.hpp](hosts/cpp/weave.hpp) lists what a report has, and [NOTES.md](NOTES.md) has the exact rules.

**The repeat** is the smallest that fits twice each way and meets the threshold, unless one of under twice its area scores better. A repeat's *score* is its matching crossings, less one thread's crossings for each slip. Each known cell of the unit has an `example` crossing and a `look`, and looks are numbered from 0 as they first appear.

**Each crossing is marked** as matching, departing, unclear or disputed. One that departs is a fault. A *disputed* one is in a cell that has no majority, so it lowers the agreement, but it isn't listed as a fault.

**A slip** moves all the cloth beyond it. Each has a `direction`, a `kind` and a `thread`, which is the first that's moved. They're listed warp first, and then by thread. The marks, the faults and `report.cell_of` all follow them. In C, use `weave_slipped_cell`, since `weave_Repeat_cell_of` doesn't know of slips.

**Margins** leave out selvedges or a frayed cut, and what's inside them is the *body*. You get the repeat, slips and faults, or the refusal, that the body would get if it were scanned alone. But every position, in a question or a report, is the whole sample's, and crossings in a margin are marked as unclear.

## Limits

The search is statistical. It's most reliable with a faultless scanner, and a body of 120 threads or more each way that holds its unit four times each way and has at most one stained thread or one slip. Then the report should score as well as the cloth was woven, unless its unit has at most half the area or is let off a slip (rule 5 in NOTES.md). If the slip gains more than it costs, and the woven repeat meets the threshold, the unit should have at most one and a half times the woven area. Even so, about 1 in 1,000 slipped samples is refused or gets a worse report.

### The threshold and the other options

- **The threshold alone decides what is pattern.** At 950, a stripe on one thread in 30 is listed as faults, and at 980 it's part of the unit. A weave that skips a thread regularly may likewise be a small unit with slips. Set the threshold to suit the fabric's rarest detail.
- **A strict threshold can hide a slip.** A twill of 240 by 240 with pick 120 left out has its slip at 995, but at 996 it's a flawless unit of 4 by 120. A larger unit may take in faults in the same way. If the true unit only just meets the threshold, the sample may also be refused, or get too large a unit if it's stained too. Try a lower threshold when a unit is surprisingly large.
- **A weave with one look that's always unclear passes as 1 by 1,** with no faults, since half of a sample may be unclear. Check `tally().unclear`, or raise `min_clear_per_mille`.
- **A floating end in a long satin is listed as isolated faults** at the default `max_gap`. Raise that to the length of the floats, which is 7 for a satin of 8 ends.

### The sample

- **A unit that fits only two or three times may take faults for pattern,** and slips are missed more often there, or in under about 50 threads. Scan a larger sample.
- **Unevenly spaced motifs may be read as one motif with regular slips,** and that happens more often with under four copies of the unit. Scan a larger sample, or raise the threshold.
- **A motif that steps both ways needs a very wide sample.** One that steps by (20, 3) and (-3, 20) is a unit of 409 by 1, so it needs 818 ends, or as many picks.
- **Damaged cloth may be refused, or get a false unit or false runs.** That can happen at any threshold once a fifth is faulty. Slips may be missed once a tenth is faulty or half is smudged, or where they crowd together. Several stained threads, a slip with other damage, or faults that outnumber the faintest detail can leave the unit a thread off or too large. Use margins to look at a sounder patch.
- **A slip in a sparse motif may be taken for pattern,** since it gains about as much as it costs. The unit may then be a thread off, or two or three times too wide. Compare it with the design.
- **The cloth can't always show what slipped,** and nothing can be done about that. A slip in a plain weave, or two together in a 2/2 twill, are always called left out. In a smudge, a stain or a wide stripe, a slip is put at the earliest thread that fits.

### The scanner

- **Uneven light makes false faults, or a false unit,** since distant crossings are compared. Light the sample evenly, or correct the shades before you compare them.
- **A scanner that can't compare distant crossings gets refusals,** even of flawless cloth. Use margins to look at a patch that it can compare across.
- **A scanner that's unclear about 70% of pairs can get slipped cloth refused,** and any poor scanner may miss a slip or put it too late. Take a clearer scan.
- **Wrong answers make false faults.** In large twills, with 3% of pairs wrong, 1 sound crossing in 11.5 million was listed, and 99.7% of true faults were. With 10% wrong, it was 1 in 27,000. With 3% wrong and only four crossings in each cell, it was 1 in 400. Scan more copies of the unit.
- **Unclear answers hide faults, and can spoil the unit.** With 2% of pairs wrong and 30% unclear, 94% of true faults were listed. A unit is *right* if each example looks like most of its cell, and cells share a look just when they truly look alike. This table of units shows how many drawn samples got a right one, so scan four copies each way.

| Pairs wrong | Pairs unclear | 4 crossings in each cell | 6 | 9 | 16 | Over 800 |
|-|-|-|-|-|-|-|
| 3% | none | 98.2% | 100% | 100% | 100% | 100% |
| 2% | 30% | 89.8% | 100% | 100% | 100% | 100% |
| none | 70% | 2.0% | 45.7% | 99.0% | 100% | 100% |

### Time, and `scan`

- **Some cloth takes many comparisons.** A simple weave takes about 4 for each crossing, and a large motif or a refusal often takes 100. A blank border, a mottled yarn or very many looks can take hundreds or thousands. Leave borders out with margins, and cache your answers if they're costly, since a pair may come up again.
- **A refusal can take minutes,** as with two flat tones that are split along the diagonal. There's no limit on the work, so throw from your comparison when you've waited long enough. The longest wait between comparisons is about 0.6 s at 4000 by 4000.
- **`scan` counts code points,** so an emoji with a variation selector is two ends. Draw each crossing with a single code point.

## What's proved

These hold for every report that `analyze` returns, whatever your scanner answers.

- The repeat fits at least twice in each direction, in a rectangle of the body with no slip inside it. Over half of its cells are known.
- The repeat meets the threshold. Each slip is charged a thread of the body, and crossings that are marked unclear aren't counted.
- At least `min_clear_per_mille` in 1000 of the body's crossings are marked as matching, departing or disputed.
- Every crossing maps to one cell of the unit, with the slips counted, and (0, 0) maps to the first. Without slips, moving by a whole repeat leads to the same cell.
- With `find_slips` off, there are no slips.
- Each crossing in a margin is marked as unclear, so it's never listed as a fault or used as an example.
- Unclear answers alone never make a fault or agreement. A crossing matches only if the scanner at least once called it alike to another of its cell, and departs only if it at least once called it different from one.
- A disputed crossing also had a clear answer. It's in an unknown cell, where no crossing matches or departs.
- Each crossing that departs is listed exactly once, alone or in a run, and no other is listed. Each run is on one thread, and has at least `min_run` departures.
- The tally counts the marks.
- A cell's example is one of its own crossings, and is marked as matching.
- Cells share a look only if answers of alike link them, directly or through other cells of that look.

Even if it ends in a refusal, the search only asks about crossings of the body. The compiler also checks that `analyze` uses no clock, outside randomness or other input.

## What's only tested

The proofs would allow a wrong repeat, a missed slip, a false or missed fault, a needless refusal, or a disputed crossing that's marked as unclear. Only tests cover those, and every scanner in them is synthetic.

- Slow models check [the choice of repeat, the marks and the near miss](test/model.tests), [the slips](test/slip_model.tests) and [the runs](test/grouping.tests).
- [Drawn cloth](hosts/cpp/drawn_test.cpp) checks what the first paragraph of the limits says.
- Poor scanners are tried on [faults](test/pairs.tests) and on [the unit's examples and looks](test/right_unit.tests).
- A sample with margins is compared with [its body alone](test/selvedges.tests). The proofs are about the questions that go through [`ask`](core/scanner.stet), in the body's positions. So it's only tested that your scanner gets the whole sample's positions, and never one in a margin.
- Other tests cover the defaults, the C++ interface, `scan`, the number of comparisons and the wait to cancel.

Sizes, options and the scanner's answers are checked on every call. So are the indexes that weren't proved, and that no crossing is compared with itself. A failed check throws `std::logic_error`.

To check it all, run `stet prove --thorough` and `stet test --thorough --scripts`. The scripts in slow/ try more samples.
