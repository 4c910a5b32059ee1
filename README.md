# weave

A library for C++ that finds the smallest repeating unit of a woven sample, and the faults that break it. Your scanner keeps the images, and says whether two thread crossings look alike, different or unclear. The library screens shifts by spot checks, verifies the survivors on every crossing, and builds the unit by majority. A repeat may be straight, step sideways like a twill, or drop. A thread that was left out or doubled is named as one [slip](#slips).

## Build and try it

You need Stet, make and a C++20 compiler.

    stet release --lib c weave.stet -o dist/c
    make dist/scan
    dist/scan hosts/cpp/twill.txt

[scan](hosts/cpp/scan.cpp) is a small caller, whose image is a UTF-8 text file with a character for each crossing and `?` for a smudge. It prints:

    repeat: 4 by 1, stepping 1 to the right
      ##..
    crossings: 232 match, 6 depart, 2 unclear, 0 disputed
    run on end 6: 5 faults from (6, 1) to (6, 9)
    isolated fault at (17, 7)

After the file it takes a threshold, and then all four [margins](#margins) or none: `scan FILE [AGREEMENT_PER_MILLE [LEFT RIGHT TOP BOTTOM]]`.

## Call it

Include [hosts/cpp/weave.hpp](hosts/cpp/weave.hpp), and link as the Makefile does. `x` counts warp ends and `y` weft picks, both from 0.

```cpp
#include <iostream>
#include "weave.hpp"

int main() {
  auto look = [](weave::Crossing at) { return at.x == 5 && at.y == 9 ? 2 : (at.x + at.y) % 2; };
  auto options = weave::default_options();
  options.min_agreement_per_mille = 980;

  auto report = weave::analyze({.width = 40, .height = 30}, [&](auto a, auto b) {
    return look(a) == look(b) ? weave::Likeness::alike : weave::Likeness::different;
  }, options);

  std::cout << report.repeat().width << " by " << report.repeat().height << "\n";  // 2 by 1
  for (auto at : report.isolated()) std::cout << at.x << ", " << at.y << "\n";     // 5, 9
}
```

| Option | Default | Meaning |
|-|-|-|
| `min_agreement_per_mille` | 950 | How many in 1000 clear crossings have to match the unit, from 501 to 1000 |
| `min_run` | 3 | The fewest departures along one thread that make a run, at least 2 |
| `max_gap` | 4 | The most matching crossings between two departures of a run |
| `min_clear_per_mille` | 500 | How many in 1000 of the crossings inside the margins have to match, depart or be disputed, from 0 to 1000 |
| `find_slips` | true | Whether to look for threads that were left out or doubled |
| `margins` | all 0 | How many ends to leave out at the `left` and `right`, and how many picks at the `top` and `bottom` |

Start from `default_options()`, since C++ makes a field that you leave out 0 or false.

The unit is the smallest repeat that meets the threshold, and that no such repeat of less than twice its area outscores. A repeat's *score* is its matching crossings, less a thread for each slip. Against a rival that has over one and a half times its area, and fewer slips, a repeat is let off its dearest slip. [NOTES.md](NOTES.md) has two exceptions, under rule 5.

Set the threshold to suit the fabric's rarest detail. At 950, a stripe on one thread in 30 is reported as faults, and at 980 it's part of the unit. A sample that's over a fifth faulty may be refused however low the threshold is.

Two things call for a larger sample:

- **A motif that steps both ways needs a very wide sample.** One that steps by (20, 3) and (-3, 20) is a 409 by 1 unit, so it needs 818 ends, or as many picks. It's refused at 200 by 200, though that holds nearly 100 copies.
- **A unit that fits only two or three times may have taken faults for pattern.** A 40 by 40 twill with ends 2, 9 and 27 broken is accepted as 18 by 4, with only end 2 listed.

The report also marks each crossing as matching, departing, unclear or *disputed*. A disputed one is in a cell that has no majority, so something is wrong there, but it isn't listed as a fault. Look at `tally().unclear` before you trust a short list of faults, since by default half of the sample, or of what's inside the margins, may be unclear. If no repeat is acceptable, or too little is clear, `analyze` throws `weave::NoRepeat`, which says why. To cancel, throw from your comparison.

A simple weave takes about 4 comparisons a crossing, or 0.1 s for 1000 by 1000 with a trivial scanner. A large motif or a refusal often takes about 100, and a sample with a wide blank border nearly 300, so leave that out with margins. Refusing a mottled yarn with a scanner that's often wrong can take over 2,000, and refusing a small sample a million or so in all. Numbering the unit's looks takes 6 comparisons for each cell and look, which matters if there are thousands of looks. That rises to about 20 if 70% of pairs are unclear, and never passes 100. If there are faults, checking each cell's example takes about 3 clear answers more. There's no limit on the work, so throw from your comparison if you need one. A pair may be asked about more than once, so cache your answers if they're costly.

Looking for a smaller near miss usually adds under 20 comparisons a crossing to a refusal. A stained motif that fits only twice costs the most. One with 1,000 looks took over 500. One of 480 by 480 took 11 to 25 s. That work needs few answers, so it asks idle questions to let you cancel, and its longest wait was about 0.01 s. Waits grow with the sample, to about 0.6 s at 4000 by 4000.

## Margins

To leave out selvedges or a frayed cut, set the margins. What's inside them is the *body*.

```cpp
options.margins = {.left = 16, .right = 16, .top = 0, .bottom = 0};
```

The repeat, the slips and the faults are those that the body would get if it were cut out and scanned alone, and so is a refusal. So what this page says of a sample's size, or of a thread's length, goes for the body. But every position, in a question or in the report, is the whole sample's, and (0, 0) is still in the unit's first cell. A negative margin, or margins that leave no body, throw `std::logic_error`.

Your scanner is never asked about a crossing in a margin. Those are marked and tallied as unclear, but they count neither for nor against `min_clear_per_mille`, which is a share of the body. So you can look at one small patch of a scan.

## Slips

A pick or an end that's left out or doubled moves all the cloth beyond it. `report.slips()` lists each one's `direction`, its `thread`, which is the first that's moved, and its `kind`. They come warp first, and then by thread. `scan` prints them before the runs:

    slip at end 50: doubled
    slip at pick 80: left out

Each slip costs as many matching crossings as one thread of the body has, so it's listed only if it gains more than that, and the threshold has to be met with the slips charged. The unit, the marks, the faults and `report.cell_of` all follow the slips. In C, use `weave_slipped_cell`, since `weave_Repeat_cell_of` doesn't know of them. A report with no slips, or a refusal, is just what you'd get with `find_slips` off.

The cloth can't always show what happened:

- **A plain weave can't show which kind a slip is,** so it's always called left out. The same goes for two slips together in a 2/2 twill.
- In a smudge, a stain or a wide stripe, a slip is put at the earliest thread that fits. A poor scanner may move it to a later one.
- A weave that skips a thread regularly is reported as a small unit with slips, if that meets the threshold.
- **A slip that doesn't pay for its thread may be taken for pattern,** even by a unit two or three times too wide. So may one that pays, by a unit that's one thread off.
- **Like motifs that are spaced unevenly may be reported as one motif with regular slips.** Flawless blocks of 10 by 8, alternately 32 and 31 ends apart, are 32 by 24 with two slips at 252 by 240. A threshold of 990 gives the true 63 by 24.

The search may miss slips, and then gives a refusal, runs on sound threads or a false unit:

- **In badly damaged cloth,** from about a tenth faulty or a half smudged, or where the faults outnumber the pattern's faintest detail.
- **Where slips crowd together:** more than four at one thread or under one smudge, or so close that most copies of the unit have one.
- **In a small sample,** under about 50 threads one way or with only two to four copies of the unit. Here a slip that gains little more than its thread may also be missed or misplaced.
- **In a very sparse motif,** where a slip costs about as much as it explains. The unit may then be a thread off.
- **With a poor scanner,** which can spoil the fit of the true unit and of all its multiples.

In drawn samples of 12 kinds of weave, with a few slips and up to 3% of scattered faults, under 1 in 100 of the larger ones got a worse answer than they were woven with. Up to 5 in 100 of the small ones did.

Flawless cloth takes almost no more comparisons with `find_slips` on, since the search reads the report that has none. [NOTES.md](NOTES.md) has the exceptions. A slipped sample or a refusal usually takes 10 to 40 more a crossing, but one with very many looks can take hundreds or a few thousand. The search also takes time of its own, about 2 s for a faulty jacquard of 1000 by 1000, or 25 s if it has slipped both ways. If a report has between one and eight threads' worth of faults, every single slip is scored too, which adds about 0.2 s for each million crossings of a twill. With fewer faults, that's done just for the smaller units that the report's might be hiding a slip in.

## One stain or one slip

Take cloth of 120 threads or more each way that holds its unit at least four times each way, with at most one stained thread or one slip, and a faultless scanner. The report should score at least as well as the cloth was woven, unless its unit has at most half the area, or is let off a slip against the woven one. If the slip pays for its thread, the unit should have at most one and a half times the woven area. That's tested and not proved, and the search has limits:

- **With a slip,** about 1 in 3,000 drawn samples got a worse report, in a very sparse motif. Up to 1 in 1,000 were refused, each a block motif on a woven ground. None of thousands did with a stain, or with no damage.
- **At a threshold that the true unit meets only with its slip,** about 2 in 100 block motifs whose slip pays by under a thread were refused.
- **The search sets aside only one stained thread.** With several, a large motif may get a unit that's a thread off.
- **A unit can still be too large if there's other damage.** None was, in about 4,200 drawn samples with just one slip that pays. With a stain or scattered faults as well, 2 in 1,100 block motifs got about twice the area, and it's likelier at a threshold that the true unit only just meets. With a slip each way, about 3 in 100 did.

## False faults

Before a crossing is listed, it's compared with more of the crossings that match its cell, which takes about three comparisons for each fault. These rates are from 200 twills of 240 by 240, whose wrong and unclear pairs were drawn independently.

| Pairs wrong | Pairs unclear | False faults in 11.5 million sound crossings | True faults listed |
|-|-|-|-|
| 3% | none | 1 | 99.7% |
| 2% | 10% | 0 | 98.7% |
| 2% | 30% | 1 | 94.2% |
| 10% | none | 429 | 97.2% |

A small cell has fewer crossings to ask. With 3% wrong, about 1 sound crossing in 70,000 was listed where each cell had eight, 1 in 1,700 where it had five, and 1 in 400 where it had four. A wrong answer can also clear a true fault in a small cell, if few others are clear. With 2% wrong and 30% unclear, 92.7% were listed where each cell had six.

## The unit

Each known cell of `report.unit()` has a `look`, numbered from 0 in order of first appearance, and an `example`, which may be any of its matching crossings. A unit is *right* if each example truly looks like most of its cell, and two cells share a look just when they truly look alike. This is how many samples got one:

| Pairs wrong | Pairs unclear | 4 crossings in each cell | 6 | 9 | 16 | Over 800 |
|-|-|-|-|-|-|-|
| 3% | none | 98.2% | 100% | 100% | 100% | 100% |
| 2% | 30% | 89.8% | 100% | 100% | 100% | 100% |
| none | 70% | 2.0% | 45.7% | 99.0% | 100% | 100% |

Each rate in the last column is from 1,800 twills and herringbones, with up to ten threads stained, frayed or miswoven, at the edge or inside. The others are each from 1,000 motifs of 8 by 8 with a small stain, which [slow/small_cells.sh](slow/small_cells.sh) draws. They leave out unknown cells, and count a refusal as wrong.

A small cell may not give enough clear answers, and then it usually gets a look of its own, with no warning. So if your scanner is often unclear, use a sample that holds the unit four times each way.

## What's proved

These hold for every report that `analyze` returns, whatever your scanner answers.

- The repeat fits at least twice in each direction, in a rectangle of the body with no slip inside it. Over half of its cells are known.
- The repeat meets the threshold. Each slip is charged a thread of the body, and crossings that are marked unclear aren't counted.
- At least `min_clear_per_mille` in 1000 of the body's crossings are marked as matching, departing or disputed.
- Every crossing maps to one cell of the unit, with the slips counted, and (0, 0) maps to the first. Without slips, moving by a whole repeat leads to the same cell.
- With `find_slips` off, there are no slips.
- Each crossing in a margin is marked as unclear, so it's never listed as a fault or used as an example.
- Unclear comparisons never count as faults or as agreement. The proved part is that they can't do so alone: a crossing matches only if the scanner at least once called it alike to another of its cell, and departs only if it at least once called it different from one.
- A disputed crossing also had a clear answer. It's in an unknown cell, where no crossing matches or departs.
- Each crossing that departs is listed exactly once, alone or in a run, and no other is listed. Each run is on one thread, and has at least `min_run` departures.
- The tally counts the marks.
- A cell's example is one of its own crossings, and is marked as matching.
- Cells share a look only if answers of alike link them, directly or through other cells of that look.

Even if it ends in a refusal, the search only asks about crossings of the body. The compiler also checks that `analyze` uses no clock, outside randomness or other input.

The proofs leave three gaps, which only tests cover:

- **They don't say that a report is the right one.** They'd allow a wrong repeat, a missed or misplaced slip, or a needless refusal.
- **They don't say that a mark is the right one.** They'd allow a false fault or a missed one. They'd also allow a disputed crossing to be marked unclear, which would raise the agreement.
- **They stop one step short of your scanner.** They're about the questions that go through [`ask`](core/scanner.stet), in the body's positions. No proof says that every question goes that way, or that [`relay`](core/margins.stet) then adds the margins. So it's only tested that your scanner gets the whole sample's positions, and never one in a margin.

## What's only tested

- That a repeat is found and is the smallest that isn't outscored, that each cell follows its majority, that cells which look alike share a look, and that a refusal's near miss is true and isn't copies of a miss that agrees as well. These are compared with a [model](test/model.tests) that tries every repeat. The screen is statistical, so it can miss a repeat in a badly damaged sample ([NOTES.md](NOTES.md) says when).
- That slips are found, are the best for their repeat and are listed in order. These are compared with a [model](test/slip_model.tests) that scores every list of up to two. It also checks that `find_slips` changes nothing unless it reports slips.
- That no report is worse than [drawn cloth](hosts/cpp/drawn_test.cpp) was woven, with one stain or one slip, that a slip that pays doesn't leave the unit much too large, and that a unit with slips gives way to one that it's copies of.
- That a sample with margins is accepted just when its body would be, and gets the questions, the repeat, the slips, the faults and the refusal that [its body would alone](test/selvedges.tests), and that its looks are numbered in order.
- That a unit is accepted if the near miss is copies of it, and how long a caller may wait to cancel.
- Which departures make a run, where it begins and ends, and so all that `max_gap` does. These are compared with [another model](test/grouping.tests).
- How it copes with a scanner that's unclear or wrong about [single pairs](test/pairs.tests). In samples that held the unit four times each way, one such pair for every crossing left the report as the model's. No two wrong pairs made a fault in a flawless cell of five to seven crossings.
- That the unit is right with a poor scanner. Its examples and looks are compared with [drawn, damaged cloth](test/right_unit.tests).
- That a departure is compared with more of its cell before it's listed, and that `min_clear_per_mille` refuses no sample that has enough clear.
- The defaults, the C++ interface, and the number of comparisons on large and awkward samples.

Every scanner in the tests is synthetic.

Sizes, options and the scanner's answers are checked at run time. So are the indexes that weren't proved, and that no crossing is compared with itself. A failed check throws `std::logic_error`.
