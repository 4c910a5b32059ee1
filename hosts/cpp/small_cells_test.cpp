// Measures how often the unit is right where cells have few crossings, for README.md's table.
#include <cstdio>

#include "right_unit.hpp"

// Draws 1000 two-color motifs of 8 by 8, each with a quarter of one pick stained. Returns how many
// get a right unit.
static int right_units(int across, int down, int unclear, int wrong) {
  weave::Sample sample{8 * across, 8 * down};
  int right = 0;
  for (int seed = 0; seed < 1000; seed++) {
    int64_t stained_pick = seed % 3 * (sample.height - 1) / 2;
    Look look = [=](auto x, auto y) {
      return y == stained_pick && x < sample.width / 4 ? 2 : noise(8 * seed + x % 8, y % 8) % 2;
    };
    try {
      auto compare = poor_scanner_of(look, sample.width + seed, unclear, wrong);
      right += has_right_unit(weave::analyze(sample, compare), sample, look);
    } catch (const weave::NoRepeat&) {
      // A refusal counts against the rate.
    }
  }
  return right;
}

// `least` has the rates for cells of 4, 6, 9 and 16 crossings.
static bool reaches(int unclear, int wrong, std::vector<int> least) {
  const int copies[][2] = {{2, 2}, {2, 3}, {3, 3}, {4, 4}};
  bool holds = true;
  std::printf("%3d wrong and %3d unclear in 1000:", wrong, unclear);
  for (size_t size = 0; size < least.size(); size++) {
    int right = right_units(copies[size][0], copies[size][1], unclear, wrong);
    std::printf(" %4d", right);
    holds &= right >= least[size];
  }
  std::printf("\n");
  return holds;
}

int main() {
  check(reaches(0, 30, {982, 1000, 1000, 1000}));
  check(reaches(300, 20, {898, 1000, 1000, 1000}));
  check(reaches(700, 0, {20, 457, 990, 1000}));
}
