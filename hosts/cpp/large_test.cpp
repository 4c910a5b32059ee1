// Analyzes large samples, including those that could make the search try a great many repeats.
// The first argument is the number of threads each way, which has to be at least 1000. A second,
// "accepted" or "refused", picks just those samples.
#include <algorithm>
#include <chrono>
#include <cstdio>

#include "outcome.hpp"

static int64_t side = 1000;

// A sample that has no true repeat may come closest to the threshold with any.
static const std::string any_refusal = "any refusal";

// `budget` is the most comparisons that the analysis may make for each crossing.
static void expect_of_scanner(const char* name, const std::string& expected, int threshold,
                              int budget, weave::Compare compare) {
  auto options = options_of(threshold);
  options.min_clear_per_mille = 0;  // The search has to cope with mostly unclear samples too.

  // The name comes first, to show which sample it was if that goes over its budget.
  std::printf("%-24s ", name);
  std::fflush(stdout);
  auto start = std::chrono::steady_clock::now();
  auto outcome = outcome_of({side, side}, compare, options, budget * side * side);
  std::chrono::duration<double> time = std::chrono::steady_clock::now() - start;
  std::printf("%-22s %6.1f comparisons a crossing, %5.2f s\n", outcome.headline().c_str(),
              double(outcome.comparisons) / (side * side), time.count());
  check(expected == any_refusal ? !outcome.report : outcome.headline() == expected);
}

static void expect(const char* name, const std::string& expected, int threshold, int budget,
                   Look look) {
  expect_of_scanner(name, expected, threshold, budget, scanner_of(look));
}

static void try_accepted_samples() {
  expect("clean twill", "4x1 step 1,0", 950, 5, twill);
  expect("faults and smudges", "4x1 step 1,0", 950, 10, [](auto x, auto y) {
    return noise(x, y) < 300 ? smudge : twill(x, y) ^ (noise(x, y) >= 970);
  });
  expect("nearly all smudged", "4x1 step 1,0", 950, 20, [](auto x, auto y) {
    return noise(x, y) < 900 ? smudge : twill(x, y);
  });
  expect("a fifth faulty", "4x1 step 1,0", 750, 6, [](auto x, auto y) {
    return twill(x, y) ^ (noise(x, y) < 200);
  });
  expect_of_scanner("a poor scanner", "4x1 step 1,0", 950, 8,
                    poor_scanner_of(twill, side, 300, 20));
  expect_of_scanner("unclear pairs", "4x1 step 1,0", 1000, 20,
                    poor_scanner_of(twill, side, 800, 0));
  expect("half-drop jacquard", "300x240 step 0,120", 950, 15, [](auto x, auto y) {
    return noise(x, y + side) < 10 ? 9 : noise(x % 300, (y + x / 300 * 120) % 240) % 4;
  });
  expect("motif on a plain ground", "200x200 step 0,0", 990, 50, [](auto x, auto y) {
    return x % 200 < 30 && y % 200 < 30 ? 2 : plain(x, y) ^ (noise(x, y) < 3);
  });
  expect("one spot in 10,000", "100x100 step 0,0", 1000, 20, [](auto x, auto y) {
    return x % 100 == 7 && y % 100 == 9 ? 2 : plain(x, y);
  });
  expect("large check", "200x100 step 100,0", 950, 150, [](auto x, auto y) {
    return plain(x / 100, y / 100);
  });
  expect("29 slips", "4x1 step 1,0", 950, 50, [](auto x, auto y) {
    return twill(x + x * x / 70000, y + y * y / 66000);
  });
}

static void try_refused_samples() {
  expect("noise", "no pattern", 950, 1, [](auto x, auto y) { return noise(x, y) % 2; });
  expect("lopsided noise", "near 1x1 step 0,0", 950, 20, [](auto x, auto y) {
    return noise(x, y) < 250;
  });
  expect("barely lopsided noise", "near 1x1 step 0,0", 950, 20, [](auto x, auto y) {
    return noise(x, y) < 320;
  });
  expect("random stripes", any_refusal, 950, 100, [](auto, auto y) { return noise(0, y) % 2; });
  expect("all smudged", "too unclear", 950, 1, [](auto, auto) { return smudge; });

  const std::string near_plain = "near 2x1 step 1,0";
  expect("just too many faults", near_plain, 950, 10, [](auto x, auto y) {
    return plain(x, y) ^ (noise(x, y) < 52);
  });
  expect("two broken ends", near_plain, 1000, 50, [](auto x, auto y) {
    return x == 100 || x == 300 ? 0 : plain(x, y);
  });
  expect("many bad picks", near_plain, 950, 50, [](auto x, auto y) {
    return plain(x, y) ^ (noise(0, y) < 80);
  });
  expect("a stain", near_plain, 950, 50, [](auto x, auto y) {
    return x < side * 2 / 5 && y < side * 2 / 5 ? 2 : plain(x, y);
  });
  expect("a band", "near 1x2 step 0,1", 950, 70, [](auto x, auto y) {
    return y < side / 5 ? 2 : plain(x, y);
  });
  expect("a faulty jacquard", "near 300x240 step 0,0", 950, 25, [](auto x, auto y) {
    return noise(x, y + side) < 60 ? 9 : noise(x % 300, y % 240) % 4;
  });
  expect("two weaves joined", any_refusal, 950, 100, [](auto x, auto y) {
    return y < side / 2 ? twill(x, y) : plain(x, y);
  });
}

int main(int argc, char** argv) {
  if (argc > 1) side = std::stoll(argv[1]);
  std::string only = argc > 2 ? argv[2] : "";

  if (only != "refused") try_accepted_samples();
  if (only != "accepted") try_refused_samples();
}
