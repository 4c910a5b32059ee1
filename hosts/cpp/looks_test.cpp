// Checks the unit's looks and examples, in cloth of many widths and with poor scanners. The argument
// is how far apart the widths are.
#include <algorithm>
#include <array>
#include <cstdio>

#include "outcome.hpp"
#include "right_unit.hpp"

static int stride = 10;

constexpr int stain = 2;

// Two cells have look 0 and a raised example, and then two have look 1 and a sunk one.
static bool has_twill_unit(const weave::Report& report, const Look& look) {
  return std::ranges::equal(report.unit(), std::array{0, 0, 1, 1}, [&](auto cell, int number) {
    auto example = cell.value.example;
    return cell.value.look == number && look(example.x, example.y) == (number == 0);
  });
}

struct Case {
  const char* name;
  Look look;
  // How many in each thousand pairs the scanner is unclear about, and wrong about.
  int unclear = 0, wrong = 0;
  bool find_slips = true;
  // What the report has at a width of 240, where its unit has to be right.
  bool is_twill = true;
  size_t runs = 0;
  std::string slips = "";
  // The most comparisons for each crossing, on average.
  double budget;
};

static void try_widths(const Case& test) {
  auto options = options_of(950, test.find_slips);
  int64_t asked = 0, crossings = 0;
  int wrong_units = 0;
  bool is_as_expected = false;
  for (int width = 220; width < 270; width += stride) {
    auto compare = poor_scanner_of(test.look, width, test.unclear, test.wrong);
    auto outcome = outcome_of({width, 240}, compare, options);
    const auto& report = outcome.report.value();
    asked += outcome.comparisons;
    crossings += width * 240;

    check(std::ranges::all_of(report.unit(), [](auto cell) { return cell.is_some; }));
    bool is_right = has_right_unit(report, {width, 240}, test.look);
    wrong_units += !is_right;
    if (width != 240) continue;
    is_as_expected = is_right && (!test.is_twill || has_twill_unit(report, test.look)) &&
                     report.runs().size() == test.runs && text_of(report.slips()) == test.slips;
  }

  std::printf("%-32s %2d wrong units, %5.1f comparisons a crossing\n", test.name, wrong_units,
              double(asked) / crossings);
  check(is_as_expected);
  check(wrong_units <= 1);
  check(asked <= test.budget * crossings);
}

static Look stained_picks(int count, Look look) {
  return [=](auto x, auto y) { return y < count ? stain : look(x, y); };
}

static int herringbone(int64_t x, int64_t y) { return twill(x % 16 < 8 ? x : 17 - x % 16, y); }

static void a_damaged_edge_stays_out_of_the_unit() {
  try_widths({.name = "six stained picks", .look = stained_picks(6, twill), .wrong = 30,
              .runs = 6, .budget = 6.9});
  try_widths({.name = "the same, with find_slips off", .look = stained_picks(6, twill), .wrong = 30,
              .find_slips = false, .runs = 6, .budget = 6.8});
  try_widths({.name = "one stained pick", .look = stained_picks(1, twill), .unclear = 300,
              .wrong = 20, .runs = 1, .budget = 6.0});

  Look miswoven = [](auto x, auto y) { return twill(x, y < 2 ? y + 3 : y); };
  try_widths({.name = "two miswoven picks", .look = miswoven, .unclear = 300, .wrong = 20,
              .runs = 2, .budget = 6.0});

  Look slipped = [](auto x, auto y) { return twill(x, y + (y >= 100)); };
  try_widths({.name = "stained picks and a slip", .look = stained_picks(6, slipped), .wrong = 30,
              .runs = 6, .slips = "pick 100 left out", .budget = 93.0});

  Look stained_ends = [](auto x, auto y) { return x < 6 ? stain : herringbone(x, y); };
  try_widths({.name = "a herringbone's stained ends", .look = stained_ends, .unclear = 300,
              .wrong = 20, .is_twill = false, .runs = 6, .budget = 52.6});
}

static void unclear_answers_add_no_looks() {
  try_widths({.name = "a mostly unclear herringbone", .look = herringbone, .unclear = 700,
              .is_twill = false, .runs = 0, .budget = 74.1});
  try_widths({.name = "a poorly scanned herringbone", .look = herringbone, .unclear = 300,
              .wrong = 20, .is_twill = false, .runs = 0, .budget = 47.8});
}

static void cells_that_cannot_be_compared_on_the_first_pick_still_share_looks() {
  auto compare = scanner_of(twill);
  auto outcome = outcome_of({240, 240}, [&](auto a, auto b) {
    return a.y == 0 && b.y == 0 && a.x % 4 != b.x % 4 ? weave::Likeness::unclear : compare(a, b);
  });
  check(outcome.summary() == "4x1 step 1,0; 57600 match" && has_twill_unit(*outcome.report, twill));
}

static void a_faultless_scanner_lists_the_whole_stain() {
  Look look = stained_picks(6, twill);
  std::string expected = "4x1 step 1,0; 56160 match";
  for (int pick = 0; pick < 6; pick++) expected += "; run of 240 on " + std::to_string(pick);
  auto outcome = outcome_of({240, 240}, scanner_of(look));
  check(outcome.summary() == expected && has_twill_unit(*outcome.report, look));
}

int main(int argc, char** argv) {
  if (argc > 1) stride = std::stoi(argv[1]);

  a_faultless_scanner_lists_the_whole_stain();
  a_damaged_edge_stays_out_of_the_unit();
  unclear_answers_add_no_looks();
  cells_that_cannot_be_compared_on_the_first_pick_still_share_looks();
}
