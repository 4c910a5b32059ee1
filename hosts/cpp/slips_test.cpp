// Analyzes many samples that have threads left out or doubled, and compares find_slips on and off.
// The argument is how far apart the picks are that it leaves out.
#include "outcome.hpp"

static Look without_pick(int64_t pick, Look look) {
  return [=](auto x, auto y) { return look(x, y + (y >= pick)); };
}

static void expect_the_same_refusal(weave::Sample sample, Look look, int threshold = 950) {
  auto off = outcome_of(sample, scanner_of(look), options_of(threshold, false));
  check(!off.report);
  expect_summary(off.summary(), sample, look, threshold);
}

static int color_check(int64_t x, int64_t y) { return (twill(x, y) ? x : y) % 60 < 30; }

static void a_left_out_pick_is_found_wherever_it_pays(int stride) {
  for (int pick = 3; pick <= 237; pick += stride) {
    expect_summary("4x1 step 1,0; 57600 match; pick " + std::to_string(pick) + " left out",
                   {240, 240}, without_pick(pick, twill));
  }
  expect_summary("4x1 step 1,0; 57360 match; run of 120 on 0; run of 120 on 1", {240, 240},
                 without_pick(2, twill));
  expect_summary("4x1 step 1,0; 57360 match; run of 120 on 238; run of 120 on 239", {240, 240},
                 without_pick(238, twill));
}

static void wrong_answers_leave_the_slip_where_it_is() {
  auto report = weave::analyze({240, 240}, poor_scanner_of(without_pick(100, twill), 240, 0, 30));
  check(report.repeat() == weave::Repeat{4, 1, 1, 0} && report.slips().size() == 1);
  auto [direction, thread, kind] = report.slips()[0];
  check(direction == weave_Direction_weft && thread == 100 && kind == weave_SlipKind_left_out);
  check(report.runs().empty() && report.isolated().size() <= 5);
  check(report.cell_of({0, 0}) == 0 && report.cell_of({2, 100}) == report.cell_of({0, 99}));
}

static void wrong_answers_dont_double_a_slipped_unit() {
  Look look = [](auto x, auto y) { return (x + (x >= 119) - (x >= 45) + 3 * y + 3) % 4 < 3; };
  check(outcome_of({244, 228}, poor_scanner_of(look, 244, 0, 30)).summary() ==
        "4x1 step 1,0; 55632 match; end 45 doubled; end 119 left out");
}

static void a_slip_is_charged_against_the_threshold() {
  Look slipped = without_pick(100, twill);
  expect_summary("4x1 step 1,0; 57600 match; pick 100 left out", {240, 240}, slipped, 995);
  expect_the_same_refusal({240, 240}, slipped, 996);
}

static void a_check_has_to_fit_twice_beside_its_slip() {
  Look slipped = without_pick(100, color_check);
  expect_summary("60x60 step 0,0; 57600 match", {240, 240}, color_check);
  expect_summary("60x60 step 0,0; 57600 match; pick 100 left out", {240, 240}, slipped);
  expect_summary("60x60 step 0,0; 52800 match; pick 100 left out", {240, 220}, slipped);
  expect_the_same_refusal({240, 219}, slipped);
  expect_the_same_refusal({240, 200}, slipped);
}

static void unevenly_spaced_motifs_need_a_strict_threshold() {
  Look look = [](auto x, auto y) { return x % 63 % 32 < 10 && y % 24 < 8; };
  std::string found = outcome_of({252, 240}, scanner_of(look)).summary();
  check(found.starts_with("32x24 step 0,0; 60240 match; end 105 left out; end 168 left out; run"));
  expect_summary("63x24 step 0,0; 60480 match", {252, 240}, look, 990);
}

static void flawless_cloth_takes_at_most_twice_the_comparisons() {
  Look looks[] = {
      plain,
      twill,
      color_check,
      [](auto, auto) { return 0; },
      [](auto x, auto y) { return (x + 3 * y) % 5 == 0; },
      [](auto x, auto y) { return (x + 3 * y) % 16 == 0; },
      [](auto x, auto y) { return x % 30 == 7 ? 2 : twill(x, y); },
      [](auto x, auto y) { return twill(x, y + y / 15); },
      [](auto x, auto y) { return noise(x % 12, y % 10); },
  };
  for (const auto& look : looks) {
    for (int side : {8, 24, 60, 130}) {
      for (int threshold : {900, 950}) {
        auto on = outcome_of({side, side}, scanner_of(look), options_of(threshold));
        auto off = outcome_of({side, side}, scanner_of(look), options_of(threshold, false));
        check(on.comparisons <= 2 * off.comparisons);
      }
    }
  }
}

int main(int argc, char** argv) {
  int stride = argc > 1 ? std::stoi(argv[1]) : 13;
  a_left_out_pick_is_found_wherever_it_pays(stride);
  wrong_answers_leave_the_slip_where_it_is();
  wrong_answers_dont_double_a_slipped_unit();
  a_slip_is_charged_against_the_threshold();
  a_check_has_to_fit_twice_beside_its_slip();
  unevenly_spaced_motifs_need_a_strict_threshold();
  flawless_cloth_takes_at_most_twice_the_comparisons();
}
