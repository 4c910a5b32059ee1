// Tests what crosses between C++ and the library.
#include <thread>
#include <vector>

#include "check.hpp"

template <class Exception>
Exception thrown_by(weave::Sample sample, const weave::Compare& compare,
                    weave::Options options = weave::default_options()) {
  try {
    weave::analyze(sample, compare, options);
  } catch (const Exception& thrown) {
    return thrown;
  }
  throw std::runtime_error("nothing was thrown");
}

static int faulty_twill(int64_t x, int64_t y) {
  if (x == 3 && y == 2) return smudge;
  if (x == 17 && y == 5) return 2;
  return y == 20 ? !twill(x, y) : twill(x, y);
}

static void a_report_arrives_whole() {
  auto first = weave::analyze({24, 30}, scanner_of(faulty_twill));
  auto report = std::move(first);
  check(report.repeat() == weave::Repeat{4, 1, 1, 0});
  check(report.unit().size() == 4 && report.cell_of({0, 1}) == 3);
  check(report.unit()[3].is_some && report.unit()[3].value.look == 1);
  check(report.tally().matches == 694 && report.tally().departs == 25);
  check(report.marks().size() == 720 && report.marks()[2 * 24 + 3] == weave_Mark_unclear);
  check(report.isolated().size() == 1 && report.runs().size() == 1);
  check(report.isolated()[0].x == 17 && report.isolated()[0].y == 5);

  const auto& run = report.runs()[0];
  check(run.direction == weave_Direction_weft && run.thread == 20);
  check(weave::crossings(run).size() == 24 && weave::crossings(run).back().x == 23);
}

static void the_options_reach_the_grouping() {
  auto knotted = scanner_of([](auto x, auto y) {
    return y == 7 && (x == 2 || x == 9) ? 2 : twill(x, y);
  });
  auto runs_with = [&](int min_run, int max_gap) {
    auto options = weave::default_options();
    options.min_run = min_run;
    options.max_gap = max_gap;
    return weave::analyze({24, 30}, knotted, options).runs().size();
  };
  check(runs_with(2, 6) == 1 && runs_with(3, 6) == 0 && runs_with(2, 5) == 0);
}

static void the_least_clear_share_reaches_the_library() {
  auto two_picks = scanner_of([](auto x, auto y) { return y < 2 ? twill(x, y) : smudge; });
  auto options = weave::default_options();
  options.min_clear_per_mille = 20;
  check(weave::analyze({100, 100}, two_picks, options).tally().unclear == 9800);
  options.min_clear_per_mille = 21;
  auto refusal = thrown_by<weave::NoRepeat>({100, 100}, two_picks, options);
  check(refusal.reason.kind == weave_NoRepeat_too_unclear);
}

static void margins_leave_crossings_in_their_cells() {
  auto options = weave::default_options();
  options.margins = {.left = 4, .right = 0, .top = 1, .bottom = 10};
  auto report = weave::analyze({24, 30}, scanner_of(faulty_twill), options);
  check(report.tally().matches == 20 * 19 - 1 && report.runs().empty());
  check(report.isolated()[0].x == 17 && report.isolated()[0].y == 5);
  check(report.cell_of({0, 0}) == 0 && report.cell_of({0, 1}) == 3);
  for (size_t index = 0; index < 4; index++) {
    auto [look, example] = report.unit()[index].value;
    check(report.cell_of(example) == index && look == (index >= 2));
  }
}

static void bad_margins_throw_before_any_question() {
  constexpr int64_t largest = int64_t{1} << 56;
  auto options = weave::default_options();
  int asked = 0;
  for (weave::Margins margins :
       {weave::Margins{-1, 0, 0, 0}, {0, -1, 0, 0}, {0, 0, -1, 0}, {0, 0, 0, -1}, {120, 120, 0, 0},
        {0, 0, 0, 240}, {largest, largest, 0, 0}, {INT64_MAX, INT64_MAX, 0, 0}}) {
    options.margins = margins;
    thrown_by<std::logic_error>({240, 240}, [&](auto a, auto b) {
      asked++;
      return scanner_of(twill)(a, b);
    }, options);
  }
  check(asked == 0);
}

static void a_refusal_says_why() {
  auto strict = weave::default_options();
  strict.min_agreement_per_mille = 990;
  auto miss = thrown_by<weave::NoRepeat>({24, 30}, scanner_of(faulty_twill), strict).reason;
  check(miss.kind == weave_NoRepeat_below_threshold);
  check(miss.below_threshold.agreement_per_mille == 965);

  auto small = thrown_by<weave::NoRepeat>({7, 7}, scanner_of(twill)).reason;
  check(small.kind == weave_NoRepeat_no_pattern);
  auto blind = thrown_by<weave::NoRepeat>({8, 8}, scanner_of([](auto, auto) { return smudge; }));
  check(blind.reason.kind == weave_NoRepeat_too_unclear);
}

static void bad_arguments_throw() {
  for (weave::Sample sample : {weave::Sample{0, 8}, {8, -1}, {INT64_MAX, INT64_MAX}}) {
    thrown_by<std::logic_error>(sample, scanner_of(plain));
  }
  for (weave::Options options :
       {weave::Options{500, 3, 4, 500, true, {}}, {1001, 3, 4, 500, true, {}},
        {950, 1, 4, 500, true, {}}, {950, 3, -1, 500, true, {}}, {950, 3, 4, -1, true, {}},
        {950, 3, 4, 1001, true, {}}}) {
    thrown_by<std::logic_error>({8, 8}, scanner_of(plain), options);
  }
  thrown_by<std::logic_error>({8, 8}, [](auto, auto) { return weave::Likeness{9}; });
}

static void a_sample_too_large_for_memory_throws() {
  thrown_by<std::bad_alloc>({1 << 28, 1 << 28}, scanner_of(plain));
}

static void the_scanners_exception_comes_back() {
  struct LampFailed { int after; };
  int asked = 0;
  auto thrown = thrown_by<LampFailed>({24, 30}, [&](auto a, auto b) {
    if (++asked == 2000) throw LampFailed{asked};
    return scanner_of(twill)(a, b);
  });
  check(thrown.after == 2000 && asked == 2000);
}

static void threads_can_analyze_at_once() {
  std::vector<std::jthread> threads;
  for (int i = 0; i < 4; i++) {
    threads.emplace_back([] {
      for (int round = 0; round < 50; round++) a_report_arrives_whole();
    });
  }
}

int main() {
  a_report_arrives_whole();
  the_options_reach_the_grouping();
  the_least_clear_share_reaches_the_library();
  margins_leave_crossings_in_their_cells();
  bad_margins_throw_before_any_question();
  a_refusal_says_why();
  bad_arguments_throw();
  a_sample_too_large_for_memory_throws();
  the_scanners_exception_comes_back();
  threads_can_analyze_at_once();
}
