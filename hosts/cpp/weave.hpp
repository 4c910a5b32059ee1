// The library's C++20 interface. weave.h, which the build writes, documents each type's fields.
#pragma once

#include <exception>
#include <functional>
#include <memory>
#include <span>
#include <stdexcept>
#include <string>

// Without this, g++ warns about each class that holds one of the library's types.
#ifndef STET_HIDES_NOTHING
#define STET_HIDES_NOTHING
#endif
#include "weave.h"

namespace weave {

using Crossing = weave_Crossing;
using Margins = weave_Margins;
using Options = weave_Options;
using Repeat = weave_Repeat;
using Run = weave_Run;
using Sample = weave_Sample;
using Slip = weave_Slip;

enum class Likeness : weave_Likeness {
  alike = weave_Likeness_alike,
  different = weave_Likeness_different,
  unclear = weave_Likeness_unclear,
};

using Compare = std::function<Likeness(Crossing, Crossing)>;

inline Options default_options() { return weave_default_options(); }

inline std::span<const Crossing> crossings(const Run& run) {
  return {run.crossings.data, run.crossings.size};
}

// Thrown when the sample has no acceptable repeat.
struct NoRepeat : std::runtime_error {
  explicit NoRepeat(const weave_NoRepeat& why) : std::runtime_error(describe(why)), reason(why) {}

  weave_NoRepeat reason;

 private:
  static std::string describe(const weave_NoRepeat& why) {
    if (why.kind == weave_NoRepeat_too_unclear) return "too little of the sample is clear";
    if (why.kind == weave_NoRepeat_no_pattern) return "found no repeat that fits twice each way";
    const auto& [repeat, agreement] = why.below_threshold;
    return "the likeliest repeat is " + std::to_string(repeat.width) + " by " +
           std::to_string(repeat.height) + ", but only " + std::to_string(agreement) +
           " in 1000 crossings agree with it";
  }
};

namespace detail {

inline void throw_if_stopped(weave_TryStatus status) {
  if (status == weave_OUT_OF_MEMORY) throw std::bad_alloc();
  if (status != weave_RETURNED) throw std::logic_error(weave_stopped());
}

// Keeps the scanner's exception while the library winds up its call.
struct Scanner {
  const Compare& compare;
  std::exception_ptr thrown;

  static weave_LikenessOrStopped ask(void* context, const Crossing* a, const Crossing* b) {
    auto& scanner = *static_cast<Scanner*>(context);
    weave_LikenessOrStopped answer{};
    try {
      answer.ok = static_cast<weave_Likeness>(scanner.compare(*a, *b));
      answer.kind = weave_LikenessOrStopped_ok;
    } catch (...) {
      scanner.thrown = std::current_exception();
      answer.kind = weave_LikenessOrStopped_failed;
    }
    return answer;
  }
};

struct FreeHeap {
  void operator()(weave_Heap* heap) const {
    weave_free_heap(heap);
    delete heap;
  }
};

}  // namespace detail

// A sample's unit and faults. The spans last as long as the report does.
class Report {
 public:
  Repeat repeat() const { return report_.repeat; }
  weave_Tally tally() const { return report_.tally; }

  // The unit's cells, row by row. One that has no majority has no value.
  std::span<const weave_CellOrNone> unit() const { return {report_.unit.data, report_.unit.size}; }

  // How each crossing of the sample compares with the unit, row by row.
  std::span<const weave_Mark> marks() const { return {report_.marks.data, report_.marks.size}; }

  // The threads that were left out or doubled, warp first and then by thread.
  std::span<const Slip> slips() const { return {report_.slips.data, report_.slips.size}; }

  std::span<const Run> runs() const { return {report_.faults.runs.data, report_.faults.runs.size}; }

  std::span<const Crossing> isolated() const {
    return {report_.faults.isolated.data, report_.faults.isolated.size};
  }

  // Returns the position in unit() that a crossing maps to, with the slips counted.
  size_t cell_of(Crossing at) const {
    volatile size_t cell = 0;  // weave_TRY is a setjmp.
    weave_SlipSlice slips{report_.slips.data, report_.slips.size};
    detail::throw_if_stopped(
        weave_TRY(nullptr, cell = weave_slipped_cell(&at, &report_.repeat, slips)));
    return cell;
  }

 private:
  friend Report analyze(Sample, const Compare&, const Options&);
  Report() = default;

  std::unique_ptr<weave_Heap, detail::FreeHeap> heap_{new weave_Heap{}};
  weave_Report report_{};
};

// Finds the sample's repeat and its faults. Throws NoRepeat, whatever `compare` throws,
// std::bad_alloc, or std::logic_error for a size or an option that's out of range.
inline Report analyze(Sample sample, const Compare& compare,
                      const Options& options = default_options()) {
  Report report;
  detail::Scanner scanner{compare, nullptr};
  weave_ReportOrNoRepeatOrStopped outcome{};
  detail::throw_if_stopped(weave_TRY(
      report.heap_.get(),
      outcome = weave_analyze(&sample, &options, detail::Scanner::ask, &scanner)));

  if (scanner.thrown) std::rethrow_exception(scanner.thrown);
  if (outcome.kind != weave_ReportOrNoRepeatOrStopped_ok) throw NoRepeat(outcome.failed.NoRepeat);
  report.report_ = outcome.ok;
  return report;
}

}  // namespace weave
