// Analyzes a sample, counts the comparisons, and puts the answer into words that tests can check.
#pragma once

#include <optional>
#include <string>

#include "check.hpp"

inline std::string text_of(weave::Repeat repeat) {
  return std::to_string(repeat.width) + "x" + std::to_string(repeat.height) + " step " +
         std::to_string(repeat.step_x) + "," + std::to_string(repeat.step_y);
}

inline std::string text_of(std::span<const weave::Slip> slips) {
  std::string text;
  for (auto slip : slips) {
    if (!text.empty()) text += "; ";
    text += (slip.direction == weave_Direction_warp ? "end " : "pick ") +
            std::to_string(slip.thread) +
            (slip.kind == weave_SlipKind_left_out ? " left out" : " doubled");
  }
  return text;
}

struct Outcome {
  // There's none if the sample was refused, and then `refusal` says why.
  std::optional<weave::Report> report;
  weave_NoRepeat refusal{};
  int64_t comparisons = 0;

  // Names the repeat, or the reason that there's none.
  std::string headline() const {
    if (report) return text_of(report->repeat());
    if (refusal.kind == weave_NoRepeat_no_pattern) return "no pattern";
    if (refusal.kind == weave_NoRepeat_too_unclear) return "too unclear";
    return "near " + text_of(refusal.below_threshold.repeat);
  }

  // Adds a report's matches, slips and runs, or a near miss's agreement.
  std::string summary() const {
    std::string text = headline();
    if (!report) {
      if (refusal.kind != weave_NoRepeat_below_threshold) return text;
      return text + "; " + std::to_string(refusal.below_threshold.agreement_per_mille) + " in 1000";
    }

    text += "; " + std::to_string(report->tally().matches) + " match";
    if (!report->slips().empty()) text += "; " + text_of(report->slips());
    for (const auto& run : report->runs()) {
      text += "; run of " + std::to_string(run.crossings.size) + " on " +
              std::to_string(run.thread);
    }
    return text;
  }
};

inline weave::Options options_of(int threshold, bool find_slips = true) {
  auto options = weave::default_options();
  options.min_agreement_per_mille = threshold;
  options.find_slips = find_slips;
  return options;
}

// Throws std::length_error as soon as the analysis goes over its budget of comparisons.
inline Outcome outcome_of(weave::Sample sample, const weave::Compare& compare,
                          const weave::Options& options = weave::default_options(),
                          int64_t budget = INT64_MAX) {
  Outcome outcome;
  auto counting = [&](weave::Crossing a, weave::Crossing b) {
    if (++outcome.comparisons > budget) throw std::length_error("over budget");
    return compare(a, b);
  };

  try {
    outcome.report = weave::analyze(sample, counting, options);
  } catch (const weave::NoRepeat& refusal) {
    outcome.refusal = refusal.reason;
  }
  return outcome;
}

// Checks the summary that a faultless scanner gets.
inline void expect_summary(const std::string& expected, weave::Sample sample, Look look,
                           int threshold = 950,
                           std::source_location at = std::source_location::current()) {
  std::string found = outcome_of(sample, scanner_of(look), options_of(threshold)).summary();
  if (found != expected) std::cerr << "expected " << expected << "\nbut found " << found << "\n";
  check(found == expected, at);
}
