// What the C++ tests share.
#pragma once

#include <cstdlib>
#include <iostream>
#include <source_location>

#include "weave.hpp"

inline void check(bool holds, std::source_location at = std::source_location::current()) {
  if (holds) return;
  std::cerr << at.file_name() << ":" << at.line() << ": check failed\n";
  std::exit(1);
}

inline bool operator==(const weave::Repeat& a, const weave::Repeat& b) {
  return a.width == b.width && a.height == b.height && a.step_x == b.step_x && a.step_y == b.step_y;
}

constexpr int smudge = -1;

inline int plain(int64_t x, int64_t y) { return (x + y) % 2; }
inline int twill(int64_t x, int64_t y) { return (x + 3 * y) % 4 < 2; }

// Makes a scanner from a function that gives each crossing's look.
inline weave::Compare scanner_of(std::function<int(int64_t, int64_t)> look) {
  return [look](weave::Crossing a, weave::Crossing b) {
    int first = look(a.x, a.y), second = look(b.x, b.y);
    if (first == smudge || second == smudge) return weave::Likeness::unclear;
    return first == second ? weave::Likeness::alike : weave::Likeness::different;
  };
}
