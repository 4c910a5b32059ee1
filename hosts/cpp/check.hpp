// What the C++ tests share.
#pragma once

#include <cstdlib>
#include <iostream>
#include <source_location>

#include "weave.hpp"

inline void check(bool holds, std::source_location at = std::source_location::current()) {
  if (holds) return;
  std::cerr << at.file_name() << ":" << at.line() << ": check failed\n";
  std::exit(1);
}

inline bool operator==(const weave::Repeat& a, const weave::Repeat& b) {
  return a.width == b.width && a.height == b.height && a.step_x == b.step_x && a.step_y == b.step_y;
}

using Look = std::function<int(int64_t, int64_t)>;

constexpr int smudge = -1;

inline int plain(int64_t x, int64_t y) { return (x + y) % 2; }
inline int twill(int64_t x, int64_t y) { return (x + 3 * y) % 4 < 2; }

// Makes a scanner from a function that gives each crossing's look.
inline weave::Compare scanner_of(Look look) {
  return [look](weave::Crossing a, weave::Crossing b) {
    int first = look(a.x, a.y), second = look(b.x, b.y);
    if (first == smudge || second == smudge) return weave::Likeness::unclear;
    return first == second ? weave::Likeness::alike : weave::Likeness::different;
  };
}

// Returns a number below 1000 that looks random, and is always the same for one place.
inline int noise(uint64_t x, uint64_t y) {
  uint64_t bits = ((x << 32) + y + 1) * 0x9e3779b97f4a7c15;
  bits = (bits ^ bits >> 30) * 0xbf58476d1ce4e5b9;
  bits = (bits ^ bits >> 27) * 0x94d049bb133111eb;
  return (bits ^ bits >> 31) % 1000;
}

// Is unclear about some in each thousand pairs, and wrong about some others.
inline weave::Compare poor_scanner_of(Look look, int64_t width, int unclear, int wrong) {
  return [=](weave::Crossing a, weave::Crossing b) {
    int64_t first = a.y * width + a.x, second = b.y * width + b.x;
    int luck = noise(std::min(first, second), std::max(first, second));
    if (luck < unclear) return weave::Likeness::unclear;
    bool is_alike = (look(a.x, a.y) == look(b.x, b.y)) != (luck < unclear + wrong);
    return is_alike ? weave::Likeness::alike : weave::Likeness::different;
  };
}
