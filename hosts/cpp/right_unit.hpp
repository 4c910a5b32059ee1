// Checks a report's unit against the cloth that it was made from.
#pragma once

#include <map>
#include <vector>

#include "check.hpp"

// Each known cell's example looks like most of that cell's crossings, and looks are numbered as they
// first truly appear.
inline bool has_right_unit(const weave::Report& report, weave::Sample sample, const Look& look) {
  auto unit = report.unit();
  auto shown = [&](size_t cell) {
    return look(unit[cell].value.example.x, unit[cell].value.example.y);
  };

  std::vector<int> leads(unit.size());
  for (int64_t y = 0; y < sample.height; y++) {
    for (int64_t x = 0; x < sample.width; x++) {
      size_t cell = report.cell_of({x, y});
      if (unit[cell].is_some) leads[cell] += look(x, y) == shown(cell) ? 1 : -1;
    }
  }

  std::map<int, int64_t> numbers;
  for (size_t cell = 0; cell < unit.size(); cell++) {
    if (!unit[cell].is_some) continue;
    int64_t number = numbers.emplace(shown(cell), numbers.size()).first->second;
    if (leads[cell] <= 0 || unit[cell].value.look != number) return false;
  }
  return true;
}
