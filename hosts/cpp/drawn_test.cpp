// Draws cloth that holds its unit at least four times each way, and checks that no report is worse
// than the cloth as it was woven, or has a much larger unit that takes a slip for pattern. The
// first argument is how many samples to draw for most checks. A second, "usual" or "hidden", picks
// just those checks.
#include <algorithm>
#include <map>
#include <random>
#include <vector>

#include "outcome.hpp"

static std::mt19937_64 rng;

static int64_t draw(int64_t least, int64_t most) { return least + rng() % (most - least + 1); }

static int64_t mod(int64_t a, int64_t b) { return (a % b + b) % b; }

// `look` only has to cover the first copy of the unit.
struct Weave {
  weave::Repeat repeat;
  Look look;

  int cell(int64_t x, int64_t y) const {
    auto [width, height, step_x, step_y] = repeat;
    return mod(x - y / height * step_x, width) + width * mod(y - x / width * step_y, height);
  }

  int at(int64_t x, int64_t y) const {
    return look(cell(x, y) % repeat.width, cell(x, y) / repeat.width);
  }
};

static weave::Repeat any_repeat(int64_t least, int64_t most) {
  int64_t width = draw(least, most), height = draw(least, most);
  switch (draw(0, 3)) {
    case 0: return {width, height, 0, 0};
    case 1: return {width, height, width / 2, 0};
    case 2: return {width, height, 0, height / 2};
    default: return {width, height, draw(0, width - 1), 0};
  }
}

static Weave striped_satin() {
  int64_t width = 8 * draw(3, 5), stripe = draw(4, width - 4);
  return {{width, 8, 0, 0}, [=](auto x, auto y) { return (x + 5 * y) % 8 ? 0 : 1 + (x < stripe); }};
}

static Weave pinstripe() {
  int64_t width = 4 * draw(2, 8), stripe = draw(0, width - 1);
  return {{width, 4, 0, 0}, [=](auto x, auto y) { return x == stripe ? 2 : twill(x, y); }};
}

static Weave herringbone() {
  int64_t turn = 4 * draw(1, 5);
  return {{2 * turn, 4, 0, 0}, [=](auto x, auto y) { return twill(x < turn ? x : 41 - x, y); }};
}

static Weave blocks() {
  auto repeat = any_repeat(30, 44);
  int64_t across = draw(4, repeat.width * 2 / 3), down = draw(4, repeat.height / 2);
  return {repeat, [=](auto x, auto y) { return x < across && y < down; }};
}

// A slip may gain little more than its thread here, or less.
static Weave sparse_blocks() {
  auto repeat = any_repeat(20, 30);
  int64_t across = draw(4, repeat.width * 2 / 3), down = draw(3, repeat.height / 3);
  return {repeat, [=](auto x, auto y) { return x < across && y < down; }};
}

static Weave motif() {
  int64_t seed = draw(0, 1'000'000);
  return {any_repeat(2, 24), [=](auto x, auto y) { return noise(seed + x, y) % 2; }};
}

static Weave any_weave() {
  Weave (*kinds[])() = {striped_satin, pinstripe, herringbone, blocks, motif};
  return kinds[draw(0, 4)]();
}

// Slips change `look`, and a stain lies over that, so they can be added in either order. `cell` is
// the woven repeat's, with no slip counted.
struct Cloth {
  weave::Sample sample;
  int64_t area;
  Look look;
  Look cell;
  Look is_stained = [](auto, auto) { return false; };
  // What each kind of damage takes from the score of the woven repeat.
  int64_t lost_to_slips = 0, lost_to_stains = 0;

  int at(int64_t x, int64_t y) const { return is_stained(x, y) ? 9 : look(x, y); }
  bool has_slip_and_stain() const { return lost_to_slips > 0 && lost_to_stains > 0; }

  int64_t woven_score() const {
    return sample.width * sample.height - lost_to_slips - lost_to_stains;
  }
};

static Cloth transposed(Cloth cloth) {
  std::swap(cloth.sample.width, cloth.sample.height);
  for (Look* look : {&cloth.look, &cloth.cell, &cloth.is_stained}) {
    *look = [before = *look](auto x, auto y) { return before(y, x); };
  }
  return cloth;
}

static Cloth either_way(Cloth cloth) { return draw(0, 1) ? transposed(cloth) : cloth; }

// The sample may begin anywhere in the pattern. Its looks run from -1 to one past its last thread.
static Cloth flawless(Weave weave) {
  auto side = [](int64_t unit) {
    return std::max<int64_t>(4 * unit, 120) + (draw(0, 1) ? draw(0, 40) : 0);
  };
  int64_t right = draw(1, 100), down = draw(1, 100);
  return {{side(weave.repeat.width), side(weave.repeat.height)},
          weave.repeat.width * weave.repeat.height,
          [=](auto x, auto y) { return weave.at(x + right, y + down); },
          [=](auto x, auto y) { return weave.cell(x + right, y + down); }};
}

static Cloth stained(Cloth cloth) {
  int64_t end = draw(0, cloth.sample.width - 1);
  cloth.is_stained = [=, was = cloth.is_stained](auto x, auto y) { return x == end || was(x, y); };
  cloth.lost_to_stains += cloth.sample.height;
  return cloth;
}

constexpr int left_out = 1, doubled = -1;

static Cloth slipped_at(Cloth cloth, int64_t end, int offset) {
  cloth.look = [=, look = cloth.look](auto x, auto y) { return look(x + offset * (x >= end), y); };
  cloth.lost_to_slips += cloth.sample.height;
  return cloth;
}

// Leaves out or doubles an end that's within some distance of either edge.
static Cloth slipped(Cloth cloth, int64_t distance) {
  int64_t end = draw(1, std::min(distance, cloth.sample.width - 1));
  int offset = draw(0, 1) ? left_out : doubled;
  if (draw(0, 1)) end = cloth.sample.width - end;
  return slipped_at(cloth, end, offset);
}

// A slip is easiest to take for pattern where it would be in the second copy of a larger unit.
static Cloth slipped_midway(Cloth cloth, int offset) {
  return slipped_at(cloth, draw(cloth.sample.width * 2 / 5, cloth.sample.width * 3 / 5), offset);
}

// Returns how much better the woven repeat scores with its slip than without.
static int64_t gain_of_slip(const Cloth& cloth) {
  auto [width, height] = cloth.sample;
  std::vector<std::map<int, int64_t>> looks_by_cell(cloth.area);
  for (int64_t y = 0; y < height; y++) {
    for (int64_t x = 0; x < width; x++) looks_by_cell[cloth.cell(x, y)][cloth.at(x, y)]++;
  }

  int64_t score_without = 0;
  for (const auto& looks : looks_by_cell) {
    int64_t all = 0, most = 0;
    for (auto [look, count] : looks) {
      all += count;
      most = std::max(most, count);
    }
    if (2 * most > all) score_without += most;
  }
  return cloth.woven_score() - score_without;
}

// Draws until the slip pays, but by under a thread. The sample has room for a unit that's one end
// more than two copies.
static Cloth blocks_with_a_faint_slip(int offset) {
  while (true) {
    Cloth cloth = flawless(blocks());
    cloth.sample.width += 2;
    cloth = slipped_midway(cloth, offset);
    int64_t gain = gain_of_slip(cloth);
    if (0 < gain && gain < cloth.sample.height) return cloth;
  }
}

// At the strictest thresholds, the search may miss a slip that comes with a stain. README.md lists
// that among its limits.
static int any_threshold(const Cloth& cloth) {
  return draw(0, 1) ? 950 : draw(900, cloth.has_slip_and_stain() ? 975 : 990);
}

static bool is_reported_well(const Cloth& cloth) {
  auto [width, height] = cloth.sample;
  std::vector<int> looks;
  for (int64_t y = 0; y < height; y++) {
    for (int64_t x = 0; x < width; x++) looks.push_back(cloth.at(x, y));
  }

  auto scanner = scanner_of([&](auto x, auto y) { return looks[y * cloth.sample.width + x]; });
  auto report = outcome_of(cloth.sample, scanner, options_of(any_threshold(cloth))).report;
  if (!report) return false;

  int64_t area = report->repeat().width * report->repeat().height;
  if (2 * area > 3 * cloth.area && gain_of_slip(cloth) > 0) return false;

  // The woven score is only promised with one kind of damage, and not of a far smaller unit.
  if (cloth.has_slip_and_stain() || cloth.area >= 2 * area) return true;
  int64_t score = report->tally().matches;
  for (auto slip : report->slips()) {
    score -= slip.direction == weave_Direction_warp ? height : width;
  }
  return score >= cloth.woven_score();
}

static bool all_are_reported_well(const char* name, int count, Cloth (*draw_cloth)()) {
  int failures = 0;
  for (int seed = 0; seed < count; seed++) {
    rng.seed(seed);
    if (is_reported_well(either_way(draw_cloth()))) continue;
    std::cerr << name << ", seed " << seed << ": refused, too large, or worse than it was woven\n";
    failures++;
  }
  return failures == 0;
}

int main(int argc, char** argv) {
  int count = argc > 1 ? std::stoi(argv[1]) : 50;
  std::string only = argc > 2 ? argv[2] : "";
  bool passed = true;
  auto try_all = [&](const char* name, Cloth (*draw_cloth)()) {
    passed &= all_are_reported_well(name, count, draw_cloth);
  };

  if (only != "hidden") {
    try_all("flawless cloth", [] { return flawless(any_weave()); });
    try_all("flawless satins", [] { return flawless(striped_satin()); });
    try_all("stained cloth", [] { return stained(either_way(flawless(any_weave()))); });
    try_all("stained blocks", [] { return stained(either_way(flawless(blocks()))); });
    try_all("a slip near an edge", [] { return slipped(either_way(flawless(any_weave())), 20); });
    try_all("a slip in stripes", [] {
      return slipped(flawless(draw(0, 1) ? pinstripe() : herringbone()), 12);
    });
    try_all("a slip anywhere", [] { return slipped(either_way(flawless(any_weave())), 100); });
    try_all("a slip in sparse blocks", [] { return slipped(flawless(sparse_blocks()), 100); });
  }

  // These are slow, and in many of them a larger unit can hide the slip.
  if (only != "usual") {
    count /= 3;
    try_all("an end left out midway", [] { return slipped_midway(flawless(blocks()), left_out); });
    try_all("an end faintly left out", [] { return blocks_with_a_faint_slip(left_out); });
    try_all("an end faintly doubled", [] { return blocks_with_a_faint_slip(doubled); });
    try_all("a faint slip and a stain", [] { return stained(blocks_with_a_faint_slip(left_out)); });
  }
  check(passed);
}
