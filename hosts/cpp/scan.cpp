// A small scanner. Its image is a text file with a character for each crossing, where ? is a smudge.
#include <charconv>
#include <fstream>
#include <iostream>
#include <vector>

#include "weave.hpp"

using Row = std::vector<std::string>;
using Image = std::vector<Row>;

// In UTF-8, a character of several bytes begins with 11xxxxxx, and goes on with 10xxxxxx.
static Row characters_of(const std::string& line) {
  Row row;
  for (char byte : line) {
    bool continues = !row.empty() && (row.back()[0] & 0xc0) == 0xc0 && (byte & 0xc0) == 0x80;
    if (!continues) row.emplace_back();
    row.back() += byte;
  }
  return row;
}

static Image read_image(const std::string& path) {
  std::ifstream file(path);
  Image rows;
  for (std::string line; std::getline(file, line);) {
    if (line.ends_with('\r')) line.pop_back();
    Row row = characters_of(line);
    if (!rows.empty() && row.size() != rows[0].size()) {
      throw std::runtime_error("the rows of " + path + " differ in length");
    }
    rows.push_back(row);
  }
  if (!file.eof()) throw std::runtime_error("can't read " + path);
  if (rows.empty() || rows[0].empty()) throw std::runtime_error(path + " is empty");
  return rows;
}

static weave::Likeness compare(const Image& image, weave::Crossing a, weave::Crossing b) {
  const std::string &first = image[a.y][a.x], &second = image[b.y][b.x];
  if (first == "?" || second == "?") return weave::Likeness::unclear;
  return first == second ? weave::Likeness::alike : weave::Likeness::different;
}

static std::ostream& operator<<(std::ostream& out, weave::Crossing at) {
  return out << "(" << at.x << ", " << at.y << ")";
}

static std::string thread_name(weave_Direction direction, int64_t thread) {
  return (direction == weave_Direction_warp ? "end " : "pick ") + std::to_string(thread);
}

static void print_unit(const weave::Report& report, const Image& image) {
  auto repeat = report.repeat();
  std::cout << "repeat: " << repeat.width << " by " << repeat.height;
  if (repeat.step_x) std::cout << ", stepping " << repeat.step_x << " to the right";
  if (repeat.step_y) std::cout << ", dropping " << repeat.step_y;
  std::cout << "\n";

  for (int64_t y = 0; y < repeat.height; y++) {
    std::cout << "  ";
    for (const auto& cell : report.unit().subspan(y * repeat.width, repeat.width)) {
      std::cout << (cell.is_some ? image[cell.value.example.y][cell.value.example.x] : "?");
    }
    std::cout << "\n";
  }
}

static void print_faults(const weave::Report& report, weave::Sample sample) {
  auto tally = report.tally();
  std::cout << "crossings: " << tally.matches << " match, " << tally.departs << " depart, "
            << tally.unclear << " unclear, " << tally.disputed << " disputed\n";

  for (auto slip : report.slips()) {
    std::cout << "slip at " << thread_name(slip.direction, slip.thread) << ": "
              << (slip.kind == weave_SlipKind_left_out ? "left out" : "doubled") << "\n";
  }
  for (const auto& run : report.runs()) {
    auto crossings = weave::crossings(run);
    std::cout << "run on " << thread_name(run.direction, run.thread) << ": " << crossings.size()
              << " faults from " << crossings.front() << " to " << crossings.back() << "\n";
  }
  for (auto at : report.isolated()) std::cout << "isolated fault at " << at << "\n";

  for (int64_t index = 0; index < sample.width * sample.height; index++) {
    if (report.marks()[index] != weave_Mark_disputed) continue;
    weave::Crossing at{.x = index % sample.width, .y = index / sample.width};
    std::cout << "disputed crossing at " << at << "\n";
  }
}

static int64_t parse_number(const std::string& text) {
  int64_t number = 0;
  auto [end, error] = std::from_chars(text.data(), text.data() + text.size(), number);
  if (error != std::errc() || *end) throw std::runtime_error(text + " isn't a whole number");
  return number;
}

int main(int argc, char** argv) try {
  if (argc != 2 && argc != 3 && argc != 7) {
    throw std::runtime_error("usage: scan FILE [AGREEMENT_PER_MILLE [LEFT RIGHT TOP BOTTOM]]");
  }
  auto options = weave::default_options();
  if (argc >= 3) options.min_agreement_per_mille = parse_number(argv[2]);
  if (argc == 7) {
    options.margins = {.left = parse_number(argv[3]), .right = parse_number(argv[4]),
                       .top = parse_number(argv[5]), .bottom = parse_number(argv[6])};
  }

  Image image = read_image(argv[1]);
  weave::Sample sample{.width = std::ssize(image[0]), .height = std::ssize(image)};
  auto report = weave::analyze(sample, [&](auto a, auto b) { return compare(image, a, b); }, options);
  print_unit(report, image);
  print_faults(report, sample);
  if (!std::cout.flush()) throw std::runtime_error("can't write the report");
} catch (const weave::NoRepeat& refusal) {
  std::cerr << "scan: " << refusal.what() << "\n";
  return 1;
} catch (const std::exception& error) {
  std::cerr << "scan: " << error.what() << "\n";
  return 2;
}
