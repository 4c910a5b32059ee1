// Stains one thread of a large brick motif. The argument is how far apart the stained picks are.
#include "outcome.hpp"

// Its unit is `size` each way, and steps by half of that.
static Look stained_brick(int64_t size, int64_t pick) {
  return [=](auto x, auto y) {
    return y == pick ? 2 : (x + y / size * size / 2) % size < size / 2 && y % size < size / 3;
  };
}

static void a_stained_thread_is_one_run_and_no_slip(int stride) {
  auto expect_stain_on = [](int pick) {
    expect_summary("60x60 step 30,0; 57360 match; run of 240 on " + std::to_string(pick),
                   {240, 240}, stained_brick(60, pick));
  };
  for (int pick : {180, 65, 120}) expect_stain_on(pick);
  for (int pick = 0; pick < 240; pick += stride) expect_stain_on(pick);

  expect_summary("60x60 step 0,30; 57360 match; run of 240 on 180", {240, 240},
                 [brick = stained_brick(60, 180)](auto x, auto y) { return brick(y, x); });
  expect_summary("60x60 step 30,0; 89700 match; run of 300 on 124", {300, 300},
                 stained_brick(60, 124));
  expect_summary("150x150 step 75,0; 359400 match; run of 600 on 300", {600, 600},
                 stained_brick(150, 300));
}

int main(int argc, char** argv) {
  a_stained_thread_is_one_run_and_no_slip(argc > 1 ? std::stoi(argv[1]) : 13);
}
