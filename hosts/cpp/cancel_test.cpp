// Times the waits between comparisons, since the caller can only cancel from one.
#include <cstdio>
#include <ctime>
#include <utility>

#include "outcome.hpp"

// This counts the processor's time, so that a busy machine can't fail it.
static void a_stained_motif_can_be_canceled() {
  auto compare = scanner_of([](auto x, auto y) { return y < 72 ? 2 : noise(x % 240, y % 240) % 2; });
  std::clock_t last = std::clock(), longest_wait = 0;
  auto end_wait = [&] {
    std::clock_t now = std::clock();
    longest_wait = std::max(longest_wait, now - std::exchange(last, now));
  };

  auto outcome = outcome_of({480, 480}, [&](auto a, auto b) {
    end_wait();
    return compare(a, b);
  });
  end_wait();
  check(outcome.summary() == "near 240x240 step 0,0; 700 in 1000");

  std::printf("a stained motif's longest wait: %.3f s\n", double(longest_wait) / CLOCKS_PER_SEC);
  check(longest_wait < CLOCKS_PER_SEC / 4);
}

int main() { a_stained_motif_can_be_canceled(); }
