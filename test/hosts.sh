#!/bin/sh
# Builds the library, and runs the C++ tests against it. test/scan.sh tests `scan`.
set -e

# Each line is a program in hosts/cpp/ and its arguments.
runs='cancel_test
drawn_test 50 hidden
drawn_test 50 usual
interface_test
large_test 1000 accepted
large_test 1000 refused
looks_test
slips_test
stains_test'

stet build --lib c weave.stet -o dist/c
make -s -j4 $(echo "$runs" | sed 's/ .*//; s|^|dist/|' | uniq)

# Most are slow, so they run side by side. Each prints once it has ended, so that lines don't mix.
pids=
while read -r run; do
  if printed=$(dist/$run 2>&1); then
    printf '%s passed\n%s\n' "$run" "$printed"
  else
    printf '%s FAILED\n%s\n' "$run" "$printed"
    exit 1
  fi &
  pids="$pids $!"
done <<END
$runs
END

failed=0
for pid in $pids; do wait "$pid" || failed=1; done
[ $failed = 0 ]
