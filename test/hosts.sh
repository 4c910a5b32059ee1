#!/bin/sh
# Builds the library, and runs the C++ tests against it.
set -e

# Each line is a program in hosts/cpp/ and its arguments.
runs='cancel_test
drawn_test 50 hidden
drawn_test 50 usual
interface_test
large_test 1000 accepted
large_test 1000 refused
looks_test
slips_test
stains_test'

stet build --lib c weave.stet -o dist/c
make -s -j4 dist/scan $(echo "$runs" | sed 's/ .*//; s|^|dist/|' | uniq)

# Most are slow, so they run side by side. Each prints once it has ended, so that lines don't mix.
pids=
while read -r run; do
  if printed=$(dist/$run 2>&1); then
    printf '%s passed\n%s\n' "$run" "$printed"
  else
    printf '%s FAILED\n%s\n' "$run" "$printed"
    exit 1
  fi &
  pids="$pids $!"
done <<END
$runs
END

failed=0
for pid in $pids; do wait "$pid" || failed=1; done
[ $failed = 0 ]

dist/scan hosts/cpp/twill.txt > dist/printed
diff - dist/printed <<'END'
repeat: 4 by 1, stepping 1 to the right
  ##..
crossings: 232 match, 6 depart, 2 unclear, 0 disputed
run on end 6: 5 faults from (6, 1) to (6, 9)
isolated fault at (17, 7)
END

# A twill with four slips, a broken end and a stain.
awk 'BEGIN {
  for (y = 0; y < 240; y++) {
    for (x = 0; x < 240; x++) {
      end = x - (x >= 50)
      pick = y + (y >= 80) + 2 * (y >= 170)
      if (x == 70 || x == 200 && y == 200) printf "o"
      else printf "%s", ((end + 3 * pick) % 4 < 2 ? "#" : ".")
    }
    print ""
  }
}' > dist/slipped.txt
dist/scan dist/slipped.txt > dist/printed
diff - dist/printed <<'END'
repeat: 4 by 1, stepping 1 to the right
  ##..
crossings: 57359 match, 241 depart, 0 unclear, 0 disputed
slip at end 50: doubled
slip at pick 80: left out
slip at pick 170: left out
slip at pick 170: left out
run on end 70: 240 faults from (70, 0) to (70, 239)
isolated fault at (200, 200)
END

# A twill with a slip, a broken end and a stain, whose outer 8 threads are stained too.
awk 'BEGIN {
  for (y = 0; y < 240; y++) {
    for (x = 0; x < 240; x++) {
      if (x < 8 || x >= 232 || y < 8 || y >= 232 || x == 70 || x == 200 && y == 200) printf "o"
      else printf "%s", ((x + 3 * (y + (y >= 80))) % 4 < 2 ? "#" : ".")
    }
    print ""
  }
}' > dist/edged.txt
dist/scan dist/edged.txt 950 8 8 8 8 > dist/printed
diff - dist/printed <<'END'
repeat: 4 by 1, stepping 1 to the right
  ##..
crossings: 49951 match, 225 depart, 7424 unclear, 0 disputed
slip at pick 80: left out
run on end 70: 224 faults from (70, 8) to (70, 231)
isolated fault at (200, 200)
END

# Each margin is different, so that none can be taken for another.
dist/scan dist/edged.txt 950 71 8 9 40 > dist/printed
diff - dist/printed <<'END'
repeat: 4 by 1, stepping 1 to the right
  ##..
crossings: 30751 match, 0 depart, 26849 unclear, 0 disputed
slip at pick 80: left out
END

# The margins take over half of this twill.
awk 'BEGIN {
  for (y = 0; y < 240; y++) {
    for (x = 0; x < 240; x++) printf "%s", ((x + 3 * y) % 4 < 2 ? "#" : ".")
    print ""
  }
}' > dist/flawless.txt
dist/scan dist/flawless.txt 950 36 36 36 36 > dist/printed
diff - dist/printed <<'END'
repeat: 4 by 1, stepping 1 to the right
  ##..
crossings: 28224 match, 0 depart, 29376 unclear, 0 disputed
END

# Takes the exit code and the message to expect, and then scan's arguments.
refuses() {
  expected=$1 message=$2 code=0
  shift 2
  dist/scan "$@" 2> dist/printed || code=$?
  [ "$code" = "$expected" ] && grep -q "$message" dist/printed
}

refuses 1 'likeliest repeat is 4 by 1, but only 974 in 1000' hosts/cpp/twill.txt 990
sed '3,$s/./?/g' hosts/cpp/twill.txt > dist/smudged.txt
refuses 1 'too little of the sample is clear' dist/smudged.txt
refuses 2 '500 < it <= 1000' hosts/cpp/twill.txt 95
refuses 2 "isn't a whole number" hosts/cpp/twill.txt 0.95
refuses 2 'valid Size' dist/edged.txt 950 -1 0 0 0
refuses 2 'valid Size' dist/edged.txt 950 9223372036854775807 9223372036854775807 0 0
refuses 2 'leave_a_body' dist/edged.txt 950 120 120 0 0
refuses 2 'leave_a_body' dist/edged.txt 950 0 0 0 240
for margins in '16' '16 16' '16 16 0' '16 16 0 0 0'; do
  refuses 2 'usage' dist/edged.txt 950 $margins
done
refuses 2 "can't read" hosts/cpp/missing.txt
refuses 2 'differ in length' Makefile
refuses 2 'is empty' /dev/null
refuses 2 "can't write" hosts/cpp/twill.txt 1< /dev/null

# Takes what to draw for a raised crossing, a sunk one and a knot. Only the printed unit may change.
reads_redrawn() {
  redraw="s/#/$1/g; s/\./$2/g; s/o/$3/g"
  sed "$redraw; s/?/$3/g" hosts/cpp/twill.txt > dist/redrawn.txt
  sed 's/?/o/g' hosts/cpp/twill.txt > dist/plain.txt
  dist/scan dist/redrawn.txt > dist/printed
  dist/scan dist/plain.txt | sed "2{$redraw;}" | diff - dist/printed
}

for raised in █ X é 🟥; do
  for sunk in ░ _ · 🟦; do reads_redrawn "$raised" "$sunk" ▒; done
done
