#!/bin/sh
# Tests what `scan` prints, and how it exits.
set -e

# test/hosts.sh builds in dist at the same time, so this has a folder of its own.
dir=dist/scan_test
stet build --lib c weave.stet -o $dir/c
make -s DIST=$dir $dir/scan

# Takes scan's arguments, and reads what it should print.
prints() {
  $dir/scan "$@" > $dir/printed
  diff - $dir/printed
}

# Prints a square twill. Takes its side, and then some awk that's run for each crossing (x, y). That
# may change the `end` and the `pick` of the pattern that it shows, or set `stained`.
twill() {
  awk -v side="$1" 'BEGIN {
    for (y = 0; y < side; y++) {
      for (x = 0; x < side; x++) {
        end = x; pick = y; stained = 0
        '"$2"'
        printf "%s", (stained ? "o" : (end + 3 * pick) % 4 < 2 ? "#" : ".")
      }
      print ""
    }
  }'
}

prints hosts/cpp/twill.txt <<'END'
repeat: 4 by 1, stepping 1 to the right
  ##..
crossings: 232 match, 6 depart, 2 unclear, 0 disputed
run on end 6: 5 faults from (6, 1) to (6, 9)
isolated fault at (17, 7)
END

# A twill with four slips, a broken end and a stain.
twill 240 '
  end -= (x >= 50)
  pick += (y >= 80) + 2 * (y >= 170)
  stained = x == 70 || x == 200 && y == 200
' > $dir/slipped.txt
prints $dir/slipped.txt <<'END'
repeat: 4 by 1, stepping 1 to the right
  ##..
crossings: 57359 match, 241 depart, 0 unclear, 0 disputed
slip at end 50: doubled
slip at pick 80: left out
slip at pick 170: left out
slip at pick 170: left out
run on end 70: 240 faults from (70, 0) to (70, 239)
isolated fault at (200, 200)
END

# A twill with a slip, a broken end and a stain, whose outer 8 threads are stained too.
twill 240 '
  pick += (y >= 80)
  stained = x < 8 || x >= 232 || y < 8 || y >= 232 || x == 70 || x == 200 && y == 200
' > $dir/edged.txt
prints $dir/edged.txt 950 8 8 8 8 <<'END'
repeat: 4 by 1, stepping 1 to the right
  ##..
crossings: 49951 match, 225 depart, 7424 unclear, 0 disputed
slip at pick 80: left out
run on end 70: 224 faults from (70, 8) to (70, 231)
isolated fault at (200, 200)
END

# Each margin is different, so that none can be taken for another.
prints $dir/edged.txt 950 71 8 9 40 <<'END'
repeat: 4 by 1, stepping 1 to the right
  ##..
crossings: 30751 match, 0 depart, 26849 unclear, 0 disputed
slip at pick 80: left out
END

# The margins take over half of this twill.
twill 240 > $dir/flawless.txt
prints $dir/flawless.txt 950 36 36 36 36 <<'END'
repeat: 4 by 1, stepping 1 to the right
  ##..
crossings: 28224 match, 0 depart, 29376 unclear, 0 disputed
END

# The last cell has no majority.
printf 'abcdabcx\nabcdabcx\n' > $dir/disputed.txt
prints $dir/disputed.txt 750 <<'END'
repeat: 4 by 1
  abc?
crossings: 12 match, 0 depart, 0 unclear, 4 disputed
disputed crossing at (3, 0)
disputed crossing at (7, 0)
disputed crossing at (3, 1)
disputed crossing at (7, 1)
END

# A repeat that drops, in lines that end with a carriage return and a line feed.
printf '%s\r\n' '#.' '#.' '.#' '.#' '#.' '#.' '.#' '.#' > $dir/dropped.txt
prints $dir/dropped.txt <<'END'
repeat: 1 by 4, dropping 2
  #
  #
  .
  .
crossings: 16 match, 0 depart, 0 unclear, 0 disputed
END

# Takes the exit code and the message to expect, and then scan's arguments.
refuses() {
  expected=$1 message=$2 code=0
  shift 2
  $dir/scan "$@" 2> $dir/printed || code=$?
  [ "$code" = "$expected" ] && grep -q "$message" $dir/printed
}

refuses 1 'likeliest repeat is 4 by 1, but only 974 in 1000' hosts/cpp/twill.txt 990
sed '3,$s/./?/g' hosts/cpp/twill.txt > $dir/smudged.txt
refuses 1 'too little of the sample is clear' $dir/smudged.txt
twill 7 > $dir/small.txt
refuses 1 '^scan: found no repeat that fits twice each way$' $dir/small.txt > $dir/report
[ ! -s $dir/report ]
refuses 2 '500 < it <= 1000' hosts/cpp/twill.txt 95
refuses 2 "isn't a whole number" hosts/cpp/twill.txt 0.95
refuses 2 'valid Size' $dir/edged.txt 950 -1 0 0 0
refuses 2 'valid Size' $dir/edged.txt 950 9223372036854775807 9223372036854775807 0 0
refuses 2 'leave_a_body' $dir/edged.txt 950 120 120 0 0
refuses 2 'leave_a_body' $dir/edged.txt 950 0 0 0 240
for margins in '16' '16 16' '16 16 0' '16 16 0 0 0'; do
  refuses 2 'usage' $dir/edged.txt 950 $margins
done
refuses 2 "can't read" hosts/cpp/missing.txt
refuses 2 'differ in length' Makefile
refuses 2 'is empty' /dev/null
refuses 2 "can't write" hosts/cpp/twill.txt 1< /dev/null

# Takes what to draw for a raised crossing, a sunk one and a knot. Only the printed unit may change.
reads_redrawn() {
  redraw="s/#/$1/g; s/\./$2/g; s/o/$3/g"
  sed "$redraw; s/?/$3/g" hosts/cpp/twill.txt > $dir/redrawn.txt
  sed 's/?/o/g' hosts/cpp/twill.txt > $dir/plain.txt
  $dir/scan $dir/redrawn.txt > $dir/printed
  $dir/scan $dir/plain.txt | sed "2{$redraw;}" | diff - $dir/printed
}

for raised in █ X é 🟥; do
  for sunk in ░ _ · 🟦; do reads_redrawn "$raised" "$sunk" ▒; done
done
