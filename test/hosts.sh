#!/bin/sh
# Builds the library for C, and runs the C tests and the small caller.
set -e

out=tmp/hosts
stet build --lib c oysters.stet -o $out

compile() {
  cc -O2 -Wall -Wextra -Werror -iquote $out "hosts/c/$1.c" hosts/c/fake_tray.c \
    $out/liboysters.a -pthread -lm -o "$out/$1"
}

# Runs the caller, which has to exit with 1 and give this message.
refuses() {
  message=$1
  shift
  status=0
  said=$($out/grade_tray "$@" 2>&1) || status=$?
  test "$status $said" = "1 grade_tray: $message" || { echo "got $status $said"; exit 1; }
}

compile test_api
$out/test_api

compile test_accuracy
$out/test_accuracy

compile test_large_lot
$out/test_large_lot

compile grade_tray
printf 'P5\n# A comment\n7 3\n255\n......x.xxx..........' | tr . '\000' > $out/small.pgm
$out/grade_tray $out/small.pgm 4 > $out/small.txt
diff - $out/small.txt <<END
kind    label      x      y   pixels length_mm width_mm size shape
oyster      2      2      1        3      12.0      4.0    1 long
cut         1      6      0        1
graded: 1, cut: 1, clumps: 0, debris: 0
END

# At this scale the oyster is 9.96 mm long, and grade 1 starts at 10.
row=$($out/grade_tray $out/small.pgm 3.32 | grep '^oyster' | tr -s ' ')
test "$row" = "oyster 2 2 1 3 9.9 3.3 0 long" || { echo "got $row"; exit 1; }

compile sample_tray
$out/sample_tray > $out/sample.pgm
$out/grade_tray $out/sample.pgm 0.25 $out/sample.ppm > $out/sample.txt
test "$(wc -c < $out/sample.ppm)" -eq $((16 + 1200 * 800 * 3))

# At any scale, each row's size grade is the one that its printed length falls in.
for scale in $(seq 10 60); do $out/grade_tray $out/sample.pgm 0.$scale; done > $out/scales.txt
awk '$1 == "oyster" {
  rows++
  size = ($6 >= 10) + ($6 >= 15) + ($6 >= 20) + ($6 >= 30) + ($6 >= 45)
  if ($8 != size || $7 > $6) { print "the row disagrees with itself: " $0; wrong++ }
} END { exit wrong || rows < 1000 }' $out/scales.txt

printf 'P5 7 3 255 xx' > $out/short.pgm
refuses "the mask is cut short" $out/short.pgm 1
refuses "the mask isn't a binary PGM" SPEC.md 1
refuses "the scale isn't a number" $out/small.pgm 0,2
refuses "the scale has to be finite and above 0" $out/small.pgm 0
