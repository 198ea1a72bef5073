#!/bin/sh
# Checks the small caller's report on one tray, and how it rounds sizes.
. test/lib/caller.sh

the_report_has_a_row_for_each_region() {
  tiny_oyster > tiny.pgm
  prints "\
kind    label      x      y   pixels length_mm width_mm size shape
oyster      2      2      1        3      12.0      4.0    1 long
cut         1      6      0        1
graded: 1, cut: 1, clumps: 0, debris: 0" tiny.pgm 4
}
check the_report_has_a_row_for_each_region

bad_arguments_are_refused() {
  usage="usage: grade_tray [--rim PIXELS] MASK.pgm MM_PER_PIXEL [PICTURE.ppm]
   or: grade_tray --lot [--rim PIXELS] [--typical-area MM2] [MASK.pgm MM_PER_PIXEL]..."
  tiny_oyster > tiny.pgm
  refuses "$usage"
  refuses "$usage" --lot tiny.pgm
  refuses "the scale isn't a number" tiny.pgm 0,2
  refuses "the scale has to be finite and above 0" tiny.pgm 0
}
check bad_arguments_are_refused

# The oyster is 9.96 mm long at the first scale and 9.9999 at the second, and grade 1 starts at 10.
no_length_is_rounded_up_to_the_next_grade() {
  tiny_oyster > tiny.pgm
  prints_line "oyster      2      2      1        3       9.9      3.3    0 long" tiny.pgm 3.32
  prints_line "lengths in mm: shortest 9.999, median 9.999, mean 9.999, longest 9.999, deviation 0.000" \
    --lot tiny.pgm 3.3333
}
check no_length_is_rounded_up_to_the_next_grade

each_rows_grade_is_that_of_its_printed_length() {
  sample_tray > sample.pgm
  for scale in $(seq 10 60); do grade_tray sample.pgm 0.$scale; done > reports.txt
  awk '$1 == "oyster" {
    rows++
    size = ($6 >= 10) + ($6 >= 15) + ($6 >= 20) + ($6 >= 30) + ($6 >= 45)
    if ($8 != size || $7 > $6) { print "the row disagrees with itself: " $0; wrong++ }
  } END {
    if (rows < 1000) print "too few oysters were graded"
    exit wrong || rows < 1000
  }' reports.txt
}
check each_rows_grade_is_that_of_its_printed_length

# Prints the length and the width in a tray's report.
oyster_size() { grade_tray "$@" | awk '$1 == "oyster" { print $6, $7 }'; }

# The oyster is 57 pixels long, so exactly 17.1 mm.
a_size_on_a_tenth_prints_as_itself() {
  ovals 100 60  50 30 28 15 > oyster.pgm
  expect_equal "the length" "$(oyster_size oyster.pgm 0.3 | cut -d ' ' -f 1)" 17.1
  prints_line "lengths in mm: shortest 17.100, median 17.100, mean 17.100, longest 17.100, deviation 0.000" \
    --lot oyster.pgm 0.3
}
check a_size_on_a_tenth_prints_as_itself

# It's under by as little as a double can be.
a_size_just_under_a_tenth_is_rounded_down() {
  tiny_oyster > tiny.pgm
  expect_equal "the size" "$(oyster_size tiny.pgm 3.5999999999999996)" "10.7 3.5"
}
check a_size_just_under_a_tenth_is_rounded_down

# These print ten-thousandths of a millimeter, rounded down to a tenth or a thousandth.
tenths() { printf %d.%d $(($1 / 10000)) $(($1 / 1000 % 10)); }
thousandths() { printf %d.%03d $(($1 / 10000)) $(($1 / 10 % 1000)); }

at_any_scale_the_exact_size_is_rounded_down() {
  tiny_oyster > tiny.pgm
  for scale in $(seq 20000 1000 260000) $(seq 20010 1330 260000); do
    expect_equal "the size at $(thousandths $scale)" "$(oyster_size tiny.pgm "$(thousandths $scale)")" \
      "$(tenths $((3 * scale))) $(tenths $scale)"

    larger=$((scale + 2000))
    grade_tray --lot tiny.pgm "$(thousandths $scale)" tiny.pgm "$(thousandths $larger)" > summary.txt
    shortest=$(thousandths $((3 * scale))) longest=$(thousandths $((3 * larger)))
    middle=$(thousandths $((3 * (scale + larger) / 2)))
    expect_equal "the lot's lengths" "$(sed -n 's/^lengths in mm: \(.*\), deviation.*/\1/p' summary.txt)" \
      "shortest $shortest, median $middle, mean $middle, longest $longest"
  done
}
check at_any_scale_the_exact_size_is_rounded_down
