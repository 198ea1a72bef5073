#!/bin/sh
# Checks the small caller's --rim, for one tray and for a lot.
. test/lib/caller.sh

oysters_in_a_band() { banded_ovals 8 8  320 80  60 40 36 20  160 40 20 20  250 40 45 15; }

clump_between_bands() { banded_ovals 6 0  140 140  70 70 40 15  70 70 15 40; }

the_rim_is_debris_and_the_whole_picture_is_drawn() {
  oysters_in_a_band > oysters.pgm
  prints "\
kind    label      x      y   pixels length_mm width_mm size shape
oyster      2     60     40     2249      18.2     10.2    2 oval
oyster      3    160     40     1257      10.2     10.0    1 round
oyster      4    250     40     2117      22.7      7.7    3 long
debris      1    160     40     6144
graded: 3, cut: 0, clumps: 0, debris: 1" --rim 8 oysters.pgm 0.25 drawing.ppm
  expect_drawing drawing.ppm 320 80
}
check the_rim_is_debris_and_the_whole_picture_is_drawn

a_rim_of_0_is_no_rim() {
  sample_tray > sample.pgm
  with_no_rim=$(grade_tray sample.pgm 0.25 drawing.ppm)
  prints "$with_no_rim" --rim 0 sample.pgm 0.25
}
check a_rim_of_0_is_no_rim

a_lots_rims_add_nothing_to_its_head_count() {
  oysters_in_a_band > oysters.pgm
  clump_between_bands > clump.pgm
  prints_line "lot: 3 graded + 0 in clumps + ~3 cut = ~6" --lot oysters.pgm 0.25
  prints_line "lot: 3 graded + 0 in clumps + 0 cut = 3" --lot --rim 8 oysters.pgm 0.25
  prints_line "regions: 3 graded, 1 clumps, 0 cut, 2 debris" --lot --rim 8 oysters.pgm 0.25 clump.pgm 0.25
}
check a_lots_rims_add_nothing_to_its_head_count

a_lots_options_come_in_either_order() {
  oysters_in_a_band > oysters.pgm
  clump_between_bands > clump.pgm
  for options in "--rim 8 --typical-area 60" "--typical-area 60 --rim 8"; do
    prints_line "lot: 3 graded + ~3 in clumps + 0 cut = ~6" --lot $options oysters.pgm 0.25 clump.pgm 0.25
  done
}
check a_lots_options_come_in_either_order

a_bad_rim_is_refused() {
  oysters_in_a_band > oysters.pgm
  clump_between_bands > clump.pgm
  bad_rim="the rim has to be 0 or more, and leave a pixel inside it"
  for rim in -1 40 99999999999999999999; do refuses "$bad_rim" --rim $rim oysters.pgm 0.25; done
  for rim in 1.5 wide ""; do refuses "the rim isn't a whole number" --rim "$rim" oysters.pgm 0.25; done
  refuses "$bad_rim" --lot --rim -1
  refuses "tray 2 (oysters.pgm): $bad_rim" --lot --rim 40 clump.pgm 0.25 oysters.pgm 0.25
}
check a_bad_rim_is_refused
