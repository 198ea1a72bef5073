#!/bin/sh
# Checks the small caller's summary of a lot.
. test/lib/caller.sh

the_summary_has_sizes_regions_and_a_head_count() {
  three_oysters > oysters.pgm
  one_clump > clump.pgm
  ovals 200 60  30 30 40 20  225 30 40 20  120 30 3 3 > cut_and_speck.pgm
  prints "\
size    round     oval     long
   0        0        0        0
   1        1        0        0
   2        0        1        0
   3        0        0        1
   4        0        0        0
   5        0        0        0
lengths in mm: shortest 10.250, median 18.250, mean 17.083, longest 22.750, deviation 5.169
regions: 3 graded, 1 clumps, 2 cut, 1 debris
typical shell: 117.146 mm2, the mean of the lot's graded oysters
head count, with ~ before each estimate:
tray 1 (oysters.pgm): 3 graded + 0 in clumps + 0 cut = 3
tray 2 (clump.pgm): 0 graded + ~2 in clumps + 0 cut = ~2
  clump, label 1: ~2
tray 3 (cut_and_speck.pgm): 0 graded + 0 in clumps + ~1 cut = ~1
  cut, label 1: ~1
  cut, label 2: ~0
lot: 3 graded + ~2 in clumps + ~1 cut = ~6" --lot oysters.pgm 0.25 clump.pgm 0.25 cut_and_speck.pgm 0.25
}
check the_summary_has_sizes_regions_and_a_head_count

each_tray_has_its_own_scale() {
  three_oysters > oysters.pgm
  one_clump > clump.pgm
  prints_line "lot: 3 graded + ~6 in clumps + 0 cut = ~9" --lot oysters.pgm 0.25 clump.pgm 0.5
}
check each_tray_has_its_own_scale

with_no_graded_oyster_there_are_no_lengths_and_no_head_count() {
  one_clump > clump.pgm
  prints_line "lengths: none, since no oyster was graded" --lot clump.pgm 0.25
  prints_line "head count: none, since no oyster was graded and no typical area was given" --lot clump.pgm 0.25
}
check with_no_graded_oyster_there_are_no_lengths_and_no_head_count

a_typical_area_can_be_given() {
  one_clump > clump.pgm
  prints_line "typical shell: 72.625 mm2, as given" --lot --typical-area 72.625 clump.pgm 0.25
  prints_line "lot: 0 graded + ~3 in clumps + 0 cut = ~3" --lot --typical-area 72.625 clump.pgm 0.25
  prints_line "lot: 0 graded + 0 in clumps + 0 cut = 0" --lot --typical-area 100
}
check a_typical_area_can_be_given

a_bad_area_or_scale_is_refused() {
  three_oysters > oysters.pgm
  one_clump > clump.pgm
  for area in 0 -1 inf nan; do
    refuses "the typical area has to be finite and above 0" --lot --typical-area $area oysters.pgm 0.25 clump.pgm 0.25
  done

  refuses "the typical area isn't a number" --lot --typical-area 1,5 oysters.pgm 0.25
  refuses "tray 2 (clump.pgm): the scale has to be finite and above 0" --lot oysters.pgm 0.25 clump.pgm 0
}
check a_bad_area_or_scale_is_refused

a_count_that_is_too_large_is_refused() {
  three_oysters > oysters.pgm
  one_clump > clump.pgm
  refuses "tray 2 (clump.pgm): the head count is too large to give, so check the scale and the typical area" \
    --lot --typical-area 1e-300 oysters.pgm 0.25 clump.pgm 0.25
  refuses "the lot's head count is too large to give" --lot --typical-area 3e-17 clump.pgm 0.25 clump.pgm 0.25
}
check a_count_that_is_too_large_is_refused
