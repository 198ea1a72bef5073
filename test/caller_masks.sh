#!/bin/sh
# Checks how the small caller reads a mask's file.
. test/lib/caller.sh

a_bad_file_is_refused() {
  three_oysters > good.pgm
  printf 'P5 7 3 255 xx' > short.pgm
  printf 'P5 1 1 256\nxx' > deep.pgm
  echo '# Not a mask' > note.txt
  refuses "can't open the mask" none.pgm 0.25
  refuses "the mask is cut short" short.pgm 1
  refuses "the mask has more than 8 bits a pixel" deep.pgm 0.25
  refuses "the mask isn't a binary PGM" note.txt 1
  refuses "tray 2 (none.pgm): can't open the mask" --lot good.pgm 0.25 none.pgm 0.25
  refuses "tray 1 (short.pgm): the mask is cut short" --lot short.pgm 1 good.pgm 0.25
}
check a_bad_file_is_refused

# Prints a mask of 100 by 60 with this header. Its one shell just reaches the left edge, and so would be
# graded if the rows were a pixel out of place.
shell_on_the_edge() {
  printf %b "$1"
  ovals 100 60  20 30 20 12 | tail -c 6000
}

readonly report_on_the_edge="\
kind    label      x      y   pixels length_mm width_mm size shape
cut         1     20     30      749
graded: 0, cut: 1, clumps: 0, debris: 0"

bytes_after_the_last_pixel_are_ignored() {
  shell_on_the_edge 'P5\n100 60\n255\n' > edge.pgm
  prints "$report_on_the_edge" edge.pgm 0.25
  echo >> edge.pgm
  prints "$report_on_the_edge" edge.pgm 0.25
}
check bytes_after_the_last_pixel_are_ignored

a_header_that_ends_in_cr_lf_is_refused() {
  three_oysters > good.pgm
  shell_on_the_edge 'P5\r\n100 60\r\n255\r\n' > edge.pgm
  refuses "the mask has a bad header" edge.pgm 0.25
  refuses "tray 2 (edge.pgm): the mask has a bad header" --lot good.pgm 0.25 edge.pgm 0.25
}
check a_header_that_ends_in_cr_lf_is_refused

with_any_line_endings_a_mask_is_read_in_place_or_refused() {
  for between in ' ' '\t' '\n' '\r' '\r\n' '\r\n# A comment\r\n'; do
    for last in ' ' '\t' '\n' '\r' '\r\n'; do
      header="P5${between}100${between}60${between}255$last"
      shell_on_the_edge "$header" > edge.pgm
      expected=$report_on_the_edge
      if test "$last" = '\r\n'; then expected="grade_tray: the mask has a bad header"; fi
      expect_equal "the output with the header '$header'" "$(grade_tray edge.pgm 0.25 2>&1)" "$expected"
    done
  done
}
check with_any_line_endings_a_mask_is_read_in_place_or_refused

# Each pair of bytes is the header's last and the only pixel. The mask comes through a pipe.
a_first_pixel_may_look_like_a_lines_end() {
  for bytes in '\n\n' '\n\r' '\r\r' '\r ' ' \n' '\r\0377'; do
    totals=$(printf %b "P5 1 1 255$bytes" | grade_tray /dev/stdin 1 | tail -n 1)
    expect_equal "the totals with '$bytes'" "$totals" "graded: 0, cut: 1, clumps: 0, debris: 0"
  done
}
check a_first_pixel_may_look_like_a_lines_end
