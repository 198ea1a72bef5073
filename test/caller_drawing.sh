#!/bin/sh
# Checks what the small caller draws, and which files it will draw over.
. test/lib/caller.sh

the_drawing_is_as_large_as_the_mask() {
  sample_tray > sample.pgm
  grade_tray sample.pgm 0.25 drawing.ppm > /dev/null
  expect_drawing drawing.ppm 1200 800
}
check the_drawing_is_as_large_as_the_mask

# An oyster with a pinhole at 50, 60, a clump, a cut shell and a speck. The header has 15 bytes.
write_one_of_each_kind() {
  ovals 320 120  60 60 36 20  200 60 40 15  200 60 15 40  300 60 36 20  130 60 3 3 > "$1"
  printf '\000' | dd of="$1" bs=1 seek=$((15 + 60 * 320 + 50)) conv=notrunc 2> /dev/null
}

each_kind_of_region_has_its_color() {
  write_one_of_each_kind kinds.pgm
  grade_tray kinds.pgm 0.25 drawing.ppm > /dev/null
  color_at() { od -An -tu1 -j $((15 + 3 * ($2 * 320 + $1))) -N 3 drawing.ppm | awk '{ print $1, $2, $3 }'; }
  expect_equal "the bare tray's color" "$(color_at 0 0)" "250 248 240"
  expect_equal "the pinhole's color" "$(color_at 50 60)" "250 248 240"
  expect_equal "the oyster's color" "$(color_at 60 60)" "58 194 132"
  expect_equal "the clump's color" "$(color_at 200 60)" "220 70 50"
  expect_equal "the cut shell's color" "$(color_at 300 60)" "170 170 170"
  expect_equal "the speck's color" "$(color_at 130 60)" "0 0 0"
}
check each_kind_of_region_has_its_color

the_report_is_printed_even_if_the_drawing_fails() {
  write_one_of_each_kind kinds.pgm
  grade_tray kinds.pgm 0.25 > report.txt
  expect_equal "the totals" "$(tail -n 1 report.txt)" "graded: 1, cut: 1, clumps: 1, debris: 1"

  status=0
  said=$(grade_tray kinds.pgm 0.25 no_folder/drawing.ppm 2>&1) || status=$?
  expect_equal "the status and output" "$status $said" "1 $(cat report.txt)
grade_tray: can't create the picture"
}
check the_report_is_printed_even_if_the_drawing_fails

a_mask_or_an_option_is_refused_as_the_drawings_name() {
  tiny_oyster > tiny.pgm
  one_clump > clump.pgm
  ln -s tiny.pgm soft_link.ppm
  before=$(cksum ./*)
  for name in clump.pgm tiny.pgm soft_link.ppm; do
    refuses "the picture would overwrite a mask" tiny.pgm 0.25 $name
  done

  refuses "the picture's name can't begin with --" tiny.pgm 0.25 --rim=8
  expect_equal "the folder's checksums" "$(cksum ./*)" "$before"
}
check a_mask_or_an_option_is_refused_as_the_drawings_name

an_earlier_drawing_is_replaced() {
  tiny_oyster > tiny.pgm
  one_clump > clump.pgm
  grade_tray clump.pgm 0.25 drawing.ppm > /dev/null
  grade_tray tiny.pgm 0.25 drawing.ppm > /dev/null
  expect_drawing drawing.ppm 7 3
}
check an_earlier_drawing_is_replaced

any_other_file_is_drawn_over_and_a_pipe_is_not_read() {
  tiny_oyster > tiny.pgm
  printf P > note
  : > empty
  for name in note empty ./--name; do
    grade_tray tiny.pgm 4 $name > /dev/null
    grade_tray tiny.pgm 4 /dev/fd/3 3>&1 > /dev/null | cmp - $name || fail "$name isn't what a pipe gets"
  done
}
check any_other_file_is_drawn_over_and_a_pipe_is_not_read

# The caller's output is kept out of the folder that it runs in, so that any change there is its own.
whatever_the_arguments_no_mask_changes_and_a_refusal_only_says_why() {
  mkdir files
  cd files
  tiny_oyster > tiny.pgm
  one_clump > clump.pgm
  ln tiny.pgm hard_link.ppm
  ln -s tiny.pgm soft_link.ppm
  ln -s soft_link.ppm chain.ppm
  printf P5 > stub
  printf P > note
  : > empty
  grade_tray tiny.pgm 0.25 drawing.ppm > /dev/null

  masks=$(cksum tiny.pgm clump.pgm stub)
  for options in "" "--rim 1" --lot; do
    for tray in "tiny.pgm 4" "soft_link.ppm 4" "tiny.pgm 0" "stub 4"; do
      for name in * ../files/clump.pgm /dev/stdin /dev/null new.ppm -- --lot "clump.pgm 4"; do
        arguments="$options $tray $name" before=$(cksum ./*) status=0
        grade_tray $arguments < clump.pgm > ../report.txt 2> ../why.txt || status=$?
        expect_equal "the masks' checksums after $arguments" "$(cksum tiny.pgm clump.pgm stub)" "$masks"
        if test $status = 0; then continue; fi

        expect_equal "the status of $arguments" $status 1
        expect_equal "the folder's checksums after $arguments" "$(cksum ./*)" "$before"
        test -s ../why.txt || fail "$arguments was refused with no reason"
        test ! -s ../report.txt || fail "$arguments was refused, but printed a report"
      done
    done
  done
}
check whatever_the_arguments_no_mask_changes_and_a_refusal_only_says_why
