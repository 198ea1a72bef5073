#!/bin/sh
# Builds the library for C, and runs the small caller.
set -e

out=tmp/hosts
stet build --lib c oysters.stet -o $out

compile() {
  cc -O2 -Wall -Wextra -Werror -iquote $out "hosts/c/$1.c" hosts/c/fake_tray.c \
    $out/liboysters.a -pthread -lm -o "$out/$1"
}

# Runs the caller, which has to exit with 1 and give this message.
refuses() {
  message=$1
  shift
  status=0
  said=$("$out/grade_tray" "$@" 2>&1) || status=$?
  test "$status $said" = "1 grade_tray: $message" || { echo "got $status $said"; exit 1; }
}

compile grade_tray
printf 'P5\n# A comment\n7 3\n255\n......x.xxx..........' | tr . '\000' > $out/small.pgm
$out/grade_tray $out/small.pgm 4 > $out/small.txt
diff - $out/small.txt <<END
kind    label      x      y   pixels length_mm width_mm size shape
oyster      2      2      1        3      12.0      4.0    1 long
cut         1      6      0        1
graded: 1, cut: 1, clumps: 0, debris: 0
END

# At this scale the oyster is 9.96 mm long, and grade 1 starts at 10.
row=$($out/grade_tray $out/small.pgm 3.32 | grep '^oyster' | tr -s ' ')
test "$row" = "oyster 2 2 1 3 9.9 3.3 0 long" || { echo "got $row"; exit 1; }

compile sample_tray
$out/sample_tray > $out/sample.pgm
$out/grade_tray $out/sample.pgm 0.25 $out/sample.ppm > $out/sample.txt
test "$(wc -c < $out/sample.ppm)" -eq $((16 + 1200 * 800 * 3))

# At any scale, each row's size grade is the one that its printed length falls in.
for scale in $(seq 10 60); do $out/grade_tray $out/sample.pgm 0.$scale; done > $out/scales.txt
awk '$1 == "oyster" {
  rows++
  size = ($6 >= 10) + ($6 >= 15) + ($6 >= 20) + ($6 >= 30) + ($6 >= 45)
  if ($8 != size || $7 > $6) { print "the row disagrees with itself: " $0; wrong++ }
} END { exit wrong || rows < 1000 }' $out/scales.txt

printf 'P5 7 3 255 xx' > $out/short.pgm
refuses "the mask is cut short" $out/short.pgm 1
refuses "the mask isn't a binary PGM" SPEC.md 1
refuses "the scale isn't a number" $out/small.pgm 0,2
refuses "the scale has to be finite and above 0" $out/small.pgm 0

# Draws a mask from its width and height, and then each oval's x, y, a and b. The first and last
# $columns columns and $rows rows are set too.
columns=0 rows=0
ovals() {
  printf 'P5 %d %d 255\n' "$1" "$2"
  echo "$@" | awk -v columns=$columns -v rows=$rows '{
    for (y = 0; y < $2; y++) for (x = 0; x < $1; x++) {
      pixel = x < columns || x >= $1 - columns || y < rows || y >= $2 - rows ? "x" : "."
      for (i = 3; i < NF; i += 4) {
        if (((x - $i) / $(i + 2)) ^ 2 + ((y - $(i + 1)) / $(i + 3)) ^ 2 <= 1) pixel = "x"
      }
      printf "%s", pixel
    }
  }' | tr . '\000'
}

p=$out/p.pgm x=$out/x.pgm e=$out/e.pgm
ovals 300 60  50 30 36 20  150 30 20 20  240 30 45 15 > $p
ovals 120 120  60 60 40 15  60 60 15 40 > $x
ovals 200 60  30 30 40 20  225 30 40 20  120 30 3 3 > $e

$out/grade_tray --lot $p 0.25 $x 0.25 $e 0.25 > $out/lot.txt
diff - $out/lot.txt <<END
size    round     oval     long
   0        0        0        0
   1        1        0        0
   2        0        1        0
   3        0        0        1
   4        0        0        0
   5        0        0        0
lengths in mm: shortest 10.250, median 18.250, mean 17.083, longest 22.750, deviation 5.169
regions: 3 graded, 1 clumps, 2 cut, 1 debris
typical shell: 117.146 mm2, the mean of the lot's graded oysters
head count, with ~ before each estimate:
tray 1 ($p): 3 graded + 0 in clumps + 0 cut = 3
tray 2 ($x): 0 graded + ~2 in clumps + 0 cut = ~2
  clump, label 1: ~2
tray 3 ($e): 0 graded + 0 in clumps + ~1 cut = ~1
  cut, label 1: ~1
  cut, label 2: ~0
lot: 3 graded + ~2 in clumps + ~1 cut = ~6
END

# Runs the caller on a lot, whose summary has to have this line.
lot_says() {
  line=$1
  shift
  $out/grade_tray --lot "$@" > $out/lot.txt
  grep -qxF "$line" $out/lot.txt || { echo "no line $line in"; cat $out/lot.txt; exit 1; }
}

lot_says "lot: 3 graded + ~6 in clumps + 0 cut = ~9" $p 0.25 $x 0.5
lot_says "lengths: none, since no oyster was graded" $x 0.25
lot_says "head count: none, since no oyster was graded and no typical area was given" $x 0.25
lot_says "typical shell: 72.625 mm2, as given" --typical-area 72.625 $x 0.25
lot_says "lot: 0 graded + ~3 in clumps + 0 cut = ~3" --typical-area 72.625 $x 0.25
lot_says "lot: 0 graded + 0 in clumps + 0 cut = 0" --typical-area 100

# This oyster is 9.9999 mm long, and so still in grade 0.
lot_says "lengths in mm: shortest 9.999, median 9.999, mean 9.999, longest 9.999, deviation 0.000" \
  $out/small.pgm 3.3333

# This one is 57 pixels long, so exactly 17.1 mm.
ovals 100 60  50 30 28 15 > $out/tenth.pgm
length=$($out/grade_tray $out/tenth.pgm 0.3 | awk '$1 == "oyster" { print $6 }')
test "$length" = 17.1 || { echo "got $length"; exit 1; }
lot_says "lengths in mm: shortest 17.100, median 17.100, mean 17.100, longest 17.100, deviation 0.000" \
  $out/tenth.pgm 0.3

# Prints ten-thousandths of a millimeter, rounded down to a tenth or a thousandth.
tenths() { printf %d.%d $(($1 / 10000)) $(($1 / 1000 % 10)); }
thousandths() { printf %d.%03d $(($1 / 10000)) $(($1 / 10 % 1000)); }

# At any scale, what's printed is the exact figure rounded down. The oyster is 3 pixels by 1.
for a in $(seq 20000 1000 260000) $(seq 20010 1330 260000); do
  row=$($out/grade_tray $out/small.pgm "$(thousandths $a)" | awk '$1 == "oyster" { print $6, $7 }')
  test "$row" = "$(tenths $((3 * a))) $(tenths $a)" || { echo "got $row at $(thousandths $a)"; exit 1; }

  b=$((a + 2000))
  $out/grade_tray --lot $out/small.pgm "$(thousandths $a)" $out/small.pgm "$(thousandths $b)" > $out/lot.txt
  middle=$(thousandths $((3 * (a + b) / 2)))
  line="shortest $(thousandths $((3 * a))), median $middle, mean $middle, longest $(thousandths $((3 * b))),"
  grep -qF "$line" $out/lot.txt || { echo "no $line in"; cat $out/lot.txt; exit 1; }
done

# A figure that's under a tenth by as little as a double can be is still rounded down.
row=$($out/grade_tray $out/small.pgm 3.5999999999999996 | awk '$1 == "oyster" { print $6, $7 }')
test "$row" = "10.7 3.5" || { echo "got $row"; exit 1; }

for area in 0 -1 inf nan; do
  refuses "the typical area has to be finite and above 0" --lot --typical-area $area $p 0.25 $x 0.25
done

refuses "the typical area isn't a number" --lot --typical-area 1,5 $p 0.25
refuses "tray 2 ($x): the head count is too large to give, so check the scale and the typical area" \
  --lot --typical-area 1e-300 $p 0.25 $x 0.25
refuses "the lot's head count is too large to give" --lot --typical-area 3e-17 $x 0.25 $x 0.25
refuses "tray 2 ($x): the scale has to be finite and above 0" --lot $p 0.25 $x 0
refuses "tray 1 ($out/short.pgm): the mask is cut short" --lot $out/short.pgm 1 $p 0.25

refuses "can't open the mask" none.pgm 0.25
refuses "tray 2 (none.pgm): can't open the mask" --lot $p 0.25 none.pgm 0.25
printf 'P5 1 1 256\nxx' > $out/deep.pgm
refuses "the mask has more than 8 bits a pixel" $out/deep.pgm 0.25

usage="usage: grade_tray [--rim PIXELS] MASK.pgm MM_PER_PIXEL [PICTURE.ppm]
   or: grade_tray --lot [--rim PIXELS] [--typical-area MM2] [MASK.pgm MM_PER_PIXEL]..."
refuses "$usage"
refuses "$usage" --lot $p

# An oyster with a pinhole, a clump, a cut shell and a speck. The header has 15 bytes.
ovals 320 120  60 60 36 20  200 60 40 15  200 60 15 40  300 60 36 20  130 60 3 3 > $out/kinds.pgm
printf '\0' | dd of=$out/kinds.pgm bs=1 seek=$((15 + 60 * 320 + 50)) conv=notrunc 2> /dev/null
$out/grade_tray $out/kinds.pgm 0.25 $out/kinds.ppm > $out/kinds.txt
color_at() { od -An -tu1 -j $((15 + 3 * ($2 * 320 + $1))) -N 3 $out/kinds.ppm | awk '{ print $1, $2, $3 }'; }
test "$(color_at 0 0)" = "250 248 240"
test "$(color_at 50 60)" = "250 248 240"
test "$(color_at 60 60)" = "58 194 132"
test "$(color_at 200 60)" = "220 70 50"
test "$(color_at 300 60)" = "170 170 170"
test "$(color_at 130 60)" = "0 0 0"

# The report comes first, even if the picture can't be made.
status=0
said=$($out/grade_tray $out/kinds.pgm 0.25 $out/none/kinds.ppm 2>&1) || status=$?
test "$status $said" = "1 $(cat $out/kinds.txt)
grade_tray: can't create the picture"
test "$(tail -n 1 $out/kinds.txt)" = "graded: 1, cut: 1, clumps: 1, debris: 1"

# Writes a mask that has one shell on its left edge, with this header.
edge=$out/edge.pgm
ovals 100 60  20 30 20 12 | tail -c 6000 > $out/edge.pixels
write_edge() { { printf %b "$1"; cat $out/edge.pixels; } > $edge; }

write_edge 'P5\n100 60\n255\n'
$out/grade_tray $edge 0.25 > $out/edge.txt
grep -qx "graded: 0, cut: 1, clumps: 0, debris: 0" $out/edge.txt
test "$(awk '$1 == "cut" { print $5 }' $out/edge.txt)" = 749

# Bytes after the last pixel are ignored.
{ cat $edge; echo; } | $out/grade_tray /dev/stdin 0.25 | diff $out/edge.txt -

write_edge 'P5\r\n100 60\r\n255\r\n'
refuses "the mask has a bad header" $edge 0.25
refuses "tray 2 ($edge): the mask has a bad header" --lot $p 0.25 $edge 0.25

# However its lines end, a mask is read in place, unless CR LF leaves the place in doubt.
for between in ' ' '\t' '\n' '\r' '\r\n' '\r\n# A comment\r\n'; do
  for last in ' ' '\t' '\n' '\r' '\r\n'; do
    write_edge "P5${between}100${between}60${between}255$last"
    expected=$(cat $out/edge.txt)
    test "$last" != '\r\n' || expected="grade_tray: the mask has a bad header"
    test "$($out/grade_tray $edge 0.25 2>&1)" = "$expected" \
      || { printf "misread with '%s' and '%s'\n" "$between" "$last"; exit 1; }
  done
done

# After any other ending, a first pixel that looks like a line's end is still a pixel.
for bytes in '\n\n' '\n\r' '\r\r' '\r ' ' \n' '\r\0377'; do
  printf %b "P5 1 1 255$bytes" | $out/grade_tray /dev/stdin 1 | grep -qx "graded: 0, cut: 1, clumps: 0, debris: 0"
done

f=$out/f.pgm g=$out/g.pgm
(columns=8 rows=8; ovals 320 80  60 40 36 20  160 40 20 20  250 40 45 15) > $f
(columns=6; ovals 140 140  70 70 40 15  70 70 15 40) > $g

$out/grade_tray --rim 8 $f 0.25 $out/f.ppm > $out/f.txt
test "$(wc -c < $out/f.ppm)" -eq $((14 + 320 * 80 * 3))
diff - $out/f.txt <<END
kind    label      x      y   pixels length_mm width_mm size shape
oyster      2     60     40     2249      18.2     10.2    2 oval
oyster      3    160     40     1257      10.2     10.0    1 round
oyster      4    250     40     2117      22.7      7.7    3 long
debris      1    160     40     6144
graded: 3, cut: 0, clumps: 0, debris: 1
END

$out/grade_tray --rim 0 $out/sample.pgm 0.25 | diff $out/sample.txt -
lot_says "lot: 3 graded + 0 in clumps + ~3 cut = ~6" $f 0.25
lot_says "lot: 3 graded + 0 in clumps + 0 cut = 3" --rim 8 $f 0.25
lot_says "regions: 3 graded, 1 clumps, 0 cut, 2 debris" --rim 8 $f 0.25 $g 0.25
lot_says "lot: 3 graded + ~3 in clumps + 0 cut = ~6" --rim 8 --typical-area 60 $f 0.25 $g 0.25
lot_says "lot: 3 graded + ~3 in clumps + 0 cut = ~6" --typical-area 60 --rim 8 $f 0.25 $g 0.25

bad_rim="the rim has to be 0 or more, and leave a pixel inside it"
for rim in -1 40 99999999999999999999; do refuses "$bad_rim" --rim $rim $f 0.25; done
for rim in 1.5 wide ""; do refuses "the rim isn't a whole number" --rim "$rim" $f 0.25; done
refuses "$bad_rim" --lot --rim -1
refuses "tray 2 ($f): $bad_rim" --lot --rim 40 $g 0.25 $f 0.25

# The caller runs in a folder of its own here, so that any file that it makes or changes shows.
out=$PWD/$out
rm -rf "$out/files"
mkdir "$out/files"
cd "$out/files"
cp ../small.pgm a.pgm
cp ../x.pgm b.pgm
ln -s a.pgm soft.ppm

before=$(cksum ./*)
for name in b.pgm a.pgm soft.ppm; do
  refuses "the picture would overwrite a mask" a.pgm 0.25 $name
done

refuses "the picture's name can't begin with --" a.pgm 0.25 --rim=8
test "$(cksum ./*)" = "$before"

../grade_tray b.pgm 0.25 out.ppm > /dev/null
../grade_tray a.pgm 0.25 out.ppm > /dev/null
test "$(wc -c < out.ppm)" -eq $((11 + 7 * 3 * 3))

# Whatever the arguments are, no mask changes, and a refusal only says why.
ln a.pgm hard.ppm
ln -s soft.ppm chain.ppm
printf P5 > stub
printf P > note
: > empty
masks=$(cksum a.pgm b.pgm stub)
for options in "" "--rim 1" --lot; do
  for tray in "a.pgm 4" "soft.ppm 4" "a.pgm 0" "stub 4"; do
    for name in * ../files/b.pgm /dev/stdin /dev/null new.ppm -- --lot "b.pgm 4"; do
      before=$(cksum ./*) status=0
      ../grade_tray $options $tray $name < b.pgm > ../report.txt 2> ../why.txt || status=$?
      test "$(cksum a.pgm b.pgm stub)" = "$masks" || { echo "$options $tray $name spoiled a mask"; exit 1; }
      test $status = 0 && continue
      test $status = 1 -a -s ../why.txt -a ! -s ../report.txt -a "$(cksum ./*)" = "$before" \
        || { echo "$options $tray $name wasn't refused cleanly"; exit 1; }
    done
  done
done

# Any other file is still drawn over, and a pipe isn't read.
for name in note empty ./--name; do
  ../grade_tray a.pgm 4 $name > /dev/null
  ../grade_tray a.pgm 4 /dev/fd/3 3>&1 > /dev/null | cmp - $name
done
