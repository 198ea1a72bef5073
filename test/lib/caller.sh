# Builds the small caller, and has the masks and the expectations that its checks share.
. test/lib/checks.sh

compile grade_tray
compile sample_tray

fail() {
  printf '%s\n' "$@" >&2
  exit 1
}

# Takes what's being checked, what it is, and what it should be.
expect_equal() {
  test "$2" = "$3" || fail "$1 should be:" "$3" "but it's:" "$2"
}

# Takes a drawing's file, and the width and the height that it should have all the bytes for.
expect_drawing() {
  header=$(printf 'P6\n%d %d\n255\n' "$2" "$3" | wc -c)
  expect_equal "the size of $1" $(($(wc -c < "$1"))) $((header + $2 * $3 * 3))
}

# Each of the next three runs the caller with the arguments that follow its first.

# It has to print exactly this.
prints() {
  expected=$1
  shift
  grade_tray "$@" > printed.txt || fail "grade_tray $* failed"
  printf '%s\n' "$expected" | diff - printed.txt || fail "grade_tray $* printed something else"
}

# It has to print this line, among others.
prints_line() {
  line=$1
  shift
  said=$(grade_tray "$@") || fail "grade_tray $* failed"
  printf '%s\n' "$said" | grep -qxF "$line" || fail "grade_tray $* should print:" "$line" "but it printed:" "$said"
}

# It has to exit with 1, and give only this message.
refuses() {
  message=$1
  shift
  status=0
  said=$(grade_tray "$@" 2>&1) || status=$?
  expect_equal "the status and output of grade_tray $*" "$status $said" "1 grade_tray: $message"
}

# Prints a mask. It takes how many columns and rows are set at each side, then the width and the height,
# and then each oval's x, y, a and b.
banded_ovals() {
  printf 'P5 %d %d 255\n' "$3" "$4"
  echo "$@" | awk '{
    columns = $1; rows = $2; width = $3; height = $4
    for (y = 0; y < height; y++) for (x = 0; x < width; x++) {
      pixel = x < columns || x >= width - columns || y < rows || y >= height - rows ? "x" : "."
      for (i = 5; i < NF; i += 4) {
        if (((x - $i) / $(i + 2)) ^ 2 + ((y - $(i + 1)) / $(i + 3)) ^ 2 <= 1) pixel = "x"
      }
      printf "%s", pixel
    }
  }' | tr . '\000'
}

ovals() { banded_ovals 0 0 "$@"; }

# An oyster of 3 pixels by 1, and one pixel on the edge, in a picture of 7 by 3.
tiny_oyster() { printf 'P5\n# A comment\n7 3\n255\n......x.xxx..........' | tr . '\000'; }

three_oysters() { ovals 300 60  50 30 36 20  150 30 20 20  240 30 45 15; }

one_clump() { ovals 120 120  60 60 40 15  60 60 15 40; }
