#!/bin/sh
# Runs README.md's examples in order, and compares what they print with what it shows.
. test/lib/checks.sh

# Prints what's in all of README.md's blocks of one language.
blocks() {
  awk -v fence="\`\`\`$1" '/^```/ { is_inside = $0 == fence; next } is_inside' "$project/README.md"
}

the_examples_print_what_is_shown() {
  ln -s "$project/hosts" hosts
  mkdir out

  # Each C program's first line names its file.
  blocks c | awk '/^\/\/ out\/.*\.c$/ { file = $2 } { print > file }'

  # A release would run all of the proofs and tests again, so the library that's built stands in for it.
  stet() { cp "$work"/bin/*oysters* out; }
  blocks sh > examples.sh
  . ./examples.sh > printed.txt
  blocks text | diff - printed.txt
}
check the_examples_print_what_is_shown
