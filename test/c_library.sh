#!/bin/sh
# Runs the C programs that test the library.
. test/lib/checks.sh

for program in test_api test_damage test_accuracy test_large_lot; do
  compile $program
  check $program
done
