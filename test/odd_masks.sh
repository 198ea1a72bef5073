#!/bin/sh
# Builds the library for C, and runs it on full-size masks that look nothing like a tray.
set -e

out=tmp/odd_masks
stet build --lib c oysters.stet -o $out
cc -O2 -Wall -Wextra -Werror -iquote $out hosts/c/test_odd_masks.c \
  $out/liboysters.a -pthread -lm -o $out/test_odd_masks
$out/test_odd_masks
