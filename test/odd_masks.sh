#!/bin/sh
# Runs the library on full-size masks that look nothing like a tray.
. test/lib/checks.sh

compile test_odd_masks
check test_odd_masks
