#!/bin/sh
# Runs each program in test_programs/optimized/, or just those whose paths are given. They time large
# sets or fill them, so they need an optimized build, which a program in test/ itself doesn't get.
. test/support/common.sh

[ $# -gt 0 ] || set -- test_programs/optimized/*.stet
for program in "$@"; do
  echo "$program"
  stet build "$program" -o "$folder/program"
  "$folder/program"
done
