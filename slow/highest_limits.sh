#!/bin/sh
# Measures a limit that's high enough for a set to put off taking its room. It needs Linux, and
# 10 GB of free memory. Run it from the project's top.
. test/support/common.sh

for program in memory memory_with_tasks; do
  stet build test_programs/$program.stet -o "$folder/memory"
  "$folder/memory" 8600000000 64 2 reserve
done
