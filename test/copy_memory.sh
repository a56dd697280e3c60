#!/bin/sh
# Checks that a copy's real memory stays within its limit, as memory.sh does for a new set.
. test/support/common.sh
skip_unless_linux

stet build test_programs/memory.stet -o "$folder/memory"

# A copy keeps its limit whichever size of table it starts with, from the smallest to the largest. A
# list that's rounded up to huge pages would show most at a limit just above a multiple of one.
for bytes in 500000 1300000 2200000 4200000 5000000 6400000 17000000 20000000; do
  for widths in "64 2" "36 0" "24 64"; do
    keys=50
    while [ $keys -lt $bytes ]; do
      "$folder/memory" $bytes $widths reserve $keys
      if [ $keys -lt 500000 ]; then "$folder/memory" $bytes $widths jump $keys; fi
      keys=$((keys * 2))
    done
  done
done

for bytes in 268435456 268435457 300000000; do
  for keys in 50 50000 200000 3000000 7000000; do "$folder/memory" $bytes 64 2 reserve $keys; done
done

# These two start half full.
"$folder/memory" 4200000 64 2 insert 308563 > "$folder/output"
grep "a copy of 308,563 keys in .* to 617,126:" "$folder/output"
"$folder/memory" 300000000 64 2 jump 25116278

# A copy of a small set takes just its table, however high its limit is. The last is no limit.
for bytes in 4200000 50000000 268435456 300000000 64000000000 $((1 << 56)); do
  for keys in 0 5000 20000; do "$folder/memory" $bytes 64 0 stay $keys; done
done
