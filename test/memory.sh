#!/bin/sh
# Checks that a set's real memory stays within its limit while it grows. Each case needs a process
# of its own, since the kernel only reports a process's highest use so far.
set -e

if [ ! -r /proc/self/status ]; then
  echo "only Linux reports a process's memory this way" > "$SKIP_FILE"
  exit 0
fi

folder=$(mktemp -d)
trap 'rm -rf "$folder"' EXIT
stet build bench/memory.stet -o "$folder/memory"

# If a table doesn't set its room aside, the lists that it outgrew add about 1 MB to these.
for bytes in 1000000 5000000 20000000; do "$folder/memory" $bytes 64 2 insert; done

# The allocator treats lists differently by their size, and so does the set. So these limits rise by
# two thirds at a time, from 1 MB to 460 MB, and each falls at its own place within a huge page.
bytes=1000000
while [ $bytes -lt 500000000 ]; do
  for widths in "64 2" "36 0" "24 64"; do
    for way in reserve jump; do "$folder/memory" $bytes $widths $way; done
  done
  bytes=$((bytes * 5 / 3))
done

# A limit above 2^28 sets its room aside later than a lower one does.
for bytes in 5000000 100000000 268435456 268435457 300000000; do
  "$folder/memory" $bytes 64 2 reserve
done

# A copy keeps its limit whichever size of table it starts with, from the smallest to the largest. A
# list that's rounded up to huge pages would show most at a limit just above a multiple of one.
for bytes in 500000 1300000 2200000 4200000 5000000 6400000 17000000 20000000; do
  for widths in "64 2" "36 0" "24 64"; do
    keys=50
    while [ $keys -lt $bytes ]; do
      "$folder/memory" $bytes $widths reserve $keys
      if [ $keys -lt 500000 ]; then "$folder/memory" $bytes $widths jump $keys; fi
      keys=$((keys * 2))
    done
  done
done

for bytes in 268435456 268435457 300000000; do
  for keys in 50 50000 200000 3000000 7000000; do "$folder/memory" $bytes 64 2 reserve $keys; done
done

# A set keeps its limit in a program that has much else in memory, whether it's new or a copy.
for bytes in 5000000 17000000 100000000 268435456 268435457 300000000; do
  for keys in "" 50 10000 25000 50000 100000 200000 400000 800000; do
    OTHER_BYTES=100000000 "$folder/memory" $bytes 64 2 reserve $keys
  done
done

# These two start half full.
"$folder/memory" 4200000 64 2 insert 308563 > "$folder/output"
grep "a copy of 308,563 keys in .* to 617,126:" "$folder/output"
"$folder/memory" 300000000 64 2 jump 25116278

# A copy of a small set takes just its table, however high its limit is. The last is no limit.
for bytes in 4200000 50000000 268435456 300000000 64000000000 $((1 << 56)); do
  for keys in 0 5000 20000; do "$folder/memory" $bytes 64 0 stay $keys; done
done
