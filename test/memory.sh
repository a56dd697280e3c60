#!/bin/sh
# Checks that a set's real memory stays within its limit while it grows. Each case needs a process
# of its own, since the kernel only reports a process's highest use so far.
. test/support/common.sh
skip_unless_linux

stet build test_programs/memory.stet -o "$folder/memory"

# If a table doesn't set its room aside, the lists that it outgrew add about 1 MB to these.
for bytes in 1000000 5000000 20000000; do "$folder/memory" $bytes 64 2 insert; done

# Adding a set takes no memory but the table's, whether that starts new or as a copy.
for bytes in 1000000 5000000 20000000; do
  for keys in "" 10000; do "$folder/memory" $bytes 64 2 insert_all $keys; done
done

# The allocator treats lists differently by their size, and so does the set. So these limits rise by
# two thirds at a time, from 1 MB to 460 MB, and each falls at its own place within a huge page.
bytes=1000000
while [ $bytes -lt 500000000 ]; do
  for widths in "64 2" "36 0" "24 64"; do
    for way in reserve jump; do "$folder/memory" $bytes $widths $way; done
  done
  bytes=$((bytes * 5 / 3))
done

# Above 2^28, it's the table's own size that says when to set room aside.
for bytes in 5000000 100000000 268435456 268435457 300000000 1100000000; do
  "$folder/memory" $bytes 64 2 reserve
done

# A set keeps its limit in a program that has much else in memory, whether it's new or a copy.
for bytes in 5000000 17000000 100000000 268435456 268435457 300000000; do
  for keys in "" 50 10000 25000 50000 100000 200000 400000 800000; do
    OTHER_BYTES=100000000 "$folder/memory" $bytes 64 2 reserve $keys
  done
done

# With these limits, a program's second set can share huge pages with that data, as README.md says.
for bytes in 11600000 14000000 16000000 18000000 20000000 22400000 24200000 26700000 32600000; do
  OTHER_BYTES=100000000 "$folder/memory" $bytes 64 2 reserve
  OTHER_BYTES=100000000 SHARED_BYTES=4000000 "$folder/memory" $bytes 64 2 reserve 50
done
