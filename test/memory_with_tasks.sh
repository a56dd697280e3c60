#!/bin/sh
# Checks that a set keeps its limit in a program that uses tasks, and in a development build. Those
# have another allocator than the one that memory.sh tries.
. test/support/common.sh
skip_unless_linux

stet build test_programs/memory_with_tasks.stet -o "$folder/tasks"
stet build test_programs/memory.stet --dev -o "$folder/dev"

for memory in "$folder/tasks" "$folder/dev"; do
  "$memory" 20000000 64 2 insert > "$folder/output"
  grep "to 3,063,801:" "$folder/output"
  "$memory" 7500000 64 2 insert > "$folder/output"
  grep "to 1,124,985:" "$folder/output"
done

# Up to 32 MB, this allocator rounds a list up to one of a few sizes. So these limits fall at several
# places within each huge page, for new sets and for copies of small and large ones.
bytes=1000000
while [ $bytes -lt 36000000 ]; do
  "$folder/dev" $bytes 36 0 reserve
  "$folder/tasks" $bytes 24 64 jump
  for keys in "" 10000 100000; do "$folder/tasks" $bytes 64 2 reserve $keys; done
  bytes=$((bytes + 390000))
done

# It keeps outgrown lists of up to 32 MB for reuse, and a high limit mustn't leave one behind.
for bytes in 60000000 150000000 268435456 300000000 1100000000; do
  "$folder/tasks" $bytes 64 2 reserve
  "$folder/tasks" $bytes 64 2 reserve 10000
done
