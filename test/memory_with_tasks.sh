#!/bin/sh
# Checks that a set keeps its limit in a program that uses tasks, and in a development build. Those
# have another allocator than the one that memory.sh tries.
set -e

if [ ! -r /proc/self/status ]; then
  echo "only Linux reports a process's memory this way" > "$SKIP_FILE"
  exit 0
fi

folder=$(mktemp -d)
trap 'rm -rf "$folder"' EXIT
stet build bench/memory_with_tasks.stet -o "$folder/tasks"
stet build bench/memory.stet --dev -o "$folder/dev"

for memory in "$folder/tasks" "$folder/dev"; do
  "$memory" 20000000 64 2 insert > "$folder/output"
  grep "to 3,063,801:" "$folder/output"
  "$memory" 7500000 64 2 insert > "$folder/output"
  grep "to 1,124,985:" "$folder/output"
done
