#!/bin/sh
# Checks that a set's real memory stays within its limit while it grows. Each case needs a process
# of its own, since the kernel only reports a process's highest use so far.
set -e

if [ ! -r /proc/self/status ]; then
  echo "only Linux reports a process's memory this way" > "$SKIP_FILE"
  exit 0
fi

folder=$(mktemp -d)
trap 'rm -rf "$folder"' EXIT
stet build bench/memory.stet -o "$folder/memory"

# If a table doesn't set its room aside, the lists that it outgrew add about 1 MB to these.
for megabytes in 1 5 20; do "$folder/memory" $megabytes insert; done

# A limit above 268 MB sets its room aside later than a lower one does.
for megabytes in 5 100 300; do "$folder/memory" $megabytes reserve; done

"$folder/memory" 20 copied
