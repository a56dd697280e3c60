#!/bin/sh
# Runs the built demo at full size, and checks its counts, its solution and its peak memory.
. test/support/common.sh

stet build demo/main.stet -o "$folder/demo"

# Checks that the output's moves number $2, and solve the position shown, which has $1 columns.
is_solved() {
  awk -v columns="$1" -v expected="$2" '
    BEGIN { step["up"] = -columns; step["down"] = columns; step["left"] = -1; step["right"] = 1 }
    /^ / { for (i = 1; i <= NF; i++) { tiles[++cells] = $i; if ($i == ".") gap = cells } }
    sub(/^To solve it, move the gap /, "") {
      sub(/\.$/, "")
      moves = NF
      for (i = 1; i <= NF; i++) {
        if (($i == "left" && gap % columns == 1) || ($i == "right" && gap % columns == 0)) exit 1
        tiles[gap] = tiles[gap + step[$i]]
        gap += step[$i]
        if (gap < 1 || gap > cells) exit 1
      }
    }
    END {
      for (i = 1; i < cells; i++) if (tiles[i] != i) exit 1
      if (moves != expected || gap != cells) exit 1
    }' "$folder/output"
}

"$folder/demo" > "$folder/output"
grep '^Saw 181,440 positions' "$folder/output"
grep '^2 of them took 31 moves to reach\.' "$folder/output"
is_solved 3 31

"$folder/demo" 4 4 25 > "$folder/output"
grep '^Memory is full' "$folder/output"
set -- $(grep '^Saw ' "$folder/output" | tr -d ,)
[ "$2" -ge 3600000 ]
[ "$5" -le 25000000 ]
grep '^1,637,383 of them took 20 moves to reach\.' "$folder/output"
is_solved 4 20

if ! /usr/bin/time -f %M true 2> /dev/null; then
  echo "the demo's answers are right, but measuring its memory needs GNU time" > "$SKIP_FILE"
  exit 0
fi

/usr/bin/time -f %M -o "$folder/peak" "$folder/demo" 4 4 25 > /dev/null
echo "It peaked at $(cat "$folder/peak") KB."
[ "$(cat "$folder/peak")" -lt 27000 ]
