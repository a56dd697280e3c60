#!/bin/sh
# Checks that a user's program doesn't build if it would copy a set without asking, and that one
# that only moves a set does.
. test/support/common.sh
enter_new_program

# Writes a program whose main has these lines, below the functions in $helpers.
helpers=
write() {
  cat > src/main.stet <<END
import puzzles/exactset { ExactSet }

pub type Layer { seen: ExactSet }
$helpers

fn main() {
$(printf '  %s\n' "$@")
}
END
}

fail() {
  echo "This program $1:"
  cat src/main.stet "$folder/log"
  exit 1
}

prints() {
  expected=$1
  shift
  write "$@"
  stet build src/main.stet -o "$folder/main" > "$folder/log" 2>&1 || fail "doesn't build"
  [ "$("$folder/main")" = "$expected" ] || fail "doesn't print $expected"
}

# The first argument is the error's code, since any other error would be a slip in the test.
is_refused() {
  code=$1
  shift
  write "$@"
  if stet build src/main.stet -o "$folder/main" > "$folder/log" 2>&1; then fail "builds"; fi
  grep -q "error: $code:" "$folder/log" || fail "has some other error"
}

set -- 'var set = ExactSet(64, 2, 50_000_000)' \
  'for key in 0..=7_999_947 { set.insert(u64(key)) }' \
  'var layers = List<ExactSet>()' \
  'layers.push(set)'
is_refused use-after-move "$@" 'Console.print("{set.has(7)} {layers[0].has(7)}")'
prints true "$@" 'Console.print("{layers[0].has(7)}")'

set -- 'var layer = Layer { seen: ExactSet(64) }' 'var layers = List<Layer>()' 'layers.push(layer)'
is_refused use-after-move "$@" 'layer.seen.insert(7)' \
  'Console.print("{layer.seen.has(7)} {layers[0].seen.has(7)}")'
prints true "$@" 'layers[0].seen.insert(7)' 'Console.print("{layers[0].seen.has(7)}")'

# Adding a set only borrows it, and adding one to itself would need a copy.
set -- 'var a = ExactSet(64), b = ExactSet(8)' 'b.insert(7)'
is_refused edit-overlap "$@" 'a.insert_all(a)'
prints "1 1" "$@" 'a.insert_all(b)' 'Console.print("{a.size()} {b.size()}")'

# Each way that Stet has to copy a value is tried on a set, and on each kind of thing that holds one.
# A line gives the holder's type, its value and the way to its set.
while IFS='|' read -r type value set; do
  helpers="pub fn keep(take it: $type) -> $type { it }
pub fn change(edit a: $type, b: $type) { a$set.insert(u64(b$set.size())) }"
  set -- "var a: $type = $value"
  insert="a$set.insert(7)"
  both="Console.print(\"{a$set.size()} {b$set.size()}\")"

  is_refused use-after-move "$@" 'var b = a' "b$set.insert(7)" "$both"
  is_refused use-after-move "$@" 'b = keep(a)' "$insert" "$both"
  is_refused use-after-move "$@" 'b = (a, 1).0' "$insert" "$both"
  is_refused borrow-conflict "$@" 'b = a' "$insert" "$both"
  is_refused borrow-conflict "$@" "for key in a$set.keys() { a$set.insert(key + 1) }"
  is_refused edit-overlap "$@" 'change(edit a, a)'
  is_refused unmet-trait "$@" 'b = List.filled(2, a)[1]' "$insert" "$both"

  # Even this has to be refused, since its copy would have no room set aside.
  is_refused unmet-trait "$@" 'b = copy a' "$insert" "$both"
done <<END
ExactSet|ExactSet(64)|
Layer|Layer { seen: ExactSet(64) }|.seen
List<ExactSet>|[ExactSet(64)]|[0]
List<Layer>|[Layer { seen: ExactSet(64) }]|[0].seen
(ExactSet, Int)|(ExactSet(64), 1)|.0
Box<ExactSet>|Box.of(ExactSet(64))|
END
