#!/bin/sh
# Checks that a user's program doesn't build if it would copy a set without asking, and that one
# that only moves a set does.
set -e

package=$PWD
folder=$(mktemp -d)
trap 'rm -rf "$folder"' EXIT
stet new "$folder/user" tool empty > /dev/null
cd "$folder/user"
stet add "$package" puzzles/exactset > /dev/null

# Writes a program whose main has these lines.
write() {
  cat > src/main.stet <<END
import puzzles/exactset { ExactSet }

pub type Layer { seen: ExactSet }

fn main() {
$(printf '  %s\n' "$@")
}
END
}

fail() {
  echo "This program $1:"
  cat src/main.stet "$folder/log"
  exit 1
}

prints() {
  expected=$1
  shift
  write "$@"
  stet build src/main.stet -o "$folder/main" > "$folder/log" 2>&1 || fail "doesn't build"
  [ "$("$folder/main")" = "$expected" ] || fail "doesn't print $expected"
}

# The first argument is the error's code, since any other error would be a slip in the test.
is_refused() {
  code=$1
  shift
  write "$@"
  if stet build src/main.stet -o "$folder/main" > "$folder/log" 2>&1; then fail "builds"; fi
  grep -q "error: $code:" "$folder/log" || fail "has some other error"
}

set -- 'var set = ExactSet(64, 2, 50_000_000)' \
  'for key in 0..=7_999_947 { set.insert(u64(key)) }' \
  'var layers = List<ExactSet>()' \
  'layers.push(set)'
is_refused use-after-move "$@" 'Console.print("{set.has(7)} {layers[0].has(7)}")'
prints true "$@" 'Console.print("{layers[0].has(7)}")'

set -- 'var layer = Layer { seen: ExactSet(64) }' 'var layers = List<Layer>()' 'layers.push(layer)'
is_refused use-after-move "$@" 'layer.seen.insert(7)' \
  'Console.print("{layer.seen.has(7)} {layers[0].seen.has(7)}")'
prints true "$@" 'layers[0].seen.insert(7)' 'Console.print("{layers[0].seen.has(7)}")'
