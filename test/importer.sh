#!/bin/sh
# Runs and proves the README's example in a new program, as a user would. That proves some of the
# package's claims again, without proofs/found/, so it can fail where the package's own proof passes.
set -e

package=$PWD
folder=$(mktemp -d)
trap 'rm -rf "$folder"' EXIT
stet new "$folder/user" tool empty
cd "$folder/user"
stet add "$package" puzzles/exactset
sed -n '/^```stet$/,/^```$/{/^```/!p;}' "$package/README.md" > src/main.stet

stet run src/main.stet > "$folder/output"
diff - "$folder/output" <<END
reached by move 7
876543210 has 7
in the copy, it has 9
full at 288000 keys, in 1000000 bytes
END

stet prove
