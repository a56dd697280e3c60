#!/bin/sh
# Runs and proves the README's examples in a new program, as a user would. That proves some of the
# package's claims again, without proofs/found/, so it can fail where the package's own proof passes.
. test/support/common.sh
enter_new_program

# Prints one of the README's blocks, given its language and its number among those.
readme_block() {
  awk -v fence='```'"$1" -v wanted="$2" \
    '/^```/ { is_in = $0 == fence && ++count == wanted; next } is_in' "$package/README.md"
}

for example in 1 2; do
  readme_block stet $example > src/main.stet
  stet run src/main.stet > "$folder/output"
  readme_block text $example | diff - "$folder/output"
  stet prove
done
