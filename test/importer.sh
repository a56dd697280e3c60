#!/bin/sh
# Runs and proves the README's examples in a new program, as a user would. That proves some of the
# package's claims again, without proofs/found/, so it can fail where the package's own proof passes.
. test/support/common.sh
enter_new_program

run_example() {
  awk -v wanted="$1" '/^```/ { is_in = /stet/ && ++count == wanted; next } is_in' \
    "$package/README.md" > src/main.stet
  stet run src/main.stet > "$folder/output"
}

run_example 1
diff - "$folder/output" <<END
reached by move 7
876543210 has 7
in the copy, it has 9
new keys from the copy: 1
full at 288000 keys, in 1000000 bytes
END

stet prove

run_example 2
echo "100000 takes 21 moves" | diff - "$folder/output"
stet prove
