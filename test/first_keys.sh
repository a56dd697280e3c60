#!/bin/sh
# Checks that keeping or dropping the first keys of a listing or a walk stays quick.
set -e

folder=$(mktemp -d)
trap 'rm -rf "$folder"' EXIT
stet build bench/first_keys.stet -o "$folder/first_keys"
"$folder/first_keys"
