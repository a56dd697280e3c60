#!/bin/sh
# Checks that adding one set to another is quick on large sets, in an optimized build.
set -e

folder=$(mktemp -d)
trap 'rm -rf "$folder"' EXIT
stet build bench/insert_all.stet -o "$folder/insert_all"
"$folder/insert_all"
