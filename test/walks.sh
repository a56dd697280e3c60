#!/bin/sh
# Checks that walks and removing by value are quick on large sets, in an optimized build.
set -e

folder=$(mktemp -d)
trap 'rm -rf "$folder"' EXIT
stet build bench/walks.stet -o "$folder/walks"
"$folder/walks"
