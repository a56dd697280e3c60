#!/bin/sh
# Checks that a set reaches its limit in a task that may use little more than that.
set -e

folder=$(mktemp -d)
trap 'rm -rf "$folder"' EXIT
stet build bench/in_task.stet -o "$folder/in_task"
"$folder/in_task"
