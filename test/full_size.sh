#!/bin/sh
# Runs tests/full_size.stet as an optimized build, since other tests run vector code a lane at a
# time.
set -e
folder=$(mktemp -d)
trap 'rm -rf "$folder"' EXIT

stet build tests/full_size.stet -o "$folder/widest"
"$folder/widest"

# The demo prints a heading, the table's heading and a line for each of 1,000,002 wells.
stet build demo/main.stet -o "$folder/demo"
"$folder/demo" 1000000 90 > "$folder/row"
test "$(wc -l < "$folder/row")" -eq 1000004
