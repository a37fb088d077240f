#!/bin/sh
# Has the built demo print a row of a million wells.
set -e
folder=$(mktemp -d)
trap 'rm -rf "$folder"' EXIT

# The demo prints a heading, the table's heading and a line for each of 1,000,002 wells.
stet build demo/main.stet -o "$folder/demo"
"$folder/demo" 1000000 90 > "$folder/row"
test "$(wc -l < "$folder/row")" -eq 1000004
