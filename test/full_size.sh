#!/bin/sh
# Runs tests/full_size.stet as an optimized build, since other tests run vector code a lane at a
# time.
set -e
folder=$(mktemp -d)
trap 'rm -rf "$folder"' EXIT

stet build tests/full_size.stet -o "$folder/widest"
"$folder/widest"
