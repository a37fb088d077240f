#!/bin/sh
# Runs tests/full_size.stet again without AVX-512, which most machines don't have.
set -e
folder=$(mktemp -d)
trap 'rm -rf "$folder"' EXIT

stet build tests/full_size.stet --no-avx512 -o "$folder/narrower"
"$folder/narrower"
