#!/bin/sh
# Runs the largest batch through an optimized build, since a .stet script isn't optimized.
set -e
folder=$(mktemp -d)
trap 'rm -rf "$folder"' EXIT
stet build bench/large_batch.stet -o "$folder/large_batch"
"$folder/large_batch"
