#!/bin/sh
# Names a first key for a million rows, in an optimized build.
set -e
folder=$(mktemp -d)
trap 'rm -rf "$folder"' EXIT
stet build bench/first_key.stet -o "$folder/first_key"
"$folder/first_key"
