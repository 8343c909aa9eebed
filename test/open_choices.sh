#!/bin/sh
# Adds 100,000 rows that have many missing values, in an optimized build.
set -e
folder=$(mktemp -d)
trap 'rm -rf "$folder"' EXIT
stet build bench/open_choices.stet -o "$folder/open_choices"
"$folder/open_choices"
