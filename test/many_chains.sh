#!/bin/sh
# Explains a million rows that have many chains, in an optimized build.
set -e
folder=$(mktemp -d)
trap 'rm -rf "$folder"' EXIT
stet build bench/many_chains.stet -o "$folder/many_chains"
"$folder/many_chains"
