#!/bin/sh
# Builds and runs each program in bench/, side by side. Each checks its own answers and times, which
# needs an optimized build, and a .stet script doesn't get one.
set -e
folder=$(mktemp -d)
trap 'rm -rf "$folder"' EXIT

runs=
for source in bench/*.stet; do
  program=$folder/$(basename "$source" .stet)
  (stet build "$source" -o "$program" && "$program") >"$program.log" 2>&1 &
  runs="$runs $!"
done

status=0
for run in $runs; do wait "$run" || status=1; done
cat "$folder"/*.log
exit $status
