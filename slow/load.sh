#!/bin/sh
# Checks the report on a log of 39 million events, and prints the time and the memory of five runs:
# sh slow/load.sh PROGRAM. It needs a gigabyte in the temporary folder.
set -eu

log=$(mktemp)
trap 'rm -f "$log"' EXIT
awk -v requests=1000000 -v keys=50000 -f "$(dirname "$0")/../test/requests.awk" > "$log"

expected='Missing release in render (render.c:27)
Replayed 39,429,657 events on 1,994,314 objects: 313 unmatched calls on 313 objects.'
for _ in 1 2 3 4 5; do
  report=$(env time -q -f '%e s, %M KB' "$1" "$log" | grep '^[A-Z]')
  [ "$report" = "$expected" ] || { echo "unexpected report: $report"; exit 1; }
done
