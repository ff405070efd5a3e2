#!/bin/sh
# Runs the built program, $PROGRAM, with --ignore.
set -eu

# Replays standard input, and prints the headings, the closing lines and the exit code.
outline() {
  code=0
  timeout 60 "$PROGRAM" "$@" > out || code=$?
  grep '^[A-Z]' out
  echo "exit $code"
}

expect_lines() {
  printf '%s\n' "$@" > expected
  diff expected -
}

outline --ignore init_module --ignore 'zip_*' < "$(dirname "$0")/../examples/module.log" |
  expect_lines 'Missing release in export_rows (export.c:12)' \
    'Ignored: 1 in init_module, 1 in zip_open.' \
    'Replayed 9 events on 3 objects: 3 unmatched calls on 3 objects.' 'exit 1'

# A name is matched by its bytes, though these two are printed alike.
printf 'call f\377\nnew a T\nretain a\nreturn\ncall f\376\nnew b T\nreturn\n' |
  outline --ignore "$(printf 'f\377')" |
  expect_lines 'Missing release in f�' 'Ignored: 2 in f�.' \
    'Replayed 7 events on 2 objects: 3 unmatched calls on 2 objects.' 'exit 1'

# A million findings in a thousand functions, each of which has a NAME of its own.
awk 'BEGIN { for (i = 0; i < 1000000; i++) print "call f" i % 1000 "\nnew " i " Row\nreturn" }' |
  outline $(seq -f '--ignore f%g' 0 999) |
  expect_lines 'Ignored: 1,000 in f0, 1,000 in f1, 1,000 in f2, 997,000 in others.' \
    'Replayed 3,000,000 events on 1,000,000 objects: 1,000,000 unmatched calls on 1,000,000 objects.' \
    'exit 0'
