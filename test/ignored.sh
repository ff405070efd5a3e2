#!/bin/sh
# Runs the built program, $PROGRAM, with --ignore.
set -eu
. "$(dirname "$0")/report.sh"

replay --ignore init_module --ignore 'zip_*' < "$(dirname "$0")/../examples/module.log" |
  expect_report 1 'Missing release in export_rows (export.c:12)' \
    'Ignored: 1 in init_module, 1 in zip_open.' \
    'Replayed 9 events on 3 objects: 3 unmatched calls on 3 objects.'

# A name is matched by its bytes, though these two are printed alike.
printf 'call f\377\nnew a T\nretain a\nreturn\ncall f\376\nnew b T\nreturn\n' |
  replay --ignore "$(printf 'f\377')" |
  expect_report 1 'Missing release in f�' 'Ignored: 2 in f�.' \
    'Replayed 7 events on 2 objects: 3 unmatched calls on 2 objects.'

# A million findings in a thousand functions, each of which has a NAME of its own.
awk 'BEGIN { for (i = 0; i < 1000000; i++) print "call f" i % 1000 "\nnew " i " Row\nreturn" }' |
  replay $(seq -f '--ignore f%g' 0 999) |
  expect_report 0 'Ignored: 1,000 in f0, 1,000 in f1, 1,000 in f2, 997,000 in others.' \
    'Replayed 3,000,000 events on 1,000,000 objects: 1,000,000 unmatched calls on 1,000,000 objects.'
