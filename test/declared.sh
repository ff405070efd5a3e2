#!/bin/sh
# Runs the built program, $PROGRAM, with declarations on logs of millions of events.
set -eu
. "$(dirname "$0")/report.sh"

examples=$(dirname "$0")/../examples
cp "$examples/ownership.txt" own.txt
replay --ownership own.txt < "$examples/handle.log" | expect_report 1 'Missing release in handle' \
  'Replayed 10 events on 2 objects: 1 unmatched call on 1 object.'

# Three declarations take the place of all of a typical log's handovers, with or without results.
awk -v requests=50000 -v keys=2000 -f "$(dirname "$0")/requests.awk" > requests.log
printf 'returns *_new\nreturns cache_get\nreturns load_row\n' > own.txt
blamed() { { "$PROGRAM" "$@" || [ $? = 1 ]; } | grep -v -e '^  First' -e '^Replayed'; }
blamed requests.log > logged
grep -q 'Missing release in render' logged
grep -v '^handover' requests.log | blamed --ownership own.txt | diff logged -
awk '$1 == "call" { name[++depth] = $2; result = NR } $1 == "handover" { result = $2; next }
  $1 == "return" { $2 = name[depth--]; $3 = result } 1' requests.log |
  blamed --ownership own.txt | diff logged -

# Each of the other logs would take minutes if a return's cost grew with the depth of the stack, or
# with the number of objects that are out of balance.
printf 'returns *\nsteals *\n' > own.txt

# A recursion half a million deep builds a list, and the top level roots it.
awk 'BEGIN {
  for (i = 0; i < 500000; i++) print "call build\nnew " i " Link"
  print "return"
  for (i = 499999; i > 0; i--) print "store " i - 1 " next " i "\nreturn"
  print "root list 0"
}' | replay --ownership own.txt | expect_report 0 \
  'Replayed 2,000,000 events on 500,000 objects: every count matches its references.'

# Each frame leaks an object of its own, so all but the innermost have several to choose from.
awk 'BEGIN {
  for (i = 0; i < 500000; i++) print "call build\nnew " i " Link"
  for (i = 0; i < 500000; i++) print "return"
}' | replay --ownership own.txt | expect_report 1 \
  'Missing release in build' 'Missing release in build' \
  'Several objects fit, so no handover was added: 499,999 in build.' \
  'Replayed 1,500,000 events on 500,000 objects: 500,000 unmatched calls on 500,000 objects.'

# The innermost frame frees all but one of the objects that main made. It stores that one, which each
# frame then steals from its caller.
awk 'BEGIN {
  print "call main\nnew kept Row"
  for (i = 0; i < 500000; i++) print "new " i " Row"
  for (i = 0; i < 500000; i++) print "call walk"
  for (i = 0; i < 500000; i++) print "release " i "\nfree " i
  print "root g kept"
  for (i = 0; i <= 500000; i++) print "return"
}' | replay --ownership own.txt | expect_report 0 \
  'Replayed 2,500,004 events on 500,001 objects: every count matches its references.'

# A long list of names, and as many functions.
awk 'BEGIN { for (i = 0; i < 200000; i++) print "returns make" i }' > own.txt
awk 'BEGIN { for (i = 0; i < 200000; i++) print "call make" i "\nnew " i " Row\nreturn" }' |
  replay --ownership own.txt |
  expect_report 0 'Handed over and still held, so not blamed: 200,000 by the top level.' \
    'Replayed 600,000 events on 200,000 objects: every count matches its references.'
