#!/bin/sh
# Runs the built program, $PROGRAM, on logs of millions of events. It runs in an empty folder.
set -eu
. "$(dirname "$0")/report.sh"

# Rows pass through a cache of 50,000. One row in 100,000 takes a path that forgets a release.
awk -v rows=500000 -v size=50000 '
function address(i) { return sprintf("0x7f3a%08x", 48 * i) }
BEGIN {
  print "call main\nnew 0x55d0c8a012a0 Cache cache.c:12\nroot cache 0x55d0c8a012a0 cache.c:13"
  for (i = 0; i < rows; i++) {
    row = address(i)
    print "call load_row\ncall row_new\nnew " row " Row row.c:20"
    print "handover " row " to caller row.c:24\nreturn\ncall row_check\nretain " row " row.c:41"
    if (i % 100000 != 7) print "release " row " row.c:58"
    print "return\ncall cache_put\nretain " row " cache.c:30"
    print "store 0x55d0c8a012a0 " i % size " " row " cache.c:31"
    if (i >= size) {
      print "release " address(i - size) " cache.c:32"
      if ((i - size) % 100000 != 7) print "free " address(i - size) " row.c:30"
    }
    print "return\nrelease " row " load.c:77\nreturn"
    if (i % 100 == 99) print "checkpoint batch"
  }
}' > rows.log
replay < rows.log | expect_report 1 'Missing release in row_check (row.c:41)' \
  'Replayed 8,404,993 events on 500,001 objects: 5 unmatched calls on 5 objects.'

# Each of the other logs would take minutes if an event's cost grew with what came before it.

# One object with a million holders, as an interpreter's None has. They let go oldest first.
awk 'BEGIN {
  print "new none None\nroot none none"
  for (i = 0; i < 1000000; i++) print "new " i " Box\nretain none\nstore " i " value none"
  for (i = 0; i < 1000000; i++) print "release " i "\nrelease none\nfree " i
}' | replay | expect_report 0 \
  'Replayed 6,000,002 events on 1,000,001 objects: every count matches its references.'

# A million leaks, with a checkpoint after each.
awk 'BEGIN {
  for (i = 0; i < 1000000; i++) print "call make\nnew " i " Row make.c:3\nreturn\ncheckpoint"
}' | replay | expect_report 1 'Missing release in make (make.c:3)' \
  'Replayed 4,000,000 events on 1,000,000 objects: 1,000,000 unmatched calls on 1,000,000 objects.'

# A recursion half a million deep, which leaks the same object in every frame.
awk 'BEGIN {
  print "new a Tree\nroot tree a"
  for (i = 0; i < 500000; i++) print "call walk\nretain a walk.c:9"
  for (i = 0; i < 500000; i++) print "retain a\nrelease a\nreturn\ncheckpoint"
}' | replay | expect_report 1 'Missing release in walk (walk.c:9)' \
  'Replayed 3,000,002 events on 1 object: 500,000 unmatched calls on 1 object.'

# Every frame of a deep recursion is handed the object, and the innermost one stores them all.
awk 'BEGIN {
  print "new a Tree\nroot tree a"
  for (i = 0; i < 200000; i++) print "retain a\ncall walk\nhandover a from caller"
  for (i = 0; i < 200000; i++) print "call keep\nroot " i " a\nreturn\ncheckpoint"
}' | replay | expect_report 0 \
  'Replayed 1,400,002 events on 1 object: every count matches its references.'

# The same recursion, whose innermost frame releases what the top level retained.
awk 'BEGIN {
  print "new a Tree\nroot tree a"
  for (i = 0; i < 200000; i++) print "retain a main.c:5"
  for (i = 0; i < 200000; i++) print "retain a\ncall walk\nhandover a from caller"
  for (i = 0; i < 200000; i++) print "checkpoint\ncall done\nrelease a\nreturn"
}' | replay | expect_report 1 'Late partner in the top level (main.c:5)' \
  'Handed over and still held, so not blamed: 200,000 by walk.' \
  'Replayed 1,600,002 events on 1 object: 200,000 calls matched only after a checkpoint.'

# The top level stores what it was handed and then retains it, after a deep recursion has leaked it.
awk 'BEGIN {
  print "call make\nnew a Tree\nhandover a to caller\nreturn"
  for (i = 0; i < 300000; i++) print "call walk\nretain a walk.c:9"
  for (i = 0; i < 300000; i++) print "return"
  for (i = 0; i < 300000; i++) print "root " i " a\nretain a"
}' | replay | expect_report 1 'Missing release in walk (walk.c:9)' \
  'Handed over and still held, so not blamed: 1 by the top level.' \
  'Replayed 1,500,004 events on 1 object: 300,000 unmatched calls on 1 object.'

# Half a million objects at one address, each used after a helper has released it.
awk 'BEGIN {
  for (i = 0; i < 500000; i++) print "new a Row\ncall hash\nrelease a\nfree a\nreturn\nrelease a"
}' | replay | expect_report 1 'Use after free in the top level' \
  'Replayed 3,000,000 events on 500,000 objects: 500,000 uses after free.'
grep -qx "  500,000 after the release in hash took a caller's reference" out

# A ring of a million objects, which no root reaches.
awk 'BEGIN {
  print "new 0 Link"
  for (i = 1; i < 1000000; i++) print "new " i " Link\nstore " i - 1 " next " i
  print "store 999999 next 0 ring.c:8"
}' | replay | expect_report 1 'Leaked cycle in the top level (ring.c:8)' \
  'Replayed 2,000,000 events on 1,000,000 objects: 1 leaked cycle.'

# Long loops, in which main and a helper each make one call of every pair.
getter='call get\nretain a\nhandover a to caller\nreturn'
for turn in 'call get\nretain a\nreturn\nrelease a' 'retain a\ncall consume\nrelease a\nreturn'; do
  awk -v turn="$turn\n$getter\ncall done\nrelease a\nreturn" 'BEGIN {
    print "new a None\nroot none a\ncall main"
    for (i = 0; i < 500000; i++) print turn
  }' | replay | expect_report 0 \
    'Replayed 5,500,003 events on 1 object: every count matches its references.'
done

# A helper loses a reference to one object before every checkpoint.
awk -v getter="$getter" 'BEGIN {
  print "new a None\nroot none a\ncall main"
  for (i = 0; i < 300000; i++) {
    print getter "\ncall wrap\ncall keep\nhandover a from caller\nreturn\nreturn\ncheckpoint"
  }
}' | replay | expect_report 1 'Missing release in keep' \
  'Replayed 3,000,003 events on 1 object: 300,000 unmatched calls on 1 object.'

# A function that was handed an object destroys a list that's full of it, borrowing each item first.
awk -v getter="$getter" 'BEGIN {
  print "new a None\nroot none a\ncall main\n" getter "\nnew list List"
  for (i = 0; i < 300000; i++) print "retain a\nstore list " i " a"
  print "release list"
  for (i = 0; i < 300000; i++) print "retain a\nrelease a\nrelease a"
  print "free list"
}' | replay | expect_report 0 'Handed over and still held, so not blamed: 1 by main.' \
  'Replayed 1,500,010 events on 2 objects: every count matches its references.'
