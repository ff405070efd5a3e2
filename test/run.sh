#!/bin/sh
# Tests the output and exit codes of the built program, $PROGRAM. It runs in an empty folder.
set -eu

# Runs a command, saves what it prints in the files out and err, and checks its exit code.
expect_exit() {
  expected_code=$1
  shift
  code=0
  "$@" > out 2> err || code=$?
  if [ "$code" != "$expected_code" ]; then
    echo "$*: expected exit code $expected_code, but got $code: $(cat err)"
    exit 1
  fi
}

expect_text() {
  grep -qF -- "$2" "$1" || { echo "expected '$2' in $1, but got: $(cat "$1")"; exit 1; }
}

printf 'new a T\nroot g a\n' > clean.log
expect_exit 0 "$PROGRAM" clean.log
expect_text out 'every count matches'

printf 'new a T\nroot g a\ncall f\nretain a f.c:1\nreturn\n' | expect_exit 1 "$PROGRAM"
expect_text out 'Missing release in f (f.c:1)'

expect_exit 1 "$PROGRAM" "$(dirname "$0")/../examples/rows.log"
expect_text out 'Missing release in row_check (row.c:41)'
expect_text out '2 unmatched calls on 2 objects'

# An early free is printed while the log is still being written.
: > out
{
  printf 'new a T\nroot g a\nfree a\n'
  for _ in $(seq 300); do
    if grep -q 'Held by root g' out; then echo 'in time' > seen; break; fi
    sleep 0.1
  done
} | expect_exit 1 "$PROGRAM"
expect_text seen 'in time'

# A line can be longer than any buffer.
awk 'BEGIN { printf "new a "; for (i = 0; i < 1000000; i++) printf "Type"; print "\nretain" }' > long.log
expect_exit 2 "$PROGRAM" long.log
expect_text err 'line 2: expected retain'

# A file is read on every core, and anything else in order. All give the same report.
awk -v requests=20000 -v keys=1000 -f "$(dirname "$0")/requests.awk" > requests.log
expect_exit 1 env STET_CORES=1 "$PROGRAM" requests.log
expect_text out 'Missing release in render (render.c:27)'
mv out one_core
expect_exit 1 env STET_CORES=8 "$PROGRAM" requests.log
diff one_core out
expect_exit 1 "$PROGRAM" < requests.log
diff one_core out
mkfifo pipe
cat requests.log > pipe &
expect_exit 1 "$PROGRAM" pipe
diff one_core out

expect_exit 2 "$PROGRAM" missing
expect_text err 'no such file or folder'

expect_exit 0 "$PROGRAM" --help
expect_text out usage
