#!/bin/sh
# Tests that a checkpoint's cost doesn't grow with the depth of the stack, wherever an object's
# unmatched calls are. Each log takes a fraction of a second, and would take minutes if it did.
set -eu

handed='call get;retain a;handover a to caller;return'
for outermost in 'retain a' 'release a' "$handed"; do
  for each_frame in 'retain a' 'release a' "$handed" "$handed;retain a" 'retain a;call f;release a'; do
    for innermost in 'retain a' 'release a' "$handed" 'handover a from caller'; do
      code=0
      awk -v first="$outermost" -v second="call walk;$each_frame" \
        -v third="checkpoint;call step;$innermost;return" '
      function repeat(lines) {
        gsub(/;/, "\n", lines)
        for (i = 0; i < 80000; i++) print lines
      }
      BEGIN { print "new a T\nroot g a\nnew b T"; repeat(first); repeat(second); repeat(third) }' |
        timeout 20 "$PROGRAM" > out || code=$?

      # Every log leaks b, whatever happens to a.
      if [ "$code" != 1 ]; then
        echo "exit code $code with '$outermost', then '$each_frame', then '$innermost'"
        exit 1
      fi
    done
  done
done
