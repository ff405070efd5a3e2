#!/bin/sh
# Runs README.md's examples with the built program, $PROGRAM, and checks that they print what it
# shows. It runs in an empty folder.
set -eu

project=$(dirname "$0")/..
mkdir tmp
cp "$PROGRAM" tmp/missing-release
cp -R "$project/examples" .

# An example is an indented block that begins with a command. Blank lines aren't compared.
awk '/^    \$ / { is_example = 1 } /^[^ ]/ { is_example = 0 }
  is_example && NF && !/stet build/ { print substr($0, 5) }' "$project/README.md" > shown
grep -q 'examples/leak.log' shown

grep '^\$ ' shown | while read -r _ command; do
  echo "\$ $command"
  sh -c "$command" || [ $? = 1 ]
done | grep . | diff shown -
