#!/bin/sh
# Gives the program typical work, to make src/main.counts, which builds are optimized by. After
# changing the parser or the replay, run: stet build --profile -- sh slow/train.sh tmp/main
set -eu

program=$1
folder=$(mktemp -d)
trap 'rm -r "$folder"' EXIT
awk -v requests=300000 -v keys=20000 -f "$(dirname "$0")/../test/requests.awk" > "$folder/log"
"$program" "$folder/log" > /dev/null || [ $? = 1 ]

# Code that never runs here can get slower, so these write the same log in other styles.
restyled() {
  head -n 1000000 "$folder/log" | awk "$1" > "$folder/other"
  shift
  "$program" "$@" "$folder/other" > /dev/null || [ $? = 1 ]
}

restyled '$1 == "store" && $3 ~ /^k/ { print "root", $3, $4, $5; next } 1'
restyled '$1 == "call" { name[++depth] = $2 } $1 == "return" { $2 = name[depth--] } { print "  " $0 }'
restyled '$1 ~ /^(retain|release)$/ { print "call helper\n" $0 "\nreturn"; next } 1'
restyled '$1 == "store" && $3 == "entry" { print "handover", entry = $4, "to pool"; next }
  $3 == "req.c:26" { print "handover", entry, "from pool" } 1'
restyled '$1 != "handover"'
restyled '$1 != "store" && $1 != "checkpoint"'
restyled '{ gsub(/0x/, "0x0000"); sub(/[a-z]+\.c:/, "src/extension/modules/cache/&") } 1'
restyled '$1 == "release" { print "call helper\n" $0 "\nreturn"; next } 1'
restyled '1; $3 == "entry" { print "retain", $4, $5; print "release", $4, $5 }'

# These have no checkpoints, and their calls stay open in main.
awk 'BEGIN {
  print "new a None\nroot none a\ncall main"
  for (i = 0; i < 30000; i++) print "call get\nretain a\nreturn\nrelease a"
  for (i = 0; i < 30000; i++) {
    print "call get\nretain a\nhandover a to caller\nreturn\ncall done\nrelease a\nreturn"
  }
}' | "$program" > /dev/null

printf 'returns *_new\nreturns cache_get\nreturns load_row\nsteals request_free\n' > "$folder/own"
restyled '$1 != "handover"' --ownership "$folder/own"
restyled '$1 == "call" { name[++depth] = $2; result = "null" } $1 == "handover" { result = $2; next }
  $1 == "return" { $2 = name[depth--]; $3 = result } 1' --ownership "$folder/own"
