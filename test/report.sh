# Helpers for the scripts that check a report, as in: replay < log | expect_report 1 'A heading' ...

# Replays standard input with any options. Saves the report in the file out, and prints the exit
# code, the headings and the closing lines.
replay() {
  code=0
  timeout 60 "$PROGRAM" "$@" > out || code=$?
  echo "exit code $code"
  grep '^[A-Z]' out
}

# Checks that what `replay` printed is this exit code, and then these lines.
expect_report() {
  printf 'exit code %s\n' "$1" > expected
  shift
  printf '%s\n' "$@" >> expected
  diff expected -
}
