#!/bin/sh
# Tests the output and exit codes of the built program, $PROGRAM. It runs in an empty folder.
set -eu

# Runs a command, saves what it prints in the files out and err, and checks its exit code.
expect_exit() {
  expected_code=$1
  shift
  code=0
  "$@" > out 2> err || code=$?
  if [ "$code" != "$expected_code" ]; then
    echo "$*: expected exit code $expected_code, but got $code: $(cat err)"
    exit 1
  fi
}

expect_text() {
  grep -qF -- "$2" "$1" || { echo "expected '$2' in $1, but got: $(cat "$1")"; exit 1; }
}

examples=$(dirname "$0")/../examples
expect_exit 0 "$PROGRAM" "$examples/thursday.json"
diff "$examples/thursday.txt" out

# Prints README.md's first block of one kind.
readme_block() {
  awk -v fence='```'"$1" '$0 == fence { on = 1; next } on && /^```/ { exit } on' \
    "$examples/../README.md"
}

expect_exit 0 "$PROGRAM" "$examples/rush_job.json"
readme_block json | diff - "$examples/rush_job.json"
readme_block text | diff - out

sed 's/11:00/08:30/' "$examples/thursday.json" > clash.json
expect_exit 1 "$PROGRAM" < clash.json
expect_text err 'Ana has two setups at 2027-01-07 08:30'

expect_exit 2 "$PROGRAM" missing
expect_text err 'no such file or folder'

expect_exit 2 "$PROGRAM" --weekly
expect_text err 'unknown option --weekly'

# A descriptor that's only open for reading can't be written on any system.
expect_exit 3 sh -c '"$0" "$1" 1< /dev/null' "$PROGRAM" "$examples/thursday.json"
expect_text err 'the output is incomplete'

expect_exit 0 "$PROGRAM" --help
expect_text out usage
