#!/bin/sh
# Tests the output and exit codes of the built program, $PROGRAM. It runs in an empty folder.
set -eu

# Runs a command, saves what it prints in the files out and err, and checks its exit code.
expect_exit() {
  expected_code=$1
  shift
  code=0
  "$@" > out 2> err || code=$?
  if [ "$code" != "$expected_code" ]; then
    echo "$*: expected exit code $expected_code, but got $code: $(cat err)"
    exit 1
  fi
}

expect_text() {
  grep -qF -- "$2" "$1" || { echo "expected '$2' in $1, but got: $(cat "$1")"; exit 1; }
}

examples=$(dirname "$0")/../examples

# Prints the nth fenced block of README.md.
readme_block() {
  awk -v n="$1" '/^```/ { fences++; next } fences == 2 * n - 1' "$examples/../README.md"
}

# README.md's first example runs as shown.
readme_block 1 | diff "$examples/workshop.txt" -
expect_exit 0 "$PROGRAM" "$examples/workshop.txt"
readme_block 3 | diff out -

expect_exit 0 "$PROGRAM" "$examples/plant.txt"
diff "$examples/plant.out" out

expect_exit 0 "$PROGRAM" "$examples/majority.txt"
diff "$examples/majority.out" out

# A tie stops the count. The lines that it prints, once filled in, let it go on.
expect_exit 3 "$PROGRAM" "$examples/tie.txt"
expect_text out 'Workshop  33 / 2 = 16.50  ahead of the tie'
expect_text out 'Sales     11 / 1 = 11.00  tied'
cp "$examples/tie.txt" drawn
sed -n '/^draw /,$p' out >> drawn
expect_exit 1 "$PROGRAM" drawn
sed 's|won/lost Sales|won Sales|; s|won/lost|lost|' drawn > settled
expect_exit 0 "$PROGRAM" - < settled
expect_text out 'won seat 3 with 11 / 1 = 11.00, by draw'

expect_exit 2 "$PROGRAM" missing
expect_text err 'no such file or folder'

expect_exit 0 "$PROGRAM" --help
expect_text out usage
