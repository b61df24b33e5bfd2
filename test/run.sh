#!/bin/sh
# Tests the output and exit codes of the built program, $PROGRAM. It runs in an empty folder.
set -eu

# Runs a command, saves what it prints in the files out and err, and checks its exit code.
expect_exit() {
  expected_code=$1
  shift
  code=0
  "$@" > out 2> err || code=$?
  if [ "$code" != "$expected_code" ]; then
    echo "$*: expected exit code $expected_code, but got $code: $(cat err)"
    exit 1
  fi
}

expect_text() {
  grep -qF -- "$2" "$1" || { echo "expected '$2' in $1, but got: $(cat "$1")"; exit 1; }
}

printf 'seam 2\nslab 2x1 3\noutline\n##\n' > step.txt
expect_exit 0 "$PROGRAM" step.txt plan.svg
expect_text out '2 squares'

expect_exit 0 "$PROGRAM" step.txt /dev/null
expect_text out '2 squares'

expect_exit 2 "$PROGRAM" missing plan.svg
expect_text err 'no such file or folder'

expect_exit 0 "$PROGRAM" --help
expect_text out usage

# The largest and smallest seeds work, and a seed repeats its plan in another process.
printf 'seam 5\nslab 1x1 9\nslab 2x1 9\nslab 2x2 9\noutline\n######\n######\n######\n######\n' > yard.txt
expect_exit 0 "$PROGRAM" yard.txt first.svg --seed 9223372036854775807
expect_exit 0 "$PROGRAM" yard.txt again.svg --seed 9223372036854775807
expect_exit 0 "$PROGRAM" yard.txt other.svg --seed -9223372036854775808
cmp first.svg again.svg
if cmp -s first.svg other.svg; then
  echo "two seeds gave the same plan"
  exit 1
fi

# A plan that's printed is the same picture as one that's saved, and the spare list isn't lost.
expect_exit 0 "$PROGRAM" yard.txt saved.svg
mv out spares.txt
for name in /dev/stdout /dev/fd/1; do
  expect_exit 0 "$PROGRAM" yard.txt "$name"
  cmp out saved.svg
  cmp err spares.txt
done

# Runs a command whose standard output is a pipe that nobody reads any more.
with_closed_pipe() {
  python3 -c '
import os, subprocess, sys
reader, writer = os.pipe()
os.close(reader)
sys.exit(subprocess.call(sys.argv[1:], stdout=writer))' "$@"
}

with_full_disk() { "$@" > /dev/full; }

# However either output is lost, that's said, and the exit code is 3.
for mishap in with_full_disk with_closed_pipe; do
  expect_exit 3 "$mishap" "$PROGRAM" yard.txt plan.svg
  expect_text err 'the spare list is incomplete'
  expect_exit 3 "$mishap" "$PROGRAM" yard.txt /dev/stdout
  expect_text err "the plan wasn't saved"
done
