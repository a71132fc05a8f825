#!/bin/sh
# Tests the output and exit codes of the built program, $PROGRAM. It runs in an empty folder.
set -eu

# Runs a command, saves what it prints in the files out and err, and checks its exit code.
expect_exit() {
  expected_code=$1
  shift
  code=0
  "$@" > out 2> err || code=$?
  if [ "$code" != "$expected_code" ]; then
    echo "$*: expected exit code $expected_code, but got $code: $(cat err)"
    exit 1
  fi
}

expect_text() {
  grep -qF -- "$2" "$1" || { echo "expected '$2' in $1, but got: $(cat "$1")"; exit 1; }
}

printf 'We had {a = ~2}, so {b = a * 2}.\n' > notes.md
printf 'We had {a = ~2}, so {b = a * 2 => ~4}.\n' > expected
chmod 600 notes.md
ln -s notes.md link.md
expect_exit 0 "$PROGRAM" link.md
diff expected notes.md
expect_text out 'b is ~4, resting on a (line 1)'

# Private notes stay private, a link stays a link, and no other file is left behind.
[ "$(ls -l notes.md | cut -c 1-10)" = -rw------- ]
[ -L link.md ]
[ "$(ls -A | tr '\n' ' ')" = 'err expected link.md notes.md out ' ]

mkdir taxes
printf '{1 / 0}\n' > taxes/broken.md
expect_exit 1 "$PROGRAM" taxes/broken.md
expect_text err 'taxes/broken.md:1: '

expect_exit 2 "$PROGRAM" missing
expect_text err 'no such file or folder'

expect_exit 2 "$PROGRAM" taxes
expect_exit 2 "$PROGRAM"

expect_exit 0 "$PROGRAM" --help
expect_text out usage
