#!/bin/sh
# Tests the output and exit codes of the built program, $PROGRAM. It runs in an empty folder.
set -eu

# Runs a command, saves what it prints in the files out and err, and checks its exit code.
expect_exit() {
  expected_code=$1
  shift
  code=0
  "$@" > out 2> err || code=$?
  if [ "$code" != "$expected_code" ]; then
    echo "$*: expected exit code $expected_code, but got $code: $(cat err)"
    exit 1
  fi
}

expect_text() {
  grep -qF -- "$2" "$1" || { echo "expected '$2' in $1, but got: $(cat "$1")"; exit 1; }
}

printf 'We had {a = ~2}, so {b = a * 2}.\n' > notes.md
printf 'We had {a = ~2}, so {b = a * 2 => ~4}.\n' > expected
chmod 600 notes.md
ln -s notes.md link.md
expect_exit 0 "$PROGRAM" link.md
diff expected notes.md
expect_text out 'b is ~4, resting on a (line 1)'

# Private notes stay private, a link stays a link, and no other file is left behind.
[ "$(ls -l notes.md | cut -c 1-10)" = -rw------- ]
[ -L link.md ]
[ "$(ls -A | tr '\n' ' ')" = 'err expected link.md notes.md out ' ]

# Weighing doesn't so much as replace the file with a copy.
printf '{a = ~2 from 1 to 4} {b = a * 2 => 0}\n' > stale.md
ln stale.md same.md
expect_exit 0 "$PROGRAM" --weigh b stale.md
expect_text out 'a moves it by 6, giving ~2 at 1 and ~8 at 4'
expect_text stale.md '=> 0}'
[ stale.md -ef same.md ]
expect_exit 2 "$PROGRAM" stale.md --weigh c
expect_text err 'nothing is named c'

mkdir taxes
printf '{1 / 0}\n' > taxes/broken.md
expect_exit 1 "$PROGRAM" taxes/broken.md
expect_text err 'taxes/broken.md:1: '

expect_exit 2 "$PROGRAM" missing
expect_text err 'no such file or folder'

expect_exit 2 "$PROGRAM" taxes
expect_exit 2 "$PROGRAM"

expect_exit 0 "$PROGRAM" --help
expect_text out usage
