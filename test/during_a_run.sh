#!/bin/sh
# Changes the notes from outside while the built program is at work on them.
set -eu

# These take a second or two to work out. If they're made private meanwhile, they stay so.
awk 'BEGIN { for (i = 1; i <= 4000; i++) print "{e" i " = 5.25 #x} {e" i " / sum(#x)}" }' > long.md
chmod 644 long.md
"$PROGRAM" long.md > report &
sleep 0.3
chmod 600 long.md
wait $!
[ "$(grep -c '=> 0.00025}' long.md)" = 4000 ]
[ "$(ls -l long.md | cut -c 1-10)" = -rw------- ]
