#!/bin/sh
# Changes the notes from outside while the built program is at work on them.
set -eu

# These take a second or two to work out. If they're made private meanwhile, they stay so.
awk 'BEGIN { for (i = 1; i <= 4000; i++) print "{e" i " = 5.25 #x} {e" i " / sum(#x)}" }' > long.md
chmod 644 long.md
"$PROGRAM" long.md > report &
sleep 0.3
chmod 600 long.md
wait $!
[ "$(grep -c '=> 0.00025}' long.md)" = 4000 ]
[ "$(ls -l long.md | cut -c 1-10)" = -rw------- ]

# Another program is halfway through writing these, so they're left alone, even through a link.
ln -s notes.md link.md
for name in notes.md link.md; do
  exec 3> notes.md
  echo '{100 #gift}, so {gifts = sum(#gift)}.' >&3
  code=0
  "$PROGRAM" "$name" > report 2> mistakes 3>&- || code=$?
  echo 'And {50 #gift}.' >&3
  exec 3>&-
  printf '{100 #gift}, so {gifts = sum(#gift)}.\nAnd {50 #gift}.\n' | cmp - notes.md
  [ "$code" = 2 ]
  [ ! -s report ]
  grep -qF 'being written' mistakes
done

"$PROGRAM" notes.md > report
grep -qF 'gifts is 150' report
