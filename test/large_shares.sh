#!/bin/sh
# Runs the built program on results whose digits never end: a total of 9,999 different shares, and a
# chain of 100,000 formulas that each add a third, which is written backwards and ends in a guess.
set -eu

# 1/(1 * 2) + 1/(2 * 3) + ... + 1/(9,999 * 10,000) is exactly 0.9999.
awk 'BEGIN {
  print "In all, {all = sum(#share)}."
  for (i = 1; i < 10000; i++) print "One had {1 / " i " / " i + 1 " #share}."
  for (i = 0; i < 100000; i++) print "Then {n" i " = n" i + 1 " + 1 / 3}."
  print "It began at about {n100000 = ~5 from -5 to 6}."
}' > notes.md

"$PROGRAM" notes.md > report
grep -qxF 'In all, {all = sum(#share) => 0.9999}.' notes.md
grep -qxF 'Then {n0 = n1 + 1 / 3 => ~33,338.3333…}.' notes.md
grep -qxF 'Then {n1 = n2 + 1 / 3 => ~33,338}.' notes.md
grep -qF 'n0 is ~33,338.3333…, from 33,328.3333 to 33,339.3334, resting on n100000' report
[ "$(grep -c '^Then .*…' notes.md)" = 66667 ]

cp notes.md first.md
"$PROGRAM" notes.md > report
cmp first.md notes.md
[ "$(head -n 1 report)" = 'No result changed.' ]

"$PROGRAM" --weigh n0 notes.md > report
grep -qF 'n100000 moves it by 11, giving ~33,328.3333… at -5 and ~33,339.3333… at 6' report
