#!/bin/sh
# Runs the built program on notes with 1,000 ranged guesses in 100 sections, and on a chain of
# 100,000 formulas that's written backwards and ends in a ranged guess.
set -eu

awk 'BEGIN {
  print "In all, {all = sum(#subtotal)}."
  for (s = 0; s < 100; s++) {
    print "# Shop " s
    for (i = 1; i <= 10; i++) print "We paid {~1 from 0.50 to " s * 10 + i " #paid} or so."
    print "That makes {sum(#paid here) #subtotal}."
  }
  for (i = 0; i < 100000; i++) print "Then {n" i " = n" i + 1 " + 0.01}."
  print "It began at about {n100000 = ~5 from -5 to 6}."
}' > notes.md

cp notes.md first.md
"$PROGRAM" --weigh all notes.md > report
[ "$(head -n 1 report)" = 'all is ~1,000, from 500 to 500,500' ]
sed -n 2p report | grep -qF 'moves it by 999.50, giving ~999.50 at 0.50 and ~1,999 at 1000'
[ "$(grep -c 'moves it by' report)" = 1000 ]

"$PROGRAM" --weigh n0 notes.md > report
grep -qF 'n100000 moves it by 11, giving ~995 at -5 and ~1,006 at 6' report
cmp first.md notes.md

"$PROGRAM" notes.md > report
grep -qF 'n0 is ~1,005, from 995 to 1,006, resting on n100000' report
[ "$(grep -c ', from .* to .*, resting on' report)" = 100101 ]
