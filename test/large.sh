#!/bin/sh
# Runs the built program on notes far larger than a household's: 100,000 amounts in 1,000 sections,
# and a chain of 100,000 formulas that's written backwards and ends in a guess.
set -eu

awk 'BEGIN {
  print "In all, {all = sum(#subtotal)}."
  for (s = 0; s < 1000; s++) {
    print "# Shop " s
    for (i = 0; i < 100; i++) print "We paid {0.07 #paid} for something."
    print "That makes {sum(#paid here) #subtotal}."
  }
  for (i = 0; i < 100000; i++) print "Then {n" i " = n" i + 1 " + 0.01}."
  print "It began at about {n100000 = ~5}."
}' > notes.md

"$PROGRAM" notes.md > report
grep -qxF 'In all, {all = sum(#subtotal) => 7,000}.' notes.md
grep -qxF 'Then {n0 = n1 + 0.01 => ~1,005}.' notes.md
[ "$(grep -c 'resting on n100000' report)" = 100000 ]

cp notes.md first.md
"$PROGRAM" notes.md > report
cmp first.md notes.md
[ "$(head -n 1 report)" = 'No result changed.' ]

# One of each slip, at the very end, is enough to refuse them.
printf '{wages => 5} {bonus = ? => 5}\nBob\n===\n```\n# 1042\n' >> notes.md
cp notes.md first.md
code=0
"$PROGRAM" notes.md > report 2> mistakes || code=$?
[ "$code" = 1 ]
[ ! -s report ]
cmp first.md notes.md
[ "$(grep '^notes.md:' mistakes | cut -d : -f 2 | tr '\n' ' ')" = '202003 202003 202005 202007 ' ]
