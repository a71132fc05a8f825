#!/bin/sh
# Weighs thousands of guesses, in notes that a dry run works out in under a second. They reach the
# result by a chain, a total or one long formula, as whole numbers or as fractions with long digits.
set -eu

# Expects the first two lines of the answer, and this many guesses. It should take seconds, but the
# limit leaves room for a development build on a busy machine.
expect_weighing() {
  timeout 60 "$PROGRAM" --weigh all notes.md > report || { echo "no answer for: $2"; exit 1; }
  printf '%s\n  %s\n' "$2" "$3" > expected
  head -n 2 report | diff expected -
  [ "$(grep -c 'moves it by' report)" = "$1" ]
}

# A running balance.
awk 'BEGIN {
  print "{b0 = 90,000} {all = b2500}"
  for (i = 1; i <= 2500; i++) print "{e" i " = ~20 from 15 to 30} {b" i " = b" i - 1 " - e" i "}"
}' > notes.md
expect_weighing 2500 'all is ~40,000, from 15,000 to 52,500' \
  'line 2: e1 moves it by 15, giving ~40,005 at 15 and ~39,990 at 30'

# The average of a running balance, so that each guess moves much of a total.
awk 'BEGIN {
  print "{b0 = 90,000} {all = sum(#b) / 2,000}"
  for (i = 1; i <= 2000; i++)
    print "{e" i " = ~20.25 from 15.10 to 30.99} {b" i " = b" i - 1 " - e" i " #b}"
}' > notes.md
expect_weighing 2000 'all is ~69,739.875, from 58,994.505 to 74,892.45' \
  'line 2: e1 moves it by 15.89, giving ~69,745.025 at 15.10 and ~69,729.135 at 30.99'

# A total of receipts that each have their own exchange rate.
awk 'BEGIN {
  print "{all = sum(#usd)}"
  for (i = 1; i <= 1500; i++)
    print "{e" i " = ~50 from 40 to 60} {e" i " / 0." 850000 + i * 61 " #usd}"
}' > notes.md
expect_weighing 1500 'all is ~83,798.7798…, from 67,039.0239 to 100,558.5359' \
  'line 2: e1 moves it by 23.5277…, giving ~83,787.0160… at 40 and ~83,810.5437… at 60'

# Such receipts in a running balance.
awk 'BEGIN {
  print "{b0 = 90,000} {all = b1000}"
  for (i = 1; i <= 1000; i++)
    print "{e" i " = ~50 from 40 to 60} {b" i " = b" i - 1 " - e" i " / 0." 850000 + i * 61 "}"
}' > notes.md
expect_weighing 1000 'all is ~33,193.3236…, from 21,831.9883 to 44,554.659' \
  'line 2: e1 moves it by 23.5277…, giving ~33,205.0874… at 40 and ~33,181.5597… at 60'

# Such receipts in one formula.
awk 'BEGIN {
  for (i = 1; i <= 1000; i++) print "{e" i " = ~50 from 40 to 60}"
  printf "{all = 0"
  for (i = 1; i <= 1000; i++) printf " + e%d / 0.%d", i, 850000 + i * 61
  print "}"
}' > notes.md
expect_weighing 1000 'all is ~56,806.6763…, from 45,445.341 to 68,168.0117' \
  'line 1: e1 moves it by 23.5277…, giving ~56,794.9125… at 40 and ~56,818.4402… at 60'

# A loan whose interest is never rounded, so that its digits pile up by multiplying.
awk 'BEGIN {
  print "{b0 = 300,000} {all = b360}"
  for (i = 1; i <= 360; i++) {
    print "{p" i " = ~1,800 from 1,700 to 1,900}"
    print "{b" i " = b" i - 1 " + b" i - 1 " * 6.125% / 12 - p" i "}"
  }
}' > notes.md
expect_weighing 360 'all is ~23,490.8004…, from -79,396.3436 to 126,377.9445' \
  'line 2: p1 moves it by 1,243.9568…, giving ~24,112.7789… at 1,700 and ~22,868.8220… at 1,900'
