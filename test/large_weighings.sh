#!/bin/sh
# Weighs thousands of guesses, in notes that a dry run works out in under a second.
set -eu

# Expects the first two lines of the answer, and this many guesses. It should take seconds, but the
# limit leaves room for a development build on a busy machine.
expect_weighing() {
  timeout 120 "$PROGRAM" --weigh all notes.md > report || { echo "no answer for: $2"; exit 1; }
  printf '%s\n  %s\n' "$2" "$3" > expected
  head -n 2 report | diff expected -
  [ "$(grep -c 'moves it by' report)" = "$1" ]
}

# A running balance.
awk 'BEGIN {
  print "{b0 = 90,000} {all = b2500}"
  for (i = 1; i <= 2500; i++) print "{e" i " = ~20 from 15 to 30} {b" i " = b" i - 1 " - e" i "}"
}' > notes.md
expect_weighing 2500 'all is ~40,000, from 15,000 to 52,500' \
  'line 2: e1 moves it by 15, giving ~40,005 at 15 and ~39,990 at 30'

# A total of receipts that each have their own exchange rate.
awk 'BEGIN {
  print "{all = sum(#usd)}"
  for (i = 1; i <= 1500; i++)
    print "{e" i " = ~50 from 40 to 60} {e" i " / 0." 850000 + i * 61 " #usd}"
}' > notes.md
expect_weighing 1500 'all is ~83,798.7798…, from 67,039.0239 to 100,558.5359' \
  'line 2: e1 moves it by 23.5277…, giving ~83,787.0160… at 40 and ~83,810.5437… at 60'
