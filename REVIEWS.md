# Reviews

## 2027-01-07, of 9c1c505

Two bugs, both of speed. No wrong result, lost prose or panic was found.

### What was tried
- 3,000 generated notes against a separate model in exact fractions: the saved text, `…`, `~`, bounds,
  `--weigh`, exit codes and a second run. All agreed. Of 12,000 copies with a slip in them, none
  panicked, lost prose or changed on a second run.
- By hand: the edges of `…`, roundings and ranges; odd spaces and line endings; dates, LaTeX, comments
  and fences; the same notes twice; the report inside the notes; formulas nested to the limit and past it.
- Files: links, a pipe, a file cut short, six runs at once, an editor's save or a kill during a run, and
  a report with no room.
- Long loans, sums in a foreign currency, 30,000 sections, and 100,000 marks on one line.

### Bugs

**1. `--weigh` takes 7 minutes on notes that a run works out in half a second.** The notes are 1,500
guessed receipts, each divided by its own exchange rate (76 KB):

    awk 'BEGIN { print "{all = sum(#usd)}"
      for (i = 1; i <= 1500; i++)
        print "{e" i " = ~50 from 40 to 60} {e" i " / 0." 850000 + i * 61 " #usd}" }' > receipts.md
    tmp/main --weigh all receipts.md

- Right: `all is ~83,798.7798…` and a line for each receipt, in seconds. The ticket says that such
  shares can be totaled and weighed like any other. Python's `fractions` takes 26 s, even if it adds up
  the whole total afresh for each end of each guess.
- Seen: nothing for 6 min 52 s, and then that answer. `--dry-run` takes 0.4 s.
- Smaller notes show it too. A 360-month mortgage with a guessed payment each month, and interest of
  `balance * 6.125% / 12`, takes 22 s to weigh and 0.25 s to run.

**2. Ten years of daily interest take nearly 2 minutes to work out.** The notes have a line a day (188 KB):

    awk 'BEGIN { print "{rate = ~4.35% from 4% to 5%} {b0 = 10,000}"
      for (i = 1; i <= 3650; i++)
        print "{i" i " = b" i-1 " * rate / 365} {b" i " = b" i-1 " + i" i "}" }' > daily.md
    tmp/main --dry-run daily.md

- Right: `b3650 is ~15,449.2301…, from 14,917.92 to 16,486.6482`, in seconds. NOTES.md says that there's
  no limit but on nesting. Python's `fractions` takes 13 s for all the same exact results and bounds.
- Seen: nothing for 1 min 46 s, and then that answer. With each day's interest rounded to cents, it
  takes 0.04 s.

### For the owner to decide
README.md or NOTES.md allows each of these, so none is counted as a bug. Each could hurt a user.

1. **A report that's pasted into the notes is counted.** It prints an unnamed guess with its braces and
   tags. Take `{~45 #charity} {gifts = sum(#charity)}`, refresh it, and run `tmp/main notes.md >> notes.md`.
   The next run saves `~135` for `~45`, with exit code 0. It's listed as an ordinary change.
2. **A few lines can stall a run, with no message,** if each multiplies the last unrounded result by
   itself. Start from `{d0 = 12,000}`, and repeat `{m0 = 60,000 - d0} {d1 = m0 * (m0 / 20,440 * 4% - 6%)}`,
   as for a deduction that depends on itself. 15 rounds take 0.3 s, and 20 were stopped after 40 s.
3. **`{w-2 => 52,300}` is saved as `{w-2 => error}`,** and so is `{car-loan => 4,000}`. A name with a
   hyphen is read as a formula, so rule 8 of NOTES.md doesn't protect it. The exit code is 1, and the
   amount is left only in that run's report.
4. **`{tips = ~900 => 950}` is saved as `{tips = ~900 => ~900}`,** with exit code 0. If 950 was the real
   figure, it too is left only in that run's report.
5. **A tag just outside the braces is prose.** `{100 #gift} and {50} #gift` total 100. Nothing is said of
   `{50}`, although it has no name or tag, and so can't be used.
6. **Currency signs mean nothing.** `£100` and `$100` total 200, and `{rent = €1.200} {rent * 12}` gives
   `14.40`.
7. **Some lines still change a section's total with no warning.**
   - These end the section: `# of miles driven`, and `# 1042` in an HTML comment, between two `~~~`, or in
     a fence that opens after a list's `- `. The amounts that drop out aren't listed if another total
     counts them.
   - These begin none, so Bob's amounts count as Ann's: `#Bob`, `> # Bob`, `<h1>Bob</h1>`, `Bob` over
     `--`, and an underlined title with a mark in it.
8. **An amount that's struck out still counts,** as in `~~{10 #x}~~` or `<!-- {10 #x} -->`.
9. **Another hard link to the notes keeps the old results,** and nothing says so.
