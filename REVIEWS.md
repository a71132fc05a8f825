# Reviews

## 2027-01-07, of 9c1c505

Two bugs, both of speed. No wrong result, lost prose or panic was found.

### What was tried
- 3,000 generated notes against a separate model in exact fractions: the saved text, `…`, `~`, bounds,
  `--weigh`, exit codes and a second run. All agreed. Of 12,000 copies with a slip in them, none
  panicked, lost prose or changed on a second run.
- By hand: the edges of `…`, roundings and ranges; odd spaces and line endings; dates, LaTeX, comments
  and fences; the same notes twice; the report inside the notes; formulas nested to the limit and past it.
- Files: links, a pipe, a file cut short, six runs at once, an editor's save or a kill during a run, and
  a report with no room.
- Long loans, sums in a foreign currency, 30,000 sections, and 100,000 marks on one line.

### Bugs

**1. `--weigh` takes 7 minutes on notes that a run works out in half a second.** The notes are 1,500
guessed receipts, each divided by its own exchange rate (76 KB):

    awk 'BEGIN { print "{all = sum(#usd)}"
      for (i = 1; i <= 1500; i++)
        print "{e" i " = ~50 from 40 to 60} {e" i " / 0." 850000 + i * 61 " #usd}" }' > receipts.md
    tmp/main --weigh all receipts.md

- Right: `all is ~83,798.7798…` and a line for each receipt, in seconds. The ticket says that such
  shares can be totaled and weighed like any other. Python's `fractions` takes 26 s, even if it adds up
  the whole total afresh for each end of each guess.
- Seen: nothing for 6 min 52 s, and then that answer. `--dry-run` takes 0.4 s.
- Smaller notes show it too. A 360-month mortgage with a guessed payment each month, and interest of
  `balance * 6.125% / 12`, takes 22 s to weigh and 0.25 s to run.

**2. Ten years of daily interest take nearly 2 minutes to work out.** The notes have a line a day (188 KB):

    awk 'BEGIN { print "{rate = ~4.35% from 4% to 5%} {b0 = 10,000}"
      for (i = 1; i <= 3650; i++)
        print "{i" i " = b" i-1 " * rate / 365} {b" i " = b" i-1 " + i" i "}" }' > daily.md
    tmp/main --dry-run daily.md

- Right: `b3650 is ~15,449.2301…, from 14,917.92 to 16,486.6482`, in seconds. NOTES.md says that there's
  no limit but on nesting. Python's `fractions` takes 13 s for all the same exact results and bounds.
- Seen: nothing for 1 min 46 s, and then that answer. With each day's interest rounded to cents, it
  takes 0.04 s.

### For the owner to decide
README.md or NOTES.md allows each of these, so none is counted as a bug. Each could hurt a user.

1. **A report that's pasted into the notes is counted.** It prints an unnamed guess with its braces and
   tags. Take `{~45 #charity} {gifts = sum(#charity)}`, refresh it, and run `tmp/main notes.md >> notes.md`.
   The next run saves `~135` for `~45`, with exit code 0. It's listed as an ordinary change.
2. **A few lines can stall a run, with no message,** if each multiplies the last unrounded result by
   itself. Start from `{d0 = 12,000}`, and repeat `{m0 = 60,000 - d0} {d1 = m0 * (m0 / 20,440 * 4% - 6%)}`,
   as for a deduction that depends on itself. 15 rounds take 0.3 s, and 20 were stopped after 40 s.
3. **`{w-2 => 52,300}` is saved as `{w-2 => error}`,** and so is `{car-loan => 4,000}`. A name with a
   hyphen is read as a formula, so rule 8 of NOTES.md doesn't protect it. The exit code is 1, and the
   amount is left only in that run's report.
4. **`{tips = ~900 => 950}` is saved as `{tips = ~900 => ~900}`,** with exit code 0. If 950 was the real
   figure, it too is left only in that run's report.
5. **A tag just outside the braces is prose.** `{100 #gift} and {50} #gift` total 100. Nothing is said of
   `{50}`, although it has no name or tag, and so can't be used.
6. **Currency signs mean nothing.** `£100` and `$100` total 200, and `{rent = €1.200} {rent * 12}` gives
   `14.40`.
7. **Some lines still change a section's total with no warning.**
   - These end the section: `# of miles driven`, and `# 1042` in an HTML comment, between two `~~~`, or in
     a fence that opens after a list's `- `. The amounts that drop out aren't listed if another total
     counts them.
   - These begin none, so Bob's amounts count as Ann's: `#Bob`, `> # Bob`, `<h1>Bob</h1>`, `Bob` over
     `--`, and an underlined title with a mark in it.
8. **An amount that's struck out still counts,** as in `~~{10 #x}~~` or `<!-- {10 #x} -->`.
9. **Another hard link to the notes keeps the old results,** and nothing says so.

## 2027-01-07, second review, of 7cb70dd

Three more bugs: one loses prose, one is of speed, and one undoes a `chmod`. The code hasn't changed
since the review above, so its two bugs are still open.

### What was tried
- 8,000 generated outlines against a separate model of README.md's rules for headings, `here`, `in`,
  fences, underlines and front matter, with wrapped marks and each kind of line ending. All agreed.
- During a run: a save in several writes, an edit that keeps the file's size and time, `chmod`, `mv`,
  `rm`, a link that's pointed elsewhere, Ctrl-C, and a second run behind a suspended one.
- Wrong and empty options, odd and 255-byte file names, ACLs, extended attributes and closed outputs.
  Everything ran as root, so files and folders that the user may not write weren't tried.
- Everyday ways to write percentages, ranges and fractions, and results that peak within a range.
- Running balances, a circle of 100,000 formulas, and 10,000 amounts that each show their share of one
  total. That last one takes 11 s and 2.4 GB.

### Bugs

**1. If a run ends while the notes are being saved, the rest of that save is lost, with no warning.**
Here another program writes the notes in place, in two pieces, as a copy over a slow link would:

    { echo 'We gave {100 #gift}, so {gifts = sum(#gift)} in all.'
      sleep 1
      echo 'And {50 #gift} to the library.'; } > notes.md &
    sleep 0.3; tmp/main notes.md; wait; cat notes.md

- Right: the notes keep both lines, whether the run waits or refuses. Rule 1 of NOTES.md says that our
  words are never lost. README.md says that a save during a run is kept, and excepts only an instant.
- Seen: the notes have just `We gave {100 #gift}, so {gifts = sum(#gift) => 100} in all.` The second
  line is gone. Both programs exit with 0, and the next run says `No result changed.`
- It also happens if the save begins during a longer run, over a second before it ends. And the pause can
  be short: with a run started after the first 8 KB of 19 KB, as a file watcher might start it, a pause of
  5 ms lost the rest in 20 tries of 20. With no pause, none of 20 lost anything.
- Likewise, if `cat >> notes.md` is open in another window, all that's typed there after the run is lost.

**2. `--weigh` takes 4 minutes on a running balance in whole dollars.** Unlike the slow notes of the
review above, these have no division and no long numbers. They have 2,500 guessed expenses (126 KB):

    awk 'BEGIN { print "{b0 = 90,000}"
      for (i = 1; i <= 2500; i++)
        print "{e" i " = ~20 from 15 to 30} {b" i " = b" i-1 " - e" i "}" }' > cash.md
    tmp/main --weigh b2500 cash.md

- Right: `b2500 is ~40,000, from 15,000 to 52,500` and a line for each expense, in seconds. Python's
  `fractions` takes 12 s, even if it works out the whole balance afresh for each end of each guess.
- Seen: that answer, after 4 min 12 s. `--dry-run` takes 0.4 s, and weighing the same expenses as
  `90,000 - sum(#e)` takes 1.2 s.
- Twice the lines take eight times as long: 365 take 0.7 s, 730 take 5.6 s, and 1,095 take 19 s.

**3. Notes that are made private during a run become readable by everyone again.** It takes a slow run
to meet this. These notes take nearly 2 s:

    awk 'BEGIN { for (i = 1; i <= 4000; i++) print "{e" i " = 5.25 #x} {e" i " / sum(#x)}" }' > long.md
    chmod 644 long.md
    tmp/main long.md > report & sleep 0.5; chmod 600 long.md; wait; ls -l long.md

- Right: `-rw-------`, as after a `chmod` before the run or after it. A run should change only results.
- Seen: `-rw-r--r--`, with exit code 0 and no message.

### For the owner to decide
README.md or NOTES.md allows each of these, so none is counted as a bug. Each has exit code 0.

1. **`--weigh` can say that a guess moves a result by 0, when it's the guess that matters.** Take a credit
   that phases in and out: `{pay = ~30,000 from 0 to 40,000}` and
   `{credit = max(0, min(pay * 10%, 2,000 - pay * 10%))}`. It says `pay moves it by 0`, but the credit is
   1,000 at a pay of 10,000. Nor does it say `can break it` for a divisor that's zero between the ends.
2. **Some everyday ways to write a figure are read as other sums.**
   - `{tips = ~800-1,200}`, meant as a range, is `~-400`, and is totaled as that.
   - With a price of 200, `{price + 8%}` is `200.08`.
   - `{1/2%}` is `50`, and `{1-1/2}` is `0.50`.
   - `{round(1,234.567 to 2)}`, meant as two places, is `1,234`.
3. **A section's closing total counts only its last subsection.** Under `# Ann`, put 100 in `## Jan` and
   50 in `## Feb`, and end with `In all, {sum(#pay here)}`. It's 50. If any other total counts January,
   nothing is said.
4. **A fence that's never closed turns off the warning about underlines,** to the end of the notes. A line
   that begins with ```` ```paid``` ```` is enough. After it, `Bob` over `===` isn't refused, and his
   amounts count as Ann's.
5. **Both sides of a merge conflict count.** If one of us wrote `{100 #gift}` and the other
   `{120 #gift}`, the total is 220. The `=======` between them is no underline, since it follows a mark.
6. **An amount that's quoted with its tag counts twice.** `{wages = 100 #income}` and a later
   `{wages #income}` total 200.
7. **`{1099 => 400}`, meant as that form's amount, is saved as `{1099 => 1,099}`.** The 400 is left only
   in that run's report. Unlike `{w-2 => 52,300}` above, it gets no message.
