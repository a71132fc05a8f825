# sums

`sums` does the sums in a household's notes, such as those that explain a tax return. You write
amounts and formulas in braces, inside your own sentences. It works them out exactly, refreshes the
results in place, and tells you what changed and what still rests on a guess.

## Running it

Build it, write some notes, and run it on them:

    stet build
    cat > tmp/notes.md <<'END'
    Ann made {wages = 52,300 #income}, and about {tips = ~900 from 800 to 1,200 #income} in tips.
    Her rate should be near {rate = ~12% from 10% to 13%}.
    That's {income = sum(#income)}, so the tax is {tax = round(income * rate)}.
    END
    tmp/main tmp/notes.md

Each part in braces is called a mark, and a `~` makes it a guess. The run turns the last line into

    That's {income = sum(#income) => ~53,200}, so the tax is {tax = round(income * rate) => ~6,384}.

and prints this report:

    Changed:
      line 3: income is ~53,200 (new)
      line 3: tax is ~6,384 (new)

    Guesses:
      line 1: tips = ~900 from 800 to 1,200 #income
      line 2: rate = ~12% from 10% to 13%

    Results that rest on guesses:
      line 3: income is ~53,200, from 53,100 to 53,500, resting on tips (line 1)
      line 3: tax is ~6,384, from 5,310 to 6,955, resting on tips (line 1), rate (line 2)

To see which guess to settle first, run `tmp/main --weigh tax tmp/notes.md`. It saves nothing, and
prints how far each guess could move the tax:

    tax is ~6,384, from 5,310 to 6,955
      line 2: rate moves it by 1,596, giving ~5,320 at 10% and ~6,916 at 13%
      line 1: tips moves it by 48, giving ~6,372 at 800 and ~6,420 at 1,200

When you know a real figure, write it in place of the guess and its range, and run it again. With
`--dry-run` it only reports, so you can try `tmp/main --dry-run example/taxes.md` for a longer example.

## What is proved, and what is only tested

**These are proved** of the saved notes, starting from the marks and headings as they were read:
- Each result is exactly what its formula says, from this run's final values, whatever order the marks
  are in. A rounding moves a number by less than its unit.
- A result shows its number in full if the digits end. Otherwise it's cut to four places, keeps its
  sign and has a `…`.
- A number has a `~` exactly when its formula has a guess, or something that it needs has a `~`.
- A formula has a number only if all that it needs has one. It's `?` or `error` just as "Results" says.
- A name stands for the one mark that has it. A total takes each mark with its tag in its section once,
  and no others. A section runs to the next heading that's no deeper.
- Each result goes in the place that was found for it, and the text between those places is copied.

**These parts are proved too:**
- While the real figures lie within their ranges, no result comes out beyond the bounds that are
  worked out and written for it.
- `--weigh` works out a result with a changed guess by the same rules as a run.
- A number that's accepted is read as the value that it spells, apart from its minus sign.
- A line that's looked at is a heading exactly when it begins with up to three spaces, one to six `#`,
  and then whitespace or nothing. Its level is the number of `#`.
- Every guess behind a number is found, and every missing amount behind a `?`.
- In the search for tagged amounts that no total counts, one passes as counted exactly when it is.
- Notes are refused for `{bonus = ? => 500}`, and for `{wages => 52,300}` if nothing is named wages.
- The notes are only written by replacing the whole file, and not if they're refused. The code for a
  dry run or for `--weigh` writes no file.

The proofs are about runs that finish, and they rely on the libraries' own claims.

**These are checked on every run,** which stops without saving if one fails:
- Nothing differs from the old text but what follows each mark's `=>`.
- Each mark was worked out after those that it needs, so no sound formula became `error`.
- Reducing a fraction hasn't changed its value.

**Everything else is only tested.** In particular:
- Reading the notes is only tested. That includes finding the lines and the marks, what each part of a
  mark means, allowing for odd characters, and which spellings are the same.
- The other refusals are only tested, as is the rule that sound notes aren't refused.
- The report, the messages and the exit codes are only tested. So is where a result's commas, minus sign
  and last zeros go.
- Which results get bounds, and how tight those are, is only tested. So is how `--weigh` chooses,
  measures and orders the guesses.
- It's only tested that `--dry-run` and `--weigh` choose the code that writes nothing, that a second run
  changes nothing, and that a run keeps what other programs do to the notes meanwhile.

The tests compare whole runs with a separate, plain model on generated notes. Simulations try a crash,
a power cut, a failing disk, a second run and another program's change at each point of a run.

## The fine print

### What to write

| Write | For |
|-|-|
| `{wages = $52,300.00}` | An amount, which may also be negative, as in `-$500`, or a rate, as in `7.65%` |
| `{wages = 52,300 #income #ann}` | An amount with tags |
| `{45 #charity}` | An amount that needs no name |
| `{tips = ~900}`, `{wages * ~20%}` | A guess, alone or in a formula |
| `{tips = ~900 from 800 to 1,200 #income}` | A guess with a range, whose ends are firm amounts |
| `{bonus = ?}` | An amount that you don't have yet |
| `{net = (wages + tips) / 2 - 100}` | A formula, which may come before what it needs, and end with tags |
| `{net}` | A value that you want to quote |
| `sum(#income)` | The total of everything with that tag |
| `sum(#income here)` | The same, under the nearest heading above, including its subsections |
| `sum(#income in "Ann")` | The same, under that heading. If two match, write `in "Ann" / "Work"`. |
| `min(a, 10,000)`, `max(0, a)` | The least or the greatest. Put a space after a comma that separates values. |
| `round(a)`, `round(a to 0.01)` | The nearest whole number or cent. Halves go away from zero. |
| `round_up(a to 50)`, `round_down(a)` | Rounding away from zero, or toward it |
| `\{` and `\}` | Plain braces. Every other brace has to be part of a mark. |

A name begins with a letter, and has letters, digits and `_`. A heading is a line such as `# Ann` or
`## Work`. Capitals don't matter in names, tags or headings. In a heading, an underline or a fence, an
odd space counts as a plain one, and invisible characters are ignored.

### Results

A result is `error` if it has an unknown name, a title that fits no section or two, or a total of
nothing, or if it's in a circle or needs an `error`. Otherwise it's `?` if it's a missing amount or
needs one. Otherwise it's `error` if it divides by zero, and a number if not. Each mistake is printed
with its line. The report also lists any tagged amount that no total of that tag counts.

A number shows all of its digits, so `{1 / 64}` is `0.015625`. If they never end, they're cut and not
rounded, so `{2 / 3}` is `0.6666…` and `{-1 / 300,000}` is `-0.0000…`. That's no mistake, and whatever
needs the result uses the exact number.

The exit code is 0 if all is well, even with guesses and missing amounts. It's 1 for a mistake in the
notes, 2 for a wrong command line or a file that can't be read or saved, and 3 if the report couldn't
be printed.

### Bounds and `--weigh`

The report gives a result's bounds if all of its guesses have ranges. Each operation takes the least
and the greatest that it could give, with each operand anywhere within its own bounds. If a divisor's
bounds include zero, that result and all that need it say `with no bounds`, which is no mistake. Bounds
are exact, but one whose digits never end is printed to four places, rounded outward and with no `…`.

`--weigh` works the notes out afresh, and gives a line to each guess that the result rests on. Each
figure is the result with that guess at one end of its range, and the others as they stand. The move is
the greatest less the least of those two figures and today's. If either is `error`, the guess
`can break it`, which is no mistake. Those lines come first, then the largest moves, and then each guess
that `has no range`. Ties keep the notes' order. Mistakes and exit codes are as in a dry run, but an
unknown name gives 2.

### When the notes are refused

For these mistakes the file is left alone, there's no report, and the exit code is 1, in a dry run too:
- A mark can't be read, or a name is given twice. An amount, range or formula can't be written with `…`.
- A range doesn't hold its guess, has its higher end first, or follows anything but a guessed amount.
  The guess may equal either end.
- A dash with no blanks joins a guessed number to another number, as in `~800-1,200` or `~$10-~$12`,
  which may be meant for a range. Anything else subtracts, as `~800 - 1,200`, `~800 -1,200`,
  `~800-fee`, `800-1,200` and `~-800-200` do.
- A number comes after the `=>` of a missing amount, as in `{bonus = ? => 500}`, or of a name that nothing
  has, as in `{wages => 52,300}`. Write `{bonus = 500}` or `{wages = 52,300}`.
- A total has `here` or `in`, and the notes have an underline or a heading in a fence.

**An underline** may be meant for a title or for a table. It's a line of three or more `=`, or three or
more `-`, with nothing else but blanks at its ends. It's outside a fence, and straight under a line that
has a letter or digit, isn't a heading and holds no part of a mark. If the notes' first line is `---`, the
next `---` closes front matter and is no underline, so long as neither is indented. Write a `#` heading,
or put a blank line between.

**A heading in a fence** may just be pasted text. A fence runs from a line that begins with three
backticks, after at most three spaces, to the next such line or the end. Indent the heading by four
spaces, or close the fence above it.

### If the notes are changed during a run

If an editor saves the notes, or you change their permissions, the run starts again and keeps that
change. If a program has them open for writing, as `cat >> notes.md` does, the run leaves them alone.
It prints no report, says that they're `being written` and exits with 2, even if no result would change.
A dry run and `--weigh` just read what's there.

## Limits

**What counts**
- Every mark counts, even in a fence, in a pasted report, on both sides of a merge conflict, or struck
  out. So does a quoted amount that repeats its tag, as `{wages #income}` does.
- A tag outside the braces is prose, so `{50} #gift` is in no total.
- Currencies aren't told apart, so `£100` and `$100` add up to 200.
- `{price + 8%}` adds 0.08. To add 8% of the price, write `{price * 108%}`.
- Unless the notes are refused for it, a number after `=>` is taken for an old result, and replaced.
  So `{w-2 => 52,300}` is a formula whose result is replaced, as are `{tax = typo => 50}` and
  `{~typo => 50}`.

**Sections**
- `here` under a subheading totals only that subsection, even if it closes the larger section.
- An unclosed fence turns off the warning about underlines, to the end of the notes.
- `#Bob` is no heading, since people write tags that way. Nor is a title that's underlined with one or
  two signs, has a mark in it, or is straight above the `---` that closes front matter. With no warning,
  what follows counts in the section above.
- `~~~` makes no fence, and fences don't nest. So `# 1042` is a heading between two `~~~`, in a fence
  that's inside a longer one, and in front matter.

**Guesses**
- A guess that's used twice can make bounds wider than they need be. In the notes above,
  `{tips - tips}` is from -400 to 400.
- `--weigh` tries only a range's ends, so it can miss a peak between them.

**Size**
- The notes are one file, in UTF-8. A formula may nest 500 deep, and there's no other limit on size.
- Long chains of unrounded results are slow, since their digits pile up. Rounding each step cures that.

**Saving**
- Saving follows a symbolic link and replaces the file, so another hard link keeps the old notes.
- Another program's change is lost if it comes in the last instant, between the run's last look at the
  notes and their replacement. So is all that a program writes if it opens them then.
- Only Linux can tell that the notes are being written, and only if they're on a local disk and you own
  them or are root. Otherwise the run saves, and the rest of what that program writes is lost.
