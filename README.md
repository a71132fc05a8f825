# sums

Notes that do their sums. Write amounts and formulas in braces, inside your own sentences. `sums`
works them out, refreshes the results in place, and tells you what changed and what still rests on
a guess.

    stet build                    # writes tmp/main
    tmp/main example/taxes.md     # refreshes the file; with --dry-run it only reports

If notes.md says

    Ann made {wages = 52,300 #income}, and about {tips = ~900 #income} in tips.
    That's {income = sum(#income)}, so the tax is {tax = round(income * 12% to 0.01)}.

then `tmp/main notes.md` turns its second line into

    That's {income = sum(#income) => ~53,200}, so the tax is {tax = round(income * 12% to 0.01) => ~6,384}.

and prints

    Changed:
      line 2: income is ~53,200 (new)
      line 2: tax is ~6,384 (new)

    Guesses:
      line 1: tips = ~900 #income

    Results that rest on guesses:
      line 2: income is ~53,200, resting on tips (line 1)
      line 2: tax is ~6,384, resting on tips (line 1)

When you know the real figure, take out its `~` and run it again.

## What to write

| Write | For |
|-|-|
| `{wages = $52,300.00}` | An amount. It may also be negative, as in `-500`, or a rate, as in `7.65%`. |
| `{wages = 52,300 #income #ann}` | An amount with tags |
| `{45 #charity}` | An amount that needs no name |
| `{tips = ~900}` | A guess. A `~` can go inside a formula too, as in `{tax = wages * ~20%}`. |
| `{bonus = ?}` | An amount that you don't have yet |
| `{net = (wages + tips) / 2 - 100}` | A formula. It may come before what it needs, and have tags at its end. |
| `{net}` | A value that you want to quote |
| `sum(#income)` | The total of everything with that tag |
| `sum(#income here)` | The same, under the nearest heading above, including its subsections |
| `sum(#income in "Ann")` | The same, under that heading. If two match, write `in "Ann" / "Work"`. |
| `min(a, 10,000)`, `max(0, a)` | The least or the greatest. Put a space after a comma that separates values. |
| `round(a)`, `round(a to 0.01)` | The nearest whole number or cent. Halves go away from zero. |
| `round_up(a to 50)`, `round_down(a)` | Away from zero, or toward it |
| `\{` and `\}` | Plain braces. Every other brace has to be part of a mark. |

A name begins with a letter, and has letters, digits and `_`. A heading is a line that begins with
`#`, `##` and so on, and then a space. Capitals don't matter in names, tags or headings.

## What you get

A result is a number, or `~` and a number if it rests on a guess, or `?` if it needs a missing
amount. It's `error` if it or anything it needs has an unknown name, a total of nothing, a circle of
formulas, a division by zero, or digits that never end and aren't rounded. If a mark can't be read
at all, or a name is given twice, the file is left alone. Each mistake is printed with its line.

The report also lists any tagged amount that no total of that tag counts, in case of a typo.

The exit code is 0 if all is well, even with guesses and missing amounts. It's 1 for a mistake in
the notes, 2 for a wrong command line or a file that can't be read or saved, and 3 if the report
couldn't be printed.

## How sure it is

**Proved,** for the marks and references that were found in the notes:
- Each addition, subtraction, multiplication, division and comparison is exact, and so is turning a
  result into a decimal. Rounding to a whole number of units goes the way that it's asked to.
- A formula gets a number only if everything that it needs has one, however indirectly. That number
  comes from this run's final values.
- A number gets a `~` exactly when its own formula has a guess, or something that it needs has a `~`.
- A total takes each mark that has its tag and is within its section's lines once, and no others. It
  is never a total of nothing.
- The code for a dry run writes no file.

**Checked on every run,** before anything is saved: nothing but the results differs from the old text.

**Only tested:** reading marks and headings, looking up names and sections, putting the operations
together as a formula or a total says, writing digits into the right place, that a result gets a
number whenever it can, and the report. Whole runs are compared with a separate, plain model on
generated notes. Simulations check that a crash, a power cut, a failing disk or a second run at the same time
leaves the old notes or the new ones. If an editor saves during a run, its version is kept, unless
it saves in the instant before the refreshed file takes the old one's place.
