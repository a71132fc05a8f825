# sums

Notes that do their sums. Write amounts and formulas in braces, inside your own sentences. `sums`
works them out, refreshes the results in place, and tells you what changed and what still rests on
a guess.

    stet build                    # writes tmp/main
    tmp/main example/taxes.md     # refreshes the file; with --dry-run it only reports

If notes.md says

    Ann made {wages = 52,300 #income}, and about {tips = ~900 #income} in tips.
    That's {income = sum(#income)}, so the tax is {tax = round(income * 12% to 0.01)}.

then `tmp/main notes.md` turns its second line into

    That's {income = sum(#income) => ~53,200}, so the tax is {tax = round(income * 12% to 0.01) => ~6,384}.

and prints

    Changed:
      line 2: income is ~53,200 (new)
      line 2: tax is ~6,384 (new)

    Guesses:
      line 1: tips = ~900 #income

    Results that rest on guesses:
      line 2: income is ~53,200, resting on tips (line 1)
      line 2: tax is ~6,384, resting on tips (line 1)

When you know the real figure, take out its `~` and run it again.

## What to write

| Write | For |
|-|-|
| `{wages = $52,300.00}` | An amount. It may also be negative, as in `-500`, or a rate, as in `7.65%`. |
| `{wages = 52,300 #income #ann}` | An amount with tags |
| `{45 #charity}` | An amount that needs no name |
| `{tips = ~900}` | A guess. A `~` can go inside a formula too, as in `{tax = wages * ~20%}`. |
| `{tips = ~900 from 800 to 1,200 #income}` | A guess with a range. Its ends are firm numbers, and may be negative or rates. |
| `{bonus = ?}` | An amount that you don't have yet |
| `{net = (wages + tips) / 2 - 100}` | A formula. It may come before what it needs, and have tags at its end. |
| `{net}` | A value that you want to quote |
| `sum(#income)` | The total of everything with that tag |
| `sum(#income here)` | The same, under the nearest heading above, including its subsections |
| `sum(#income in "Ann")` | The same, under that heading. If two match, write `in "Ann" / "Work"`. |
| `min(a, 10,000)`, `max(0, a)` | The least or the greatest. Put a space after a comma that separates values. |
| `round(a)`, `round(a to 0.01)` | The nearest whole number or cent. Halves go away from zero. |
| `round_up(a to 50)`, `round_down(a)` | Away from zero, or toward it |
| `\{` and `\}` | Plain braces. Every other brace has to be part of a mark. |

A name begins with a letter, and has letters, digits and `_`. A heading is a line that begins with
`#`, `##` and so on, and then a space. Capitals don't matter in names, tags or headings. In a heading,
a no-break space is a space like any other, and invisible characters make no difference.

## What you get

A result is a number, or `~` and a number if it rests on a guess, or `?` if it needs a missing
amount. It's `error` if it or anything it needs has an unknown name, a total of nothing, a circle of
formulas or a division by zero. That last one is only found once the formula has all of its amounts.
Each mistake that's found is printed with its line.

A number shows all of its digits, so 1 / 64 is `0.015625`. If they never end, it shows its first four
decimal places and then `…`, in the notes, in the report and with `--weigh`. That's no mistake:

    {share = 120 / 1,850 => 0.0648…}

- The digits are cut, and not rounded, so 2 / 3 is `0.6666…`. Zeros and a minus sign stay, as in
  `-0.0000…`.
- Whatever needs the result uses the exact number, so `{share * 1,850}` is `120`.
- An amount, range or formula that's written with `…` is refused. Write `share` or `120 / 1,850`.

The report also lists any tagged amount that no total of that tag counts, in case of a typo.

The exit code is 0 if all is well, even with guesses and missing amounts. It's 1 for a mistake in
the notes, 2 for a wrong command line or a file that can't be read or saved, and 3 if the report
couldn't be printed.

## How far off it could be

If all of a result's guesses have ranges, the report gives its bounds. With
`{tips = ~900 from 800 to 1,200 #income}` in the notes above, it says

      line 2: income is ~53,200, from 53,100 to 53,500, resting on tips (line 1)

If any of its guesses has no range, the line says nothing of bounds. A `~` inside a formula never has
a range. Ranges change no result in the notes.

Bounds follow the formula as it's written. Each operation, total, `min`, `max` or rounding takes the
least and the greatest that it could give, with each operand anywhere within its own bounds,
whatever the others are. So `tips - tips` is from -400 to 400, although it always comes to 0. A guess
that's used twice can make the bounds wider than they need be, but never too narrow.

- Bounds are exact. One whose digits never end is printed to four places, the lower rounded down and
  the upper up, with no `…`. A formula that needs it uses the exact one.
- If a divisor's bounds include zero, that result and all that need it say `with no bounds`. That's
  no mistake.
- A result keeps its `~` even if its bounds are equal.

To see which receipt to look for first, run `tmp/main --weigh NAME FILE`. It works the notes out
afresh, saves nothing, and prints this in place of the report:

    refund is ~-482, from -747 to -189
      line 2: autumn moves it by 415, giving ~-275 at 3,000 and ~-690 at 4,200
      line 3: miles moves it by 97, giving ~-516 at 1,100 and ~-419 at 1,500

Each guess that the result rests on gets a line, and a guess rests on itself. A result that's firm,
`?` or `error` has just the first line.

- Each figure is what the result would be with that guess at that end, and the others as they stand.
  The move is the greatest less the least of those two figures and today's.
- If either figure is `error`, the guess `can break it`, which is no mistake. Those come first, then
  the largest moves, and then each guess that `has no range`. Ties keep the notes' order.
- Refusals, mistakes and exit codes are as in a dry run. If nothing has that name, the exit code is 2.

## When the notes are refused

The file is left alone, there's no report, each mistake is printed with its line and the exit code
is 1, in a dry run too, if the notes have:
- A mark that can't be read at all, or a name that's given twice. A currency sign goes straight before
  the digits, as in `-$800`. If an odd space or an invisible character is in the way, the message gives
  its code, such as `U+00A0`.
- A range that doesn't hold its guess, has its higher end first, or follows anything but a guess
  that's a plain amount. The guess may equal either end.
- A formula such as `~800-1,200` or `~10-12%`, which may be meant for a range: a `~` and a number, a `-`
  with no blank on either side, and another number. Either may have a currency sign or `%`, and the
  second may have a `~`. Write `~900 from 800 to 1,200`, or `~800 - 1,200` to subtract. Anything else
  subtracts with no warning, as `~800 -1,200`, `~800-fee`, `800-1,200` and `~-800-200` do.
- A mark such as `{wages => 52,300}`, with or without tags, when nothing is named wages. Write
  `{wages = 52,300}`. This is only looked for once every mark can be read.
- A number after a missing amount, as in `{bonus = ? => 500}`. Put it in place of the `?`, or delete it.
- Any total with `here` or `in`, and also an underline or a heading in a fence, as below.

Any other number after `=>` is taken for an old result, and replaced. So `{tax = typo => 50}`,
`{typo * 2 => 50}` and `{~typo => 50}` become `error`, and `{bonus => 500}` becomes `?` if another
mark says `{bonus = ?}`.

**An underline** may be meant for a title or for the top of a table. It's a line of three or more `=`,
or three or more `-`, with nothing else but blanks at its ends. It's outside a fence, and straight under
a line that has a letter or digit, isn't a heading and holds no part of a mark. Write a `#` heading, or
put a blank line between. If the first line of the notes is `---`, the next `---` closes front matter,
and is no underline. Neither of those two may be indented.

**A heading in a fence** may just be pasted text. A fence runs from a line that begins with three
backticks, after at most three spaces, to the next such line or the end. Indent the heading's line by
four spaces, or close the fence above it. Marks in a fence still count.

Odd spaces and invisible characters make no difference to these lines, as in a heading. The rules have
limits, and these still give no warning:
- `#Bob` is no heading, since people write tags that way. Nor is a title that's underlined with just
  one or two signs, or has a mark in it, or is straight above the `---` that closes front matter.
  What's below one of those counts in the section above.
- `~~~` makes no fence, and fences don't nest. So `# 1042` is a heading between two `~~~`, or in a fence
  that's inside a longer one. It's also one in front matter.

## If the notes are changed during a run

If an editor saves the notes, or you change their permissions, the run starts again and keeps that
change.

If a program has the notes open for writing when a run comes to save, as `cat >> notes.md` does, the
run leaves them alone. It prints no report, says that they're `being written` and exits with 2, even
if no result would change. A dry run and `--weigh` just read what's there.

There are two limits:
- A save or a change of permissions is lost if it comes in the last instant, between the run's last
  look at the notes and the refreshed file taking their place. So is all that a program writes if it
  opens them then.
- Only Linux can tell that the notes are being written, and only if they're on a local disk and you
  own them or are root. Otherwise the run saves, and the rest of what that program writes is lost.

## How sure it is

**Proved,** of the notes that are saved. The proofs start from the marks (the parts in braces) and the
headings as they were read. Reading them, and printing the report, are mostly only tested.
- Each result is worked out exactly as its formula says. That covers `+`, `-`, `*`, `/`,
  `min`, `max`, totals and each kind of rounding, which moves a number by less than its unit.
- A result has `…` exactly when its digits never end. Then it shows that number cut to four places,
  with a minus sign exactly when it's negative. Otherwise it shows the number in full.
- Each result comes from this run's final values, whatever order the marks are in.
- A number has a `~` exactly when its own formula has a guess, or something that it needs has a `~`.
- A formula has a number only if everything that it needs has one, however indirectly.
- A result is `error` if it has an unknown name or section, has a total of nothing, is in a circle or
  needs an error. Otherwise it's `?` if it's a missing amount or needs one. Otherwise it's `error` if
  it divides by zero, and a number if not.
- A name stands for the one mark that has it. A total takes each mark that has its tag and is within
  its section's lines once, and no others. A section runs to the next heading that's no deeper, and
  titles that fit two sections are an error.
- Each result goes in the place that was found for it, and the text between those places is copied.

These parts are proved too:
- A number that's accepted, such as `1,200.50` or `7.65%`, is read as the value that it spells. A minus
  sign before it is only tested.
- A line is a heading exactly when it begins with up to three spaces, one to six `#`, and then
  whitespace or nothing. Its level is the number of `#`. Looking at every line, and allowing for odd
  spaces and invisible characters, is only tested.
- Every guess behind a number is found, and every missing amount behind a `?`.
- In the search for tagged amounts that no total counts, one passes as counted exactly when it is.
- Notes are refused for `{bonus = ? => 500}`, and for `{wages => 52,300}` if nothing is named wages.
- While the real figures lie within their ranges, no result comes out beyond its bounds, whatever the
  guesses with no range turn out to be. Rounding the bounds to four places never narrows them.
- `--weigh` works out a result, with a guess at one end of its range, by the same rules as a run.
  Choosing the guesses and the ends is only tested.
- The notes are only written by a library call that replaces the whole file, and not if they're refused.
  The code for a dry run or for `--weigh` writes no file.

The proofs are about runs that finish, and say nothing of how long one takes. They rely on the
libraries' own claims.

**Checked on every run,** before anything is saved. If one of these fails, the run stops:
- Nothing but the results differs from the old text. This check takes everything after a mark's `=>`
  for its result. That words there are refused, and not overwritten, is only tested.
- No sound formula became `error` by being worked out in the wrong order. So that part of the rule
  about `error` holds because it's checked.
- Reducing a fraction hasn't changed its value.

`--weigh` checks in the same way that it works out each mark after those that it needs.

**Only tested:**
- Reading the notes: finding the marks and the starts of lines, and which line each is on; a mark's
  name, tags, `~`, range and the place for its result; where each number begins and ends; which operation
  or rounding each sign or word means, and their order; a heading's title; and which spellings count
  as the same name.
- Refusing the notes for a mark that can't be read, a number such as `12,50`, a name that's given twice,
  a wrong range or one with a dash, an underline or a heading in a fence. Also that sound notes aren't
  refused.
- Where a result's commas go. If it has no `…`, also where its minus sign goes and how many zeros it
  ends with.
- Which results have bounds or say `with no bounds`, and that bounds are no wider than described above.
- How far `--weigh` says that a guess moves a result, and the order of its lines.
- That `--dry-run` and `--weigh` choose the code that writes nothing.
- That a second run changes nothing.
- That a run keeps a save or a change of permissions, and leaves alone notes that are being written.
- That the right results, `~`, `…`, bounds and guesses reach the report and `--weigh`'s lines.
- The rest of the report, the messages about mistakes and the exit codes.

The refreshed text, the whole report and the mistakes are compared with a separate, plain model on
generated notes. Bounds are also compared with runs on real figures, and `--weigh` with runs that have
each guess at each end.

Simulations check that a crash, a power cut, a failing disk or a second run at the same time leaves
the old notes or the new ones. They also try an editor's save, a change of permissions and a program
that opens the notes for writing, at each point of a run.
