# Notes

## Rules that must always hold
1. Our own words are never changed or lost, within the limits that README.md gives, even while
   another program is writing them. Only the result at the end of a mark is rewritten.
2. Every result is exact to the last digit, and is rounded only where we wrote a rounding. One whose
   digits never end is cut only where it's shown, and whatever needs it uses the exact number.
3. A result that rests on a guess, however indirectly, is marked as one, and no other result is.
4. An amount that's missing, misspelled or unreadable never counts as zero. Whatever needs it shows
   no number.
5. One run brings every result up to date, whatever order we wrote things in. A second run changes
   nothing.
6. A total counts everything with its tag in its section once, and nothing else.
7. A crash or a full disk leaves the old notes or the new ones, and a dry run writes nothing.
8. A number that we typed after `=>`, for an amount that the notes don't otherwise have, is never
   wiped out.
9. An underline or a heading in a fence, as README.md defines them, never changes a section's total
   without our being told.
10. While the real figures lie within their ranges, no result comes out beyond the bounds shown.
11. `--weigh` gives just the figures that a run would, and never writes.
12. A range changes no result in the notes.
13. A result has `…` exactly when its digits never end.
14. A run never undoes a change of permissions, within the limits that README.md gives.

## Other rules that a user would notice
- The notes are one file. Names and totals don't reach into other files.
- A guess or a missing amount counts even where it made no difference, as in `min(5, ~900)`.
- A result has commas between thousands. A whole number has no decimals, and any other has at least
  two. Amounts are never reformatted.
- `$`, `£` or `€` may come before a number, and mean nothing: currencies aren't told apart, and
  results have no sign for one.
- A number that could be misread is refused, such as `12,50`, `1.234,56`, `.5` or `(500)`.
  So is a `min` or `max` that has both a comma in a number and a comma with no space after it, such as
  `min(a,100,200)`. `max(0,a)` is fine.
- A currency sign after a number, as in `500 €`, gets the same message as `$ 500`.
- If a mark that can't be read has an odd space or an invisible character outside a title's quotes, one
  is named first, and its other slips once that's mended. A control character counts as invisible.
- A mark may wrap over lines. It belongs to the line and the section where it begins.
- Tags may have `-` and may begin with a digit, as `#w-2` and `#1099` do.
- A heading's title stops at its first `{`. Above the first heading, `here` is the whole of the notes.
- Backticks hide no marks.
- Anything after `=>` that doesn't look like a result is refused, and not overwritten. A `…` only
  looks like one straight after four decimal places, so `=> 5…` and `=> 0.3333...` are refused.
- A result with `…` counts as a number after `=>`. So `{share => 0.0648…}` is refused if nothing is
  named share, and so is `{share = ? => 0.0648…}`. The message asks for the exact amount or formula.
- A plain amount shows no result, unless it already has a `=>`.
- The report shows a control character in a title as `�`. The notes keep it.
- Gaining or losing a `~` or a `…` is reported as a change. A change that's only in the digits behind
  a `…` isn't, since the notes don't hold those.
- `error` wins over `?`. A result with no number isn't listed as resting on a guess, but every guess
  is listed.
- `from` and `to` may have capitals, and a range's ends may have a currency sign. A range that's
  unfinished, has a `~`, or comes after the tags or the `=>` is refused, with the word `range`.
- If a result has both a guess with no range and a divisor that may be zero, its line says nothing of
  bounds, and not `with no bounds`.
- A bound that's rounded to four places drops its last zeros as a result does, so 0.3400 is `0.34`.
- `--weigh` works out and orders its moves by the exact figures. So from `0.3333…` to `1.3333…` is a
  move of `1`, and two moves that look the same needn't be a tie.
- `--weigh` matches its name as a formula would. If the notes are refused, it doesn't look for the name.
- A formula that has an unknown name or section, or a total of nothing, isn't worked out at all. Each
  of those is printed, but a circle or a division by zero in it is only found once they're mended.
- The notes have to be UTF-8. Line endings and a byte-order mark are kept. A line ends with LF,
  CR LF or a CR alone, as in Markdown.
- A run that refuses the notes never comes to save. So if they're being written and stop halfway
  through a mark, it's that mistake that's printed.
- Saving replaces the file, so another hard link to it keeps the old notes. A symbolic link is followed.
- A formula may nest 500 deep, so that it can't overflow the stack. There's no other limit.
