# Notes

## Rules that must always hold
1. Our own words are never changed or lost, and a change of permissions is never undone, within the
   limits that README.md gives. Only the result at the end of a mark is rewritten. A number that we
   typed there, for an amount that the notes don't otherwise have, is never wiped out.
2. Every result is exact to the last digit, and is rounded only where we wrote a rounding. It has `…`
   exactly when its digits never end, and whatever needs it uses the exact number.
3. A result that rests on a guess, however indirectly, is marked as one, and no other result is.
4. An amount that's missing, misspelled or unreadable never counts as zero. Whatever needs it shows
   no number.
5. One run brings every result up to date, whatever order we wrote things in. A second run changes
   nothing.
6. A total counts everything with its tag in its section once, and nothing else. An underline or a
   heading in a fence, as README.md defines them, never changes it without our being told.
7. A crash or a full disk leaves the old notes or the new ones. A dry run and `--weigh` write nothing.
8. A range changes no result in the notes. While the real figures lie within their ranges, no result
   comes out beyond the bounds shown.
9. `--weigh` gives just the figures that a run would.

## Other rules that a user would notice

### Reading
- A line ends with LF, CR LF or a CR alone. Line endings and a byte-order mark are kept.
- A mark may wrap over lines. It belongs to the line and the section where it begins.
- `$`, `£` or `€` may come straight before a number's digits. A sign anywhere else near a number, as in
  `$ 500`, `$-500` or `500 €`, is refused with the same advice.
- A number that could be misread is refused, such as `12,50`, `1.234,56`, `.5` or `(500)`. So is a `min`
  or `max` that has both a comma in a number and a comma with no space after it, such as
  `min(a,100,200)`. `max(0,a)` is fine.
- Tags may have `-` and may begin with a digit, as `#w-2` and `#1099` do.
- A heading's title stops at its first `{`. Above the first heading, `here` is the whole of the notes.
- `from` and `to` may have capitals. A range that's unfinished, has a `~`, or comes after the tags or
  the `=>` is refused, with the word `range`.
- Anything after `=>` that doesn't look like a result is refused. A `…` only looks like one straight
  after four decimal places, so `=> 5…` and `=> 0.3333...` are refused. One that does counts as a
  number, so `{share = ? => 0.0648…}` is refused too, and the message asks for the exact amount or formula.

### Mistakes
- If a mark that can't be read has an odd space or an invisible character outside a title's quotes, one
  is named first, by a code such as `U+00A0`. A control character counts as invisible.
- `{wages => 52,300}` is only looked for once every mark can be read, and is refused even with tags.
- Each unknown name, unknown section and total of nothing in a formula is printed, but a circle or a
  division by zero in it is only found once they're mended.
- Refusing the notes comes first. So a half-written mark is printed in place of `being written`, and
  `--weigh` doesn't look for its name.

### Results and the report
- A guess or a missing amount counts even where it made no difference, as in `min(5, ~900)`. So a
  result keeps its `~` even if its bounds are equal.
- A result has commas between thousands, and no currency sign. A whole number has no decimals, and any
  other has at least two. A rounded bound is written the same way, so 0.3400 is `0.34`.
- A plain amount shows no result, unless it already has a `=>`.
- Gaining or losing a `~` or a `…` is reported as a change. A change that's only in the digits behind
  a `…` isn't, since the notes don't hold those.
- Every guess is listed, but a result with no number isn't listed as resting on one.
- If a result has both a guess with no range and a divisor that may be zero, its line says nothing of
  bounds, and not `with no bounds`.
- The report shows a control character in a title as `�`.
- `--weigh` matches its name as a formula would. A guess rests on itself, and a result that's firm, `?`
  or `error` has just the first line.
- `--weigh` works out and orders its moves by the exact figures. So from `0.3333…` to `1.3333…` is a
  move of `1`, and two moves that look the same needn't be a tie.
