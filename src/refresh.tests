test "the summary says what changed and what isn't final" {
  text = [
    `Ann made {wages = 50,000}, and about {tips = ~1,200 #cash}.`,
    `That's {income = wages + tips => 51,000}, and the tax is {income * ~20%}.`,
    `Shares paid {dividends = ?}, which makes {all = income + dividends => 9}.`,
    `A month's pay is {round(wages / 12) => 4,167}.`,
  ].join("\n")

  expect refresh(text).report.summary
    == [
      `Changed:`,
      `  line 2: income is ~51,200 (was 51,000)`,
      `  line 2: {income * ~20%} is ~10,240 (new)`,
      `  line 3: all is ? (was 9)`,
      "",
      `Guesses:`,
      `  line 1: tips = ~1,200 #cash`,
      `  line 2: {income * ~20%}`,
      "",
      `Results that rest on guesses:`,
      `  line 2: income is ~51,200, resting on tips (line 1)`,
      `  line 2: {income * ~20%} is ~10,240, resting on tips (line 1), {income * ~20%} (line 2)`,
      "",
      `Missing amounts:`,
      `  line 3: dividends`,
      "",
      `Results that wait for missing amounts:`,
      `  line 3: all needs dividends (line 3)`,
      "",
      `Tagged, but in no total of that tag:`,
      `  line 1: #cash on tips`,
      "",
    ].join("\n")
}

test "confirming a guess is a change, even if the number is the same" {
  refreshed = refresh(`{a = 5} {b = a => ~5}`)
  expect refreshed.text == `{a = 5} {b = a => 5}`
  expect refreshed.report.summary == "Changed:\n  line 1: b is 5 (was ~5)\n"
}

test "a gain that turns into a loss is a change" {
  expect refresh(`{a = 0 - 5 => 5}`).report.summary == "Changed:\n  line 1: a is -5 (was 5)\n"
}

test "what needs a result uses all of its digits, and has a … only if its own never end" {
  (formula, shown) = each(
    ("third", "0.3333…"),
    ("third * 1,000,000", "333,333.3333…"),
    ("third * 3", "1"),
    ("third - third", "0"),
    ("third - 0.3333", "0.0000…"),
    ("1 / (third - 0.3333)", "30,000"),
    ("sum(#part)", "0.50"),
    ("min(third, 0.33333)", "0.33333"),
    ("max(third, 0.33333)", "0.3333…"),
    ("round_up(third to 0.000001)", "0.333334"),
  )
  parts = `{third = 1 / 3 #part => 0.3333…} {1 / 6 #part => 0.1666…}`
  expect refresh("\{{formula}} {parts}").text == "\{{formula} => {shown}} {parts}"
}

test "gaining or losing a … is a change" {
  expect refresh(`{a = 1 / 3 => 0.3333} {b = 3,333 / 10,000 => 0.3333…}`).report.summary
    == "Changed:\n  line 1: a is 0.3333… (was 0.3333)\n  line 1: b is 0.3333 (was 0.3333…)\n"
}

test "notes with nothing to change are left as they are" {
  text = each("", "Just words.\r\n", `{a = 1.0} {a => 1}`)
  expect refresh(text)
    == Refreshed { text, report: Report { summary: "No result changed.\n", mistakes: [] } }
}

test "a mistake is reported where it was made, and no old number survives it" {
  refreshed = refresh("\{a = 1 / 0 => 7}\n\{a + 1 => 8}\n\{b = b}\n\{1 / 3}\n\{c}\n\{1 + 1}")
  expect refreshed.text.lines() == [
    `{a = 1 / 0 => error}`,
    `{a + 1 => error}`,
    `{b = b => error}`,
    `{1 / 3 => 0.3333…}`,
    `{c => error}`,
    `{1 + 1 => 2}`,
  ]

  expect refreshed.report.mistakes.map(mistake => "{mistake.line} {mistake.message}") == [
    `1 can't work out a: it divides by zero`,
    `3 can't work out b: it depends on itself`,
    `5 can't work out {c}: nothing is named c`,
  ]
}

test "an amount that its total misses is pointed out" {
  text = [`# Ann`, `{1 #gift} {a = 2 #gfit} {sum(#gift here) => 1}`, `# Bob`, `{3 #gift}`]
  expect refresh(text.join("\n")).report.summary.lines() == [
    "No result changed.",
    "",
    "Tagged, but in no total of that tag:",
    "  line 2: #gfit on a",
    `  line 4: #gift on {3 #gift}`,
  ]
}

test "an amount isn't pointed out if any one of several totals counts it" {
  text = "# Ann\n\{1 #gift} \{sum(#gift here) => 1}\n# Bob\n\{3 #gift} \{sum(#gift here) => 3}"
  expect refresh(text).report.summary == "No result changed.\n"
}

test "a typo hides neither the formula's other typos nor its totals" {
  refreshed = refresh(`{1 #gift} {a = wagse + sum(#gift) + tpis - wagse => error}`)
  expect refreshed.report.summary == "No result changed.\n"
  expect refreshed.report.mistakes.map(mistake => mistake.message)
    == ["can't work out a: nothing is named wagse", "can't work out a: nothing is named tpis"]
}

test "every guess or missing amount behind a result is named, in the order of the notes" {
  (amount, remark) = each(("~1", "all is ~300, resting on"), ("?", "all needs"))
  amounts = List.filled_by(300, at => "\{n{at} = {amount} #t{at % 2}}\n").join("")
  names = List.filled_by(300, at => "n{at} (line {at + 1})").join(", ")
  summary = refresh(amounts + `{all = sum(#t1) + sum(#t0)}`).report.summary
  expect summary.lines().has("  line 301: {remark} {names}")
}

fn estimates_in(text: Str) -> List<Text> {
  refresh(text).report.summary
    .lines()
    .filter(line => line.contains("resting on"))
    .map(line => { line.trim_prefix("  line 1: ").cut_text(", resting on").0 })
}

test "nothing is said of bounds if a guess has no range, even if a divisor may be zero" {
  formula = each("b + c", "c + b", "sum(#t)", "1 / a + c", "b + ~1")
  found = estimates_in("\{d = {formula}} " + `{a = ~1 from 0 to 2} {b = 1 / a #t} {c = ~1 #t}`)
  expect found == ["d is ~2", "b is ~1, with no bounds"]
}

test "a total has no bounds if one of its amounts has none" {
  expect estimates_in(`{t = sum(#t)} {a = ~1 from 0 to 2 #t} {b = 1 / a #t}`)
    == ["t is ~2, with no bounds", "b is ~1, with no bounds"]
}

test "a guess that shows a result has its range for bounds" {
  expect estimates_in(`{a = ~5% from -$1 to 7% => 3}`) == ["a is ~0.05, from -1 to 0.07"]
}

test "bounds use all the digits of what they need, and have no …" {
  text = `{a = ~1 from 0 to 2} {third = 1 / 3} {b = a * third} {c = b * 3}`
  expect estimates_in(text) == ["b is ~0.3333…, from 0 to 0.6667", "c is ~1, from 0 to 2"]
}

test "a result with no number has no bounds, and doesn't spoil the others'" {
  text = `{a = ~1 from 0 to 3} {a + b} {b = ?} {a / 0} {a + typo} {c = c + a} {d = a * 2}`
  expect estimates_in(text) == ["d is ~2, from 0 to 6"]
}

test "a pasted control character stays in the notes, but doesn't reach the terminal" {
  refreshed = refresh("# A\u{1b}[8m\n\{1 #a} \{sum(#a in \"A\u{1b}[8m\")}")
  expect refreshed.text == "# A\u{1b}[8m\n\{1 #a} \{sum(#a in \"A\u{1b}[8m\") => 1}"
  expect refreshed.report.summary
    == "Changed:\n  line 2: \{sum(#a in \"A\u{fffd}[8m\")} is 1 (new)\n"
}

const sample =
  "# Ann é\r\n\\\{ \{a = ~$1,200.5 #t} \{? #u} \{~5 from -1 to 9} \{-2 / 3 => -0.6666…}\n"
    + `## B {c = round(a / 3 to 0.01) - min(-2, 5%) => ~1} {sum(#t in "Ann é" / "B") + sum(#u here)}`

const slips: List<Text> = [
  "",
  " ",
  "\n",
  "\{",
  "}",
  `\`,
  "=>",
  "=",
  "\"",
  "#",
  "~",
  "?",
  "é",
  "0",
  ",",
]

test "a slip anywhere is refused, or gives notes that a second run leaves alone" {
  chars = sample.char_list().map(c => "{c}")
  for at in 0..chars.size {
    for slip in slips {
      for removed in 0..2 {
        text = chars[..at].join("") + slip + chars[at + removed..].join("")
        first = refresh(text) catch _ { continue }
        expect refresh(first.text).text == first.text
      }
    }
  }
}

test "any text is refused or refreshed" (before: Text, inside: Text, after: Text) {
  first = refresh("{before}\{{inside}}{after}") catch _ { return }
  expect refresh(first.text).text == first.text
}

const example: [u8] = embed "../example/taxes.md"

test "the example is up to date" {
  text = example.utf8() else panic("the example is text")
  expect refresh(text).text == text and refresh(text).report.mistakes.is_empty()
}
