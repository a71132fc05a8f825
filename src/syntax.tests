import scan
import ./figure { Figure }

// Works out a formula that refers to nothing, or says what's wrong with it.
fn answer(text: Str) -> Text {
  var input = scan.new(text)
  formula = read_formula(edit input) catch slip { return slip.message() }
  expect input.skip_to_token() is none
  value = formula.expression.value([]) catch _ { return "division by zero" }
  figure.text_of(value)
}

test "arithmetic is exact, and has the usual order" {
  expect answer("0.1 + 0.2") == "0.30"
  expect answer("10 - 3 - 2") == "5"
  expect answer("2 + 3 * 4") == "14"
  expect answer("(2 + 3) * -4") == "-20"
  expect answer("100 / 4 / 5") == "5"
  expect answer("100 / 3 * 3") == "100"
  expect answer("$1,234.56 * 7.65%") == "94.44384"
  expect answer("100 / 3") == "33.3333…"
  expect answer("1 / (2 - 2)") == "division by zero"
}

test "min and max take any number of values" {
  expect answer("min(10,000, 12,400, 10,000.01)") == "10,000"
  expect answer("MAX(0, 3 - 5)") == "0"
}

test "min and max look at every value" {
  var values = List.filled(6, "5")
  values[each(0..6)] = "2"
  expect answer("min({values.join(", ")})") == "2"
  expect answer("max(-{values.join(", -")})") == "-2"
}

test "a ~ or a minus sign belongs to the next number alone" {
  expect answer("2 * ~3 + 4") == "10"
  expect answer("12 / ~2 * 3") == "18"
  expect answer("12 / -2 * 3 + 1") == "-17"
}

test "a currency sign means nothing" {
  sign = each("$", "£", "€")
  expect answer("-{sign}1,200.50 + round({sign}7 to {sign}5)") == "-1,195.50"
}

test "a number is rounded once, to the unit that's asked for" {
  expect answer("round(2.5)") == "3"
  expect answer("round(-2.5)") == "-3"
  expect answer("round(2.4999)") == "2"
  expect answer("round(1.005 to 0.01)") == "1.01"
  expect answer("round(200 / 3 to 0.01)") == "66.67"
  expect answer("round_up(2,001 to $1,000)") == "3,000"
  expect answer("round_up(2,000 to 1,000)") == "2,000"
  expect answer("round_up(-0.001 to 0.01)") == "-0.01"
  expect answer("round_down(-149.99 to 50)") == "-100"
}

test "a formula lists what it refers to, and whether it has a guess" {
  var input = scan.new("wages * ~30% + Café_2")
  formula = read_formula(edit input)
  expect formula.references == [:name("wages"), :name("Café_2")] and formula.has_guess
}

test "a formula that could be misread is refused" {
  expect answer(each("(500)", "($1,200.50)", "(~5)")) == "write a loss as -500, and not as (500)"
  expect answer("12,50") == "12,50 isn't a number like 1200, 1,200.50 or 7.5%"
  expect answer("min(5,100)") == "min needs two or more values, as in min(5, 100)"
  expect answer("round(1.234, 2)") == "to round to cents, write round(… to 0.01)"
  expect answer("round(5 to 0)") == "nothing can be rounded to 0"
  expect answer("1 +") == "expected a number or a name before the }"
  expect answer("(1 + 2 3)") == "expected ), but found \"3)\""
  expect answer("mean(1, 2)").starts_with("mean isn't one of")
}

test "a comma that may be meant to separate values isn't taken for a part of a number" {
  expect answer(each("min(150 * 2,500,(400 + 0))", "max((1 + 1),100,200)"))
    == "put a space after each comma that separates values, as in min(5, 1,000)"
}

// Each is written in a way that begins or ends differently. They're in order of size.
const ascending: List<Text> = [
  "-300", "5", "20.50", "round(75)", "100", "2 * 125", "$400", "1,000", "~2,500.75", "30000",
]

fn has_comma_between_digits(text: [u8]) -> Bool {
  for at in 0..text.size {
    if text[at..] is ['0'..='9', ',', '0'..='9', ..] { return true }
  }

  false
}

test "min and max give the right value or are refused, however their commas are spaced" {
  (function, separator) = (each("min", "max"), each(", ", ",\n", ","))
  for a in 0..ascending.size {
    for b in 0..ascending.size {
      for c in 0..ascending.size {
        values = [a, b, c].map(at => ascending[at])
        text = "{function}({values.join(separator)})"
        if separator == "," and complaint(text) is not none {
          expect has_comma_between_digits(text)
          continue
        }

        wanted = if function == "min" { min(a, min(b, c)) } else { max(a, max(b, c)) }
        expect (text, answer(text)) == (text, answer(ascending[wanted]))
      }
    }
  }
}

test "a formula may be long, but not endlessly deep" {
  expect answer("1" + " + 1".repeat(20_000)) == "20,001"
  expect answer("(1 + ".repeat(400) + "1" + ")".repeat(400)) == "401"
  expect answer("(1 + ".repeat(499) + "1" + ")".repeat(499)) == "500"
  expect answer("(1 + ".repeat(500) + "1" + ")".repeat(500)) == "this is nested too deeply"
  expect answer("(".repeat(100_000)) == "this is nested too deeply"
}

fn complaint(text: Str) -> Text? {
  _ = read_mark(text, 0) catch slip { return slip.advice(text) }
  none
}

test "an amount has a name and tags, and shows no result" {
  amount = read_mark("Wages = -52,300.00 #Income #w-2\n#income", 0)
  expect amount.label() == "Wages" and amount.tags == ["income", "w-2"] and amount.slot is none
  expect read_mark("~45 #charity", 0).label() == "\{~45 #charity}"
  expect read_mark("dividends = ? #income", 0).formula is none
}

test "a formula has a slot for its result" {
  expect read_mark("a + b ", 10).slot == Slot { start: 15, shown: "", lead: " => " }
  expect read_mark("a =>", 10).slot == Slot { start: 14, shown: "", lead: " " }
  expect read_mark("a =>  ~-1,200 ", 10).slot == Slot { start: 16, shown: "~-1,200", lead: "" }
  expect read_mark("a => 5", 0).name is none
}

test "a number that replaced a formula keeps its slot, so that the old result doesn't linger" {
  expect read_mark("a = 5 => 7", 0).slot?.shown == "7"
}

test "words after => are refused, since they would be overwritten" {
  expect complaint(each("a => 5 #income", "a => 5 and so on", "a => soon", "a => 5 => 5"))
    == "only the result goes after =>, so put tags before it and words outside"
}

test "a word is refused on either side of any result, however it's joined on" {
  result = each("5", "~-1,200.50", "0.3333…", "?", "error")
  (gap, word) = (each("", " ", "\n", ", "), each("x", "dollars", "é", "(est.)", "!", "#b", "$"))
  shown = each("{result}{gap}{word}", "{word}{gap}{result}")
  expect complaint("a => {shown}")
    == "only the result goes after =>, so put tags before it and words outside"
}

test "an old result may have been cut short" {
  shown = each("", "~") + each("", "-") + each("0.0000…", "0.0648…", "33,333.3333…")
  expect read_mark("a => {shown} ", 0).slot == Slot { start: 5, shown, lead: "" }
}

test "any other … after => may be our own, and is refused" {
  shown = each("…", "?…", "error…", "5…", "0.333…", "0.33333…", "3.33%…", "0.3333……", "0.3333 …")
  expect complaint("a => {each(shown, shown.replace("…", "..."))}")
    == "only the result goes after =>, so put tags before it and words outside"
}

test "an amount, a range or a formula that's written with … is refused" {
  mark = each("_", "~_", "-_ #a", "2 * _", "round(b to _)", "~1 from _ to 2", "~0 from 0 to _")
  expect complaint("a = " + mark.replace("_", "0.3333")) is none
  expect complaint("a = " + mark.replace("_", "0.3333…")) is not none
}

test "a mark with a slip in it is refused" {
  expect complaint("wages 500")
    == "expected an operator, a #tag or the closing }, but found \"500\""
  expect complaint("a = 5 # income") == "expected a tag right after the #"
  expect complaint(each("", "a =", "a = #x", "a = 1 200", "a = ? + 1", "a-b = 1", "1 #x + 2"))
    is not none
}

test "a total has a tag, and may name a section" {
  total = read_mark(`sum(#A) - sum(#b here) + sum(#c-1 in "Ann" / "a => b") #d => 5`, 0)
  expect total.formula?.references
    == [:total("a", :everywhere), :total("b", :here), :total("c-1", :section(["Ann", "a => b"]))]
  expect total.tags == ["d"] and total.slot?.shown == "5"
  expect complaint(each(`sum(a)`, `sum(#a #b)`, `sum(#a in Ann)`, `sum(#a in "Ann)`)) is not none
}

test "a mark keeps all of its tags, and a total all of its titles" {
  total = read_mark("SUM(#a IN \"A\" / \"Big\n  Shop\" / \"C\" / \"D\") #1099 #b #c #d #e", 0)
  expect total.formula?.references == [:total("a", :section(["A", "Big Shop", "C", "D"]))]
  expect total.tags == ["1099", "b", "c", "d", "e"]
}

fn ends_of(text: Str) -> List<Text>? {
  range = try read_mark(text, 0).range
  [range.low.source, range.low.figure.text(), range.high.source, range.high.figure.text()]
}

test "a guessed amount may have a range, whose ends are kept as they're written" {
  tips = read_mark("tips = ~900 from 800\n  to 1,200 #income", 0)
  expect tips.definition() == "tips = ~900 from 800 to 1,200 #income"
  expect tips.tags == ["income"] and tips.slot is none
  expect ends_of("~20 FROM $15 To £25.5") == ["$15", "15", "£25.5", "25.50"]
  expect ends_of("~12% from 10% to 0.125 => ~7") == ["10%", "0.10", "0.125", "0.125"]
  expect ends_of(each("~-5", "-~5") + " from -$1,000 to -2") == ["-$1,000", "-1,000", "-2", "-2"]
  expect ends_of("~900") is none
}

test "a guess lies within its range, whose lower end comes first" {
  numbers = ["-1,000", "-2.5", "0", "7%", "0.5", "9", "10"]
  (low, guess, high) = (each(0..7), each(0..7), each(0..7))
  wanted: Text? = if high < low {
    "put the lower end of this range first"
  } else if low <= guess <= high {
    none
  } else {
    "the guess is outside this range, so change one or the other"
  }

  expect complaint("~{numbers[guess]} from {numbers[low]} to {numbers[high]}") == wanted
}

test "a range's ends are firm numbers" {
  expect complaint("~5 from ~1 to 9") == `in this range, expected a firm number, but found "~1"`
  expect complaint("~5 from 1 to b") == `in this range, expected a firm number, but found "b"`
  expect complaint("~5 from 1") == `in this range, expected "to" before the }`
  expect complaint("~5 from 1 to 12,50")
    == "in this range, 12,50 isn't a number like 1200, 1,200.50 or 7.5%"
  end = each("", "?", "--1", "(5)", "5 + 0", ".5", "5 5")
  expect complaint(each("~5 from {end} to 9", "~5 from -9 to {end}"))?.contains("range") == true
}

test "a range that follows anything else is refused" {
  mark = each(
    "5 _",
    "-5 _",
    "? _",
    "b _",
    "~b _",
    "_",
    "~5 * 1 _",
    "1 * ~5 _",
    "--~5 _",
    "~5 #tag _",
    "~5 => ~5 _",
    "~5 _ _",
    "~5 _ * 2",
    "(~5 _)",
    "min(~5 _, 7)",
    "round(~5 _)",
    "sum(#a _)",
  )
  message = complaint("a = " + mark.replace("_", each("from -9 to 9", "From -9\nTO 9")))
  advice = "(a range only follows a guessed amount, as in ~900 from 800 to 1,200 #tag)"
  expect message?.ends_with(advice) == true
}

test "from and to are still names" {
  mark = read_mark("from = to - ~from + round(to to 5)", 0)
  expect mark.name == "from" and mark.range is none
  expect mark.formula?.references == [:name("to"), :name("from"), :name("to")]
  expect ends_of("to = ~5 from 1 to 9 #from") == ["1", "1", "9", "9"]
}

test "a dash is refused exactly when it joins a guessed number to another, and else subtracts" {
  around = each("_", "2 * _ / 4", "1-_ -1", "-_", "(_)", "min(9, _)", "round(_ to 0.01)")
  numbers = ["8", "$1,200.50", "£7", "€0.5", "12%"]
  firsts = numbers.flat_map(it => [(it, false), ("~{it}", true), ("~ {it}", true)])
    + [("~-8", false), ("~(8 * 1)", false), ("~8 * 2", false)]
  seconds = numbers.flat_map(it => [(it, true), ("~{it}", true), ("~ {it}", true)])
    + [("-8", false), ("(8 * 1)", false), ("~round(8)", false)]
  for (first, is_guessed) in firsts {
    for (second, is_number) in seconds {
      difference = answer(around.replace("_", "{first} - {second}"))
      expect Figure.read(difference.trim_prefix("-")) is not none
      for dash in ["-", " -", "- ", "\n-", "-\t"] {
        text = around.replace("_", first + dash + second)
        if is_guessed and dash == "-" and is_number {
          expect (text, answer(text).contains("range")) == (text, true)
        } else {
          expect (text, answer(text)) == (text, difference)
        }
      }
    }
  }
}

test "a dash in a title or a tag, or beside a name, is no range" {
  expect complaint(each(`sum(#a in "~8-12")`, "~8 #1-2", "~a1-2", "~8-a", "~8-~a")) is none
}

// Sound marks, with a _ for each number. Between them, they have every part that a mark can.
const templates: List<Text> = [
  "_",
  "fee = -_ #tag-1 #b",
  "~_ from -_ to _ #a",
  "(_ + b) * ~_ / _ => ~-1,200.50",
  "min(_, _, b) => error",
  `round(sum(#a here) - sum(#b in "A" / "B") to _)`,
  "gap = ? => ?",
]

test "a currency sign that's near any number, but not straight before it, is named" {
  template = each(templates)
  slip = each("$ 5", "$\n5", "$-5", "$ -5", "$+5", "$~5", "$$5", "$(5 * 1)", "$b", "$", "5$", "5 $")
  parts = template.split('_').list()
  for at in 1..parts.size {
    (before, after) = (parts[..at].join("$5"), parts[at..].join("$5"))
    mark = before + slip + after
    for sign in ["$", "£", "€"] {
      message = complaint(mark.replace("$", sign))?.trim_prefix("in this range, ")
      expect (mark, message)
        == (mark, "a currency sign goes straight before the digits, as in $800 or -$800")
    }
  }
}

const odd_characters: List<(Text, Text)> = [
  ("\u{a0}", "U+00A0"),
  ("\u{2009}", "U+2009"),
  ("\u{202f}", "U+202F"),
  ("\u{3000}", "U+3000"),
  ("\u{85}", "U+0085"),
  ("\u{2028}", "U+2028"),
  ("\u{ad}", "U+00AD"),
  ("\u{200b}", "U+200B"),
  ("\u{202e}", "U+202E"),
  ("\u{feff}", "U+FEFF"),
  ("\u{fe0f}", "U+FE0F"),
  ("\u{3164}", "U+3164"),
  ("\u{e0001}", "U+E0001"),
  ("\u{0}", "U+0000"),
  ("\u{1b}", "U+001B"),
  ("\u{7f}", "U+007F"),
]

test "wherever an odd space or an invisible character spoils a mark, its code is given" {
  mark = each(templates).replace("_", "$1,200.50")
  expect complaint(mark) is none
  for (odd, code) in odd_characters {
    for at in 0..=mark.size {
      spoiled = mark[..at] + odd + mark[at..]
      message = complaint(spoiled) else continue
      expect (spoiled, message.contains(code)) == (spoiled, true)
    }
  }
}

test "an odd character that does no harm hides no other slip" {
  mark = each("sum(#a in \"Big\u{a0}Shop\u{200b}\")", "heart\u{fe0f}", "1\r\n+\t2")
  expect complaint(mark) is none
  expect complaint("{mark} + 12,50")?.starts_with("12,50 isn't a number") == true
  expect complaint("{mark} +\u{2009}1")?.contains("U+2009") == true
}
