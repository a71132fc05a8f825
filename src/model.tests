// Compares whole runs with a slow, plain model of README.md, on notes that are generated. The model
// uses none of the program's code: it works on the notes before they're written out, in its own
// unreduced fractions, and finds each value by recursion.
import big { Integer }
import random { Rng }
import ./refresh
import ./refusals { refused_lines, with_lines }
import ./weigh

type Term =
  | cents(Int)
  | guess(Term)
  | name(Int)                     // The entry at this position, which may not exist.
  | sum(tag: Int, heading: Int?)  // Under the heading of the entry at this position, or everywhere.
  | here(tag: Int)
  | negated(Term)
  | pair(Term, Text, Term)
  | bracketed(Term)  // In parentheses, whether or not it needs them.
  | round(Text, Term, cents: Int)

// One line of the notes, after a heading if `level` isn't 0. With no term, it's a missing amount.
data Entry {
  level: Int,
  term: Term?,
  tags: List<Int>,
  old_result: Text?,
  range: (Int, Int)? = none,  // In cents.
}

fn one_of(edit rng: Rng, choices: [Str]) -> Text { choices[rng.below(choices.size)] }

fn some_term(edit rng: Rng, count: Int, depth: Int) -> Term {
  match rng.below(if depth == 0 { 6 } else { 15 }) {
    0 => :cents(rng.below(5) * 50 - 100)
    1 | 2 => :cents(rng.below(1_000_000))
    3 | 4 => :name(rng.below(count + 1))
    5 => match rng.below(4) {
      0 => :sum(rng.below(2), rng.below(count))
      1 => :here(rng.below(2))
      else => :sum(rng.below(2), none)
    }
    6 => :guess(some_term(edit rng, count, depth - 1))
    7 => {
      function = one_of(edit rng, ["round", "round_up", "round_down"])
      :round(function, some_term(edit rng, count, depth - 1), [1, 100, 5000][rng.below(3)])
    }
    8 => :negated(some_term(edit rng, count, depth - 1))
    else => {
      left = some_term(edit rng, count, depth - 1)
      operator = one_of(edit rng, ["+", "-", "*", "/", "min", "max"])
      pair = Term.pair(left, operator, some_term(edit rng, count, depth - 1))
      if rng.below(4) == 0 { :bracketed(pair) } else { pair }
    }
  }
}

// Most entries are amounts, or nearly every result would be spoiled by a cycle.
fn some_entry(edit rng: Rng, count: Int) -> Entry {
  kind = rng.below(20)
  term: Term? = match kind {
    0 => none
    1..=3 => :guess(:cents(rng.below(10_000)))
    4..=11 => :cents(rng.below(10_000) - 2_000)
    else => some_term(edit rng, count, 2)
  }

  var tags = List<Int>()
  for tag in 0..2 {
    if rng.below(if kind < 12 { 2 } else { 10 }) == 0 { tags.push(tag) }
  }

  old_result: Text? = if rng.below(2) == 0 {
    one_of(edit rng, ["7", "~1,000.50", "?"])
  } else {
    none
  }

  level = if rng.below(2) == 0 { 0 } else { 1 + rng.below(6) }
  Entry { level, term, tags, old_result }
}

fn money(cents: Int) -> Text {
  sign = if cents < 0 { "-" } else { "" }
  "{sign}{(cents.abs() / 100).with_commas()}.{(cents.abs() % 100).zero_pad(2)}"
}

// How tightly a term holds together without parentheses.
fn binding(term: Term) -> Int {
  match term {
    :pair(_, "+" | "-", _) => 1
    :pair(_, "*" | "/", _) => 2
    else => 3
  }
}

fn operand(term: Term, least_binding: Int) -> Text {
  if binding(term) < least_binding { "({written(term)})" } else { written(term) }
}

// min(min(a, b), c) is written as min(a, b, c).
fn arguments(term: Term, function: Str) -> Text {
  if term is :pair(left, inner, right) and inner == function {
    "{arguments(left, function)}, {written(right)}"
  } else {
    written(term)
  }
}

fn written(term: Term) -> Text {
  match term {
    :cents(cents) => money(cents)
    :guess(inner) => "~{operand(inner, 3)}"
    :negated(inner) => "-{operand(inner, 3)}"
    :bracketed(inner) => "({written(inner)})"
    :name(at) => "N{at}"
    :sum(tag, some(at)) => "sum(#t{tag} in \"Part {at}\")"
    :sum(tag, none) => "sum(#t{tag})"
    :here(tag) => "sum(#t{tag} here)"
    :pair(left, operator, right) if operator.size == 1 =>
      "{operand(left, binding(term))} {operator} {operand(right, binding(term) + 1)}"
    :pair(_, function, _) => "{function}({arguments(term, function)})"
    :round(function, inner, cents) => "{function}({written(inner)} to {money(cents)})"
  }
}

fn definition(entries: [Entry], at: Int) -> Text {
  entry = entries[at]
  tags = entry.tags.map(tag => " #t{tag}").join("")
  range = entry.range.map(((low, high)) => " from {money(low)} to {money(high)}") else ""
  "n{at} = {entry.term.map(term => written(term)) else "?"}{range}{tags}"
}

fn write_notes(entries: [Entry], result_of: fn(Int) -> Text?) -> Text {
  var text = ""
  for at, entry in entries {
    if entry.level > 0 { text.add("{"#".repeat(entry.level)} Part {at}\n") }
    text.add("Née => 5, \\\{x\\} \{{definition(entries, at)}")
    if result_of(at) is some(shown) { text.add(" => {shown}") }
    text.add("} #t0 ~ \r\n")
  }

  text
}

data Ratio { top: Integer, bottom: Integer }
type Value = number(Ratio, is_guess: Bool) | missing | error

data BadArithmetic {}

fn of_cents(cents: Int) -> Ratio {
  Ratio { top: Integer.from_int(cents), bottom: Integer.from_int(100) }
}

fn arithmetic(a: Ratio, operator: Str, b: Ratio) -> Ratio {
  (left, right, bottom) = (a.top.mul(b.bottom), b.top.mul(a.bottom), a.bottom.mul(b.bottom))
  match operator {
    "+" => Ratio { top: left.add(right), bottom }
    "-" => Ratio { top: left.sub(right), bottom }
    "*" => Ratio { top: a.top.mul(b.top), bottom }
    "/" if right.is_zero() => fail BadArithmetic {}
    "/" => Ratio { top: left.mul_int(right.sign()), bottom: right.abs() }
    "min" => if left.compare(right) < 0 { a } else { b }
    else => if left.compare(right) > 0 { a } else { b }
  }
}

fn divide(top: Integer, bottom: Integer) -> big.Division {
  top.div_rem_truncated(bottom) else panic("no ratio has 0 at the bottom")
}

fn rounded(function: Str, number: Ratio, cents: Int) -> Ratio {
  bottom = number.bottom.mul_int(cents)
  units = divide(number.top.abs().mul_int(100), bottom)
  goes_up = match function {
    "round_up" => not units.remainder.is_zero()
    "round_down" => false
    else => units.remainder.mul_int(2).compare(bottom) >= 0
  }

  size = units.quotient.add_int(if goes_up { 1 } else { 0 })
  Ratio { ..of_cents(0), top: size.mul_int(cents * number.top.sign()) }
}

// Long division, which goes back to four places if the digits don't end.
fn digits(number: Ratio) -> Text {
  whole = divide(number.top.abs(), number.bottom)
  var rest = whole.remainder, decimals = ""
  while not rest.is_zero() {
    if decimals.size > number.bottom.magnitude.bit_length() + 4 {
      decimals = "{decimals[..4]}…"
      break
    }

    next = divide(rest.mul_int(10), number.bottom)
    decimals.add("{next.quotient}")
    rest = next.remainder
  }

  var text = "{whole.quotient}", at = text.size - 3
  while at > 0 {
    text.insert(at, ",")
    at -= 3
  }

  if not decimals.is_empty() { text.add(".{decimals.pad_end(2, '0')}") }
  if number.top.negative { "-{text}" } else { text }
}

fn is_under(entries: [Entry], at: Int, heading: Int) -> Bool {
  level = entries[heading].level
  level > 0 and heading <= at and not entries[heading + 1..at + 1].any(e => 0 < e.level <= level)
}

// The entries that a name or a total in the entry at `at` stands for.
fn meant(entries: [Entry], at: Int, term: Term) -> List<Int> {
  var found = List<Int>()
  for other, entry in entries {
    is_meant = match term {
      :name(position) => other == position
      :sum(tag, heading) =>
        entry.tags.has(tag) and (heading.map(it => is_under(entries, other, it)) else true)
      :here(tag) => {
        heading = entries[..at + 1].find_last_where(above => above.level > 0)
        entry.tags.has(tag) and (heading.map(it => is_under(entries, other, it)) else true)
      }
      else => false
    }

    if is_meant { found.push(other) }
  }

  found
}

fn references(term: Term) -> List<Term> {
  match term {
    :cents(_) => []
    :guess(inner) | :negated(inner) | :bracketed(inner) | :round(_, inner, _) => references(inner)
    :pair(left, _, right) => references(left) + references(right)
    else => [term]
  }
}

// The value of a term whose inputs all have numbers, and whether it rests on a guess.
fn number_of(entries: [Entry], at: Int, term: Term, values: Map<Int, Value>) -> (Ratio, Bool)
    fails BadArithmetic {
  match term {
    :cents(cents) => (of_cents(cents), false)
    :guess(inner) => (number_of(entries, at, inner, values).0, true)
    :negated(inner) => number_of(entries, at, :pair(:cents(0), "-", inner), values)
    :bracketed(inner) => number_of(entries, at, inner, values)
    :round(function, inner, cents) => {
      (number, is_guess) = number_of(entries, at, inner, values)
      (rounded(function, number, cents), is_guess)
    }
    :pair(left, operator, right) => {
      (a, b) = (number_of(entries, at, left, values), number_of(entries, at, right, values))
      (arithmetic(a.0, operator, b.0), a.1 or b.1)
    }
    else => {
      var total = of_cents(0), has_guess = false
      for other in meant(entries, at, term) {
        :number(number, is_guess) = values[other] else panic("every input has a number")
        total = arithmetic(total, "+", number)
        has_guess = has_guess or is_guess
      }

      (total, has_guess)
    }
  }
}

// `path` has the entries that are waiting for this one.
fn value_of(entries: [Entry], at: Int, path: List<Int>) -> Value {
  term = entries[at].term else return :missing
  if path.has(at) { return :error }
  var values = Map<Int, Value>()
  for reference in references(term) {
    inputs = meant(entries, at, reference)
    if inputs.is_empty() { return :error }
    for input in inputs {
      values[input] = value_of(entries, input, path + [at])
      if values[input] is :error { return :error }
    }
  }

  if values.any((_, value) => value is :missing) { return :missing }
  (number, is_guess) = number_of(entries, at, term, values) catch _ { return :error }
  :number(number, is_guess)
}

// An amount is a number with one minus sign at most.
fn is_amount(term: Term, has_sign: Bool = false) -> Bool {
  match term {
    :cents(cents) => cents >= 0 or not has_sign
    :guess(inner) => is_amount(inner, has_sign)
    :negated(inner) => not has_sign and is_amount(inner, true)
    else => false
  }
}

fn expected_result(entries: [Entry], at: Int) -> Text? {
  entry = entries[at]
  if entry.old_result is none and (entry.term.map(term => is_amount(term)) else true) {
    return none
  }

  match value_of(entries, at, []) {
    :number(number, is_guess) => (if is_guess { "~" } else { "" }) + digits(number)
    :missing => "?"
    :error => "error"
  }
}

fn line_of(entries: [Entry], at: Int) -> Int {
  at + 1 + entries[..at + 1].count(entry => entry.level > 0)
}

fn has_guess(term: Term) -> Bool {
  match term {
    :guess(_) => true
    :negated(inner) | :bracketed(inner) | :round(_, inner, _) => has_guess(inner)
    :pair(left, _, right) => has_guess(left) or has_guess(right)
    else => false
  }
}

fn is_guess(entry: Entry) -> Bool { entry.term is some(term) and has_guess(term) }

fn references_of(entry: Entry) -> List<Term> { entry.term.map(term => references(term)) else [] }

// The entry's references that stand for nothing.
fn unknowns_in(entries: [Entry], at: Int) -> List<Term> {
  references_of(entries[at]).filter(term => meant(entries, at, term).is_empty())
}

// A formula with an unknown reference needs nothing, since it's never worked out.
fn inputs_of(entries: [Entry], at: Int) -> List<Int> {
  if not unknowns_in(entries, at).is_empty() { return [] }
  references_of(entries[at]).flat_map(term => meant(entries, at, term))
}

// All that an entry needs, however indirectly.
fn needs_of(entries: [Entry], at: Int) -> Set<Int> {
  var needs = Set<Int>(), waiting = inputs_of(entries, at)
  while waiting.pop() is some(next) {
    if needs.add(next) { waiting.append(inputs_of(entries, next)) }
  }

  needs
}

// Each entry of some kind that this one is or needs.
fn entries_behind(entries: [Entry], at: Int, is_wanted: fn(Entry) -> Bool) -> List<Int> {
  needs = needs_of(entries, at)
  var found = List<Int>()
  for other, entry in entries {
    if is_wanted(entry) and (other == at or needs.has(other)) { found.push(other) }
  }

  found
}

fn behind(entries: [Entry], at: Int, is_wanted: fn(Entry) -> Bool) -> Text {
  found = entries_behind(entries, at, is_wanted)
  found.map(other => "n{other} (line {line_of(entries, other)})").join(", ")
}

fn is_less(a: Ratio, b: Ratio) -> Bool { arithmetic(a, "-", b).top.negative }

// The least and the greatest that a term of the entry at `at` could be.
fn ends_of(entries: [Entry], at: Int, term: Term) -> (Ratio, Ratio) fails BadArithmetic {
  match term {
    :cents(cents) => (of_cents(cents), of_cents(cents))
    :guess(_) => {
      (low, high) = entries[at].range else panic("every guess has a range")
      (of_cents(low), of_cents(high))
    }
    :negated(inner) => ends_of(entries, at, :pair(:cents(0), "-", inner))
    :bracketed(inner) => ends_of(entries, at, inner)
    :round(function, inner, cents) => {
      (low, high) = ends_of(entries, at, inner)
      (rounded(function, low, cents), rounded(function, high, cents))
    }
    :pair(left, operator, right) =>
      ends_of_pair(ends_of(entries, at, left), operator, ends_of(entries, at, right))
    else => {
      var total = (of_cents(0), of_cents(0))
      for other in meant(entries, at, term) {
        total = ends_of_pair(total, "+", ends_of_entry(entries, other))
      }

      total
    }
  }
}

fn ends_of_entry(entries: [Entry], at: Int) -> (Ratio, Ratio) fails BadArithmetic {
  ends_of(entries, at, entries[at].term else panic("every input has a number"))
}

fn ends_of_pair(left: (Ratio, Ratio), operator: Str, right: (Ratio, Ratio)) -> (Ratio, Ratio) {
  ((a, b), (c, d)) = (left, right)
  if operator == "-" { return (arithmetic(a, "-", d), arithmetic(b, "-", c)) }
  if operator is not "*" | "/" {
    return (arithmetic(a, operator, c), arithmetic(b, operator, d))
  }

  if operator == "/" and c.top.sign() != d.top.sign() { fail BadArithmetic {} }
  var corners = [(a, c), (a, d), (b, c), (b, d)].map(((x, y)) => arithmetic(x, operator, y))
  corners.sort_with((x, y) => is_less(x, y))
  (corners[0], corners[3])
}

fn bound(number: Ratio, is_upper: Bool) -> Text {
  if not digits(number).ends_with("…") { return digits(number) }
  toward_zero = divide(number.top.mul_int(10_000), number.bottom).quotient
  step = if is_upper == number.top.negative { 0 } else { number.top.sign() }
  digits(Ratio { top: toward_zero.add_int(step), bottom: Integer.from_int(10_000) })
}

// What follows the result of an entry that rests on a guess.
fn expected_bounds(entries: [Entry], at: Int) -> Text {
  if entries_behind(entries, at, is_guess).any(guess => entries[guess].range is none) { return "" }
  (low, high) = ends_of_entry(entries, at) catch _ { return ", with no bounds" }
  ", from {bound(low, false)} to {bound(high, true)}"
}

fn is_totaled(entries: [Entry], at: Int, tag: Int) -> Bool {
  for other, entry in entries {
    for term in references_of(entry) {
      :sum(wanted, _) | :here(wanted) = term else continue
      if wanted == tag and meant(entries, other, term).has(at) { return true }
    }
  }

  false
}

fn report_part(entries: [Entry], heading: Str, remarks_on: fn(Int) -> List<Text>) -> Text {
  var lines = ""
  for at in 0..entries.size {
    for remark in remarks_on(at) { lines.add("  line {line_of(entries, at)}: {remark}\n") }
  }

  if lines.is_empty() { "" } else { "\n{heading}:\n{lines}" }
}

fn expected_changes(entries: [Entry], results: [Text?]) -> Text {
  changes = report_part(entries, "Changed", at => {
    result = results[at] else return []
    old_result = entries[at].old_result else return ["n{at} is {result} (new)"]
    if result == old_result { [] } else { ["n{at} is {result} (was {old_result})"] }
  })

  if changes.is_empty() { "No result changed.\n" } else { changes.trim_start() }
}

// The rest of the report, which says what isn't final.
fn expected_warnings(entries: [Entry], results: [Text?]) -> Text {
  guesses = report_part(entries, "Guesses", at => {
    if is_guess(entries[at]) { [definition(entries, at)] } else { [] }
  })

  estimates = report_part(entries, "Results that rest on guesses", at => {
    result = results[at] else return []
    if not result.starts_with("~") { return [] }
    ["n{at} is {result}{expected_bounds(entries, at)}, resting on {behind(entries, at, is_guess)}"]
  })

  missing = report_part(entries, "Missing amounts", at => {
    if entries[at].term is none { ["n{at}"] } else { [] }
  })

  waiting = report_part(entries, "Results that wait for missing amounts", at => {
    if entries[at].term is none or results[at] != "?" { return [] }
    ["n{at} needs {behind(entries, at, entry => entry.term is none)}"]
  })

  untotaled = report_part(entries, "Tagged, but in no total of that tag", at => {
    entries[at].tags.filter(tag => not is_totaled(entries, at, tag)).map(tag => "#t{tag} on n{at}")
  })

  guesses + estimates + missing + waiting + untotaled
}

fn complaint_about(entries: [Entry], unknown: Term) -> Text {
  match unknown {
    :name(at) => "nothing is named N{at}"
    :sum(_, some(at)) if entries[at].level == 0 => "there's no section \"Part {at}\""
    :sum(tag, some(at)) => "nothing in \"Part {at}\" is tagged #t{tag}"
    :sum(tag, none) => "nothing in the notes is tagged #t{tag}"
    :here(tag) => "nothing in this section is tagged #t{tag}"
    else => panic("only a reference can be unknown")
  }
}

// What's wrong with this entry's own arithmetic, and not with something that it needs.
fn mistake_in(entries: [Entry], at: Int) -> Text? {
  term = try entries[at].term
  if not unknowns_in(entries, at).is_empty() { return none }
  if needs_of(entries, at).has(at) { return "it depends on itself" }
  values = Map.of(inputs_of(entries, at), input => (input, value_of(entries, input, [])))
  if values.any((_, value) => value is :missing | :error) { return none }
  _ = number_of(entries, at, term, values) catch _ { return "it divides by zero" }
  none
}

fn expected_mistakes(entries: [Entry]) -> List<Text> {
  var mistakes = List<Text>()
  for at in 0..entries.size {
    var reasons = unknowns_in(entries, at).map(unknown => complaint_about(entries, unknown))
    if mistake_in(entries, at) is some(reason) { reasons.push(reason) }
    for reason in reasons {
      mistakes.push_unique("{line_of(entries, at)}: can't work out n{at}: {reason}")
    }
  }

  mistakes
}

fn compare_with_model(entries: [Entry]) { compare_as_typed(entries, text => text) }

// `typed` may write the notes in another way, as long as they look the same.
fn compare_as_typed(entries: [Entry], typed: fn(Str) -> Text) {
  // A number after a missing amount is refused. The rest is compared once it has been deleted.
  var mended = copy entries, lines = List<Int>()
  for at, entry in entries {
    if entry.term is none and entry.old_result is some(shown) and shown != "?" {
      mended[at].old_result = none
      lines.push(line_of(entries, at))
    }
  }

  if not lines.is_empty() {
    expect refused_lines(typed(write_notes(entries, at => entries[at].old_result))) == lines
  }

  compare_runs(mended, typed)
}

fn compare_runs(entries: [Entry], typed: fn(Str) -> Text) {
  results = List.filled_by(entries.size, at => expected_result(entries, at))
  expected = typed(write_notes(entries, at => results[at]))
  warnings = expected_warnings(entries, results)
  first = refresh.refresh(typed(write_notes(entries, at => entries[at].old_result)))
  expect first.text == expected
  expect first.report.summary == expected_changes(entries, results) + warnings
  expect with_lines(first.report.mistakes) == expected_mistakes(entries)
  expect first.report.mistakes.is_empty() == not expected.contains("=> error")

  second = refresh.refresh(first.text)
  expect second.text == expected and second.report.summary == "No result changed.\n" + warnings
}

fn some_entries(seed: u64) -> List<Entry> {
  var rng = random.new(seed), entries = List<Entry>()
  count = 1 + rng.below(12)
  for _ in 0..count { entries.push(some_entry(edit rng, count)) }
  entries
}

test "a run agrees with the model, and a second run changes nothing" (seed: u64) {
  compare_with_model(some_entries(seed))
}

const blanks = " \t\u{a0}\u{2002}\u{2003}\u{2007}\u{2009}\u{200a}\u{202f}\u{205f}\u{3000}"
const invisibles = "\u{ad}\u{200b}\u{200c}\u{200d}\u{200e}\u{200f}\u{202a}\u{2060}\u{fe0f}\u{feff}"

fn some_char(edit rng: Rng, choices: Str) -> Char {
  choices.char_list()[rng.below(choices.char_count())]
}

// Any blank may stand for a space, and what's invisible may be anywhere.
fn disguised(edit rng: Rng, heading: Str) -> Text {
  var text = ""
  for c in (heading + one_of(edit rng, ["", " ", " ##"])).chars {
    if rng.below(8) == 0 { text.push_char(some_char(edit rng, invisibles)) }
    text.push_char(if c == ' ' { some_char(edit rng, blanks) } else { c })
  }

  text
}

test "notes that look the same have the same results and report" (seed: u64, typing_seed: u64) {
  compare_as_typed(some_entries(seed), text => {
    var rng = random.new(typing_seed), typed = ""
    for line in text.lines() {
      typed.add(if line.starts_with("#") { disguised(edit rng, line) } else { line })
      typed.add(one_of(edit rng, ["\n", "\r\n", "\r"]))
    }

    typed
  })
}

// Those notes are mostly about what depends on what. These have deep formulas, over amounts that
// all have numbers.
test "arithmetic agrees with the model" (seed: u64) {
  var rng = random.new(seed), entries = List<Entry>()
  for at in 0..24 {
    term = if at < 4 { Term.cents(rng.below(20_000) - 10_000) } else { some_term(edit rng, 3, 3) }
    entries.push(Entry {
      level: 0,
      term,
      tags: if at < 4 { [at % 2] } else { [] },
      old_result: none,
    })
  }

  compare_with_model(entries)
}

// And these have several totals of each tag, over many guesses or many missing amounts.
test "the report agrees with the model when many amounts aren't final" (seed: u64) {
  var rng = random.new(seed), entries = List<Entry>()
  has_gaps = rng.below(2) == 0
  for _ in 0..20 {
    entry = some_entry(edit rng, 20)
    tag = rng.below(2)
    entries.push(match rng.below(8) {
      0 => Entry { ..entry, term: :here(tag), tags: [] }
      1 => Entry { ..entry, term: :pair(:name(rng.below(20)), "+", :sum(tag, none)), tags: [] }
      2..=4 if has_gaps => Entry { ..entry, term: none, tags: [tag] }
      else => Entry { ..entry, term: :guess(:cents(rng.below(10_000))), tags: [tag] }
    })
  }

  compare_with_model(entries)
}

// Small numbers, so that ranges often reach zero or cross it, and divisions often end.
fn some_ranged_guess(edit rng: Rng, tags: List<Int>) -> Entry {
  unit = [1, 25, 100][rng.below(3)]
  cents = (rng.below(21) - 8) * unit
  range = (cents - rng.below(5) * unit, cents + rng.below(5) * unit)
  Entry { level: 0, term: :guess(:cents(cents)), tags, old_result: none, range }
}

// Four amounts, most of them with ranges, and formulas that build on them and on each other.
fn some_ranged_entries(seed: u64) -> List<Entry> {
  var rng = random.new(seed), entries = List<Entry>()
  for at in 0..4 {
    entry = some_ranged_guess(edit rng, [at % 2])
    entries.push(match rng.below(10) {
      0 => Entry { ..entry, range: none }
      1 => Entry { ..entry, term: :cents(250), range: none }
      2 => Entry { ..entry, old_result: "7" }
      else => entry
    })
  }

  for at in 4..12 {
    operator = one_of(edit rng, ["+", "-", "*", "/", "min", "max"])
    (name, other) = (Term.name(rng.below(at)), some_term(edit rng, at - 1, rng.below(3)))
    term: Term = if rng.below(2) == 0 {
      :pair(name, operator, other)
    } else {
      :pair(other, operator, name)
    }

    entries.push(Entry { level: 0, term, tags: [], old_result: none })
  }

  entries
}

test "bounds agree with the model" (seed: u64) { compare_with_model(some_ranged_entries(seed)) }

// The notes with sections, circles and missing amounts, but with a range for each guessed amount.
fn some_entries_with_ranges(seed: u64) -> List<Entry> {
  some_entries(seed).map(entry => {
    some(:guess(:cents(cents))) = entry.term else return entry
    Entry { ..entry, range: (cents - 700, cents + 50) }
  })
}

test "ranges agree with the model amid mistakes and missing amounts" (seed: u64) {
  compare_with_model(some_entries_with_ranges(seed))
}

fn without_results(entries: [Entry]) -> Text { write_notes(entries, _ => none) }

fn ratio_in(text: Str) -> Ratio {
  (whole, decimals) = text.trim_prefix("~").replace(",", "").cut('.')
  top = Integer.parse_decimal(whole + (decimals else ""), 100_000) else panic("{text} is a number")
  Ratio { top, bottom: Integer.from_int(10).pow(decimals?.size else 0) }
}

// The number that a run showed for the entry at `at`. The model has the digits behind a ….
fn ratio_shown(entries: [Entry], at: Int, shown: Str) -> Ratio {
  if not shown.ends_with("…") { return ratio_in(shown) }
  :number(number, _) = value_of(entries, at, []) else panic("the model has no number for {shown}")
  expect digits(number) == shown.trim_prefix("~")
  number
}

fn text_between(text: Str, start: Str, end: Str) -> Text? {
  (try text.cut_text(start).1).cut_text(end).0
}

// This one knows nothing of how bounds are found. It only compares what two runs wrote.
test "no real figures within their ranges give a result beyond its bounds" (seed: u64, luck: u64) {
  var entries = some_ranged_entries(seed), rng = random.new(luck)
  report = refresh.refresh(without_results(entries)).report.summary
  estimates = text_between(report, "Results that rest on guesses:", "\n\n") else ""
  for _ in 0..5 {
    var real = copy entries
    for edit entry in real {
      (low, high) = entry.range else continue
      cents = [low, high, low + rng.below(high - low + 1)][rng.below(3)]
      entry = Entry { ..entry, term: :cents(cents), range: none }
    }

    lines = refresh.refresh(without_results(real)).text.lines().map(line => copy line)
    for at in 4..entries.size {
      estimate = text_between(estimates, ": n{at} is ", ", resting") else continue
      (low, some(high)) = (estimate.cut_text(", from ").1 else continue).cut_text(" to ")
        else panic("bounds have two ends")
      shown = text_between(lines[at].cut_text("n{at} =").1 else "", "=> ", "}") else ""
      number = ratio_shown(real, at, shown)
      expect not is_less(number, ratio_in(low))
      expect not is_less(ratio_in(high), number)
    }
  }
}

// What a run writes for the entry at `at`, even if that's a plain amount.
fn result_of_run(entries: [Entry], at: Int) -> Text {
  saved = refresh.refresh(without_results(entries) + "\{n{at}}").text
  saved.cut_last('>').1?.trim_chars(ascii_set(" }")) else panic("a quote shows its result")
}

// Lines go in order of `rank`, and then the larger move first.
data Weighing { rank: Int, move: Ratio = of_cents(0), remark: Text }

fn expected_weighing(entries: [Entry], at: Int, guess: Int) -> Weighing {
  (low, high) = entries[guess].range else return Weighing { rank: 2, remark: "has no range" }
  [(at_low, with_low), (at_high, with_high)] = [low, high].map(end => {
    var tried = copy entries
    tried[guess].term = :guess(:cents(end))
    (result_of_run(tried, at), tried)
  }) else panic("a range has two ends")

  giving = "giving {at_low} at {money(low)} and {at_high} at {money(high)}"
  if at_low == "error" or at_high == "error" {
    return Weighing { rank: 0, remark: "can break it, {giving}" }
  }

  today = ratio_shown(entries, at, result_of_run(entries, at))
  figures = [ratio_shown(with_low, at, at_low), ratio_shown(with_high, at, at_high), today]
  var move = of_cents(0)
  for a in figures {
    for b in figures { move = arithmetic(move, "max", arithmetic(a, "-", b)) }
  }

  Weighing { rank: 1, move, remark: "moves it by {digits(move)}, {giving}" }
}

fn expected_weighings(entries: [Entry], at: Int) -> Text {
  today = result_of_run(entries, at)
  if not today.starts_with("~") { return "n{at} is {today}\n" }
  var lines = entries_behind(entries, at, is_guess).map(guess => {
    (expected_weighing(entries, at, guess), "  line {line_of(entries, guess)}: n{guess}")
  })

  lines.sort_with((a, b) => is_less(b.0.move, a.0.move))
  lines.sort_by(line => line.0.rank)
  "n{at} is {today}{expected_bounds(entries, at)}\n"
    + lines.map(((weighing, start)) => "{start} {weighing.remark}\n").join("")
}

test "weighing gives the figures that runs do, with each guess at each end" (seed: u64) {
  entries = if seed % 4 == 0 { some_entries_with_ranges(seed) } else { some_ranged_entries(seed) }
  for at in 0..entries.size {
    weighed = weigh.weigh(without_results(entries), "N{at}")
    expect weighed.summary == expected_weighings(entries, at)
    expect with_lines(weighed.mistakes) == expected_mistakes(entries)
  }
}
