// Reads what's written between a mark's braces. Every failure is a scan.ParseError whose message is
// meant for the person who wrote the notes.
import printf
import scan { Scanner }
import unicode
import ./figure { Figure }
import ./formula { Expression, Formula, Operator, Reference, Rounding, Scope, Step }
import ./mark { End, Mark, Range, Slot }
import ./spelling { is_name_part, on_one_line }

const digits = ascii_set("0123456789")
const non_letters = ascii_set_where(c => c is not 'a'..='z')
const currency_signs: List<Text> = ["$", "£", "€"]

type Parser {
  input: Scanner,
  references: List<Reference> = [],
  has_guess: Bool = false,
  grouped_numbers: Size = 0,  // How many of the numbers so far had a comma in them.
}

// `text` is what's between the braces, and begins at byte `offset` of the notes.
pub fn read_mark(text: Str, offset: Size, line: Int = 1) -> Mark {
  read_parts(text, offset, line) catch e {
    fail scan.ParseError { ..e, message: explained(e.message, text) }
  }
}

// An odd character or a misplaced range can trip up any part of a mark, so they all share this
// advice.
fn explained(message: Str, mark: Str) -> Text {
  if odd_character(mark) is some(c) {
    code = "U+{Int(c).hex(4).upper_ascii()}"
    advice = if c.is_space() {
      "this mark has an odd space, {code}, so put a plain space in its place or delete it"
    } else {
      "this mark has an invisible character, {code}, so delete it"
    }

    // One that a name may have needn't be what's wrong.
    return if is_name_part(c) { "{message} ({advice})" } else { advice }
  }

  is_clear = message == sign_advice or message.contains("this range")
  if is_clear or not seems_to_have_range(mark) { message } else { "{message} ({range_advice})" }
}

// The odd space or invisible character that's likeliest to be in the way. A title may have any.
fn odd_character(mark: Str) -> Char? {
  var found = List<Char>(), is_in_title = false
  for c in mark.chars {
    if c == '"' { is_in_title = not is_in_title }
    if is_in_title or c is ' ' | '\t' | '\n' | '\r' { continue }
    if c.is_space() or c.is_unsafe_to_print() or unicode.is_default_ignorable(c) { found.push(c) }
  }

  found.min_by(c => is_name_part(c))
}

const range_advice = "a range only follows a guessed amount, as in ~900 from 800 to 1,200 #tag"

fn seems_to_have_range(text: Str) -> Bool {
  lower = text.lower_ascii()
  words = lower.split_in(non_letters)
  words.find("from") is some(at) and words[at..].has("to")
}

fn read_parts(text: Str, offset: Size, line: Int) -> Mark {
  var input = scan.new(text)
  name = read_definition(edit input)
  start = input.offset()
  formula: Formula? = if input.eat_token("?") { none } else { read_formula(edit input) }
  range: Frozen<Range>? = if formula is some(written) {
    read_range(edit input, written)
  } else {
    none
  }

  var tags = List<Text>()
  while read_tag(edit input) is some(tag) { tags.push_unique(tag) }
  source = printf.replace_control_chars(on_one_line(input.text_since(start)))

  var slot: Slot? = none
  if input.eat_token("=>") {
    slot = read_result(edit input, offset)
  } else if input.skip_to_token() is not none {
    fail expected(edit input, "an operator, a #tag or the closing }")
  } else if formula is some(written) and not written.expression.is_literal() {
    slot = Slot { start: offset + text.trim_end().size, shown: "", lead: " => " }
  }

  Mark { line, name, formula, range, tags, source, slot }
}

// Reads `name =`, if that comes next.
fn read_definition(edit input: Scanner) -> Text? {
  var ahead = input
  name = try read_name(edit ahead)
  if ahead.eat_token("=>") or not ahead.eat_token("=") { return none }
  input = ahead
  name
}

// Reads `from 800 to 1,200`, if that comes next and the formula can have a range.
fn read_range(edit input: Scanner, formula: Formula) -> Frozen<Range>? {
  guess = try formula.guessed_amount()
  if not eat_keyword(edit input, "from") { return none }
  low = read_end(edit input)
  if not eat_keyword(edit input, "to") { fail in_range(expected(edit input, "\"to\"")) }
  high = read_end(edit input)
  if high.figure.is_below(low.figure) { fail input.error("put the lower end of this range first") }
  if guess.is_below(low.figure) or high.figure.is_below(guess) {
    fail input.error("the guess is outside this range, so change one or the other")
  }

  Frozen.of(Range { low, high })
}

fn read_end(edit input: Scanner) -> End {
  start = input.offset()
  is_negative = input.eat_token("-")
  var parser = Parser { input }
  size = parser.number("a firm number") catch e { fail in_range(e) }
  input = parser.input
  figure = if is_negative { size.negated() } else { size }
  End { figure, source: on_one_line(input.text_since(start)) }
}

fn in_range(error: scan.ParseError) -> scan.ParseError {
  scan.ParseError { ..error, message: "in this range, {error.message}" }
}

fn read_tag(edit input: Scanner) -> Text? {
  if not input.eat_token("#") { return none }
  tag = input.eat_chars_while(c => is_name_part(c) or c == '-')
  if tag.is_empty() { fail input.error("expected a tag right after the #") }
  spelling.key(tag)
}

// What follows => is going to be overwritten, so it has to be something that we could have written.
fn read_result(edit input: Scanner, offset: Size) -> Slot {
  shown = input.rest.trim()
  if shown.is_empty() {
    return Slot { start: offset + input.offset(), shown, lead: " " }
  }

  size = shown.trim_prefix("~").trim_prefix("-")
  is_number = Figure.read(size) is not none or figure.is_cut_short(size)
  if not (is_number or shown is "?" | "error") {
    fail input.error("only the result goes after =>, so put tags before it and words outside")
  }

  _ = input.skip_to_token()
  Slot { start: offset + input.offset(), shown, lead: "" }
}

fn read_formula(edit input: Scanner) -> Formula {
  var parser = Parser { input }
  expression = parser.sum() catch TooDeep(_) { fail input.error("this is nested too deeply") }
  input = parser.input
  Formula { expression, references: parser.references, has_guess: parser.has_guess }
}

fn Parser.sum(edit self) -> Expression {
  first = @product()
  var steps = List<Step>()
  while @operator([("+", :plus), ("-", :minus)]) is some(operator) {
    steps.push(Step { operator, operand: @product() })
  }

  chain(first, steps)
}

fn Parser.product(edit self) -> Expression {
  first = @operand()
  var steps = List<Step>()
  while @operator([("*", :times), ("/", :divided_by)]) is some(operator) {
    steps.push(Step { operator, operand: @operand() })
  }

  chain(first, steps)
}

fn Parser.operator(edit self, choices: [(Str, Operator)]) -> Operator? {
  for (sign, operator) in choices {
    if @input.eat_token(sign) { return operator }
  }

  none
}

fn chain(take first: Expression, take steps: List<Step>) -> Expression {
  if steps.is_empty() { first } else { :chain(first, steps) }
}

fn Parser.operand(edit self) -> Expression {
  max_depth 500  // Any deeper might overflow the stack.

  if @input.eat_token("-") { return :negated(@operand()) }
  if @input.eat_token("~") {
    @has_guess = true
    guess = @operand()
    if guess is :number(_) and is_dash_and_number(@input.rest) { fail @input.error(dash_advice) }
    return guess
  }

  if @input.eat_token("(") {
    inner = @sum()
    expect_closing(edit @input)

    // On a tax form, (500) is a loss. Reading it as a gain would be a silent mistake.
    if inner is :number(_) { fail @input.error("write a loss as -500, and not as (500)") }
    return inner
  }

  name = read_name(edit @input) else return :number(@number())
  if not @input.eat_token("(") { return @refer_to(:name(name)) }
  call = @arguments(name)
  expect_closing(edit @input)
  call
}

const dash_advice = "this may be meant for a range, so write ~900 from 800 to 1,200 for a range, "
  + "or ~800 - 1,200 to subtract"

// Whether `text` begins as the rest of ~800-1,200 or ~$800-~$1,200 does.
fn is_dash_and_number(text: Str) -> Bool {
  after_dash = text.strip_prefix("-") else return false
  number = after_dash.strip_prefix("~")?.trim_start() else after_dash
  starts_with_digit(after_currency_sign(number) else number)
}

fn after_currency_sign(text: Str) -> Str? {
  for sign in currency_signs {
    if text.strip_prefix(sign) is some(rest) { return rest }
  }

  none
}

fn starts_with_digit(text: Str) -> Bool { text.bytes is ['0'..='9', ..] }

fn Parser.refer_to(edit self, take reference: Reference) -> Expression {
  @references.push(reference)
  :reference(@references.size - 1)
}

fn Parser.arguments(edit self, function: Str) -> Expression {
  match function.lower_ascii() {
    "sum" => @total()
    "min" => @extreme(:min)
    "max" => @extreme(:max)
    "round" => @rounded(:half_up)
    "round_up" => @rounded(:up)
    "round_down" => @rounded(:down)
    else =>
      fail @input.error("{function} isn't one of sum, min, max, round, round_up and round_down")
  }
}

fn Parser.total(edit self) -> Expression {
  tag = read_tag(edit @input) else fail expected(edit @input, "a #tag to add up")
  scope = read_scope(edit @input)
  @refer_to(:total(tag, scope))
}

fn read_scope(edit input: Scanner) -> Scope {
  if eat_keyword(edit input, "here") { return :here }
  if not eat_keyword(edit input, "in") { return :everywhere }

  var titles: List<Text> = [read_title(edit input)]
  while input.eat_token("/") { titles.push(read_title(edit input)) }
  :section(titles)
}

fn read_title(edit input: Scanner) -> Text {
  if not input.eat_token("\"") {
    fail expected(edit input, "a heading in straight double quotes")
  }

  title = input.eat_until('"')
  if not input.eat("\"") { fail input.error("this heading has no closing quote") }
  on_one_line(title)
}

fn Parser.extreme(edit self, operator: Operator) -> Expression {
  grouped_before = @grouped_numbers
  first = @sum()
  var steps = List<Step>(), is_spaced = true
  while @input.eat_token(",") {
    if @input.peek()?.is_space() == false { is_spaced = false }
    steps.push(Step { operator, operand: @sum() })
  }

  // Someone who writes min(a,100,200) may mean three values or two.
  if not is_spaced and @grouped_numbers > grouped_before {
    fail @input.error("put a space after each comma that separates values, as in min(5, 1,000)")
  }

  if steps.is_empty() {
    fail @input.error("{operator.name} needs two or more values, as in {operator.name}(5, 100)")
  }

  :chain(first, steps)
}

fn Parser.rounded(edit self, mode: Round) -> Expression {
  inner = @sum()
  if @input.eat_token(",") {
    fail @input.error("to round to cents, write round(… to 0.01)")
  }

  unit = if eat_keyword(edit @input, "to") { @number() } else { Figure.one() }
  if unit.units.is_zero() { fail @input.error("nothing can be rounded to 0") }
  :rounded(inner, Rounding { mode, unit })
}

// A comma between two digits is always part of the number.
fn Parser.number(edit self, wanted: Str = "a number or a name") -> Figure {
  refuse_stray_sign(@input)
  for sign in currency_signs {
    if @input.eat_token(sign) { break }
  }

  start = @input.offset()
  if @input.eat_while(digits).is_empty() { fail expected(edit @input, wanted) }
  while @input.rest.bytes is [',' | '.', '0'..='9', ..] {
    _ = @input.next()
    @input.skip_while(digits)
  }

  _ = @input.eat("%")
  text = @input.text_since(start)
  if text.has(',') { @grouped_numbers += 1 }
  number =
    Figure.read(text) else fail @input.error("{text} isn't a number like 1200, 1,200.50 or 7.5%")
  refuse_stray_sign(@input)
  number
}

const sign_advice = "a currency sign goes straight before the digits, as in $800 or -$800"

fn refuse_stray_sign(input: Scanner) {
  if after_currency_sign(input.rest.trim_start()) is some(rest) and not starts_with_digit(rest) {
    fail input.error(sign_advice)
  }
}

fn read_name(edit input: Scanner) -> Text? {
  _ = input.skip_to_token()
  if not unicode.is_letter(try input.peek()) { return none }
  input.eat_chars_while(is_name_part)
}

fn eat_keyword(edit input: Scanner, keyword: Str) -> Bool {
  var ahead = input
  if read_name(edit ahead)?.lower_ascii() != keyword { return false }
  input = ahead
  true
}

fn expect_closing(edit input: Scanner) {
  if not input.eat_token(")") { fail expected(edit input, ")") }
}

fn expected(edit input: Scanner, what: Str) -> scan.ParseError {
  found = input.rest.words().first() else return input.error("expected {what} before the }")
  input.error("expected {what}, but found \"{found}\"")
}
