// Reads what's written between a mark's braces.
import printf
import scan { Scanner }
import unicode
import ./figure { Figure }
import ./formula { Expression, Formula, Operator, Reference, Rounding, Scope, Step }
import ./mark { End, Mark, Range, Slot }
import ./slip { Slip, Wanted }
import ./spelling { is_name_part, on_one_line }

const digits = ascii_set("0123456789")
const currency_signs: List<Text> = ["$", "£", "€"]

type Parser {
  input: Scanner,
  references: List<Reference> = [],
  has_guess: Bool = false,
  grouped_numbers: Size = 0,  // How many of the numbers so far had a comma in them.
}

// `text` is what's between the braces, and begins at byte `offset` of the notes.
pub fn read_mark(text: Str, offset: Size, line: Int = 1) -> Mark fails Slip {
  var input = scan.new(text)
  name = read_definition(edit input)
  start = input.offset()
  formula: Formula? = if input.eat_token("?") { none } else { read_formula(edit input) }
  range: Frozen<Range>? = if formula is some(written) {
    read_range(edit input, written)
  } else {
    none
  }

  var tags = List<Text>()
  while read_tag(edit input) is some(tag) { tags.push_unique(tag) }
  source = printf.replace_control_chars(on_one_line(input.text_since(start)))

  var slot: Slot? = none
  if input.eat_token("=>") {
    slot = read_result(edit input, offset)
  } else if input.skip_to_token() is not none {
    fail expected(input, :more_or_end)
  } else if formula is some(written) and not written.expression.is_literal() {
    slot = Slot { start: offset + text.trim_end().size, shown: "", lead: " => " }
  }

  Mark { line, name, formula, range, tags, source, slot }
}

// Reads `name =`, if that comes next.
fn read_definition(edit input: Scanner) -> Text? {
  var ahead = input
  name = try read_name(edit ahead)
  if ahead.eat_token("=>") or not ahead.eat_token("=") { return none }
  input = ahead
  name
}

// Reads `from 800 to 1,200`, if that comes next and the formula can have a range.
fn read_range(edit input: Scanner, formula: Formula) -> Frozen<Range>? {
  guess = try formula.guessed_amount()
  if not eat_keyword(edit input, "from") { return none }
  low = read_end(edit input)
  if not eat_keyword(edit input, "to") { fail Slip.in_range(expected(input, :to)) }
  high = read_end(edit input)
  if high.figure.is_below(low.figure) { fail Slip.ends_reversed }
  if guess.is_below(low.figure) or high.figure.is_below(guess) { fail Slip.guess_outside_range }
  Frozen.of(Range { low, high })
}

fn read_end(edit input: Scanner) -> End {
  start = input.offset()
  is_negative = input.eat_token("-")
  size = read_number(edit input, :firm_number) catch slip { fail Slip.in_range(slip) }
  figure = if is_negative { size.negated() } else { size }
  End { figure, source: on_one_line(input.text_since(start)) }
}

fn read_tag(edit input: Scanner) -> Text? {
  if not input.eat_token("#") { return none }
  tag = input.eat_chars_while(c => is_name_part(c) or c == '-')
  if tag.is_empty() { fail Slip.empty_tag }
  spelling.key(tag)
}

// What follows => is going to be overwritten, so it has to be something that we could have written.
fn read_result(edit input: Scanner, offset: Size) -> Slot {
  shown = input.rest.trim()
  if shown.is_empty() {
    return Slot { start: offset + input.offset(), shown, lead: " " }
  }

  size = shown.trim_prefix("~").trim_prefix("-")
  is_number = Figure.read(size) is not none or figure.is_cut_short(size)
  if not (is_number or shown is "?" | "error") { fail Slip.words_after_arrow }
  _ = input.skip_to_token()
  Slot { start: offset + input.offset(), shown, lead: "" }
}

fn read_formula(edit input: Scanner) -> Formula {
  var parser = Parser { input }
  expression = parser.sum() catch TooDeep(_) { fail Slip.too_deep }
  input = parser.input
  Formula { expression, references: parser.references, has_guess: parser.has_guess }
}

fn Parser.sum(edit self) -> Expression {
  first = @product()
  var steps = List<Step>()
  while @operator([("+", :plus), ("-", :minus)]) is some(operator) {
    steps.push(Step { operator, operand: @product() })
  }

  chain(first, steps)
}

fn Parser.product(edit self) -> Expression {
  first = @operand()
  var steps = List<Step>()
  while @operator([("*", :times), ("/", :divided_by)]) is some(operator) {
    steps.push(Step { operator, operand: @operand() })
  }

  chain(first, steps)
}

fn Parser.operator(edit self, choices: [(Str, Operator)]) -> Operator? {
  for (sign, operator) in choices {
    if @input.eat_token(sign) { return operator }
  }

  none
}

fn chain(take first: Expression, take steps: List<Step>) -> Expression {
  if steps.is_empty() { first } else { :chain(first, steps) }
}

fn Parser.operand(edit self) -> Expression {
  max_depth 500  // Any deeper might overflow the stack.

  if @input.eat_token("-") { return :negated(@operand()) }
  if @input.eat_token("~") {
    @has_guess = true
    guess = @operand()
    if guess is :number(_) and is_dash_and_number(@input.rest) { fail Slip.dash_for_range }
    return guess
  }

  if @input.eat_token("(") {
    inner = @sum()
    expect_closing(edit @input)

    // On a tax form, (500) is a loss. Reading it as a gain would be a silent mistake.
    if inner is :number(_) { fail Slip.bracketed_number }
    return inner
  }

  name = read_name(edit @input) else return :number(@number())
  if not @input.eat_token("(") { return @refer_to(:name(name)) }
  call = @arguments(name)
  expect_closing(edit @input)
  call
}

// Whether `text` begins as the rest of ~800-1,200 or ~$800-~$1,200 does.
fn is_dash_and_number(text: Str) -> Bool {
  after_dash = text.strip_prefix("-") else return false
  number = after_dash.strip_prefix("~")?.trim_start() else after_dash
  starts_with_digit(after_currency_sign(number) else number)
}

fn after_currency_sign(text: Str) -> Str? {
  for sign in currency_signs {
    if text.strip_prefix(sign) is some(rest) { return rest }
  }

  none
}

fn starts_with_digit(text: Str) -> Bool { text.bytes is ['0'..='9', ..] }

fn Parser.refer_to(edit self, take reference: Reference) -> Expression {
  @references.push(reference)
  :reference(@references.size - 1)
}

fn Parser.arguments(edit self, function: Str) -> Expression {
  match function.lower_ascii() {
    "sum" => @total()
    "min" => @extreme(:min)
    "max" => @extreme(:max)
    "round" => @rounded(:half_up)
    "round_up" => @rounded(:up)
    "round_down" => @rounded(:down)
    else => fail Slip.unknown_function(function)
  }
}

fn Parser.total(edit self) -> Expression {
  tag = read_tag(edit @input) else fail expected(@input, :tag)
  scope = read_scope(edit @input)
  @refer_to(:total(tag, scope))
}

fn read_scope(edit input: Scanner) -> Scope {
  if eat_keyword(edit input, "here") { return :here }
  if not eat_keyword(edit input, "in") { return :everywhere }

  var titles: List<Text> = [read_title(edit input)]
  while input.eat_token("/") { titles.push(read_title(edit input)) }
  :section(titles)
}

fn read_title(edit input: Scanner) -> Text {
  if not input.eat_token("\"") { fail expected(input, :title) }
  title = input.eat_until('"')
  if not input.eat("\"") { fail Slip.unclosed_title }
  on_one_line(title)
}

fn Parser.extreme(edit self, operator: Operator) -> Expression {
  grouped_before = @grouped_numbers
  first = @sum()
  var steps = List<Step>(), is_spaced = true
  while @input.eat_token(",") {
    if @input.peek()?.is_space() == false { is_spaced = false }
    steps.push(Step { operator, operand: @sum() })
  }

  // Someone who writes min(a,100,200) may mean three values or two.
  if not is_spaced and @grouped_numbers > grouped_before { fail Slip.unspaced_comma }
  if steps.is_empty() { fail Slip.one_value(operator.name) }
  :chain(first, steps)
}

fn Parser.rounded(edit self, mode: Round) -> Expression {
  inner = @sum()
  if @input.eat_token(",") { fail Slip.comma_in_round }
  unit = if eat_keyword(edit @input, "to") { @number() } else { Figure.one() }
  if unit.units.is_zero() { fail Slip.zero_unit }
  :rounded(inner, Rounding { mode, unit })
}

fn Parser.number(edit self) -> Figure {
  start = @input.offset()
  number = read_number(edit @input, :operand)
  if @input.text_since(start).has(',') { @grouped_numbers += 1 }
  number
}

// A comma between two digits is always part of the number.
fn read_number(edit input: Scanner, wanted: Wanted) -> Figure {
  refuse_stray_sign(input)
  for sign in currency_signs {
    if input.eat_token(sign) { break }
  }

  start = input.offset()
  if input.eat_while(digits).is_empty() { fail expected(input, wanted) }
  while input.rest.bytes is [',' | '.', '0'..='9', ..] {
    _ = input.next()
    input.skip_while(digits)
  }

  _ = input.eat("%")
  text = input.text_since(start)
  number = Figure.read(text) else fail Slip.misspelled_number(text)
  refuse_stray_sign(input)
  number
}

fn refuse_stray_sign(input: Scanner) {
  if after_currency_sign(input.rest.trim_start()) is some(rest) and not starts_with_digit(rest) {
    fail Slip.stray_currency_sign
  }
}

fn read_name(edit input: Scanner) -> Text? {
  _ = input.skip_to_token()
  if not unicode.is_letter(try input.peek()) { return none }
  input.eat_chars_while(is_name_part)
}

fn eat_keyword(edit input: Scanner, keyword: Str) -> Bool {
  var ahead = input
  if read_name(edit ahead)?.lower_ascii() != keyword { return false }
  input = ahead
  true
}

fn expect_closing(edit input: Scanner) {
  if not input.eat_token(")") { fail expected(input, :closing) }
}

fn expected(input: Scanner, wanted: Wanted) -> Slip {
  :expected(wanted, input.rest.words().first())
}
