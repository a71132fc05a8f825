// The ways that a mark can be miswritten, and the advice for each.
import unicode
import ./spelling { is_name_part }

pub type Slip =
  | expected(Wanted, found: Text?)  // Nothing is found at the end of the mark.
  | misspelled_number(Text)
  | stray_currency_sign
  | bracketed_number
  | dash_for_range
  | unknown_function(Text)
  | one_value(function: Text)
  | unspaced_comma
  | comma_in_round
  | zero_unit
  | empty_tag
  | unclosed_title
  | too_deep
  | words_after_arrow
  | in_range(Slip)
  | ends_reversed
  | guess_outside_range

pub table Wanted | words: Str {
  operand        | "a number or a name"
  firm_number    | "a firm number"
  to             | `"to"`
  tag            | "a #tag to add up"
  title          | "a heading in straight double quotes"
  closing        | ")"
  more_or_end    | "an operator, a #tag or the closing }"
}

// What to tell the person who wrote `mark`. An odd character or a misplaced range can trip up any
// part of a mark, so those are looked for whatever the slip.
pub fn Slip.advice(self, mark: Str) -> Text {
  message = @message()
  if odd_character(mark) is some(c) {
    // One that a name may have needn't be what's wrong.
    return if is_name_part(c) { "{message} ({advice_on(c)})" } else { advice_on(c) }
  }

  is_clear = self is :stray_currency_sign | :in_range(_) | :ends_reversed | :guess_outside_range
  if is_clear or not seems_to_have_range(mark) { message } else { "{message} ({range_advice})" }
}

pub fn Slip.message(self) -> Text {
  match self {
    :expected(wanted, some(found)) => "expected {wanted.words}, but found \"{found}\""
    :expected(wanted, none) => "expected {wanted.words} before the }"
    :misspelled_number(text) => "{text} isn't a number like 1200, 1,200.50 or 7.5%"
    :stray_currency_sign => "a currency sign goes straight before the digits, as in $800 or -$800"
    :bracketed_number => "write a loss as -500, and not as (500)"
    :dash_for_range =>
      "this may be meant for a range, so write ~900 from 800 to 1,200 for a range, "
        + "or ~800 - 1,200 to subtract"
    :unknown_function(name) => "{name} isn't one of sum, min, max, round, round_up and round_down"
    :one_value(function) => "{function} needs two or more values, as in {function}(5, 100)"
    :unspaced_comma => "put a space after each comma that separates values, as in min(5, 1,000)"
    :comma_in_round => "to round to cents, write round(… to 0.01)"
    :zero_unit => "nothing can be rounded to 0"
    :empty_tag => "expected a tag right after the #"
    :unclosed_title => "this heading has no closing quote"
    :too_deep => "this is nested too deeply"
    :words_after_arrow => "only the result goes after =>, so put tags before it and words outside"
    :in_range(inner) => "in this range, {inner.message()}"
    :ends_reversed => "put the lower end of this range first"
    :guess_outside_range => "the guess is outside this range, so change one or the other"
  }
}

// The odd space or invisible character that's likeliest to be in the way. A title may have any.
fn odd_character(mark: Str) -> Char? {
  var found = List<Char>(), is_in_title = false
  for c in mark.chars {
    if c == '"' { is_in_title = not is_in_title }
    if is_in_title or c is ' ' | '\t' | '\n' | '\r' { continue }
    if c.is_space() or c.is_unsafe_to_print() or unicode.is_default_ignorable(c) { found.push(c) }
  }

  found.min_by(c => is_name_part(c))
}

fn advice_on(odd: Char) -> Text {
  code = "U+{Int(odd).hex(4).upper_ascii()}"
  if odd.is_space() {
    "this mark has an odd space, {code}, so put a plain space in its place or delete it"
  } else {
    "this mark has an invisible character, {code}, so delete it"
  }
}

const range_advice = "a range only follows a guessed amount, as in ~900 from 800 to 1,200 #tag"
const non_letters = ascii_set_where(c => c is not 'a'..='z')

fn seems_to_have_range(text: Str) -> Bool {
  lower = text.lower_ascii()
  words = lower.split_in(non_letters)
  words.find("from") is some(at) and words[at..].has("to")
}
