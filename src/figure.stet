// A figure is an exact decimal: a number as it's written in the notes.
import big { Integer, Nat }
import system
import ./fraction { Fraction }
import ./numeral
import ./ratio { Ratio }

// The value is units / 10^places.
pub data Figure { units: Integer, places: Size }

pub spec fn Figure.scale(self) -> Int { big.power(10, @places) }

pub spec fn Figure.ratio(self) -> Ratio { Ratio { top: @units.value(), bottom: @scale() } }

pub fn Figure.one() -> Figure { Figure { units: Integer.from_int(1), places: 0 } }

pub fn Figure.negated(self) -> Figure { Figure { units: @units.neg(), places: @places } }

pub fn Figure.is_below(self, other: Figure) -> Bool { @fraction().is_below(other.fraction()) }

fn power_of_ten(exponent: Size) -> Integer {
  claim result.value() == big.power(10, exponent) and result.value() > 0

  Integer.from_int(10).pow(exponent)
}

pub fn Figure.fraction(self) -> Fraction {
  claim result.is_exactly(@ratio())

  Fraction(@units, power_of_ten(@places))
}

// Whether the number can be written out in full.
pub spec fn digits_end(number: Ratio) -> Bool {
  any figure: Figure { figure.ratio().is_same(number) }
}

// Returns none for a number such as a third, whose digits never end.
pub fn Figure.exactly(number: Fraction) -> Figure? {
  claim if result is some(figure) { number.equals(figure.units.value(), figure.scale()) }
  claim (result is not none) == digits_end(number.ratio())

  // If the digits end, the denominator is made of twos and fives. It has fewer of each than it has
  // bits, so this many places is enough.
  places = Size(number.denominator.magnitude.bit_length())
  prove every figure: Figure {
    if figure.ratio().is_same(number.ratio()) {
      (number.top() * big.power(10, places)) % number.bottom() == 0
    }
  } by {
    enough_places(number.top(), number.bottom(), figure.units.value(), figure.places, places)
  }

  scaled = number.numerator.mul(power_of_ten(places))
  Figure { units: try fraction.divide_exactly(scaled, number.denominator), places }
}

// Reads a number with no sign, such as 1200, 1,200.50 or 7.65%.
pub fn Figure.read(text: Str) -> Figure? {
  claim if result is some(figure) { figure.ratio() == numeral.meaning(text) }

  (whole, after_point) = text.trim_suffix("%").cut('.')
  if not is_well_grouped(whole) or after_point == "" { return none }
  decimals = after_point else ""
  units = try Nat.parse_decimal(whole.replace(",", "") + decimals, system.no_limit)
  spec percent: [u8] = if text.ends_with("%") { "%" } else { "" }
  proof numeral.dropping_commas_leaves_the_digits(whole)
  proof numeral.meaning_of_parts(text, "", whole, decimals, percent)
  percent_places = if text.ends_with("%") { 2 } else { 0 }
  Figure { units: units.to_integer(), places: decimals.size + percent_places }
}

// Commas may only separate thousands, so that 12,50 is never read as 1250.
fn is_well_grouped(whole: Str) -> Bool {
  (first, some(rest)) = whole.cut(',') else return not whole.is_empty()
  1 <= first.size <= 3 and not first.starts_with("0") and rest.split(',').all(it => it.size == 3)
}

// Writes every digit. A number that isn't whole gets at least two places, as money does.
pub fn Figure.text(self) -> Text {
  claim numeral.is_plain(result) and numeral.meaning(result).is_same(@ratio())

  digits = padded_digits(@units.magnitude, @places)
  point = digits.size - @places
  var end = digits.size
  while end > point and digits[end - 1] == '0' { end -= 1 }

  decimals = if end == point { "" } else { digits[point..end].pad_end(2, '0') }
  proof numeral.last_zeros_make_no_difference(digits, point, end, decimals)
  laid_out(@units.negative, digits[..point], decimals)
}

// Whether `text` is all of the number's digits, or if they never end, the first of them and a ….
pub spec fn shows(text: [u8], number: Ratio) -> Bool {
  if digits_end(number) {
    return numeral.is_plain(text) and numeral.meaning(text).is_same(number)
  }

  text.strip_suffix("…") is some(digits) and are_first_digits(digits, number)
}

// Whether `text` is the number as far as its fourth decimal place, with its sign.
spec fn are_first_digits(text: [u8], number: Ratio) -> Bool {
  written = numeral.meaning(text)
  numeral.is_plain(text)
    and text.starts_with("-") == (number.top < 0)
    and written.bottom == 10_000
    and big.is_rounded_quotient(written.top, number.top * 10_000, number.bottom, :down)
}

// Writes any number: in full if its digits end, and otherwise as in 0.6666….
pub fn text_of(number: Fraction) -> Text {
  claim shows(result, number.ratio()) and not result.starts_with("~")
  claim result.ends_with("…") == not digits_end(number.ratio())

  if Figure.exactly(number) is some(figure) { figure.text() } else { cut_short(number) + "…" }
}

// How many decimal places are shown of a number whose digits never end.
const cut_places = 4

// The number to that many places.
pub fn Figure.near(number: Fraction, rounding: Round) -> Figure {
  claim result.scale() == 10_000
  claim big.is_rounded_quotient(
    result.units.value(),
    number.top() * 10_000,
    number.bottom(),
    rounding,
  )

  scaled = number.numerator.mul(power_of_ten(cut_places))
  units = scaled.div_rounded(number.denominator, rounding) else panic("a denominator isn't zero")
  Figure { units, places: cut_places }
}

// Whether `text` is such as 0.6666…, with no sign. That doesn't say which number it was.
pub fn is_cut_short(text: Str) -> Bool {
  digits = text.strip_suffix("…") else return false
  Figure.read(digits)?.places == cut_places and not digits.ends_with("%")
}

// The sign is the number's own, since the digits that are left may all be zeros.
fn cut_short(number: Fraction) -> Text {
  claim are_first_digits(result, number.ratio())

  Figure { units, places } = Figure.near(number, :down)
  digits = padded_digits(units.magnitude, places)
  point = digits.size - places
  prove digits[..point] + digits[point..] == digits
  laid_out(number.numerator.sign() < 0, digits[..point], digits[point..])
}

// Puts a sign, commas and a point around the digits.
fn laid_out(is_negative: Bool, whole: Str, decimals: Str) -> Text {
  spec units = value_of_digits(whole.bytes + decimals.bytes, 10)

  proved require whole.size > 0 and numeral.is_digits(whole) and numeral.is_digits(decimals)

  claim numeral.is_plain(result) and result.starts_with("-") == is_negative
  claim numeral.meaning(result).top == if is_negative { -units } else { units }
  claim numeral.meaning(result).bottom == big.power(10, decimals.size)

  sign = if is_negative { "-" } else { "" }
  grouped = with_commas(whole)
  text = if decimals.is_empty() { "{sign}{grouped}" } else { "{sign}{grouped}.{decimals}" }
  proof numeral.meaning_of_parts(text, sign, grouped, decimals, "")
  text
}

// Has enough zeros in front to leave a digit before the point.
fn padded_digits(units: Nat, places: Size) -> Text {
  claim result.size > places
  claim numeral.is_digits(result) and value_of_digits(result, 10) == units.value() by {
    spec plain = decimal(units.value())
    numeral.zeros_before(places + 1 - plain.char_count(), plain)
  }

  units.decimal().pad_start(places + 1, '0')
}

fn with_commas(digits: Str) -> Text {
  proved require numeral.is_digits(digits)
  claim numeral.is_digits_and_commas(result) and numeral.digits_in(result) == digits

  var grouped = ""
  for at in 0..digits.size {
    if at > 0 and (digits.size - at) % 3 == 0 { grouped.push(',') }
    grouped.add(digits[at..at + 1])
  }

  grouped
}

// If top / bottom can be written with some number of places, then it can with `bits` of them. Each
// step takes a two or a five out of `bottom`, or else finds that the last digit is a needless zero.
proof fn enough_places(top: Int, bottom: Int, units: Int, places: Int, bits: Int) {
  require 0 < bottom < big.power(2, bits), places >= 0
  require units * bottom == top * big.power(10, places)
  claim (top * big.power(10, bits)) % bottom == 0
  decreases places

  if places > 0 and (bottom % 2 == 0 or bottom % 5 == 0) {
    spec factor = if bottom % 2 == 0 { 2 } else { 5 }
    spec rest = bottom / factor
    spec new_top = top * (10 / factor)
    enough_places(new_top, rest, units, places - 1, bits - 1)
  } else if places > 0 {
    prove units % 10 == 0 by { last_digit_is_zero(units, bottom) }
    enough_places(top, bottom, units / 10, places - 1, bits)
  }
}

proof fn last_digit_is_zero(units: Int, factor: Int) {
  require factor > 0, factor % 2 != 0, factor % 5 != 0, (units * factor) % 10 == 0
  claim units % 10 == 0

  prove units * factor
    == 10 * (units / 10 * factor + units % 10 * (factor / 10)) + (units % 10) * (factor % 10)
  prove units % 10 == 0 by { cases factor % 10 }
}
