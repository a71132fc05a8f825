// What number a person reads in a text such as -1,200.50 or 7.65%. Only the claims use this.
import big
import ./ratio { Ratio }

// Commas make no difference to the number.
pub spec fn meaning(text: [u8]) -> Ratio {
  units = value_of_digits(digits_in(text), 10)
  places = digits_in(text.cut('.').1 else []).size + (if text.has('%') { 2 } else { 0 })
  Ratio { top: if text.has('-') { -units } else { units }, bottom: big.power(10, places) }
}

// Whether it can't be taken for a guess, a missing amount or an error.
pub spec fn is_plain(text: [u8]) -> Bool {
  text.size > 0 and every byte in text { byte is '0'..='9' | ',' | '.' | '-' }
}

pub spec fn digits_in(text: [u8]) -> [u8] { text.filter(byte => '0' <= byte <= '9') }

pub spec fn is_digits(text: [u8]) -> Bool {
  every byte in text { '0' <= byte <= '9' }
}

pub spec fn is_digits_and_commas(text: [u8]) -> Bool {
  every byte in text { '0' <= byte <= '9' or byte == ',' }
}

// Gives the meaning of a text from its parts.
pub proof fn meaning_of_parts(text: [u8], sign: [u8], whole: [u8], decimals: [u8], percent: [u8]) {
  require sign == "" or sign == "-", is_digits_and_commas(whole), is_digits(decimals)
  require percent == "" or percent == "%"
  require text == sign + whole + (if decimals.size == 0 { "" } else { "." + decimals }) + percent

  spec units = value_of_digits(digits_in(whole) + decimals, 10)
  claim meaning(text).top == if sign == "-" { -units } else { units }
  claim meaning(text).bottom == big.power(10, decimals.size + 2 * percent.size)

  prove digits_in(decimals) == decimals
  prove digits_in(text) == digits_in(whole) + decimals
  prove text.has('-') == (sign == "-")
  prove text.has('%') == (percent == "%")
  if decimals.size > 0 { prove text.find('.') == sign.size + whole.size }
}

pub proof fn dropping_commas_leaves_the_digits(text: [u8]) {
  require is_digits(text.replace(",", ""))
  claim is_digits_and_commas(text) and text.replace(",", "") == digits_in(text)
  decreases text.size

  if text.find_bytes(",") is some(at) {
    prove text == text[..at] + "," + text[at + 1..]
    dropping_commas_leaves_the_digits(text[at + 1..])
  }
}

pub proof fn zeros_before(zeros: Int, digits: [u8]) {
  claim value_of_digits(repeated_byte('0', zeros) + digits, 10) == value_of_digits(digits, 10)
}

pub proof fn zeros_after(digits: [u8], zeros: [u8]) {
  require every byte in zeros { byte == '0' }
  claim value_of_digits(digits + zeros, 10)
    == value_of_digits(digits, 10) * big.power(10, zeros.size)

  if zeros.size > 0 { zeros_after(digits, zeros[..zeros.size - 1]) }
}

// With a point at `point`, `digits` is the same number if the zeros after `end` are more or fewer.
pub proof fn last_zeros_make_no_difference(digits: [u8], point: Int, end: Int, decimals: [u8]) {
  require 0 <= point <= end <= digits.size, every at in end..digits.size { digits[at] == '0' }
  require end - point <= decimals.size, decimals[..end - point] == digits[point..end]
  require every at in end - point..decimals.size { decimals[at] == '0' }
  claim value_of_digits(digits[..point] + decimals, 10) * big.power(10, digits.size - point)
    == value_of_digits(digits, 10) * big.power(10, decimals.size)

  spec dropped = digits[end..]
  spec added = decimals[end - point..]
  zeros_after(digits[..end], dropped)
  zeros_after(digits[..end], added)
  big.exponents_add(10, end - point, dropped.size)
  big.exponents_add(10, end - point, added.size)
}
