import big { Integer }
import ./fraction { Fraction }

fn reprinted(text: Str) -> Text? { Figure.read(text)?.text() }

fn quotient(top: Int, bottom: Int) -> Text? {
  Figure.exactly(Fraction(Integer.from_int(top), Integer.from_int(bottom)))?.text()
}

test "numbers are read as people write them" {
  expect reprinted("0") == "0"
  expect reprinted("1200") == "1,200"
  expect reprinted("1,200.00") == "1,200"
  expect reprinted("1,234,567.5") == "1,234,567.50"
  expect reprinted("0.00125") == "0.00125"
  expect reprinted("7.65%") == "0.0765"
  expect reprinted("99999999999999999999999.01") == "99,999,999,999,999,999,999,999.01"
}

test "a number that could be misread is refused" {
  text =
    each("", "%", "12,50", "1,2345", "1234,567", "0,500", "1.234,56", "1.2.3", "5.", ".5", "5%%")
  expect Figure.read(text) is none
}

test "commas are accepted only between whole thousands" {
  sizes = [each(0..5), each(0..5), each(0..5)]
  groups = sizes[..each(2, 3)]
  text = groups.map(size => "1".repeat(size)).join(",")
  is_grouped = groups[0] is 1..=3 and groups[1..].all(size => size == 3)
  expect reprinted(text) == if is_grouped { text } else { none }
}

test "a number may have any number of digits" {
  text = "12" + ",345".repeat(2_000) + ".67"
  expect reprinted(text) == text
}

test "only a fraction whose digits end is a figure" {
  expect quotient(-1, 8) == "-0.125"
  expect quotient(1, 1024) == "0.0009765625"
  expect quotient(1, 3125) == "0.00032"
  expect quotient(9, 3) == "3"
  expect quotient(1, 3) is none
  expect quotient(1, 30) is none
}

test "what's written reads back as the same number" (units: Int, places: u8) {
  figure = Figure { units: Integer.from_int(units), places }
  text = figure.text()
  size = (Figure.read(text.trim_prefix("-")) else panic("can't read {text}")).fraction()
  expect figure.fraction() == if text.starts_with("-") { size.negated() } else { size }
  expect Figure.exactly(figure.fraction())?.text() == text
}

fn shown(top: Int, bottom: Int) -> Text {
  text_of(Fraction(Integer.from_int(top), Integer.from_int(bottom)))
}

test "digits that never end are cut after four places" {
  expect shown(120, 1850) == "0.0648…"
  expect shown(2, 3) == "0.6666…"
  expect shown(-2, 3) == "-0.6666…"
  expect shown(100_000, 3) == "33,333.3333…"
  expect shown(299_999_999, 300_000) == "999.9999…"
}

test "a number that's cut keeps its zeros and its minus sign" {
  expect shown(10, 101) == "0.0990…"
  expect shown(1, 300_000) == "0.0000…"
  expect shown(-1, 300_000) == "-0.0000…"
  expect shown(-300_000_001, 300_000) == "-1,000.0000…"
}

test "digits that end are all shown" {
  expect shown(1, 64) == "0.015625"
  expect shown(-9, 3) == "-3"
  expect shown(0, 3) == "0"
}
