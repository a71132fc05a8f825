import ./syntax

fn formula_in(text: Str) -> Expression {
  syntax.read_mark(text, 0).formula?.expression else panic("that's a formula")
}

fn number(text: Str) -> Fraction { formula_in(text).value([]) }

// `ends` has the two ends of each name in the formula, in the order that they're written.
fn bounds_of(text: Str, ends: [(Str, Str)]) -> Text {
  inputs = ends.map(((low, high)) => Interval { low: number(low), high: number(high) })
  of_expression(formula_in(text), inputs).text() catch _ { "none" }
}

test "each operand is anywhere within its own bounds" {
  tips = ("800", "1,200")
  expect bounds_of("tips - tips", [tips, tips]) == "from -400 to 400"
  expect bounds_of("-tips + 0.5", [tips]) == "from -1,199.50 to -799.50"
  expect bounds_of("min(500, tips)", [tips]) == "from 500 to 500"
  expect bounds_of("max(1,000, tips, 900)", [tips]) == "from 1,000 to 1,200"
  expect bounds_of("gain * gain", [("-3", "4"), ("-3", "4")]) == "from -12 to 16"
}

test "each operator gives the least and the greatest that any numbers between the ends do" {
  text = each("a + b", "a - b", "a * b", "a / b", "min(a, b)", "max(a, b)")
  expression = formula_in(text)
  numbers = ["-3", "-0.5", "0", "1 / 3", "2"].map(it => number(it))
  var runs = List<List<Fraction>>()
  for first in 0..5 {
    for last in first..5 { runs.push(numbers[first..last + 1]) }
  }

  for left in runs {
    for right in runs {
      inputs = [left, right].map(run => Interval { low: run[0], high: run[run.size - 1] })
      if text == "a / b" and right.has(number("0")) {
        expect of_expression(expression, inputs) fails DivisionByZero {}
        continue
      }

      var values = left.flat_map(a => right.map(b => expression.value([a, b])))
      values.sort_with((a, b) => a.is_below(b))
      expect of_expression(expression, inputs)
        == Interval { low: values[0], high: values[values.size - 1] }
    }
  }
}

test "a rounding rounds each end in its own way" {
  ends = [("-2.5", "7.25")]
  expect bounds_of("round(a)", ends) == "from -3 to 7"
  expect bounds_of("round_up(a to 5)", ends) == "from -5 to 10"
  expect bounds_of("round_down(a to 0.2)", ends) == "from -2.40 to 7.20"
}

test "nothing brings bounds back once a divisor may be zero" {
  expect bounds_of(each("0 * (1 / a)", "min(1, 1 / a)", "0 / a"), [("0", "5")]) == "none"
}

test "only an end whose digits never end is rounded, and it goes outward" {
  expect bounds_of("100 / a", [("3", "6")]) == "from 16.6666 to 33.3334"
  expect bounds_of("-100 / a", [("3", "6")]) == "from -33.3334 to -16.6666"
  expect bounds_of("1 / a", [("128", "1,024")]) == "from 0.0009765625 to 0.0078125"
  expect bounds_of("a / 300,000", [("-2", "-1")]) == "from -0.0001 to 0"
  expect bounds_of("0.34 + a / 300,000", [("1", "2")]) == "from 0.34 to 0.3401"
}
