// Arithmetic on numbers that are only known to lie between two ends. Each operation gives the least
// and the greatest that it could, with each operand anywhere in its own interval.
import big { Integer }
import ./figure { Figure }
import ./formula { DivisionByZero, Expression, Operator }
import ./fraction { Fraction }

pub data Interval { low: Fraction, high: Fraction }

pub fn Interval.just(number: Fraction) -> Interval { Interval { low: number, high: number } }

pub fn Interval.plus(self, other: Interval) -> Interval {
  Interval { low: @low.plus(other.low), high: @high.plus(other.high) }
}

// `inputs` has an interval for each of the formula's references. It fails if a divisor may be zero.
pub fn of_expression(expression: Expression, inputs: [Interval]) -> Interval fails DivisionByZero {
  match expression {
    :number(figure) => Interval.just(figure.fraction())
    :reference(at) => inputs[at]
    :negated(inner) => {
      found = of_expression(inner, inputs)
      Interval { low: found.high.negated(), high: found.low.negated() }
    }
    :chain(first, steps) => {
      var so_far = of_expression(first, inputs)
      for step in steps {
        so_far = apply(so_far, step.operator, of_expression(step.operand, inputs))
      }

      so_far
    }
    :rounded(inner, rounding) => {
      found = of_expression(inner, inputs)
      spanning(formula.round(found.low, rounding), formula.round(found.high, rounding))
    }
  }
}

// While one operand stays put, each operator only rises or only falls with the other, unless a
// divisor passes through zero. So its least and greatest are among those at the operands' ends.
fn apply(left: Interval, operator: Operator, right: Interval) -> Interval {
  if operator is :divided_by and right.has_zero() { fail DivisionByZero {} }
  at_low = apply_to_number(left.low, operator, right)
  at_high = apply_to_number(left.high, operator, right)
  Interval {
    low: if at_high.low.is_below(at_low.low) { at_high.low } else { at_low.low },
    high: if at_low.high.is_below(at_high.high) { at_high.high } else { at_low.high },
  }
}

fn apply_to_number(left: Fraction, operator: Operator, right: Interval) -> Interval {
  spanning(formula.apply(left, operator, right.low), formula.apply(left, operator, right.high))
}

fn spanning(take a: Fraction, take b: Fraction) -> Interval {
  if b.is_below(a) { Interval { low: b, high: a } } else { Interval { low: a, high: b } }
}

fn Interval.has_zero(self) -> Bool { @low.numerator.sign() <= 0 <= @high.numerator.sign() }

// An end whose digits never end is rounded outward, so that no number is left out.
pub fn Interval.text(self) -> Text {
  "from {written_out(@low, :floor).text()} to {written_out(@high, :ceiling).text()}"
}

fn written_out(end: Fraction, outward: Round) -> Figure {
  if Figure.exactly(end) is some(exact) { return exact }
  units = end.times(Fraction.whole(Integer.from_int(10_000))).rounded(outward)
  Figure { units: units.numerator, places: 4 }
}
