// Arithmetic on numbers that are only known to lie between two ends. Each operation gives the least
// and the greatest that it could, with each operand anywhere in its own interval.
import ./figure { Figure }
import ./formula { DivisionByZero, Expression, Operator, Rounding }
import ./fraction { Fraction }
import ./numeral
import ./proofs/inequalities
import ./ratio { Ratio }

pub data Interval { low: Fraction, high: Fraction }

pub spec fn Interval.has(self, number: Ratio) -> Bool {
  @low.ratio().is_at_most(number) and number.is_at_most(@high.ratio())
}

pub spec fn have_each(intervals: [Interval], numbers: [Ratio]) -> Bool {
  intervals.size == numbers.size and every at, found in intervals { found.has(numbers[at]) }
}

pub fn Interval.just(number: Fraction) -> Interval {
  claim every exact: Ratio { result.has(exact) == number.is_exactly(exact) }

  Interval { low: number, high: number }
}

pub fn Interval.plus(self, other: Interval) -> Interval {
  claim every a: Ratio, b: Ratio {
    if @has(a) and other.has(b) { result.has(a.plus(b)) }
  } by {
    inequalities.sums_keep_order(@low.ratio(), a, other.low.ratio(), b)
    inequalities.sums_keep_order(a, @high.ratio(), b, other.high.ratio())
    inequalities.is_transitive(result.low.ratio(), @low.ratio().plus(other.low.ratio()), a.plus(b))
    inequalities.is_transitive(
      a.plus(b),
      @high.ratio().plus(other.high.ratio()),
      result.high.ratio(),
    )
  }

  Interval { low: @low.plus(other.low), high: @high.plus(other.high) }
}

// `inputs` has an interval for each of the formula's references. It fails if a divisor may be zero.
pub fn of_expression(expression: Expression, inputs: [Interval]) -> Interval fails DivisionByZero {
  claim every numbers: List<Ratio> {
    if succeeds and have_each(inputs, numbers) {
      expression.meaning(numbers) is some(exact) and result.has(exact)
    }
  }

  match expression {
    :number(figure) => Interval.just(figure.fraction())
    :reference(at) => inputs[at]
    :negated(inner) => of_expression(inner, inputs).negated()
    :chain(first, steps) => {
      var so_far = of_expression(first, inputs)
      for at, step in steps {
        invariant every numbers: List<Ratio> {
          if have_each(inputs, numbers) {
            first.meaning(numbers) is some(start)
              and formula.after_steps(start, steps, at, numbers) is some(exact)
              and so_far.has(exact)
          }
        }

        so_far = apply(so_far, step.operator, of_expression(step.operand, inputs))
      }

      so_far
    }
    :rounded(inner, rounding) => of_expression(inner, inputs).rounded(rounding)
  }
}

fn Interval.negated(self) -> Interval {
  claim every number: Ratio {
    if @has(number) { result.has(number.negated()) }
  }

  Interval { low: @high.negated(), high: @low.negated() }
}

fn Interval.rounded(self, rounding: Rounding) -> Interval {
  claim every number: Ratio {
    if succeeds and @has(number) {
      rounding.meaning(number) is some(exact) and result.has(exact)
    }
  } by {
    inequalities.rounding_stays_between(rounding, @low.ratio(), number, @high.ratio())
    if rounding.meaning(@low.ratio()) is some(a)
        and rounding.meaning(number) is some(exact)
        and rounding.meaning(@high.ratio()) is some(b) {
      has_all_between(result, a, exact, b)
    }
  }

  spanning(formula.round(@low, rounding), formula.round(@high, rounding))
}

// While one operand stays put, each operator only rises or only falls with the other, unless a
// divisor passes through zero. So its least and greatest are among those at the operands' ends.
fn apply(left: Interval, operator: Operator, right: Interval) -> Interval {
  claim every a: Ratio, b: Ratio {
    if succeeds and left.has(a) and right.has(b) {
      operator.meaning(a, b) is some(exact) and result.has(exact)
    }
  } by {
    inequalities.left_stays_between(operator, left.low.ratio(), a, left.high.ratio(), b)
    if operator.meaning(left.low.ratio(), b) is some(first)
        and operator.meaning(a, b) is some(exact)
        and operator.meaning(left.high.ratio(), b) is some(last) {
      has_all_between(result, first, exact, last)
    }
  }

  joined(apply_to_number(left.low, operator, right), apply_to_number(left.high, operator, right))
}

fn apply_to_number(left: Fraction, operator: Operator, right: Interval) -> Interval {
  claim every number: Ratio {
    if succeeds and right.has(number) {
      operator.meaning(left.ratio(), number) is some(exact) and result.has(exact)
    }
  } by {
    inequalities.right_stays_between(
      operator,
      left.ratio(),
      right.low.ratio(),
      number,
      right.high.ratio(),
    )
    if operator.meaning(left.ratio(), right.low.ratio()) is some(first)
        and operator.meaning(left.ratio(), number) is some(exact)
        and operator.meaning(left.ratio(), right.high.ratio()) is some(last) {
      has_all_between(result, first, exact, last)
    }
  }

  if operator is :divided_by and right.has_zero() { fail DivisionByZero {} }
  spanning(formula.apply(left, operator, right.low), formula.apply(left, operator, right.high))
}

fn spanning(a: Fraction, b: Fraction) -> Interval {
  claim every number: Ratio {
    if a.is_exactly(number) or b.is_exactly(number) { result.has(number) }
  }

  joined(Interval.just(a), Interval.just(b))
}

fn joined(take a: Interval, take b: Interval) -> Interval {
  claim every number: Ratio {
    if a.has(number) or b.has(number) { result.has(number) }
  } by {
    inequalities.is_transitive(result.low.ratio(), a.low.ratio(), number)
    inequalities.is_transitive(result.low.ratio(), b.low.ratio(), number)
    inequalities.is_transitive(number, a.high.ratio(), result.high.ratio())
    inequalities.is_transitive(number, b.high.ratio(), result.high.ratio())
  }

  Interval {
    low: if b.low.is_below(a.low) { b.low } else { a.low },
    high: if a.high.is_below(b.high) { b.high } else { a.high },
  }
}

proof fn has_all_between(found: Interval, a: Ratio, number: Ratio, b: Ratio) {
  require found.has(a), found.has(b), inequalities.is_between(a, number, b)
  claim found.has(number)
}

fn Interval.has_zero(self) -> Bool { @low.numerator.sign() <= 0 <= @high.numerator.sign() }

// An end whose digits never end is rounded outward, so that no number is left out.
pub fn Interval.text(self) -> Text {
  claim every number: Ratio {
    if @has(number) { says_within(result, number) }
  }

  low = written_out(@low, :floor).text()
  high = written_out(@high, :ceiling).text()
  "from {low} to {high}"
}

// Whether someone who reads `text` learns of bounds that this number is within.
pub spec fn says_within(text: [u8], number: Ratio) -> Bool {
  any low: Text, high: Text {
    text == "from ".bytes + low.bytes + " to ".bytes + high.bytes
      and numeral.is_plain(low)
      and numeral.is_plain(high)
      and numeral.meaning(low).is_at_most(number)
      and number.is_at_most(numeral.meaning(high))
  }
}

fn written_out(end: Fraction, outward: Round) -> Figure {
  claim if outward is :floor { result.ratio().is_at_most(end.ratio()) }
  claim if outward is :ceiling { end.ratio().is_at_most(result.ratio()) }
  claim if figure.digits_end(end.ratio()) { end.is_exactly(result.ratio()) }

  Figure.exactly(end) else Figure.near(end, outward)
}
