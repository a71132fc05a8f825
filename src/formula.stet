// A formula, and its arithmetic. Looking up what it refers to is another module's job, so nothing
// here can meet a missing amount.
import ./figure { Figure }
import ./fraction { Fraction }
import ./ratio { Ratio }

pub data Formula {
  expression: Expression,
  references: List<Reference>,
  has_guess: Bool,  // It has a ~ somewhere.
}

pub type Reference = name(Text) | total(tag: Text, Scope)

// Where a total looks for its tag.
pub type Scope =
  | everywhere
  | here                 // The section that the formula is in.
  | section(List<Text>)  // A section's title, after those of any that it's inside.

pub type Expression =
  | number(Figure)
  | reference(Size)  // A position in the formula's references.
  | negated(Expression)
  | chain(Expression, List<Step>)  // The steps are taken from left to right.
  | rounded(Expression, Rounding)

pub data Step { operator: Operator, operand: Expression }
pub type Operator = plus | minus | times | divided_by | min | max

// Rounds to a multiple of `unit`, such as 0.01 or 50.
pub data Rounding { mode: Round, unit: Figure }

pub data DivisionByZero {}

// Whether this is just a number, so that there's nothing to work out.
pub fn Expression.is_literal(self) -> Bool { self is :number(_) | :negated(:number(_)) }

// The number in a guess that's a plain amount, such as ~900 or -~5%.
pub fn Formula.guessed_amount(self) -> Figure? {
  if not @has_guess { return none }
  match @expression {
    :number(figure) => figure
    :negated(:number(figure)) => figure.negated()
    else => none
  }
}

// The number that an expression stands for, or none if it divides by zero. `numbers` has the number
// of each of the formula's references.
pub spec fn Expression.meaning(self, numbers: [Ratio]) -> Ratio? {
  match self {
    :number(figure) => figure.ratio()
    :reference(at) => numbers.get(at)
    :negated(inner) => (try inner.meaning(numbers)).negated()
    :chain(first, steps) => after_steps(try first.meaning(numbers), steps, steps.size, numbers)
    :rounded(inner, rounding) => rounding.meaning(try inner.meaning(numbers))
  }
}

// What the first `count` steps make of `start`.
pub spec fn after_steps(start: Ratio, steps: [Step], count: Int, numbers: [Ratio]) -> Ratio? {
  if not 0 < count <= steps.size { return start }
  so_far = try after_steps(start, steps, count - 1, numbers)
  steps[count - 1].operator.meaning(so_far, try steps[count - 1].operand.meaning(numbers))
}

pub spec fn Operator.meaning(self, left: Ratio, right: Ratio) -> Ratio? {
  match self {
    :plus => left.plus(right)
    :minus => left.plus(right.negated())
    :times => left.times(right)
    :divided_by => if right.top == 0 { none } else { left.times(right.inverse()) }
    :min => if left.is_below(right) { left } else { right }
    :max => if left.is_below(right) { right } else { left }
  }
}

pub spec fn Rounding.meaning(self, number: Ratio) -> Ratio? {
  units = try Operator.divided_by.meaning(number, @unit.ratio())
  units.rounded(@mode).times(@unit.ratio())
}

// Rounding to a unit such as 0.01 gives a whole number of them, less than one unit away.
pub proof fn rounding_stays_near(number: Ratio, rounding: Rounding) {
  spec unit = rounding.unit.ratio()

  require number.bottom > 0, unit.top > 0

  claim rounding.meaning(number) is some(rounded)
    and rounded.bottom == unit.bottom
    and rounded.top % unit.top == 0
    and rounded.is_below(number.plus(unit))
    and number.is_below(rounded.plus(unit))

  spec units = number.times(unit.inverse())
  spec error = units.rounded(rounding.mode).top * units.bottom - units.top
  prove error * unit.bottom < units.bottom * unit.bottom
  prove -error * unit.bottom < units.bottom * unit.bottom
}

pub spec fn are_exactly(values: [Fraction], numbers: [Ratio]) -> Bool {
  values.size == numbers.size and every at, value in values { value.is_exactly(numbers[at]) }
}

// `values` has the value of each of the formula's references.
pub fn Expression.value(self, values: [Fraction]) -> Fraction fails DivisionByZero {
  claim every numbers: List<Ratio> {
    if are_exactly(values, numbers) {
      if @meaning(numbers) is some(exact) { succeeds and result.is_exactly(exact) } else { fails }
    }
  }

  match self {
    :number(figure) => figure.fraction()
    :reference(at) => values[at]
    :negated(inner) => inner.value(values).negated()
    :chain(first, steps) => {
      var so_far = first.value(values)
      for at, step in steps {
        invariant every numbers: List<Ratio> {
          if are_exactly(values, numbers) {
            first.meaning(numbers) is some(start)
              and after_steps(start, steps, at, numbers) is some(exact)
              and so_far.is_exactly(exact)
          }
        }

        prove every numbers: List<Ratio> {
          if are_exactly(values, numbers) and @meaning(numbers) is not none {
            first.meaning(numbers) is some(start)
              and after_steps(start, steps, at + 1, numbers) is not none
          }
        } by {
          if first.meaning(numbers) is some(start) {
            no_step_recovers(start, steps, at + 1, steps.size, numbers)
          }
        }

        so_far = apply(so_far, step.operator, step.operand.value(values))
      }

      so_far
    }
    :rounded(inner, rounding) => round(inner.value(values), rounding)
  }
}

pub fn apply(left: Fraction, operator: Operator, right: Fraction) -> Fraction {
  claim every a: Ratio, b: Ratio {
    if left.is_exactly(a) and right.is_exactly(b) {
      if operator.meaning(a, b) is some(exact) {
        succeeds and result.is_exactly(exact)
      } else {
        fails
      }
    }
  } by {
    same_answers(operator, left.ratio(), right.ratio(), a, b)
    if succeeds
        and operator.meaning(left.ratio(), right.ratio()) is some(ours)
        and operator.meaning(a, b) is some(exact) {
      ratio.same_is_transitive(result.ratio(), ours, exact)
    }
  }

  match operator {
    :plus => left.plus(right)
    :minus => left.minus(right)
    :times => left.times(right)
    :divided_by => left.divided_by(right) else fail DivisionByZero {}
    :min => if right.is_below(left) { right } else { left }
    :max => if left.is_below(right) { right } else { left }
  }
}

pub fn round(number: Fraction, rounding: Rounding) -> Fraction {
  claim every exact: Ratio {
    if number.is_exactly(exact) {
      if rounding.meaning(exact) is some(rounded) {
        succeeds and result.is_exactly(rounded)
      } else {
        fails
      }
    }
  }

  unit = rounding.unit.fraction()
  units = apply(number, :divided_by, unit)
  whole = units.rounded(rounding.mode)
  prove every exact: Ratio {
    if units.is_exactly(exact) { whole.is_exactly(exact.rounded(rounding.mode)) }
  } by {
    ratio.same_rounding(whole.top(), units.ratio(), exact, rounding.mode)
  }

  apply(whole, :times, unit)
}

proof fn same_answers(operator: Operator, a: Ratio, b: Ratio, c: Ratio, d: Ratio) {
  require a.is_same(c), b.is_same(d)
  claim (operator.meaning(a, b) is none) == (operator.meaning(c, d) is none)
  claim if operator.meaning(a, b) is some(x) and operator.meaning(c, d) is some(y) { x.is_same(y) }

  match operator {
    :plus => ratio.same_sums(a, b, c, d)
    :minus => ratio.same_sums(a, b.negated(), c, d.negated())
    :times => ratio.same_products(a, b, c, d)
    :divided_by => {
      // Equal divisors have equal inverses.
      ratio.same_inverses(b, d)

      // Dividing is multiplying by the inverse.
      if b.top != 0 { ratio.same_products(a, b.inverse(), c, d.inverse()) }
    }
    :min | :max => ratio.same_order(a, b, c, d)
  }
}

// Once a step has divided by zero, no later step brings a number back.
proof fn no_step_recovers(start: Ratio, steps: [Step], done: Int, count: Int, numbers: [Ratio]) {
  require 0 <= done <= count <= steps.size
  claim if after_steps(start, steps, done, numbers) is none {
    after_steps(start, steps, count, numbers) is none
  }

  if done < count { no_step_recovers(start, steps, done, count - 1, numbers) }
}
