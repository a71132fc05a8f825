// A formula, and its arithmetic. Looking up what it refers to is another module's job, so nothing
// here can meet a missing amount.
import ./figure { Figure }
import ./fraction { Fraction }

pub data Formula {
  expression: Expression,
  references: List<Reference>,
  has_guess: Bool,  // It has a ~ somewhere.
}

pub type Reference = name(Text) | total(tag: Text, Scope)

// Where a total looks for its tag.
pub type Scope =
  | everywhere
  | here                 // The section that the formula is in.
  | section(List<Text>)  // A section's title, after those of any that it's inside.

pub type Expression =
  | number(Figure)
  | reference(Size)  // A position in the formula's references.
  | negated(Expression)
  | chain(Expression, List<Step>)  // The steps are taken from left to right.
  | rounded(Expression, Rounding)

pub data Step { operator: Operator, operand: Expression }
pub type Operator = plus | minus | times | divided_by | min | max

// Rounds to a multiple of `unit`, such as 0.01 or 50.
pub data Rounding { mode: Round, unit: Figure }

pub data DivisionByZero {}

// Whether this is just a number, so that there's nothing to work out.
pub fn Expression.is_literal(self) -> Bool { self is :number(_) | :negated(:number(_)) }

// `values` has the value of each of the formula's references.
pub fn Expression.value(self, values: [Fraction]) -> Fraction fails DivisionByZero {
  match self {
    :number(figure) => figure.fraction()
    :reference(at) => values[at]
    :negated(inner) => inner.value(values).negated()
    :chain(first, steps) => {
      var so_far = first.value(values)
      for step in steps {
        so_far = apply(so_far, step.operator, step.operand.value(values))
      }

      so_far
    }
    :rounded(inner, rounding) => {
      unit = rounding.unit.fraction()
      apply(inner.value(values), :divided_by, unit).rounded(rounding.mode).times(unit)
    }
  }
}

fn apply(left: Fraction, operator: Operator, right: Fraction) -> Fraction {
  match operator {
    :plus => left.plus(right)
    :minus => left.minus(right)
    :times => left.times(right)
    :divided_by => left.divided_by(right) else fail DivisionByZero {}
    :min => if right.is_below(left) { right } else { left }
    :max => if left.is_below(right) { right } else { left }
  }
}
