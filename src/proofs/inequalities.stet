// What arithmetic does to the order of numbers. Only the proofs about intervals use this.
import big
import ../formula { Operator, Rounding }
import ../ratio { Ratio }

// Either of `a` and `b` may be the lower.
pub spec fn is_between(a: Ratio, number: Ratio, b: Ratio) -> Bool {
  (a.is_at_most(number) and number.is_at_most(b)) or (b.is_at_most(number) and number.is_at_most(a))
}

spec fn are_between(a: Ratio?, number: Ratio?, b: Ratio?) -> Bool {
  a is some(first)
    and number is some(middle)
    and b is some(last)
    and is_between(first, middle, last)
}

pub proof fn is_transitive(a: Ratio, b: Ratio, c: Ratio) {
  claim if a.is_at_most(b) and b.is_at_most(c) { a.is_at_most(c) }
}

pub proof fn sums_keep_order(a: Ratio, b: Ratio, c: Ratio, d: Ratio) {
  require a.is_at_most(b), c.is_at_most(d)
  claim a.plus(c).is_at_most(b.plus(d))
}

proof fn products_keep_or_reverse_order(a: Ratio, b: Ratio, factor: Ratio) {
  require a.is_at_most(b), factor.bottom > 0
  claim if factor.top >= 0 { a.times(factor).is_at_most(b.times(factor)) }
  claim if factor.top <= 0 { b.times(factor).is_at_most(a.times(factor)) }
}

proof fn products_stay_between(a: Ratio, number: Ratio, b: Ratio, factor: Ratio) {
  require is_between(a, number, b), factor.bottom > 0
  claim is_between(a.times(factor), number.times(factor), b.times(factor))

  spec low = if a.is_at_most(number) and number.is_at_most(b) { a } else { b }
  spec high = if a.is_at_most(number) and number.is_at_most(b) { b } else { a }
  products_keep_or_reverse_order(low, number, factor)
  products_keep_or_reverse_order(number, high, factor)
}

pub proof fn left_stays_between(
  operator: Operator,
  low: Ratio,
  left: Ratio,
  high: Ratio,
  right: Ratio,
) {
  require low.is_at_most(left), left.is_at_most(high), right.bottom > 0
  require operator is not :divided_by or right.top != 0
  claim are_between(
    operator.meaning(low, right),
    operator.meaning(left, right),
    operator.meaning(high, right),
  )

  match operator {
    :plus | :minus => {
      spec added = if operator is :plus { right } else { right.negated() }

      // Adding the same number keeps `left` on its side of each end.
      sums_keep_order(low, left, added, added)
      sums_keep_order(left, high, added, added)
    }
    :times => products_stay_between(low, left, high, right)
    :divided_by => products_stay_between(low, left, high, right.inverse())
    :min | :max => {}
  }
}

pub proof fn right_stays_between(
  operator: Operator,
  left: Ratio,
  low: Ratio,
  right: Ratio,
  high: Ratio,
) {
  require low.is_at_most(right), right.is_at_most(high), left.bottom > 0
  require operator is not :divided_by or low.top > 0 or high.top < 0
  claim are_between(
    operator.meaning(left, low),
    operator.meaning(left, right),
    operator.meaning(left, high),
  )

  match operator {
    :minus => {
      // The more that's taken away, the less is left.
      sums_keep_order(left, left, right.negated(), low.negated())
      sums_keep_order(left, left, high.negated(), right.negated())
    }
    :times => products_stay_between(low, right, high, left)
    :divided_by => products_stay_between(low.inverse(), right.inverse(), high.inverse(), left)
    :plus | :min | :max => {}
  }
}

proof fn whole_numbers_keep_order(a: Ratio, b: Ratio, mode: Round) {
  claim if a.is_at_most(b) { a.rounded(mode).is_at_most(b.rounded(mode)) }

  // Write both over the same denominator.
  if a.is_at_most(b) {
    spec wide_a = Ratio { top: a.top * b.bottom, bottom: a.bottom * b.bottom }
    spec wide_b = Ratio { top: b.top * a.bottom, bottom: a.bottom * b.bottom }
    spec p = wide_a.rounded(mode).top
    spec q = wide_b.rounded(mode).top
    ratio.same_rounding(p, wide_a, a, mode)
    ratio.same_rounding(q, wide_b, b, mode)
    quotients_keep_order(p, wide_a.top, q, wide_b.top, wide_a.bottom, mode)
  }
}

proof fn quotients_keep_order(p: Int, a: Int, q: Int, b: Int, divisor: Int, mode: Round) {
  require a <= b, divisor > 0
  require big.is_rounded_quotient(p, a, divisor, mode), big.is_rounded_quotient(q, b, divisor, mode)
  claim p <= q
}

pub proof fn rounding_stays_between(rounding: Rounding, low: Ratio, number: Ratio, high: Ratio) {
  spec unit = rounding.unit.ratio()

  require low.is_at_most(number), number.is_at_most(high), unit.top != 0

  claim are_between(rounding.meaning(low), rounding.meaning(number), rounding.meaning(high))

  products_stay_between(low, number, high, unit.inverse())
  spec a = low.times(unit.inverse())
  spec units = number.times(unit.inverse())
  spec b = high.times(unit.inverse())

  // Rounding keeps the number on its side of each end.
  whole_numbers_keep_order(a, units, rounding.mode)
  whole_numbers_keep_order(units, b, rounding.mode)
  products_stay_between(
    a.rounded(rounding.mode),
    units.rounded(rounding.mode),
    b.rounded(rounding.mode),
    unit,
  )
}
