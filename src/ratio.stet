// Schoolbook arithmetic on fractions, which the claims use to say what number a formula gives.
// None of it runs, and it shares nothing with the code that it judges.
import big

// The number top / bottom, which needn't be in its lowest terms.
pub spec data Ratio { top: Int, bottom: Int }

pub spec fn Ratio.is_same(self, other: Ratio) -> Bool {
  @bottom > 0 and other.bottom > 0 and @top * other.bottom == other.top * @bottom
}

pub spec fn Ratio.is_below(self, other: Ratio) -> Bool { @top * other.bottom < other.top * @bottom }

pub spec fn Ratio.is_at_most(self, other: Ratio) -> Bool {
  @bottom > 0 and other.bottom > 0 and not other.is_below(self)
}

pub spec fn Ratio.negated(self) -> Ratio { Ratio { top: -@top, bottom: @bottom } }

pub spec fn Ratio.plus(self, other: Ratio) -> Ratio {
  Ratio { top: @top * other.bottom + other.top * @bottom, bottom: @bottom * other.bottom }
}

pub spec fn Ratio.times(self, other: Ratio) -> Ratio {
  Ratio { top: @top * other.top, bottom: @bottom * other.bottom }
}

pub spec fn Ratio.inverse(self) -> Ratio {
  if @top < 0 {
    Ratio { top: -@bottom, bottom: -@top }
  } else {
    Ratio { top: @bottom, bottom: @top }
  }
}

// The whole number on one side of this or the other, as `rounding` says.
pub spec fn Ratio.rounded(self, rounding: Round) -> Ratio {
  claim result.bottom == 1
  claim if @bottom > 0 { big.is_rounded_quotient(result.top, @top, @bottom, rounding) }

  below = if @bottom > 0 { @top.floor_div(@bottom) } else { 0 }
  is_down = big.is_rounded_quotient(below, @top, @bottom, rounding)
  Ratio { top: if is_down { below } else { below + 1 }, bottom: 1 }
}

// Whether it's as far from `a` to `b` as from `c` to `d`.
pub spec fn are_same_moves(a: Ratio, b: Ratio, c: Ratio, d: Ratio) -> Bool {
  a.bottom > 0
    and b.bottom > 0
    and c.bottom > 0
    and d.bottom > 0
    and b.plus(a.negated()).is_same(d.plus(c.negated()))
}

pub proof fn move_is_added(a: Ratio, b: Ratio, move: Ratio, c: Ratio, d: Ratio) {
  require a.bottom > 0, c.bottom > 0, d.bottom > 0
  require move.is_same(d.plus(c.negated())), b.is_same(a.plus(move))
  claim are_same_moves(a, b, c, d)
}

pub proof fn moves_add_up(a: Ratio, b: Ratio, c: Ratio, d: Ratio, e: Ratio, f: Ratio, g: Ratio) {
  require are_same_moves(a, b, d, e), are_same_moves(b, c, f, g)
  claim are_same_moves(a, c, d.plus(f), e.plus(g))
}

pub proof fn same_ends(a: Ratio, b: Ratio, c: Ratio, d: Ratio) {
  require are_same_moves(a, b, c, d), a.is_same(c)
  claim b.is_same(d)

  spec ours = b.plus(a.negated()).plus(a)
  spec theirs = d.plus(c.negated()).plus(c)

  // Adding equal starts to equal moves gives equal sums.
  same_sums(b.plus(a.negated()), a, d.plus(c.negated()), c)
  same_is_transitive(b, ours, theirs)
}

// The lemmas below say that an answer doesn't depend on how its numbers are written, so the code is
// free to cancel common factors.

pub proof fn same_is_transitive(a: Ratio, b: Ratio, c: Ratio) {
  require a.is_same(b), b.is_same(c)
  claim a.is_same(c)
}

pub proof fn same_sums(a: Ratio, b: Ratio, c: Ratio, d: Ratio) {
  require a.is_same(c), b.is_same(d)
  claim a.plus(b).is_same(c.plus(d))
}

pub proof fn same_products(a: Ratio, b: Ratio, c: Ratio, d: Ratio) {
  require a.is_same(c), b.is_same(d)
  claim a.times(b).is_same(c.times(d))
}

pub proof fn same_inverses(a: Ratio, b: Ratio) {
  require a.is_same(b)
  claim (a.top == 0) == (b.top == 0)
  claim if a.top != 0 { a.inverse().is_same(b.inverse()) }
}

pub proof fn same_order(a: Ratio, b: Ratio, c: Ratio, d: Ratio) {
  require a.is_same(c), b.is_same(d)
  claim a.is_below(b) == c.is_below(d)
}

pub proof fn same_rounding(whole: Int, a: Ratio, b: Ratio, rounding: Round) {
  require a.is_same(b), big.is_rounded_quotient(whole, a.top, a.bottom, rounding)
  claim whole == b.rounded(rounding).top

  // Rounding asks only how the error compares with zero, with half a unit and with a whole one.
  spec ours = whole * a.bottom - a.top
  spec theirs = whole * b.bottom - b.top
  same_signs(a.top, a.bottom, b.top, b.bottom)  // It also asks which way is away from zero.
  same_signs(ours, a.bottom, theirs, b.bottom)
  same_signs(ours - a.bottom, a.bottom, theirs - b.bottom, b.bottom)
  same_signs(ours + a.bottom, a.bottom, theirs + b.bottom, b.bottom)
  same_signs(2 * ours - a.bottom, a.bottom, 2 * theirs - b.bottom, b.bottom)
  same_signs(2 * ours + a.bottom, a.bottom, 2 * theirs + b.bottom, b.bottom)
}

proof fn same_signs(top: Int, bottom: Int, other_top: Int, other_bottom: Int) {
  require bottom > 0, other_bottom > 0, top * other_bottom == other_top * bottom
  claim (top < 0) == (other_top < 0) and (top > 0) == (other_top > 0)
}
