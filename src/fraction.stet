// Exact arithmetic on numbers of any size. Results are worked out and kept as fractions, so that a
// division loses nothing.
//
// The claims compare fractions by cross-multiplying: a/b equals c/d when a * d == c * b.
import big { Integer }
import ./ratio { Ratio }

pub type Fraction { pub readonly numerator: Integer, pub readonly denominator: Integer }
  claim @denominator.value() > 0

pub spec fn Fraction.top(self) -> Int { @numerator.value() }
pub spec fn Fraction.bottom(self) -> Int { @denominator.value() }

pub spec fn Fraction.ratio(self) -> Ratio { Ratio { top: @top(), bottom: @bottom() } }

pub spec fn Fraction.is_exactly(self, number: Ratio) -> Bool { @ratio().is_same(number) }

// Whether this is exactly top / bottom.
pub spec fn Fraction.equals(self, top: Int, bottom: Int) -> Bool {
  @top() * bottom == top * @bottom()
}

pub fn Fraction.whole(take number: Integer) -> Fraction {
  claim result.top() == number.value() and result.bottom() == 1

  Fraction { numerator: number, denominator: Integer.from_int(1) }
}

// Returns the fraction in its lowest terms, which keeps a long total's digits from piling up.
pub fn Fraction.new(numerator: Integer, denominator: Integer) -> Fraction {
  proved require denominator.value() > 0
  claim result.equals(numerator.value(), denominator.value())

  (top, bottom, _) = cancel(numerator, denominator)
  Fraction { numerator: top, denominator: bottom }
}

// Divides both by their greatest common factor, which it returns third. This is slow if both are
// long, so the arithmetic below cancels before it multiplies. Its answers are then in their lowest
// terms already.
fn cancel(top: Integer, bottom: Integer) -> (Integer, Integer, Integer) {
  proved require bottom.value() > 0
  claim result.0.value() * result.2.value() == top.value()
  claim result.1.value() * result.2.value() == bottom.value()
  claim result.1.value() > 0 and result.2.value() > 0

  factor = top.magnitude.gcd(bottom.magnitude).to_integer()
  above = divide_exactly(top, factor) else panic("a common factor divides the numerator")
  below = divide_exactly(bottom, factor) else panic("a common factor divides the denominator")
  (above, below, factor)
}

// Returns none if there would be a remainder.
pub fn divide_exactly(number: Integer, divisor: Integer) -> Integer? {
  claim if result is some(quotient) { quotient.value() * divisor.value() == number.value() }
  claim if divisor.value() > 0 and number.value() % divisor.value() == 0 { result is not none }

  division = try number.div_rem_truncated(divisor)
  if division.remainder.is_zero() { division.quotient } else { none }
}

pub fn Fraction.negated(self) -> Fraction {
  claim result.top() == -@top() and result.bottom() == @bottom()

  Fraction { numerator: @numerator.neg(), denominator: @denominator }
}

pub fn Fraction.plus(self, other: Fraction) -> Fraction {
  claim result.equals(@top() * other.bottom() + other.top() * @bottom(), @bottom() * other.bottom())

  // With short denominators, as in most notes, it's quicker to cancel just once.
  if @denominator.magnitude.limbs.size == 1 and other.denominator.magnitude.limbs.size == 1 {
    return Fraction(
      @numerator.mul(other.denominator).add(other.numerator.mul(@denominator)),
      @denominator.mul(other.denominator),
    )
  }

  // Only a factor that the denominators share can cancel with the sum.
  (ours, theirs, shared) = cancel(@denominator, other.denominator)
  (numerator, left, _) = cancel(@numerator.mul(theirs).add(other.numerator.mul(ours)), shared)
  Fraction { numerator, denominator: ours.mul(theirs.mul(left)) }
}

pub fn Fraction.minus(self, other: Fraction) -> Fraction {
  claim result.equals(@top() * other.bottom() - other.top() * @bottom(), @bottom() * other.bottom())

  @plus(other.negated())
}

pub fn Fraction.times(self, other: Fraction) -> Fraction {
  claim result.equals(@top() * other.top(), @bottom() * other.bottom())

  (our_top, their_bottom, _) = cancel(@numerator, other.denominator)
  (their_top, our_bottom, _) = cancel(other.numerator, @denominator)
  Fraction { numerator: our_top.mul(their_top), denominator: our_bottom.mul(their_bottom) }
}

pub fn Fraction.divided_by(self, other: Fraction) -> Fraction? {
  claim (result is none) == (other.top() == 0)
  claim if result is some(quotient) {
    quotient.equals(@top() * other.bottom(), @bottom() * other.top())
  }

  if other.numerator.is_zero() { return none }
  numerator = if other.numerator.negative { other.denominator.neg() } else { other.denominator }
  @times(Fraction { numerator, denominator: other.numerator.abs() })
}

pub fn Fraction.is_below(self, other: Fraction) -> Bool {
  claim result == (@top() * other.bottom() < other.top() * @bottom())

  @numerator.mul(other.denominator).compare(other.numerator.mul(@denominator)) < 0
}

// Rounds to a whole number.
pub fn Fraction.rounded(self, rounding: Round) -> Fraction {
  claim result.bottom() == 1 and big.is_rounded_quotient(result.top(), @top(), @bottom(), rounding)

  // Rounding never moves a number by a whole unit, so a whole number stays as it is.
  claim -@bottom() < result.top() * @bottom() - @top() < @bottom()

  whole = @numerator.div_rounded(@denominator, rounding) else panic("a denominator isn't zero")
  Fraction.whole(whole)
}
