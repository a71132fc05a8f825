import big { Integer }

fn ratio(top: Int, bottom: Int) -> Fraction {
  Fraction.whole(Integer.from_int(top)).divided_by(Fraction.whole(Integer.from_int(bottom)))
    else panic("the tests don't divide by zero here")
}

fn reduced(top: Integer, bottom: Integer) -> Fraction {
  if bottom.sign() <= 0 { panic("the tests give a positive denominator here") }
  Fraction(top, bottom)
}

// Small numbers with many factors in common, and one that's too long for an Int.
fn each_denominator() -> Integer {
  Integer.from_int(each(1, 4, 6, 9)).mul(Integer.from_int(10).pow(each(0, 25)))
}

test "tenths add up exactly" { expect ratio(1, 10).plus(ratio(2, 10)) == ratio(3, 10) }

test "a division can be undone" (top: Int, bottom: Int) {
  quotient = ratio(top, 1).divided_by(ratio(bottom, 1))
  expect (quotient is none) == (bottom == 0)
  if quotient is some(found) { expect found.times(ratio(bottom, 1)) == ratio(top, 1) }
}

test "a sum can be undone, however large it is" (a: Int, b: Int) {
  expect ratio(a, 3).plus(ratio(b, 7)).minus(ratio(b, 7)) == ratio(a, 3)
}

test "each answer is in its lowest terms" {
  (a, b) = (Integer.from_int(each(-3, 0, 1, 2, 5)), each_denominator())
  (c, d) = (Integer.from_int(each(-5, -1, 0, 3, 4)), each_denominator())
  (x, y) = (reduced(a, b), reduced(c, d))
  expect x.plus(y) == reduced(a.mul(d).add(c.mul(b)), b.mul(d))
  expect x.times(y) == reduced(a.mul(c), b.mul(d))
  if not c.is_zero() {
    expect x.divided_by(y) == reduced(a.mul(d).mul_int(c.sign()), b.mul(c.abs()))
  }
}

test "fractions are ordered by value" {
  expect ratio(1, -2).is_below(ratio(1, 3))
  expect not ratio(2, 4).is_below(ratio(1, 2))
}

test "rounding treats a loss as it does a gain" {
  sign = each(1, -1)
  expect ratio(sign * 5, 2).rounded(:half_up) == ratio(sign * 3, 1)
  expect ratio(sign * 249, 100).rounded(:half_up) == ratio(sign * 2, 1)
  expect ratio(sign * 201, 100).rounded(:up) == ratio(sign * 3, 1)
  expect ratio(sign * 299, 100).rounded(:down) == ratio(sign * 2, 1)
}
