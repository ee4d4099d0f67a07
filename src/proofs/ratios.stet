part of ratios

// Logs that aren't above 0, even NaNs, all count as 0.
pub proof fn growth_rises(value: Finite, a: F64, b: F64) {
  require a <= b or not (a > 0.0)

  claim 0.0 < shrunk(value, b) <= shrunk(value, a) <= nearest_positive(value)
  claim nearest_positive(value) <= grown(value, a) <= grown(value, b)

  (a1, a2, a3) = (factor(a), factor(a - stride), factor(a - 2.0 * stride))
  (b1, b2, b3) = (factor(b), factor(b - stride), factor(b - 2.0 * stride))
  factor_rises(a, b)
  later_factor_rises(a, b, stride)
  later_factor_rises(a, b, 2.0 * stride)

  multiplying_rises(value, value, value, a1, b1)
  multiplying_rises(value, value * a1, value * b1, a2, b2)
  multiplying_rises(value, value * a1 * a2, value * b1 * b2, a3, b3)

  dividing_falls(value, value, value, a1, b1)
  dividing_falls(value, value / a1, value / b1, a2, b2)
  dividing_falls(value, value / a1 / a2, value / b1 / b2, a3, b3)
}

spec fn are_grown(start: F64, near: F64, far: F64) -> Bool {
  if start > 0.0 { start <= near <= far } else { near <= 0.0 and far <= 0.0 }
}

spec fn are_shrunk(start: F64, near: F64, far: F64) -> Bool {
  if start > 0.0 { 0.0 <= far <= near <= start } else { near <= 0.0 and far <= 0.0 }
}

proof fn multiplying_rises(start: Finite, near: F64, far: F64, a: Finite, b: Finite) {
  require are_grown(start, near, far), 1.0 <= a <= b

  claim are_grown(start, near * a, far * b)

  if start > 0.0 {
    prove near <= near * a
    prove near * a <= near * b
    floats.scaling_rises(b, near, far)
  }
}

proof fn dividing_falls(start: Finite, near: F64, far: F64, a: Finite, b: Finite) {
  require are_shrunk(start, near, far), 1.0 <= a <= b

  claim are_shrunk(start, near / a, far / b)

  if start > 0.0 {
    floats.inverse_falls(near, 1.0, a)
    floats.inverse_falls(near, a, b)
    floats.scaling_rises(b, far, near)
  }
}

// The prover is much slower to find this within the whole product.
proof fn later_factor_rises(a: F64, b: F64, passed: Finite) {
  require a <= b or not (a > 0.0), passed > 0.0

  claim 1.0 <= factor(a - passed) <= factor(b - passed) and factor(b - passed).is_finite()

  factor_rises(a - passed, b - passed)
}

proof fn factor_rises(a: F64, b: F64) {
  require a <= b or not (a > 0.0)

  claim 1.0 <= factor(a) <= factor(b) and factor(b).is_finite()

  if b > 0.0 {
    // The factors are in order.
    positive_factor_rises(if a > 0.0 { a } else { b }, b)

    // None is larger than that of a whole stride, which is finite.
    positive_factor_rises(b, F64.infinity())
  }
}

proof fn positive_factor_rises(a: F64, b: F64) {
  require 0.0 < a <= b

  claim 1.0 <= factor(a) <= factor(b)

  (low, high) = (min(a, stride) / 65536.0, min(b, stride) / 65536.0)
  small_rate_rises(low, high)
  numbers.compounding_rises(small_rate(low), small_rate(high))
  (less, more) = (compound_256(small_rate(low)), compound_256(small_rate(high)))
  numbers.compounding_rises(less, more)
  floats.sum_rises(1.0, 1.0, compound_256(less), compound_256(more))
}

proof fn small_rate_rises(a: F64, b: F64) {
  require 0.0 <= a <= b <= 0.5

  claim 0.0 <= small_rate(a) <= small_rate(b)

  (a6, b6) = (term(a, 6.0, 0.0), term(b, 6.0, 0.0))
  term_rises(a, b, 5.0, a6, b6)
  (a5, b5) = (term(a, 5.0, a6), term(b, 5.0, b6))
  term_rises(a, b, 4.0, a5, b5)
  (a4, b4) = (term(a, 4.0, a5), term(b, 4.0, b5))
  term_rises(a, b, 3.0, a4, b4)
  (a3, b3) = (term(a, 3.0, a4), term(b, 3.0, b4))
  term_rises(a, b, 2.0, a3, b3)
  term_rises(a, b, 1.0, term(a, 2.0, a3), term(b, 2.0, b3))
}

proof fn term_rises(a: F64, b: F64, place: Finite, less: F64, more: F64) {
  require 0.0 <= a <= b <= 0.5, place >= 1.0, 0.0 <= less <= more <= 1.0

  claim 0.0 <= term(a, place, less) <= term(b, place, more) <= 1.0

  floats.scaling_rises(place, a, b)
  floats.inverse_falls(b, 1.0, place)
}

pub proof fn power_rises(a: F64, b: F64, exponent: Uniform) {
  require 1e-170 <= a <= b <= 1e170

  claim 0.0 < power(a, exponent) <= power(b, exponent) and power(b, exponent).is_finite()

  floats.root_rises(1e-170, a)
  floats.root_rises(b, 1e170)
  digits_keep_order(a.sqrt(), b.sqrt(), exponent, 64)
}

proof fn digits_keep_order(a: F64, b: F64, exponent: F64, digits: Size) {
  require 1e-100 <= a <= b <= 1e100
  decreases digits

  claim 1e-202
    <= power_by_digits(a, exponent, digits)
    <= power_by_digits(b, exponent, digits)
    <= 1e202

  if digits > 0 {
    rest = if exponent < 0.5 { 2.0 * exponent } else { 2.0 * exponent - 1.0 }
    digits_keep_order(a, b, rest, digits - 1)
    digit_keeps_order(
      a,
      b,
      power_by_digits(a, rest, digits - 1),
      power_by_digits(b, rest, digits - 1),
    )
  }
}

proof fn digit_keeps_order(a: F64, b: F64, less: F64, more: F64) {
  require 1e-100 <= a <= b <= 1e100, 1e-202 <= less <= more <= 1e202

  claim 5e-102 <= less.sqrt() <= more.sqrt() <= 2e101
  claim 1e-202 <= a * less.sqrt() <= b * more.sqrt() <= 1e202

  floats.root_rises(1e-202, less)
  floats.root_rises(more, 1e202)
  floats.both_factors_rise(1e-100, a, 5e-102, less.sqrt())
}
