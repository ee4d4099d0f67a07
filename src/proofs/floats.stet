// Each operation on floats keeps its operands' order. The prover finds these facts quickly for
// plain variables, and not within a longer formula, so the other proofs cite them a step at a time.

pub proof fn sum_rises(a: F64, b: F64, c: F64, d: F64) {
  require 0.0 <= a <= b, 0.0 <= c <= d

  claim 0.0 <= a + c <= b + d
  claim a + c >= a and a + c >= c

  prove a + c <= b + c
}

// The same for sums that may be negative.
pub proof fn total_rises(a: F64, b: F64, c: F64, d: F64) {
  require a <= b, c <= d, c.is_finite(), d.is_finite()

  claim a + c <= b + d

  prove a + c <= b + c
}

pub proof fn shift_rises(start: F64, a: F64, b: F64) {
  require a <= b, start.is_finite()

  claim start + a <= start + b
  claim a - start <= b - start
  claim start - b <= start - a
  claim if a >= start { a - start >= 0.0 }
  claim if a > start { a - start > 0.0 }
  claim if b < start { start - b > 0.0 }
}

pub proof fn scaling_rises(factor: F64, a: F64, b: F64) {
  require a <= b, factor > 0.0, factor.is_finite()

  claim factor * a <= factor * b
  claim a / factor <= b / factor
  claim if a >= 0.0 { factor * a >= 0.0 and a / factor >= 0.0 }
}

// The same for a factor that may be 0.
pub proof fn product_rises(factor: F64, a: F64, b: F64) {
  require a <= b, factor >= 0.0, factor.is_finite(), a.is_finite(), b.is_finite()

  claim factor * a <= factor * b
}

pub proof fn both_factors_rise(a: F64, b: F64, c: F64, d: F64) {
  require 0.0 <= a <= b, 0.0 <= c <= d, b.is_finite(), d.is_finite()

  claim 0.0 <= a * c <= b * d

  product_rises(a, c, d)
}

// The same for an amount that may be infinite.
pub proof fn scale_and_amount_rise(a: F64, b: F64, c: F64, d: F64) {
  require 0.0 <= a <= b, 0.0 < c <= d, d.is_finite()

  claim 0.0 <= a * c <= b * d

  prove a * c <= a * d

  scaling_rises(d, a, b)
}

pub proof fn square_rises(a: F64, b: F64) {
  require 0.0 <= a <= b

  claim a * a <= b * b

  if b.is_finite() { both_factors_rise(a, b, a, b) }
}

pub proof fn inverse_falls(top: F64, a: F64, b: F64) {
  require 0.0 < a <= b, top >= 0.0, top.is_finite()

  claim 0.0 <= top / b <= top / a
}

pub proof fn quotient_rises(a: F64, b: F64, c: F64, d: F64) {
  require 0.0 <= a <= b, 0.0 < d <= c
  require a.is_finite() or c.is_finite(), b.is_finite() or d.is_finite()

  claim 0.0 <= a / c <= b / d

  prove 0.0 <= a / c <= a / d
  prove a / d <= b / d
}

pub proof fn root_rises(a: F64, b: F64) {
  require 0.0 <= a <= b

  claim 0.0 <= a.sqrt() <= b.sqrt()
  claim if a >= 1.0 { a.sqrt() >= 1.0 }
}

pub proof fn share_is_finite(amount: F64, share: F64) {
  require amount.is_finite(), 0.0 <= share <= 1.0

  claim (amount * share).is_finite()
}

pub const half_max = F64.max_value() / 2.0

pub proof fn halves_are_close(low: F64, high: F64) {
  require -half_max <= low <= high <= half_max

  claim 0.0 <= high - low <= F64.max_value()

  prove half_max - low <= half_max - -half_max
}
