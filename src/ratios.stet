// Measures and moves positive values by the logarithms of ratios.
//
// Nothing here keeps a value as its own logarithm. That would merge values that are close together,
// since hundreds of large floats can share one.

part proofs/ratios

import ./numbers { Finite, Uniform, compound_256 }
import ./proofs/floats

pub const smallest_positive = 5e-324

// Returns ln(high / low), for 0 <= low <= high. It's above 0 even for neighboring floats.
pub fn log_ratio(low: F64, high: F64) -> F64 {
  rate = (high - low) / low
  if rate.is_finite() { rate.log1p() } else { high.ln() - low.ln() }
}

// A factor of exp(stride) fits in a float, and three of them span all of the positive floats.
const stride = 500.0

// Returns value * exp(log), or the nearest positive float. A negative log counts as 0.
pub fn grown(value: Finite, log: F64) -> F64 {
  nearest_positive(value * factor(log) * factor(log - stride) * factor(log - 2.0 * stride))
}

// Returns value / exp(log), or the nearest positive float. A negative log counts as 0.
pub fn shrunk(value: Finite, log: F64) -> F64 {
  nearest_positive(value / factor(log) / factor(log - stride) / factor(log - 2.0 * stride))
}

pub fn nearest_positive(value: F64) -> F64 { value.clamp(smallest_positive, F64.max_value()) }

// Returns exp of the part of `log` that's from 0 to `stride`. Unlike the library's exp, it never
// reverses the order of two inputs (see numbers.stet).
fn factor(log: F64) -> F64 {
  if not (log > 0.0) { return 1.0 }
  1.0 + compound_256(compound_256(small_rate(min(log, stride) / 65536.0)))
}

// Returns exp(log) - 1 by its series, to within rounding for a log from 0 to 0.008.
fn small_rate(log: F64) -> F64 {
  last_terms = term(log, 4.0, term(log, 5.0, term(log, 6.0, 0.0)))
  term(log, 1.0, term(log, 2.0, term(log, 3.0, last_terms)))
}

fn term(log: F64, place: F64, later_terms: F64) -> F64 { log / place * (1.0 + later_terms) }

// Returns base^exponent. Unlike the library's pow, it never reverses the order of two bases.
pub fn power(base: F64, exponent: Uniform) -> F64 {
  // Later digits are worth less than a rounding error, even for the largest base.
  power_by_digits(base.sqrt(), exponent, 64)
}

// Takes a square root for each binary digit of the exponent. `root` is the base's square root.
// allow(deep-input): `power` asks for 64 digits.
fn power_by_digits(root: F64, exponent: F64, digits: Int) -> F64 {
  decreases digits

  if digits <= 0 or exponent == 0.0 { return 1.0 }
  if exponent < 0.5 {
    return power_by_digits(root, 2.0 * exponent, digits - 1).sqrt()
  }

  root * power_by_digits(root, 2.0 * exponent - 1.0, digits - 1).sqrt()
}
