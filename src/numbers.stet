// Stand-ins for ln and exp that never reverse the order of two inputs.
//
// The library's versions may be off by a unit in the last place in either direction, which could
// give a larger uniform input a smaller draw. Square roots and the four basic operations are
// correctly rounded, and so keep order, provided that each operand moves the result the same way.
// Code that makes a draw has to keep to that form, even where algebra offers a shorter one.

part proofs/numbers

import ./proofs/floats

pub type Uniform = F64 where 0.0 <= it <= 1.0
pub type Finite = F64 where it.is_finite()
pub type Positive = F64 where 0.0 < it and it.is_finite()

// The gap between 1 and the float below it. No uniform input can ask for a rarer value than this at
// the top, so both tails end there, and draws stay finite.
pub const rarest = 1.1102230246251565e-16

// A chance that's clear of 0 and 1.
pub type Inner = F64 where rarest <= it <= 1.0 - rarest

fn fourth_root(x: F64) -> F64 { x.sqrt().sqrt() }

pub fn root_256(x: F64) -> F64 { fourth_root(fourth_root(fourth_root(fourth_root(x)))) }

// Returns (1 + rate)^256 - 1, accurately even for a tiny rate.
pub fn compound_256(rate: F64) -> F64 { compound_4(compound_64(rate)) }

pub fn compound_64(rate: F64) -> F64 { compound_4(compound_4(compound_4(rate))) }

fn compound_4(rate: F64) -> F64 { compound_2(compound_2(rate)) }

fn compound_2(rate: F64) -> F64 { rate * (rate + 2.0) }

// Within 0.2% of ln(chance / (1 - chance)) for chances from 1e-12 to 1 - 1e-12.
pub fn log_odds(chance: Inner) -> F64 {
  claim -100.0 <= result <= 100.0

  proof root_of_odds_is_near_one(chance)
  root = root_256(chance / (1.0 - chance))
  128.0 * (root - 1.0 / root)
}

// The derivative of `log_odds`.
pub fn log_odds_slope(chance: Inner) -> F64 {
  root = root_256(chance / (1.0 - chance))
  (root + 1.0 / root) / (2.0 * chance * (1.0 - chance))
}

// Undoes `log_odds`.
pub fn chance_of(log_odds: F64) -> F64 {
  half = log_odds.abs() / 256.0
  odds = 1.0 + compound_256(half + (half * half + 1.0).sqrt() - 1.0)
  if log_odds < 0.0 { 1.0 / (1.0 + odds) } else { odds / (1.0 + odds) }
}
