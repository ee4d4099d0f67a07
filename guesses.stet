// Turns people's guesses about an uncertain quantity into a distribution to draw from.

pub module

import ./src/curve { Curve }
import ./src/fitting { fit_curve }
import ./src/numbers
import ./src/refusal
import ./src/statement

pub type Chance = statement.Chance
pub type TailStyle = statement.TailStyle
pub type Statement = statement.Statement
pub type Cited = refusal.Cited
pub type Refusal = refusal.Refusal

// A number from 0 to 1, such as `random.Rng.float` returns.
pub type Uniform = numbers.Uniform

pub type Distribution { curve: Curve }

// Returns a distribution that makes every statement true. Their order doesn't matter.
pub fn fit(statements: [Statement]) -> Distribution fails Refusal {
  Distribution { curve: fit_curve(statements) }
}

// Turns a uniform number into a draw. This is also the quantile function, so `draw(0.9)` is the
// 90th percentile.
pub fn Distribution.draw(self, uniform: Uniform) -> F64 { @curve.draw(uniform) }

// The chance that a draw is this value or less.
pub fn Distribution.chance_at_most(self, value: F64) -> F64 {
  require not value.is_nan()

  @curve.chance_at_most(value)
}
