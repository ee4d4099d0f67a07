// What one person's statements come to, whether it's drawn from alone or in a pool.
import ./curve { Curve }
import ./fitting { fit_curve, honors }
import ./numbers { Uniform }
import ./refusal { Refusal }
import ./statement { Axis, Limits, Statement, axis_of, tightest_limits }
import ./whole_numbers { round_within }

// The curve gives the draws. The stated limits and the axis decide which way they may be rounded.
pub type Estimate {
  pub readonly curve: Curve,
  pub readonly limits: Limits,
  pub readonly axis: Axis,
}
  claim @limits.low <= @curve.draw(0.0) and @curve.draw(1.0) <= @limits.high

pub fn fit_estimate(statements: [Statement]) -> Estimate fails Refusal {
  claim if succeeds { is_estimate_of(result, statements) }

  curve = fit_curve(statements)
  Estimate { curve, limits: tightest_limits(statements), axis: axis_of(statements) }
}

pub spec fn is_estimate_of(estimate: Estimate, statements: [Statement]) -> Bool {
  identical(estimate.limits, tightest_limits(statements))
    and estimate.axis == axis_of(statements)
    and every statement in statements { honors(estimate.curve, statement) }
}

pub fn Estimate.draw(self, uniform: Uniform) -> F64 { @curve.draw(uniform) }

pub fn Estimate.draw_whole(self, uniform: Uniform) -> F64 {
  round_within(@draw(uniform), @limits, @axis)
}

pub fn Estimate.chance_at_most(self, value: F64) -> F64 { @curve.chance_at_most(value) }
