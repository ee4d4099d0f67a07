part of guesses

proof fn honoring_allows(fitted: Curve, said: Statement, uniform: Uniform) {
  require honors(fitted, said)

  claim allows(said, uniform, fitted.draw(uniform))

  curve.curve_rises(fitted, 0.0, uniform)
  curve.curve_rises(fitted, uniform, 1.0)
}

spec fn allowed_range(said: Statement, uniform: F64) -> (F64, F64) {
  match said {
    :percentile(chance, value) if uniform == F64(chance.units) / 1e15 => (value, value)
    :at_least(limit) => (limit, F64.infinity())
    :ratio_scale => (0.0, F64.infinity())
    :at_most(limit) => (-F64.infinity(), limit)
    else => (-F64.infinity(), F64.infinity())
  }
}

proof fn pools_stay_among_estimates(panel: Panel, uniform: Uniform, low: F64, high: F64) {
  require every estimate in panel.estimates {
    if estimate.weight > 0.0 { low <= estimate.curve.draw(uniform) <= high }
  }

  claim if panel.mixed() returns pooled { low <= pooled.draw(uniform) <= high }
  claim if panel.averaged() returns pooled { low <= pooled.draw(uniform) <= high }
  claim if panel.geometric() returns pooled { low <= pooled.draw(uniform) <= high }

  if pool_of(panel.estimates) returns pooled {
    pool.pool_stays_among_members(pooled, uniform, low, high)
  }

  if sorted_pool_of(panel.estimates) returns pooled {
    pool.pool_stays_among_members(pooled, uniform, low, high)
  }

  if panel.geometric() returns distribution and distribution.shape is :geometric(pooled) {
    pool.geometric_stays_among_members(pooled, uniform, low, high)
  }
}

proof fn geometric_keeps_estimates_zero(panel: Panel, i: Int, uniform: Uniform) {
  require 0 <= i < panel.estimates.size, panel.estimates[i].weight > 0.0

  claim if panel.estimates[i].curve.draw(uniform) == 0.0 and panel.geometric() returns pooled {
    pooled.draw(uniform) == 0.0
  }

  if panel.geometric() returns distribution and distribution.shape is :geometric(pooled) {
    pool.geometric_keeps_zero(pooled, panel.estimates[i].curve, uniform)
  }
}

proof fn lowest_draw_decides(estimate: Estimate) {
  claim bars_geometric_pool(estimate) == (estimate.weight > 0.0 and estimate.curve.draw(0.0) < 0.0)

  prove every uniform: Uniform { estimate.curve.draw(0.0) <= estimate.curve.draw(uniform) } by {
    curve.curve_rises(estimate.curve, 0.0, uniform)
  }
}

proof fn mixing_spans_estimate(panel: Panel, i: Int, uniform: Uniform) {
  require 0 <= i < panel.estimates.size, panel.estimates[i].weight > 0.0

  claim if panel.mixed() returns pooled {
    pooled.draw(0.0) <= panel.estimates[i].curve.draw(uniform) <= pooled.draw(1.0)
  }

  if pool_of(panel.estimates) returns pooled {
    pool.mixing_spans_member(pooled, panel.estimates[i].curve, uniform)
  }
}

proof fn estimate_allows(estimate: Estimate, expert: Expert, said: Statement, uniform: Uniform) {
  require is_estimate_of(estimate, expert), any own in expert.statements { implies(own, said) }

  claim allowed_range(said, uniform).0
    <= estimate.curve.draw(uniform)
    <= allowed_range(said, uniform).1

  curve.curve_rises(estimate.curve, uniform, uniform)
  prove every own in expert.statements { allows(own, uniform, estimate.curve.draw(uniform)) } by {
    honoring_allows(estimate.curve, own, uniform)
  }
}

proof fn rounding_is_permitted(statements: [Statement], draw: numbers.Finite, uniform: Uniform) {
  require every said in statements { said.is_valid() and allows(said, uniform, draw) }

  spec rounded = round_within(draw, tightest_limits(statements), axis_of(statements))

  claim permit(statements, draw, rounded)
  claim is_best_rounding(statements, draw, rounded)

  whole_numbers.neighbors_agree(draw)
  limits_decide(statements, draw, draw)
  limits_decide(statements, draw, draw.floor())
  limits_decide(statements, draw, draw.ceil())
  limits_decide(statements, draw, nearest_whole(draw))
  limits_decide(statements, draw, rounded)
}

proof fn limits_decide(statements: [Statement], draw: F64, rounded: numbers.Finite) {
  require every said in statements { said.is_valid() }

  spec limits = tightest_limits(statements)

  claim permit(statements, draw, rounded)
    == (limits.low <= rounded <= limits.high
      and (axis_of(statements) is :linear or (rounded == 0.0) == (draw == 0.0)))
}

spec fn whole_draw_of(estimate: Estimate, uniform: Uniform) -> F64 {
  round_within(estimate.curve.draw(uniform), estimate.limits, estimate.axis)
}

proof fn whole_pools_stay_among_estimates(panel: Panel, uniform: Uniform, low: F64, high: F64) {
  require every estimate in panel.estimates {
    if estimate.weight > 0.0 { low <= whole_draw_of(estimate, uniform) <= high }
  }

  claim if panel.mixed() returns pooled { low <= pooled.draw_whole(uniform) <= high }
  claim if panel.averaged() returns pooled { low <= pooled.draw_whole(uniform) <= high }
  claim if panel.geometric() returns pooled { low <= pooled.draw_whole(uniform) <= high }

  if pool_of(panel.estimates) returns pooled {
    pool.draws_are_confined(pooled, uniform)
    pool.mixed_rises(pooled, uniform, uniform)
    pool.rounding_stays_among_members(pooled, pooled.mixed_draw(uniform), uniform, low, high)
  }

  if sorted_pool_of(panel.estimates) returns pooled {
    pool.draws_are_confined(pooled, uniform)
    pool.averaged_rises(pooled, uniform, uniform)
    pool.rounding_stays_among_members(pooled, pooled.averaged_draw(uniform), uniform, low, high)
  }

  if panel.geometric() returns distribution and distribution.shape is :geometric(pooled) {
    prove every member in pooled.members { member.curve.draw(uniform) >= 0.0 }
    pool.draws_are_confined(pooled, uniform)
    pool.geometric_rises(pooled, uniform, uniform)
    pool.rounding_stays_among_members(pooled, pooled.geometric_draw(uniform), uniform, low, high)
  }
}

proof fn ratio_estimates_keep_off_zero(panel: Panel, uniform: Uniform) {
  require every estimate in panel.estimates {
    if estimate.weight > 0.0 { estimate.axis is :ratio }
  }

  claim if panel.mixed() returns pooled {
    (pooled.draw_whole(uniform) == 0.0) == (pooled.draw(uniform) == 0.0)
  }

  claim if panel.averaged() returns pooled {
    (pooled.draw_whole(uniform) == 0.0) == (pooled.draw(uniform) == 0.0)
  }

  claim if panel.geometric() returns pooled {
    (pooled.draw_whole(uniform) == 0.0) == (pooled.draw(uniform) == 0.0)
  }

  // The prover needs few of these, but the reason is the same for each kind of pool.
  if pool_of(panel.estimates) returns pooled {
    pool.mixed_rises(pooled, uniform, uniform)
    pool.rounding_keeps_off_zero(pooled, pooled.mixed_draw(uniform), uniform)
  }

  if sorted_pool_of(panel.estimates) returns pooled {
    pool.averaged_rises(pooled, uniform, uniform)
    pool.geometric_rises(pooled, uniform, uniform)
    pool.rounding_keeps_off_zero(pooled, pooled.averaged_draw(uniform), uniform)
    pool.rounding_keeps_off_zero(pooled, pooled.geometric_draw(uniform), uniform)
  }
}
