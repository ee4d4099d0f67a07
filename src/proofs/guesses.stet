part of guesses

proof fn estimate_keeps_statements(fitted: Estimate, statements: [Statement]) {
  require estimate.is_estimate_of(fitted, statements), every said in statements { said.is_valid() }

  claim every said in statements {
    every uniform: Uniform { allows(said, uniform, fitted.draw(uniform)) }
  } by {
    honoring_allows(fitted.curve, said, uniform)
  }

  claim every uniform: Uniform {
    permit(statements, fitted.draw(uniform), fitted.draw_whole(uniform))
      and is_best_rounding(statements, fitted.draw(uniform), fitted.draw_whole(uniform))
  } by {
    curve.curve_rises(fitted.curve, uniform, uniform)
    prove every said in statements { allows(said, uniform, fitted.draw(uniform)) } by {
      honoring_allows(fitted.curve, said, uniform)
    }

    rounding_is_permitted(statements, fitted.draw(uniform), uniform)
  }
}

proof fn honoring_allows(fitted: Curve, said: Statement, uniform: Uniform) {
  require honors(fitted, said)

  claim allows(said, uniform, fitted.draw(uniform))

  curve.curve_rises(fitted, 0.0, uniform)
  curve.curve_rises(fitted, uniform, 1.0)
}

spec fn allowed_range(said: Statement, uniform: F64) -> (F64, F64) {
  match said {
    :percentile(chance, value) if uniform == F64(chance.units) / 1e15 => (value, value)
    :at_least(limit) => (limit, F64.infinity())
    :ratio_scale => (0.0, F64.infinity())
    :at_most(limit) => (-F64.infinity(), limit)
    else => (-F64.infinity(), F64.infinity())
  }
}

spec fn pool_in(distribution: Distribution) -> Pool? {
  match distribution.shape {
    :fitted(_) => none
    :mixed(pooled) | :averaged(pooled) | :geometric(pooled) => pooled
  }
}

// A geometric draw is 0 even if a member's is below that, which no panel lets happen.
proof fn pooled_draw_is_surrounded(distribution: Distribution, uniform: Uniform) {
  spec draw = distribution.draw(uniform)

  claim if pool_in(distribution) is some(pooled) {
    pool.surrounds(pooled, draw, uniform)
      or (distribution.shape is :geometric(_)
        and draw == 0.0
        and not every member in pooled.members { member.estimate.draw(uniform) >= 0.0 })
  }

  match distribution.shape {
    :fitted(_) => {}
    :mixed(pooled) => mixed_pool.draw_is_surrounded(pooled, uniform)
    :averaged(pooled) => averaged_pool.draw_is_surrounded(pooled, uniform)
    :geometric(pooled) => geometric_pool.draw_is_surrounded(pooled, uniform)
  }
}

// This is all that the lemmas below need to know about the three kinds of pool.
proof fn pool_is_of_panel(panel: Panel, kind: PoolKind, uniform: Uniform) {
  claim if panel.pool(kind) returns pooled {
    pool_in(pooled) is some(own)
      and pool.has_members_of(own, panel.panelists)
      and pool.surrounds(own, pooled.draw(uniform), uniform)
      and pooled.draw(uniform).is_finite()
  }

  if panel.pool(kind) returns pooled {
    draws_rise(pooled, uniform, uniform)
    pooled_draw_is_surrounded(pooled, uniform)
  }
}

proof fn pools_stay_among_estimates(panel: Panel, uniform: Uniform, low: F64, high: F64) {
  require every panelist in panel.panelists {
    if panelist.weight > 0.0 { low <= panelist.estimate.draw(uniform) <= high }
  }

  claim every kind: PoolKind {
    if panel.pool(kind) returns pooled { low <= pooled.draw(uniform) <= high }
  } by {
    if panel.pool(kind) returns pooled and pool_in(pooled) is some(own) {
      pool_is_of_panel(panel, kind, uniform)
      pool.range_is_within(own.members, uniform, low, high)
    }
  }
}

proof fn geometric_keeps_estimates_zero(panel: Panel, i: Int, uniform: Uniform) {
  require 0 <= i < panel.panelists.size, panel.panelists[i].weight > 0.0

  claim if panel.panelists[i].estimate.draw(uniform) == 0.0 and panel.geometric() returns pooled {
    pooled.draw(uniform) == 0.0
  }

  if panel.geometric() returns distribution and distribution.shape is :geometric(pooled) {
    geometric_pool.keeps_zero(pooled, panel.panelists[i].estimate, uniform)
  }
}

proof fn lowest_draw_decides(panelist: Panelist) {
  claim bars_geometric_pool(panelist)
    == (panelist.weight > 0.0 and panelist.estimate.draw(0.0) < 0.0)

  prove every uniform: Uniform {
    panelist.estimate.draw(0.0) <= panelist.estimate.draw(uniform)
  } by {
    curve.curve_rises(panelist.estimate.curve, 0.0, uniform)
  }
}

proof fn mixing_spans_estimate(panel: Panel, i: Int, uniform: Uniform) {
  require 0 <= i < panel.panelists.size, panel.panelists[i].weight > 0.0

  claim if panel.mixed() returns pooled {
    pooled.draw(0.0) <= panel.panelists[i].estimate.draw(uniform) <= pooled.draw(1.0)
  }

  if pool_of(panel.panelists) returns pooled {
    mixed_pool.spans_member(pooled, panel.panelists[i].estimate, uniform)
  }
}

proof fn estimate_allows(panelist: Panelist, expert: Expert, said: Statement, uniform: Uniform) {
  require stands_for(panelist, expert), any own in expert.statements { implies(own, said) }

  claim allowed_range(said, uniform).0
    <= panelist.estimate.draw(uniform)
    <= allowed_range(said, uniform).1

  curve.curve_rises(panelist.estimate.curve, uniform, uniform)
  prove every own in expert.statements {
    allows(own, uniform, panelist.estimate.draw(uniform))
  } by {
    honoring_allows(panelist.estimate.curve, own, uniform)
  }
}

proof fn rounding_is_permitted(statements: [Statement], draw: numbers.Finite, uniform: Uniform) {
  require every said in statements { said.is_valid() and allows(said, uniform, draw) }

  spec rounded = round_within(draw, tightest_limits(statements), axis_of(statements))

  claim permit(statements, draw, rounded)
  claim is_best_rounding(statements, draw, rounded)

  whole_numbers.neighbors_agree(draw)
  limits_decide(statements, draw, draw)
  limits_decide(statements, draw, draw.floor())
  limits_decide(statements, draw, draw.ceil())
  limits_decide(statements, draw, nearest_whole(draw))
  limits_decide(statements, draw, rounded)
}

proof fn limits_decide(statements: [Statement], draw: F64, rounded: numbers.Finite) {
  require every said in statements { said.is_valid() }

  spec limits = tightest_limits(statements)

  claim permit(statements, draw, rounded)
    == (limits.low <= rounded <= limits.high
      and (axis_of(statements) is :linear or (rounded == 0.0) == (draw == 0.0)))
}

proof fn whole_pools_stay_among_estimates(panel: Panel, uniform: Uniform, low: F64, high: F64) {
  require every panelist in panel.panelists {
    if panelist.weight > 0.0 { low <= panelist.estimate.draw_whole(uniform) <= high }
  }

  claim every kind: PoolKind {
    if panel.pool(kind) returns pooled { low <= pooled.draw_whole(uniform) <= high }
  } by {
    if panel.pool(kind) returns pooled and pool_in(pooled) is some(own) {
      pool_is_of_panel(panel, kind, uniform)
      pool_whole_numbers.rounding_stays_among_members(own, pooled.draw(uniform), uniform, low, high)
    }
  }
}

proof fn ratio_estimates_keep_off_zero(panel: Panel, uniform: Uniform) {
  require every panelist in panel.panelists {
    if panelist.weight > 0.0 { panelist.estimate.axis is :ratio }
  }

  claim every kind: PoolKind {
    if panel.pool(kind) returns pooled {
      (pooled.draw_whole(uniform) == 0.0) == (pooled.draw(uniform) == 0.0)
    }
  } by {
    if panel.pool(kind) returns pooled and pool_in(pooled) is some(own) {
      pool_is_of_panel(panel, kind, uniform)
      pool_whole_numbers.rounding_keeps_off_zero(own, pooled.draw(uniform), uniform)
    }
  }
}
