// The public claims that compare calls, and the terms that the public claims use. A claim about one
// call is on that function, in guesses.stet.

part of guesses

// Draws are finite, and a larger input never gives a smaller one.
pub proof fn draws_rise(distribution: Distribution, smaller: Uniform, larger: Uniform) {
  require smaller <= larger

  claim distribution.draw(smaller) <= distribution.draw(larger)
  claim distribution.draw(smaller).is_finite()

  match distribution.shape {
    :fitted(fitted) => curve.curve_rises(fitted.curve, smaller, larger)
    :mixed(pooled) => mixed_pool.draws_rise(pooled, smaller, larger)
    :averaged(pooled) => averaged_pool.draws_rise(pooled, smaller, larger)
    :geometric(pooled) => geometric_pool.draws_rise(pooled, smaller, larger)
  }
}

// A larger input never gives a smaller whole draw. Each is finite, and is the draw or a whole
// number next to it.
pub proof fn whole_draws_rise(distribution: Distribution, smaller: Uniform, larger: Uniform) {
  require smaller <= larger

  claim distribution.draw_whole(smaller) <= distribution.draw_whole(larger)
  claim distribution.draw_whole(smaller).is_finite()
  claim whole_numbers.is_beside(distribution.draw_whole(smaller), distribution.draw(smaller))

  draws_rise(distribution, smaller, larger)
  draws_rise(distribution, larger, larger)
  (a, b) = (distribution.draw(smaller), distribution.draw(larger))
  match distribution.shape {
    :fitted(fitted) => {
      whole_numbers.rounding_rises(a, b, fitted.limits, fitted.limits, fitted.axis)
      whole_numbers.rounding_is_beside(a, fitted.limits, fitted.axis)
    }
    :mixed(pooled) | :averaged(pooled) | :geometric(pooled) => {
      pooled_draw_is_surrounded(distribution, smaller)
      pooled_draw_is_surrounded(distribution, larger)
      pool_whole_numbers.pooled_rounding_rises(pooled, a, b, smaller, larger)
    }
  }
}

type PoolKind = mixed | averaged | geometric

// Lets one claim cover all three public calls. It's ordinary code, since a claim only supposes that
// its own calls return, and not those inside a spec function.
fn Panel.pool(self, kind: PoolKind) -> Distribution fails PanelRefusal {
  match kind {
    :mixed => @mixed()
    :averaged => @averaged()
    :geometric => @geometric()
  }
}

// Every pool keeps any bounds that all the experts with weight would keep, if each called `fit`.
pub proof fn pools_stay_among_experts(experts: [Expert], uniform: Uniform, low: F64, high: F64) {
  require every expert in experts { fit(expert.statements) returns _ }
  require every expert in experts {
    if expert.weight > 0.0 and fit(expert.statements) returns own {
      low <= own.draw(uniform) <= high
    }
  }

  claim every kind: PoolKind {
    if Panel.new(experts) returns panel and panel.pool(kind) returns pooled {
      low <= pooled.draw(uniform) <= high
    }
  }

  if Panel.new(experts) returns panel {
    prove every i in 0..experts.size {
      if experts[i].weight > 0.0 { low <= panel.panelists[i].estimate.draw(uniform) <= high }
    }

    pools_stay_among_estimates(panel, uniform, low, high)
  }
}

// Every pool keeps a percentile that all the experts with weight stated, and a limit if each of
// them stated it or a tighter one.
pub proof fn pools_keep_what_all_said(experts: [Expert], said: Statement, uniform: Uniform) {
  require every expert in experts {
    if expert.weight > 0.0 {
      any own in expert.statements { implies(own, said) }
    }
  }

  claim every kind: PoolKind {
    if Panel.new(experts) returns panel and panel.pool(kind) returns pooled {
      allows(said, uniform, pooled.draw(uniform))
    }
  }

  if Panel.new(experts) returns panel {
    (low, high) = allowed_range(said, uniform)
    prove every i in 0..experts.size {
      if experts[i].weight > 0.0 { low <= panel.panelists[i].estimate.draw(uniform) <= high }
    } by {
      estimate_allows(panel.panelists[i], experts[i], said, uniform)
    }

    pools_stay_among_estimates(panel, uniform, low, high)
  }
}

// The same goes for whole draws, so a pool's keep any limit that all of those experts stated.
pub proof fn whole_pools_stay_among_experts(
  experts: [Expert],
  uniform: Uniform,
  low: F64,
  high: F64,
) {
  require every expert in experts { fit(expert.statements) returns _ }
  require every expert in experts {
    if expert.weight > 0.0 and fit(expert.statements) returns own {
      low <= own.draw_whole(uniform) <= high
    }
  }

  claim every kind: PoolKind {
    if Panel.new(experts) returns panel and panel.pool(kind) returns pooled {
      low <= pooled.draw_whole(uniform) <= high
    }
  }

  if Panel.new(experts) returns panel {
    prove every i in 0..experts.size {
      if experts[i].weight > 0.0 {
        low <= panel.panelists[i].estimate.draw_whole(uniform) <= high
      }
    }

    whole_pools_stay_among_estimates(panel, uniform, low, high)
  }
}

// If every expert with weight is on the ratio scale, a pool's whole draw is 0 only if its draw is.
pub proof fn ratio_pools_keep_off_zero(experts: [Expert], uniform: Uniform) {
  require every expert in experts {
    if expert.weight > 0.0 { expert.statements.any(said => said is :ratio_scale) }
  }

  claim every kind: PoolKind {
    if Panel.new(experts) returns panel and panel.pool(kind) returns pooled {
      (pooled.draw_whole(uniform) == 0.0) == (pooled.draw(uniform) == 0.0)
    }
  }

  if Panel.new(experts) returns panel { ratio_estimates_keep_off_zero(panel, uniform) }
}

// A mixed pool's range takes in every draw of every expert with weight.
pub proof fn mixing_spans_experts(experts: [Expert], i: Int, uniform: Uniform) {
  require 0 <= i < experts.size, experts[i].weight > 0.0

  claim if fit(experts[i].statements) returns own
      and Panel.new(experts) returns panel
      and panel.mixed() returns pooled {
    pooled.draw(0.0) <= own.draw(uniform) <= pooled.draw(1.0)
  }

  if Panel.new(experts) returns panel { mixing_spans_estimate(panel, i, uniform) }
}

// A geometric draw is 0 if that of any expert with weight is.
pub proof fn geometric_pool_keeps_zero(experts: [Expert], i: Int, uniform: Uniform) {
  require 0 <= i < experts.size, experts[i].weight > 0.0

  claim if fit(experts[i].statements) returns own
      and Panel.new(experts) returns panel
      and panel.geometric() returns pooled {
    own.draw(uniform) != 0.0 or pooled.draw(uniform) == 0.0
  }

  if Panel.new(experts) returns panel { geometric_keeps_estimates_zero(panel, i, uniform) }
}

// Whether a percentile or a hard limit allows this draw for this input.
pub spec fn allows(said: Statement, uniform: F64, draw: F64) -> Bool {
  match said {
    :percentile(chance, value) => uniform != F64(chance.units) / 1e15 or draw == value
    :at_least(limit) => draw >= limit
    :ratio_scale => draw >= 0.0
    :at_most(limit) => draw <= limit
    else => true
  }
}

// Whether one expert's own statement says at least as much as another.
pub spec fn implies(own: Statement, said: Statement) -> Bool {
  match (own, said) {
    (:at_least(tighter), :at_least(limit)) => tighter >= limit
    (:ratio_scale, :at_least(limit)) => 0.0 >= limit
    (:at_most(tighter), :at_most(limit)) => tighter <= limit
    else => own == said
  }
}

// Whether the hard limits and the scale let this draw be rounded to this value.
pub spec fn permit(statements: [Statement], draw: F64, rounded: F64) -> Bool {
  every said in statements {
    match said {
      :at_least(limit) => rounded >= limit
      :at_most(limit) => rounded <= limit
      :ratio_scale => rounded >= 0.0 and (rounded == 0.0) == (draw == 0.0)
      else => true
    }
  }
}

// Whether the draw was rounded to its nearest permitted neighbor, or kept if it has none.
pub spec fn is_best_rounding(statements: [Statement], draw: F64, rounded: F64) -> Bool {
  if permit(statements, draw, nearest_whole(draw)) {
    rounded == nearest_whole(draw)
  } else if permit(statements, draw, draw.floor()) {
    rounded == draw.floor()
  } else if permit(statements, draw, draw.ceil()) {
    rounded == draw.ceil()
  } else {
    rounded == draw
  }
}

spec fn bars_geometric_pool(panelist: Panelist) -> Bool {
  panelist.weight > 0.0 and not every uniform: Uniform { panelist.estimate.draw(uniform) >= 0.0 }
}
