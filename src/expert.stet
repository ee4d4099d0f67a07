// Checks and fits what the members of a panel say.
import ./curve { Curve }
import ./fitting { fit_curve, honors }
import ./pool { Member, Pool }
import ./refusal { Refusal }
import ./statement { Axis, Limits, Statement, axis_of, tightest_limits }

// Only the ratios between weights matter. An expert whose weight is 0 is left out of the pools.
pub data Expert { name: Text, statements: List<Statement>, weight: F64 = 1.0 }

// The Text is the expert's name.
pub type PanelRefusal =
  | statements(Text, Refusal)
  | invalid_weight(Text)
  // This would count one person twice, or make it unclear who disagrees.
  | repeated_name(Text)
  | nobody_to_pool
  // Only the geometric pool is refused for this.
  | can_draw_below_zero(Text)

PanelRefusal is Shown {
  fn text(self) -> Text {
    match self {
      :statements(name, refusal) => "{name}: {refusal}"
      :invalid_weight(name) => "{name}: a weight has to be finite, and 0 or more"
      :repeated_name(name) => "{name} is on the panel twice"
      :nobody_to_pool => "a panel needs an expert whose weight is above 0"
      :can_draw_below_zero(name) => "{name} can draw below 0, so there's no geometric pool"
    }
  }
}

pub data Estimate { name: Text, curve: Curve, limits: Limits, axis: Axis, weight: F64 }

pub fn fit_estimates(experts: [Expert]) -> List<Estimate> fails PanelRefusal {
  claim if succeeds { result.size == experts.size }
  claim if succeeds {
    every i in 0..experts.size { is_estimate_of(result[i], experts[i]) }
  }

  claim if succeeds {
    every i in 0..experts.size {
      if fit_curve(experts[i].statements) returns curve { identical(result[i].curve, curve) }
    }
  }

  var estimates = List<Estimate>(), names = Set<Text>()
  for done, expert in experts {
    invariant estimates.size == done
    invariant every i in 0..done { is_estimate_of(estimates[i], experts[i]) }

    name = expert.name
    if names.has(name) { fail :repeated_name(name) }
    names.add(name)

    if not (expert.weight.is_finite() and expert.weight >= 0.0) { fail :invalid_weight(name) }
    curve = fit_curve(expert.statements) catch refusal { fail :statements(name, refusal) }
    limits = tightest_limits(expert.statements)
    axis = axis_of(expert.statements)
    estimates.push(Estimate { name, curve, limits, axis, weight: expert.weight })
  }

  if not estimates.any(estimate => estimate.weight > 0.0) { fail :nobody_to_pool }
  estimates
}

pub spec fn is_estimate_of(estimate: Estimate, expert: Expert) -> Bool {
  estimate.name == expert.name
    and estimate.weight == expert.weight
    and identical(estimate.limits, tightest_limits(expert.statements))
    and estimate.axis == axis_of(expert.statements)
    and every statement in expert.statements { honors(estimate.curve, statement) }
}

// Whether the pool's members are just the estimates that have weight.
pub spec fn is_pool_of(pool: Pool, estimates: [Estimate]) -> Bool {
  (every member in pool.members {
    any estimate in estimates {
      estimate.weight > 0.0
        and identical(member.curve, estimate.curve)
        and identical(member.limits, estimate.limits)
        and member.axis == estimate.axis
    }
  })
    and every estimate in estimates {
      if estimate.weight > 0.0 {
        any member in pool.members { identical(member.curve, estimate.curve) }
      }
    }
}

// Puts the members in an order of their own, so that a mean rounds in the same way however they
// were listed. Two that tie on all but their names have the same exact values at the same inputs.
pub fn sorted_pool_of(estimates: [Estimate]) -> Pool {
  claim is_pool_of(result, estimates)

  pool_of(estimates.sorted_by(estimate => {
    ends = estimate.curve.pieces.map(piece => (piece.until, piece.low, piece.high))
    (estimate.weight, ends, estimate.name[..])
  }))
}

pub fn pool_of(estimates: [Estimate]) -> Pool {
  claim is_pool_of(result, estimates)

  counted = estimates.filter(estimate => estimate.weight > 0.0)

  // Dividing by the heaviest weight first keeps the total from overflowing.
  heaviest = counted.map(estimate => estimate.weight).max() else panic("a panel has some weight")
  var total = 0.0
  for estimate in counted { total += estimate.weight / heaviest }

  Pool {
    members: counted.map(estimate => {
      share = estimate.weight / heaviest / total
      Member { curve: estimate.curve, limits: estimate.limits, axis: estimate.axis, share }
    }),
  }
}
