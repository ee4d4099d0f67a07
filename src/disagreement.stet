// Shows where the members of a panel differ.
import ./estimate { Estimate }
import ./expert { Panelist }
import ./numbers { Uniform }
import ./statement { Statement }

// What one expert's distribution gives for a percentile.
pub data Answer { name: Text, value: F64 }

pub fn answers_at(panelists: [Panelist], chance: Uniform) -> List<Answer> {
  panelists
    .map(panelist => Answer { name: panelist.name, value: panelist.estimate.draw(chance) })
    .sorted_by(answer => answer.value)
}

// The chance that an expert gives to something.
pub data Belief { name: Text, chance: F64 }

// Two experts' chances of `value` or less. `lower` is the one who expects the lower values there,
// and so gives the larger chance.
pub data Disagreement { value: F64, lower: Belief, higher: Belief }

// From 0 for full agreement, to 1 if the experts have no common ground.
pub fn Disagreement.gap(self) -> F64 { @lower.chance - @higher.chance }

Disagreement is Shown {
  fn text(self) -> Text {
    "{@lower.name} gives {percent(@lower.chance)} to {@value} or less, "
      + "and {@higher.name} gives {percent(@higher.chance)}"
  }
}

fn percent(chance: F64) -> Text { "{(100.0 * chance).to_fixed(1)}%" }

// Between neighboring probes an expert's chance rises by one step at most, so the gap that's found
// is within 1 / probe_steps of the widest.
const probe_steps = 1000

// A value, and its expert's chance of that or less.
data Probe { value: F64, chance: F64 }

// Returns each pair's widest gap, with the widest of them first.
pub fn widest_gaps(panelists: [Panelist]) -> List<Disagreement> {
  probes = panelists.map(panelist => probes_of(panelist.estimate))
  var gaps = List<Disagreement>()
  for i, a in panelists {
    for j in i + 1..panelists.size {
      forward = widest_lead(a, probes[i], panelists[j])
      backward = widest_lead(panelists[j], probes[j], a)
      gaps.push(if forward.gap() >= backward.gap() { forward } else { backward })
    }
  }

  gaps.sorted_by(disagreement => -disagreement.gap())
}

fn probes_of(estimate: Estimate) -> List<Probe> {
  List.filled_by(probe_steps + 1, step => {
    value = first_value_reaching(estimate, F64(step) / F64(probe_steps))
    Probe { value, chance: estimate.chance_at_most(value) }
  })
}

// A draw is that value, near enough, unless floats are so sparse that rounding it skips some
// chance.
fn first_value_reaching(estimate: Estimate, chance: Uniform) -> F64 {
  draw = estimate.draw(chance)
  chance_below = estimate.chance_at_most(draw.nextafter(-F64.infinity()))
  if chance_below - 1e-9 <= chance <= estimate.chance_at_most(draw) + 1e-9 { return draw }

  var low = estimate.draw(0.0).ordered_bits(), high = estimate.draw(1.0).ordered_bits()
  while low < high {
    middle = low + (high - low) / 2
    if estimate.chance_at_most(F64.from_ordered_bits(middle)) >= chance {
      high = middle
    } else {
      low = middle + 1
    }
  }

  // Adding 0 turns -0 into 0.
  F64.from_ordered_bits(low) + 0.0
}

// Finds where `lower`'s chance is furthest ahead of `higher`'s.
fn widest_lead(lower: Panelist, probes: [Probe], higher: Panelist) -> Disagreement {
  best = probes.max_by(probe => probe.chance - higher.estimate.chance_at_most(probe.value))
    else panic("there's a probe for each step")
  Disagreement {
    value: best.value,
    lower: Belief { name: lower.name, chance: best.chance },
    higher: Belief { name: higher.name, chance: higher.estimate.chance_at_most(best.value) },
  }
}

// One expert's hard limit, and the chance that another gives to the values beyond it.
pub data DisputedLimit { name: Text, limit: Statement, doubter: Belief }

DisputedLimit is Shown {
  fn text(self) -> Text {
    // Any tail without a limit disputes one, so the chance is often tiny, but it isn't 0.
    chance = if @doubter.chance < 0.001 { "under 0.1%" } else { percent(@doubter.chance) }
    "{@name} says {@limit}, and {@doubter.name} gives {chance} to values beyond that"
  }
}

// Returns each limit that another expert's draws can break, with the likeliest breach first.
pub fn disputed_limits(panelists: [Panelist]) -> List<DisputedLimit> {
  var disputes = List<DisputedLimit>()
  for owner in panelists {
    (low, high) = (owner.estimate.limits.low, owner.estimate.limits.high)
    for other in panelists {
      if other.estimate.draw(0.0) < low {
        chance = other.estimate.chance_at_most(low.nextafter(-F64.infinity()))
        doubter = Belief { name: other.name, chance }
        disputes.push(DisputedLimit { name: owner.name, limit: :at_least(low), doubter })
      }

      if other.estimate.draw(1.0) > high {
        doubter = Belief { name: other.name, chance: 1.0 - other.estimate.chance_at_most(high) }
        disputes.push(DisputedLimit { name: owner.name, limit: :at_most(high), doubter })
      }
    }
  }

  disputes.sorted_by(dispute => -dispute.doubter.chance)
}
