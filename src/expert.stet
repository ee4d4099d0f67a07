// Checks and fits what the members of a panel say.
import ./estimate { Estimate, fit_estimate, is_estimate_of }
import ./refusal { Refusal }
import ./statement { Statement }

// Only the ratios between weights matter. An expert whose weight is 0 is left out of the pools.
pub data Expert { name: Text, statements: List<Statement>, weight: F64 = 1.0 }

// The Text is the expert's name.
pub type PanelRefusal =
  | statements(Text, Refusal)
  | invalid_weight(Text)
  // This would count one person twice, or make it unclear who disagrees.
  | repeated_name(Text)
  | nobody_to_pool
  // Only the geometric pool is refused for this.
  | can_draw_below_zero(Text)

PanelRefusal is Shown {
  fn text(self) -> Text {
    match self {
      :statements(name, refusal) => "{name}: {refusal}"
      :invalid_weight(name) => "{name}: a weight has to be finite, and 0 or more"
      :repeated_name(name) => "{name} is on the panel twice"
      :nobody_to_pool => "a panel needs an expert whose weight is above 0"
      :can_draw_below_zero(name) => "{name} can draw below 0, so there's no geometric pool"
    }
  }
}

// An expert whose statements have been fitted.
pub data Panelist { name: Text, weight: F64, estimate: Estimate }

pub fn fit_panelists(experts: [Expert]) -> List<Panelist> fails PanelRefusal {
  claim if succeeds { result.size == experts.size }
  claim if succeeds {
    every i in 0..experts.size { stands_for(result[i], experts[i]) }
  }

  claim if succeeds {
    every i in 0..experts.size {
      if fit_estimate(experts[i].statements) returns own { identical(result[i].estimate, own) }
    }
  }

  var panelists = List<Panelist>(), names = Set<Text>()
  for done, expert in experts {
    invariant panelists.size == done
    invariant every i in 0..done { stands_for(panelists[i], experts[i]) }

    name = expert.name
    if names.has(name) { fail :repeated_name(name) }
    names.add(name)

    if not (expert.weight.is_finite() and expert.weight >= 0.0) { fail :invalid_weight(name) }
    estimate = fit_estimate(expert.statements) catch refusal { fail :statements(name, refusal) }
    panelists.push(Panelist { name, weight: expert.weight, estimate })
  }

  if not panelists.any(panelist => panelist.weight > 0.0) { fail :nobody_to_pool }
  panelists
}

pub spec fn stands_for(panelist: Panelist, expert: Expert) -> Bool {
  panelist.name == expert.name
    and panelist.weight == expert.weight
    and is_estimate_of(panelist.estimate, expert.statements)
}
