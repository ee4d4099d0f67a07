// What several files of tests need, apart from random samples.
import guesses { Chance, Distribution, Expert, Panel, Statement, fit }

pub const four_to_twelve: List<Statement> = [:percentile(0.1, 4.0), :percentile(0.9, 12.0)]

pub const ann = Expert { name: "Ann", statements: four_to_twelve }
pub const bob = Expert { name: "Bob", statements: [:percentile(0.1, 20.0), :percentile(0.9, 40.0)] }

// Returns the refusal's words, or "fitted".
pub fn verdict(statements: [Statement]) -> Text {
  _ = fit(statements) catch refusal { return "{refusal}" }
  "fitted"
}

pub type Method = mixed | averaged | geometric

pub fn pooled(experts: [Expert], method: Method) -> Distribution {
  panel = Panel.new(experts)
  match method {
    :mixed => panel.mixed()
    :averaged => panel.averaged()
    :geometric => panel.geometric()
  }
}

pub fn weighted_mean(experts: [Expert], measure: fn(Distribution) -> F64) -> F64 {
  var total = 0.0, weights = 0.0
  for expert in experts {
    total += expert.weight * measure(fit(expert.statements))
    weights += expert.weight
  }

  total / weights
}

// How far below a pool's mean for this input README.md lets a value be, and still have its chance.
pub fn allowed_miss(experts: [Expert], method: Method, input: F64, mean: F64) -> F64 {
  per_expert = match method {
    :averaged => 5e-16 * weighted_mean(experts, own => own.draw(input).abs()) + 1e-323
    :geometric => 2e-13 * mean
    :mixed => panic("a mixed pool takes no mean of draws")
  }

  F64(experts.count(expert => expert.weight > 0.0) + 4) * per_expert
}

// Gives these chances to the exact values 1, 2, 3 and so on.
pub fn exactly_each(chances: [Chance]) -> List<Statement> {
  List.filled_by(chances.size, i => Statement.exactly(chances[i], F64(i + 1)))
}
