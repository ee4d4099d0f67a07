// What several files of tests need, apart from random samples.
import guesses { Chance, Distribution, Expert, Panel, Statement, fit }

pub const four_to_twelve: List<Statement> = [:percentile(0.1, 4.0), :percentile(0.9, 12.0)]

pub const ten_to_a_thousand: List<Statement> = [
  :ratio_scale,
  :percentile(0.05, 10.0),
  :percentile(0.95, 1000.0),
]

pub const ann = Expert { name: "Ann", statements: four_to_twelve }
pub const bob = Expert { name: "Bob", statements: [:percentile(0.1, 20.0), :percentile(0.9, 40.0)] }

pub fn is_about(value: F64, expected: F64) -> Bool { value.is_near(expected, 1e-5 * expected) }

pub fn between(low: F64, high: F64) -> List<Statement> { [:at_least(low), :at_most(high)] }

// This draws exactly the value for every input up to 0.6.
pub fn likely(value: F64) -> List<Statement> {
  [:at_least(value), :exactly(0.6, value), :percentile(0.9, 20.0)]
}

pub fn sure_of(value: F64) -> List<Statement> { [:exactly(1, value)] }

// Returns the refusal's words, or "fitted".
pub fn verdict(statements: [Statement]) -> Text {
  _ = fit(statements) catch refusal { return "{refusal}" }
  "fitted"
}

// An expert's statements and weight.
pub type View = (List<Statement>, F64)

// Experts are named by their places, so their names say nothing about who they are.
pub fn experts_of(views: [View]) -> List<Expert> {
  List.filled_by(views.size, i => Expert {
    name: "{i}",
    statements: views[i].0,
    weight: views[i].1,
  })
}

pub fn panel_of(views: [View]) -> Panel { Panel.new(experts_of(views)) }

// The test that calls this runs once for each order of the values.
pub fn in_each_order(values: [F64]) -> List<F64> {
  var left = copy values, order = List<F64>()
  while not left.is_empty() { order.push(left.remove(each(0..left.size))) }
  order
}

pub type Method = mixed | averaged | geometric

pub fn pooled(experts: [Expert], method: Method) -> Distribution {
  panel = Panel.new(experts)
  match method {
    :mixed => panel.mixed()
    :averaged => panel.averaged()
    :geometric => panel.geometric()
  }
}

pub fn weighted_mean(experts: [Expert], measure: fn(Distribution) -> F64) -> F64 {
  var total = 0.0, weights = 0.0
  for expert in experts {
    total += expert.weight * measure(fit(expert.statements))
    weights += expert.weight
  }

  total / weights
}

// How far below a pool's mean for this input README.md lets a value be, and still have its chance.
pub fn allowed_miss(experts: [Expert], method: Method, input: F64, mean: F64) -> F64 {
  per_expert = match method {
    :averaged => 5e-16 * weighted_mean(experts, own => own.draw(input).abs()) + 1e-323
    :geometric => 2e-13 * mean
    :mixed => panic("a mixed pool takes no mean of draws")
  }

  F64(experts.count(expert => expert.weight > 0.0) + 4) * per_expert
}

// Gives these chances to the exact values 1, 2, 3 and so on.
pub fn exactly_each(chances: [Chance]) -> List<Statement> {
  List.filled_by(chances.size, i => Statement.exactly(chances[i], F64(i + 1)))
}
