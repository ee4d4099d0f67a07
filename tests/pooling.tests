// Pools of random experts, compared with the experts' own distributions.
import guesses { Distribution, Expert, Panel, fit }
import random
import ./samples { Temper, probing_inputs, random_experts }

type Method = mixed | averaged

fn pooled(experts: [Expert], method: Method) -> Distribution {
  panel = Panel.new(experts)
  if method == :mixed { panel.mixed() } else { panel.averaged() }
}

fn weighted_mean(experts: [Expert], measure: fn(Distribution) -> F64) -> F64 {
  var total = 0.0, weights = 0.0
  for expert in experts {
    total += expert.weight * measure(fit(expert.statements))
    weights += expert.weight
  }

  total / weights
}

test "pooled draws rise, and stay among the experts' own" (
  seed: Int,
  temper: Temper,
  method: Method,
) {
  var rng = random.new(seed), previous = F64.min_value()
  experts = random_experts(edit rng, temper)
  fits = experts.filter(expert => expert.weight > 0.0).map(expert => fit(expert.statements))
  pool = pooled(experts, method)
  for input in probing_inputs(edit rng, experts[0].statements, 3) {
    draw = pool.draw(input)
    expect previous <= draw
    expect fits.any(own => own.draw(input) <= draw) and fits.any(own => own.draw(input) >= draw)
    previous = draw
  }
}

test "a mixed draw is where the experts' mean chance reaches the input" (seed: Int) {
  var rng = random.new(seed)
  experts = random_experts(edit rng, :tame)
  pool = pooled(experts, :mixed)
  input = rng.float()
  draw = pool.draw(input)
  expect weighted_mean(experts, own => own.chance_at_most(draw - 1e-9)) <= input + 1e-9
  expect weighted_mean(experts, own => own.chance_at_most(draw + 1e-9)) >= input - 1e-9
  expect pool.chance_at_most(draw)
    .is_near(weighted_mean(experts, own => own.chance_at_most(draw)), 1e-12)
}

test "an averaged draw is the mean of the experts' draws" (seed: Int) {
  var rng = random.new(seed)
  experts = random_experts(edit rng, :tame)
  pool = pooled(experts, :averaged)
  input = rng.float()
  draw = pool.draw(input)
  size = weighted_mean(experts, own => own.draw(input).abs())
  expect draw.is_near(weighted_mean(experts, own => own.draw(input)), 1e-12 * size)
  expect pool.chance_at_most(draw.nextafter(-F64.infinity())) < input
  expect pool.chance_at_most(draw) >= input
}
