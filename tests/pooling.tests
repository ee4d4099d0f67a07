// What every kind of pool does. Each kind also has a file of its own.
import guesses { Expert, Panel, fit }
import random
import ./helpers { Method, ann, bob, four_to_twelve, panel_of, pooled, ten_to_a_thousand }
import ./samples { Temper, probing_inputs, random_experts, random_nonnegative_experts }

test "a panel pools by weight" {
  unit = each(1.0, 5e-324, 5e307)
  panel = Panel.new([Expert { ..ann, weight: 3.0 * unit }, Expert { ..bob, weight: unit }])
  expect panel.averaged().draw(0.1).is_near(8.0, 1e-12)
  expect panel.mixed()
    .chance_at_most(12.0)
    .is_near(0.75 * 0.9 + 0.25 * fit(bob.statements).chance_at_most(12.0), 1e-12)
}

test "an expert without weight is left out of the pools" {
  panel = Panel.new([ann, Expert { ..bob, weight: 0.0 }])
  expect panel.mixed().draw(1.0) == fit(four_to_twelve).draw(1.0)
  expect panel.averaged().draw(0.9) == 12.0
}

test "a pool keeps a percentile and a limit that everyone stated" {
  panel = Panel.new([
    Expert { ..ann, statements: ann.statements + [:percentile(0.5, 7.1), :at_least(0.3)] },
    Expert { name: "Bob", statements: [:percentile(0.5, 7.1), :at_least(0.3)], weight: 2.0 },
  ])

  pooled = each(panel.mixed(), panel.averaged())
  expect pooled.draw(0.5) == 7.1 and pooled.draw(0.0) == 0.3
}

test "every pool keeps exactly what experts on both scales stated" {
  panel = panel_of([(ten_to_a_thousand, 2.0), ([:at_least(0.0), :percentile(0.95, 1000.0)], 1.0)])
  expect each(panel.mixed(), panel.averaged(), panel.geometric()).draw(0.95) == 1000.0
}

test "an exact value that everyone stated survives mixing, and needn't survive averaging" {
  panel = Panel.new([
    Expert { name: "Ann", statements: [:exactly(0.25, 5.0), :at_least(5.0), :at_most(8.0)] },
    Expert { name: "Bob", statements: [:exactly(0.25, 5.0), :at_least(2.0), :at_most(5.0)] },
  ])

  (pooled, chance) = each((panel.mixed(), 0.25), (panel.averaged(), 0.0))
  expect (pooled.chance_at_most(5.0) - pooled.chance_at_most(5.0 - 1e-12)).is_near(chance, 1e-9)
}

test "pooled draws rise, and stay among the experts' own" (
  seed: Int,
  temper: Temper,
  method: Method,
) {
  var rng = random.new(seed), previous = F64.min_value()
  experts = if method is :geometric {
    random_nonnegative_experts(edit rng, temper)
  } else {
    random_experts(edit rng, temper)
  }

  fits = experts.filter(expert => expert.weight > 0.0).map(expert => fit(expert.statements))
  pool = pooled(experts, method)
  for input in probing_inputs(edit rng, experts[0].statements, 3) {
    draw = pool.draw(input)
    expect previous <= draw
    expect fits.any(own => own.draw(input) <= draw) and fits.any(own => own.draw(input) >= draw)
    previous = draw
  }
}

test "the order of the experts changes no averaged or geometric draw" (seed: Int, temper: Temper) {
  var rng = random.new(seed)
  method = each(Method.averaged, Method.geometric)
  var experts = random_nonnegative_experts(edit rng, temper)
  pool = pooled(experts, method)
  rng.shuffle(edit experts)
  shuffled = pooled(experts, method)
  for input in probing_inputs(edit rng, experts[0].statements, 3) {
    expect pool.draw(input) == shuffled.draw(input)
  }
}
