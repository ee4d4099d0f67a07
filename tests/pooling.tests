// Pools of random experts, compared with the experts' own distributions.
import guesses { Chance, Distribution, Expert, Panel, Statement, fit }
import random
import ./helpers { Method, allowed_miss, pooled, weighted_mean }
import ./samples { Temper, just_under, probing_inputs, random_experts, random_nonnegative_experts }

test "pooled draws rise, and stay among the experts' own" (
  seed: Int,
  temper: Temper,
  method: Method,
) {
  var rng = random.new(seed), previous = F64.min_value()
  experts = if method is :geometric {
    random_nonnegative_experts(edit rng, temper)
  } else {
    random_experts(edit rng, temper)
  }

  fits = experts.filter(expert => expert.weight > 0.0).map(expert => fit(expert.statements))
  pool = pooled(experts, method)
  for input in probing_inputs(edit rng, experts[0].statements, 3) {
    draw = pool.draw(input)
    expect previous <= draw
    expect fits.any(own => own.draw(input) <= draw) and fits.any(own => own.draw(input) >= draw)
    previous = draw
  }
}

test "a mixed draw is where the experts' mean chance reaches the input" (seed: Int) {
  var rng = random.new(seed)
  experts = random_experts(edit rng, :tame)
  pool = pooled(experts, :mixed)
  input = rng.float()
  draw = pool.draw(input)
  expect weighted_mean(experts, own => own.chance_at_most(just_under(draw))) <= input + 1e-9
  expect weighted_mean(experts, own => own.chance_at_most(draw + 1e-9)) >= input - 1e-9
  expect pool.chance_at_most(draw)
    .is_near(weighted_mean(experts, own => own.chance_at_most(draw)), 1e-12)
}

// Returns an expert who shares ten tenths of chance among some of the places 0 to 3, along with the
// tenths at each. A lone place may be the top of a range instead of an exact value.
fn expert_on_grid(edit rng: random.Rng, name: Str, weight: F64) -> (Expert, [Int; 4]) {
  var tenths = [0; 4], statements = List<Statement>()
  if rng.below(2) == 0 {
    place = rng.below(4)
    tenths[place] = 10
    statements = [:at_least(F64(place) - 0.5), :at_most(F64(place))]
  } else {
    tenth: Chance = 0.1
    for _ in 0..10 { tenths[rng.below(4)] += 1 }
    for place, count in tenths { statements.push(:exactly(tenth * count, F64(place))) }
  }

  (Expert { name, statements, weight }, tenths)
}

// The expected chances are worked out in whole numbers, so no rounding decides the right answer.
test "a mixed percentile is the smallest value whose exact chance reaches it" (seed: Int) {
  var rng = random.new(seed), experts = List<Expert>(), amounts = [0; 4]
  most_weight = each(1, 9)
  weight_divisor = each(1.0, 10.0)
  for i in 0..=rng.below(each(4, 200)) {
    weight = 1 + rng.below(most_weight)
    (expert, tenths) = expert_on_grid(edit rng, "{i}", F64(weight) / weight_divisor)
    experts.push(expert)
    for place, count in tenths { amounts[place] += weight * count }
  }

  pool = pooled(experts, :mixed)
  for place, amount in amounts {
    if amount == 0 { continue }
    chance = F64(amounts[..place + 1].sum()) / F64(amounts.sum())
    expect pool.draw(chance).is_near(F64(place), 1e-9)
    if chance < 1.0 { expect pool.draw(chance + 1e-12) >= F64(place) + 0.5 }
  }
}

test "an averaged draw is the mean of the experts' draws" (seed: Int) {
  var rng = random.new(seed)
  experts = random_experts(edit rng, :tame)
  pool = pooled(experts, :averaged)
  input = rng.float()
  draw = pool.draw(input)
  size = weighted_mean(experts, own => own.draw(input).abs())
  expect draw.is_near(weighted_mean(experts, own => own.draw(input)), 1e-12 * size)
  furthest = draw - allowed_miss(experts, :averaged, input, draw)
  expect pool.chance_at_most(furthest.nextafter(-F64.infinity())) < input
  expect pool.chance_at_most(draw) >= input
}

test "a geometric draw undoes the mean of the logarithms of the experts' draws" (
  seed: Int,
  temper: Temper,
) {
  var rng = random.new(seed)
  experts = random_nonnegative_experts(edit rng, temper)
  counted = experts.filter(expert => expert.weight > 0.0)
  pool = pooled(experts, :geometric)
  for input in [0.0, rng.float(), 1.0] {
    draw = pool.draw(input)
    expected = min(weighted_mean(counted, own => own.draw(input).ln()).exp(), F64.max_value())
    expect draw.is_near(expected, max(1e-12 * expected, 5e-324))
    expect (draw == 0.0) == counted.any(expert => fit(expert.statements).draw(input) == 0.0)
    furthest = draw - allowed_miss(experts, :geometric, input, draw)
    expect pool.chance_at_most(furthest.nextafter(-F64.infinity())) < input or input == 0.0
    expect pool.chance_at_most(draw) >= input
  }
}

test "the order of the experts changes no averaged or geometric draw" (seed: Int, temper: Temper) {
  var rng = random.new(seed)
  method = each(Method.averaged, Method.geometric)
  var experts = random_nonnegative_experts(edit rng, temper)
  pool = pooled(experts, method)
  rng.shuffle(edit experts)
  shuffled = pooled(experts, method)
  for input in probing_inputs(edit rng, experts[0].statements, 3) {
    expect pool.draw(input) == shuffled.draw(input)
  }
}
