// The pool that averages the experts' chances.
import guesses { Chance, Expert, Panel, Statement }
import random
import ./helpers { between, four_to_twelve, panel_of, pooled, weighted_mean }
import ./samples { just_under, random_experts }

test "mixing keeps both opinions, and nothing in between" {
  pool = panel_of([(between(0.0, 10.0), 0.75), (between(100.0, 120.0), 0.25)]).mixed()
  expect pool.draw(0.375).is_near(5.0, 1e-12) and pool.draw(0.875).is_near(110.0, 1e-12)
  expect pool.draw(0.75).is_near(10.0, 1e-12) and pool.draw(0.7500001) > 100.0
  expect pool.draw(0.0) == 0.0 and pool.draw(1.0) == 120.0
  expect pool.chance_at_most(50.0) == 0.75
}

test "a mixed exact value has its share of the chance" {
  sometimes_zero = between(0.0, 6.0) + [:exactly(0.4, 0.0)]
  pool = panel_of([(sometimes_zero, 0.5), (between(-1.0, 9.0), 0.5)]).mixed()
  expect pool.draw(0.049) < 0.0 and pool.draw(0.251) > 0.0
  expect "{pool.draw(0.051)} {pool.draw(0.249)}" == "0 0"
}

test "a mixed percentile doesn't jump the gap between two camps" {
  experts = List.filled_by(10, i => {
    (low, high) = if i < 9 { (4.0, 12.0) } else { (100.0, 120.0) }
    Expert { name: "{i}", statements: [:at_least(low), :at_most(high)] }
  })

  expect Panel.new(experts).mixed().draw(0.9).is_near(12.0, 1e-12)
}

test "a mixed percentile at a gap is right in its chance, and may fall short of the limit" {
  low: List<Statement> = [:percentile(0.1, 2.0), :percentile(0.9, 4.0), :at_most(12.0)]
  high: List<Statement> = [:at_least(100.0), :at_most(200.0)]
  experts =
    List.filled_by(10, i => Expert { name: "{i}", statements: if i < 9 { low } else { high } })
  pooled = Panel.new(experts).mixed()
  expect pooled.draw(0.9).to_fixed(1) == "11.0"
  expect pooled.chance_at_most(pooled.draw(0.9)).is_near(0.9, 1e-13)
}

test "a mixed percentile doesn't jump to the next exact value" {
  panel = Panel.new([
    Expert { name: "Ann", statements: [:exactly(0.1, 0.0), :exactly(0.9, 100.0)] },
    Expert { name: "Bob", statements: [:exactly(0.7, 0.0), :exactly(0.3, 100.0)] },
  ])

  expect panel.mixed().draw(0.4) == 0.0
}

test "inputs of 0 and 1 give a mixed pool's hard limits" {
  pooled = Panel.new([
    Expert { name: "Ann", statements: four_to_twelve + [:at_least(-30.0), :at_most(30.0)] },
    Expert { name: "Bob", statements: four_to_twelve + [:at_least(-365.0), :at_most(365.0)] },
  ]).mixed()

  expect pooled.draw(0.0) == -365.0 and pooled.draw(1.0) == 365.0
}

test "a mixed draw is where the experts' mean chance reaches the input" (seed: Int) {
  var rng = random.new(seed)
  experts = random_experts(edit rng, :tame)
  pool = pooled(experts, :mixed)
  input = rng.float()
  draw = pool.draw(input)
  expect weighted_mean(experts, own => own.chance_at_most(just_under(draw))) <= input + 1e-9
  expect weighted_mean(experts, own => own.chance_at_most(draw + 1e-9)) >= input - 1e-9
  expect pool.chance_at_most(draw)
    .is_near(weighted_mean(experts, own => own.chance_at_most(draw)), 1e-12)
}

// Returns an expert who shares ten tenths of chance among some of the places 0 to 3, along with the
// tenths at each. A lone place may be the top of a range instead of an exact value.
fn expert_on_grid(edit rng: random.Rng, name: Str, weight: F64) -> (Expert, [Int; 4]) {
  var tenths = [0; 4], statements = List<Statement>()
  if rng.below(2) == 0 {
    place = rng.below(4)
    tenths[place] = 10
    statements = [:at_least(F64(place) - 0.5), :at_most(F64(place))]
  } else {
    tenth: Chance = 0.1
    for _ in 0..10 { tenths[rng.below(4)] += 1 }
    for place, count in tenths { statements.push(:exactly(tenth * count, F64(place))) }
  }

  (Expert { name, statements, weight }, tenths)
}

// The expected chances are worked out in whole numbers, so no rounding decides the right answer.
test "a mixed percentile is the smallest value whose exact chance reaches it" (seed: Int) {
  var rng = random.new(seed), experts = List<Expert>(), amounts = [0; 4]
  most_weight = each(1, 9)
  weight_divisor = each(1.0, 10.0)
  for i in 0..=rng.below(each(4, 200)) {
    weight = 1 + rng.below(most_weight)
    (expert, tenths) = expert_on_grid(edit rng, "{i}", F64(weight) / weight_divisor)
    experts.push(expert)
    for place, count in tenths { amounts[place] += weight * count }
  }

  pool = pooled(experts, :mixed)
  for place, amount in amounts {
    if amount == 0 { continue }
    chance = F64(amounts[..place + 1].sum()) / F64(amounts.sum())
    expect pool.draw(chance).is_near(F64(place), 1e-9)
    if chance < 1.0 { expect pool.draw(chance + 1e-12) >= F64(place) + 0.5 }
  }
}
