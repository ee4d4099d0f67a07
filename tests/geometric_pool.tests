// The pool that takes the geometric mean of the experts' percentiles.
import guesses { Expert, Panel, fit }
import random
import ./helpers {
  allowed_miss, four_to_twelve, in_each_order, is_about, panel_of, pooled, sure_of,
  ten_to_a_thousand, weighted_mean,
}
import ./samples { Temper, random_nonnegative_experts }

const bob = Expert {
  name: "Bob",
  statements: [:ratio_scale, :percentile(0.05, 1000.0), :percentile(0.95, 100_000.0)],
}

const cy = Expert { name: "Cy", statements: four_to_twelve }

const dee = Expert {
  name: "Dee",
  statements: [
    :ratio_scale,
    :exactly(0.7, 0.0),
    :percentile(0.715, 10.0),
    :percentile(0.985, 1000.0),
  ],
}

fn with_ann(other: Expert, her_weight: F64 = 1.0) -> Panel {
  Panel.new([Expert { name: "Ann", statements: ten_to_a_thousand, weight: her_weight }, other])
}

test "the geometric pool finds the middle ground in ratios" {
  pooled = with_ann(bob).geometric()
  expect is_about(pooled.draw(0.05), 100.0) and is_about(pooled.draw(0.5), 1000.0)
  expect is_about(pooled.chance_at_most(1000.0), 0.5)
  expect is_about(with_ann(bob).averaged().draw(0.5), 5050.0)
  expect is_about(with_ann(bob, her_weight: 3.0).geometric().draw(0.5), 316.2278)
}

test "the geometric pool is refused for the first expert with weight who can draw below 0" {
  crowd = [Expert { ..cy, name: "Al", weight: 0.0 }, bob, cy, Expert { ..cy, name: "Eve" }]
  _ = each(with_ann(cy), Panel.new(crowd)).geometric() catch refusal {
    expect "{refusal}" == "Cy can draw below 0, so there's no geometric pool"
    return
  }

  panic("the pool wasn't refused")
}

test "a negative limit that has no chance beside it doesn't stop the geometric pool" {
  certain = Expert { ..cy, statements: [:at_least(-5.0), :exactly(1, 4.0)] }
  expect is_about(with_ann(certain).geometric().draw(0.5), 20.0)
}

test "an expert without weight is left out of the geometric pool" {
  pooled = with_ann(Expert { ..each(cy, dee), weight: 0.0 }).geometric()
  input = each(0.0, 0.05, 0.3, 0.5, 1.0)
  expect pooled.draw(input) == fit(ten_to_a_thousand).draw(input)
}

test "the geometric pool accepts an expert who isn't on the ratio scale" {
  pooled = with_ann(Expert { ..cy, statements: cy.statements + [:at_least(0.0)] }).geometric()
  expect pooled.draw(0.0) == 0.0 and is_about(pooled.draw(0.5), 28.28427)
}

test "a geometric draw is 0 if any expert's is, however small their weight" {
  pooled = with_ann(dee).geometric()
  expect pooled.draw(0.7) == 0.0 and is_about(pooled.draw(0.85), 197.0386)
  expect pooled.chance_at_most(0.0) == 0.7 and pooled.chance_at_most(-1.0) == 0.0
  expect with_ann(Expert { ..dee, weight: 5e-324 }, 1e300).geometric().draw(0.7) == 0.0
}

test "a geometric pool counts the chance of its experts' mean" {
  losses = in_each_order([100.0, 10_000.0])
  pool = panel_of(losses.map(value => (sure_of(value) + [:ratio_scale], 1.0))).geometric()
  expect pool.chance_at_most(1000.0) == 1.0 and pool.chance_at_most(999.999) == 0.0
}

test "a geometric draw undoes the mean of the logarithms of the experts' draws" (
  seed: Int,
  temper: Temper,
) {
  var rng = random.new(seed)
  experts = random_nonnegative_experts(edit rng, temper)
  counted = experts.filter(expert => expert.weight > 0.0)
  pool = pooled(experts, :geometric)
  for input in [0.0, rng.float(), 1.0] {
    draw = pool.draw(input)
    expected = min(weighted_mean(counted, own => own.draw(input).ln()).exp(), F64.max_value())
    expect draw.is_near(expected, max(1e-12 * expected, 5e-324))
    expect (draw == 0.0) == counted.any(expert => fit(expert.statements).draw(input) == 0.0)
    furthest = draw - allowed_miss(experts, :geometric, input, draw)
    expect pool.chance_at_most(furthest.nextafter(-F64.infinity())) < input or input == 0.0
    expect pool.chance_at_most(draw) >= input
  }
}
