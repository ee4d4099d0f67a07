// Draws in whole numbers.
import guesses { Distribution, Expert, Panel, Statement, fit }
import random
import ./helpers { between }
import ./samples {
  Temper, probing_inputs, random_experts, random_nonnegative_experts, random_statements,
}

fn whole_draws(distribution: Distribution, inputs: [F64]) -> List<F64> {
  inputs.map(input => distribution.draw_whole(input))
}

fn ann_and_bob(ann: [Statement], bob: [Statement]) -> Panel {
  Panel.new([
    Expert { name: "Ann", statements: copy ann, weight: 3.0 },
    Expert { name: "Bob", statements: copy bob },
  ])
}

test "a job takes a whole number of days" {
  days = fit([:percentile(0.1, 4.0), :percentile(0.9, 12.0), :at_least(0.0)])
  expect whole_draws(days, [0.0, 0.1, 0.3, 0.5, 0.7, 0.9, 0.99])
    == [0.0, 4.0, 6.0, 8.0, 10.0, 12.0, 17.0]
  expect days.draw(0.7) == 9.54247137641819
}

test "a draw that's exactly halfway goes up" {
  expect whole_draws(fit(between(0.0, 10.0)), [0.24, 0.25, 0.75, 1.0]) == [2.0, 3.0, 8.0, 10.0]
  expect whole_draws(fit(between(0.0, 1.0)), [0.49999999999999994, 0.5]) == [0.0, 1.0]
}

test "one estimate's draw can fall a hair under a half, and then rounds down" {
  days = fit([:percentile(0.1, 4.0), :percentile(0.9, 11.0)])
  expect days.draw(0.5) == 7.499999999999989 and days.draw_whole(0.5) == 7.0
}

test "a negative half goes up too, and never to -0" {
  debt = fit(between(-10.0, 0.0))
  expect whole_draws(debt, [0.0, 0.24, 0.25, 0.74, 0.75]) == [-10.0, -8.0, -7.0, -3.0, -2.0]
  expect debt.draw_whole(0.99).bits() == 0
}

test "whole draws on the ratio scale" {
  loss = fit([:ratio_scale, :percentile(0.05, 10.0), :percentile(0.95, 1000.0)])
  expect whole_draws(loss, [0.05, 0.25, 0.5, 0.95, 0.99]) == [10.0, 42.0, 100.0, 1000.0, 2761.0]
}

test "a huge draw is its own whole draw" {
  huge = fit([:percentile(0.1, 4_503_599_627_370_497.0), :percentile(0.9, 1e300)])
  expect whole_draws(huge, [0.1, 0.9]) == [4_503_599_627_370_497.0, 1e300]
}

test "a pool rounds its pooled draw" {
  panel = ann_and_bob(between(0.0, 10.0), between(0.0, 25.0))
  expect whole_draws(panel.averaged(), [0.5, 0.9]) == [7.0, 12.0]
  expect whole_draws(panel.mixed(), [0.5, 0.9]) == [6.0, 15.0]
  expect whole_draws(panel.geometric(), [0.5, 0.9]) == [6.0, 11.0]
}

test "a whole draw keeps the hard limits" {
  expect whole_draws(fit(between(0.4, 10.6)), [0.0, 0.5, 0.999, 1.0]) == [1.0, 6.0, 10.0, 10.0]
  expect whole_draws(fit(between(0.2, 0.8)), [0.0, 1.0]) == [0.2, 0.8]
}

test "stated percentiles and exact values are rounded like any other draw" {
  expect whole_draws(fit([:percentile(0.1, 4.4), :percentile(0.9, 11.5)]), [0.1, 0.9])
    == [4.0, 12.0]
  expect whole_draws(fit([:exactly(0.5, 0.4), :exactly(0.5, 2.5)]), [0.0, 1.0]) == [0.0, 3.0]
}

const often_small: List<Statement> = [:ratio_scale, :percentile(0.6, 0.1), :percentile(0.9, 5.0)]

test "on the ratio scale, 0 has only the chance that it was given" {
  expect whole_draws(fit(often_small), [0.0, 0.6, 0.9]) == [1.0, 1.0, 5.0]
  expect whole_draws(fit(often_small + [:exactly(0.5, 0.0)]), [0.5, 0.51]) == [0.0, 1.0]
}

test "a pool is on the ratio scale if all of its experts are" {
  sometimes_zero = often_small + [:exactly(0.5, 0.0)]
  ratios = ann_and_bob(sometimes_zero, often_small)
  expect whole_draws(ratios.mixed(), [0.37, 0.38]) == [0.0, 1.0]
  expect ratios.averaged().draw_whole(0.5) == 1.0 and ratios.geometric().draw_whole(0.5) == 0.0
  expect ann_and_bob(between(0.0, 0.4), often_small).averaged().draw_whole(0.5) == 0.0
}

test "a pool keeps the limits that its experts share, and needn't keep others" {
  shared_limits = ann_and_bob(between(0.4, 10.6), between(0.3, 10.9))
  disputed = ann_and_bob(between(0.4, 10.6), between(0.3, 11.0))
  (keeps, breaks) = each(
    (shared_limits.mixed(), disputed.mixed()),
    (shared_limits.averaged(), disputed.averaged()),
    (shared_limits.geometric(), disputed.geometric()),
  )

  expect whole_draws(keeps, [0.0, 1.0]) == [1.0, 10.0]
  expect whole_draws(breaks, [0.0, 1.0]) == [1.0, 11.0]
}

test "a pool's whole draw can break a limit that nobody disputes" {
  panel = Panel.new([
    Expert { name: "Ann", statements: between(0.0, 10.6) },
    Expert { name: "Bob", statements: [:exactly(0.5, 2.0), :exactly(0.5, 10.5)] },
  ])

  expect panel.disputed_limits().is_empty()
  expect panel.mixed().draw(0.9) == 10.5 and panel.mixed().draw_whole(0.9) == 11.0
}

test "a pool doesn't round to a number that's beyond every expert's whole draw" {
  pool = ann_and_bob(between(0.0, 10.9), [:exactly(1, 9.8)]).averaged()
  expect pool.draw(1.0) > 10.5 and pool.draw_whole(1.0) == 10.0
}

test "a pool is whole wherever its experts' whole draws leave room" {
  expect ann_and_bob(between(0.2, 0.3), [:exactly(1, 0.6)]).averaged().draw_whole(0.0) == 1.0
  expect ann_and_bob(between(0.25, 0.3), between(0.75, 0.8)).averaged().draw_whole(0.0) == 0.375
}

test "an expert without weight has no say in a whole draw" {
  panel = Panel.new([
    Expert { name: "Ann", statements: often_small + [:at_most(10.6)] },
    Expert { name: "Bob", statements: between(0.0, 25.0), weight: 0.0 },
  ])

  pool = each(panel.mixed(), panel.averaged(), panel.geometric())
  expect whole_draws(pool, [0.0, 1.0]) == [1.0, 10.0]
}

// A slow model. It lists the whole numbers less than 1 from the draw, nearest first, and takes the
// first that's allowed.
fn model_whole(draw: F64, is_allowed: fn(F64) -> Bool) -> F64 {
  away = draw.round()  // This takes halves away from 0.
  nearest = if draw - away == 0.5 { away + 1.0 } else { away }
  other = if nearest == draw {
    draw
  } else if nearest < draw {
    nearest + 1.0
  } else {
    nearest - 1.0
  }

  for candidate in [nearest, other] {
    if is_allowed(candidate) { return candidate }
  }

  draw
}

fn permits(said: Statement, draw: F64, whole: F64) -> Bool {
  match said {
    :at_least(limit) => whole >= limit
    :at_most(limit) => whole <= limit
    :ratio_scale => whole > 0.0 or draw == 0.0
    else => true
  }
}

test "whole draws rise, and are the nearest that the statements permit" (
  seed: Int,
  temper: Temper,
) {
  var rng = random.new(seed), previous = F64.min_value()
  statements = random_statements(edit rng, temper)
  fitted = fit(statements)
  for input in probing_inputs(edit rng, statements, 20) {
    (draw, whole) = (fitted.draw(input), fitted.draw_whole(input))
    expect whole == model_whole(draw, near => statements.all(said => permits(said, draw, near)))
    expect statements.all(said => permits(said, draw, whole))
    expect previous <= whole and "{whole}" != "-0"
    previous = whole
  }
}

// Shrinking the values brings many draws within 1 of a limit, and of 0.
fn shrunk(said: Statement, divisor: F64) -> Statement {
  match said {
    :percentile(chance, value) => :percentile(chance, value / divisor)
    :exactly(chance, value) => :exactly(chance, value / divisor)
    :at_least(limit) => :at_least(limit / divisor)
    :at_most(limit) => :at_most(limit / divisor)
    else => said
  }
}

test "pooled whole draws rise, and are the nearest among the experts' own" (seed: Int) {
  var rng = random.new(seed)
  (temper, divisor) = each((Temper.wild, 1.0), (Temper.tame, 1.0), (Temper.tame, 64.0))
  is_nonnegative = rng.below(2) == 0
  var experts = if is_nonnegative {
    random_nonnegative_experts(edit rng, temper)
  } else {
    random_experts(edit rng, temper)
  }

  for edit expert in experts {
    expert.statements = expert.statements.map(said => shrunk(said, divisor))
  }

  counted = experts.filter(expert => expert.weight > 0.0)
  fits = counted.map(expert => fit(expert.statements))
  is_ratio = counted.all(expert => expert.statements.has(:ratio_scale))
  panel = Panel.new(experts)
  var pools: List<Distribution> = [panel.mixed(), panel.averaged()]
  if is_nonnegative { pools.push(panel.geometric()) }

  for pool in pools {
    var previous = F64.min_value()
    for input in probing_inputs(edit rng, experts[0].statements, 3) {
      (draw, whole) = (pool.draw(input), pool.draw_whole(input))
      wholes = fits.map(own => own.draw_whole(input))
      expect whole == model_whole(draw, near => {
        is_among(near, wholes) and (permits(:ratio_scale, draw, near) or not is_ratio)
      })

      expect is_among(whole, wholes) and previous <= whole and "{whole}" != "-0"
      previous = whole
    }
  }
}

fn is_among(value: F64, others: [F64]) -> Bool {
  others.any(other => other <= value) and others.any(other => other >= value)
}
