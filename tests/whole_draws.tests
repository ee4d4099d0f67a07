// Draws in whole numbers.
import guesses { Distribution, Expert, Panel, Statement, fit }

fn between(low: F64, high: F64) -> List<Statement> { [:at_least(low), :at_most(high)] }

fn whole_draws(distribution: Distribution, inputs: [F64]) -> List<F64> {
  inputs.map(input => distribution.draw_whole(input))
}

fn ann_and_bob(ann: [Statement], bob: [Statement]) -> Panel {
  Panel.new([
    Expert { name: "Ann", statements: copy ann, weight: 3.0 },
    Expert { name: "Bob", statements: copy bob },
  ])
}

test "a job takes a whole number of days" {
  days = fit([:percentile(0.1, 4.0), :percentile(0.9, 12.0), :at_least(0.0)])
  expect whole_draws(days, [0.0, 0.1, 0.3, 0.5, 0.7, 0.9, 0.99])
    == [0.0, 4.0, 6.0, 8.0, 10.0, 12.0, 17.0]
  expect days.draw(0.7) == 9.54247137641819
}

test "a draw that's exactly halfway goes up" {
  expect whole_draws(fit(between(0.0, 10.0)), [0.24, 0.25, 0.75, 1.0]) == [2.0, 3.0, 8.0, 10.0]
  expect whole_draws(fit(between(0.0, 1.0)), [0.49999999999999994, 0.5]) == [0.0, 1.0]
}

test "a negative half goes up too, and never to -0" {
  debt = fit(between(-10.0, 0.0))
  expect whole_draws(debt, [0.0, 0.24, 0.25, 0.74, 0.75]) == [-10.0, -8.0, -7.0, -3.0, -2.0]
  expect debt.draw_whole(0.99).bits() == 0
}

test "whole draws on the ratio scale" {
  loss = fit([:ratio_scale, :percentile(0.05, 10.0), :percentile(0.95, 1000.0)])
  expect whole_draws(loss, [0.05, 0.25, 0.5, 0.95, 0.99]) == [10.0, 42.0, 100.0, 1000.0, 2761.0]
}

test "a huge draw comes back unchanged" {
  huge = fit([:percentile(0.1, 4_503_599_627_370_497.0), :percentile(0.9, 1e300)])
  expect whole_draws(huge, [0.1, 0.9]) == [4_503_599_627_370_497.0, 1e300]
}

test "a pool rounds its pooled draw" {
  panel = ann_and_bob(between(0.0, 10.0), between(0.0, 25.0))
  expect whole_draws(panel.averaged(), [0.5, 0.9]) == [7.0, 12.0]
  expect whole_draws(panel.mixed(), [0.5, 0.9]) == [6.0, 15.0]
  expect whole_draws(panel.geometric(), [0.5, 0.9]) == [6.0, 11.0]
}

test "a whole draw keeps the hard limits" {
  expect whole_draws(fit(between(0.4, 10.6)), [0.0, 0.5, 0.999, 1.0]) == [1.0, 6.0, 10.0, 10.0]
  expect whole_draws(fit(between(0.2, 0.8)), [0.0, 1.0]) == [0.2, 0.8]
}

test "stated percentiles and exact values are rounded like any other draw" {
  expect whole_draws(fit([:percentile(0.1, 4.4), :percentile(0.9, 11.5)]), [0.1, 0.9])
    == [4.0, 12.0]
  expect whole_draws(fit([:exactly(0.5, 0.4), :exactly(0.5, 2.5)]), [0.0, 1.0]) == [0.0, 3.0]
}

const often_small: List<Statement> = [:ratio_scale, :percentile(0.6, 0.1), :percentile(0.9, 5.0)]

test "on the ratio scale, 0 has only the chance that it was given" {
  expect whole_draws(fit(often_small), [0.0, 0.6, 0.9]) == [1.0, 1.0, 5.0]
  expect whole_draws(fit(often_small + [:exactly(0.5, 0.0)]), [0.5, 0.51]) == [0.0, 1.0]
}

test "a pool is on the ratio scale if all of its experts are" {
  sometimes_zero = often_small + [:exactly(0.5, 0.0)]
  ratios = ann_and_bob(sometimes_zero, often_small)
  expect whole_draws(ratios.mixed(), [0.37, 0.38]) == [0.0, 1.0]
  expect ratios.averaged().draw_whole(0.5) == 1.0 and ratios.geometric().draw_whole(0.5) == 0.0
  expect ann_and_bob(between(0.0, 0.4), often_small).averaged().draw_whole(0.5) == 0.0
}

test "a pool keeps the limits that its experts share, and needn't keep others" {
  shared_limits = ann_and_bob(between(0.4, 10.6), between(0.3, 10.9))
  disputed = ann_and_bob(between(0.4, 10.6), between(0.3, 11.0))
  (keeps, breaks) = each(
    (shared_limits.mixed(), disputed.mixed()),
    (shared_limits.averaged(), disputed.averaged()),
    (shared_limits.geometric(), disputed.geometric()),
  )

  expect whole_draws(keeps, [0.0, 1.0]) == [1.0, 10.0]
  expect whole_draws(breaks, [0.0, 1.0]) == [1.0, 11.0]
}

test "a pool doesn't round to a number that's beyond every expert's whole draw" {
  pool = ann_and_bob(between(0.0, 10.9), [:exactly(1, 9.8)]).averaged()
  expect pool.draw(1.0) > 10.5 and pool.draw_whole(1.0) == 10.0
}

test "a pool is whole wherever its experts' whole draws leave room" {
  expect ann_and_bob(between(0.2, 0.3), [:exactly(1, 0.6)]).averaged().draw_whole(0.0) == 1.0
  expect ann_and_bob(between(0.25, 0.3), between(0.75, 0.8)).averaged().draw_whole(0.0) == 0.375
}

test "an expert without weight has no say in a whole draw" {
  panel = Panel.new([
    Expert { name: "Ann", statements: often_small + [:at_most(10.6)] },
    Expert { name: "Bob", statements: between(0.0, 25.0), weight: 0.0 },
  ])

  pool = each(panel.mixed(), panel.averaged(), panel.geometric())
  expect whole_draws(pool, [0.0, 1.0]) == [1.0, 10.0]
}
