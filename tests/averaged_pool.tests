// The pool that averages the experts' percentiles.
import random
import ./helpers {
  allowed_miss, between, in_each_order, likely, panel_of, pooled, sure_of, weighted_mean,
}
import ./samples { random_experts }

test "averaging finds the middle ground" {
  pool = panel_of([(between(0.0, 10.0), 0.75), (between(100.0, 120.0), 0.25)]).averaged()
  expect [0.0, 0.5, 1.0].map(uniform => pool.draw(uniform)) == [25.0, 31.25, 37.5]
  expect pool.chance_at_most(31.25).is_near(0.5, 1e-12)
  expect pool.chance_at_most(24.0) == 0.0 and pool.chance_at_most(37.5) == 1.0
}

test "an averaged pool counts the chance of its experts' mean" {
  pool = panel_of([(likely(1.0), 3.0), (likely(6.0), 2.0)]).averaged()
  expect pool.chance_at_most(3.0).is_near(0.6, 1e-10) and pool.chance_at_most(2.999999) == 0.0
}

test "an averaged pool counts its mean's chance in any order of the experts" {
  days = in_each_order([5.0, 4.0, 3.0, 2.0, 1.0])
  pool = panel_of(days.map(value => (likely(value), 1.0))).averaged()
  expect pool.chance_at_most(3.0).is_near(0.6, 1e-10) and pool.chance_at_most(2.999999) == 0.0
}

test "an average that's a half goes up, in any order of the experts" {
  days = in_each_order([1.0, 1.0, 1.0, 2.0, 2.0, 2.0])
  expect panel_of(days.map(value => (sure_of(value), 1.0))).averaged().draw_whole(0.3) == 2.0
}

test "allowing for rounding doesn't shift a mean that the floats got right" {
  (low, high, mean) =
    each((-1e300, 1e300, 0.0), (1e15, 1e15 + 2.0, 1e15 + 1.0), (0.0, 2e-300, 1e-300))
  pool = panel_of([(sure_of(low), 1.0), (sure_of(high), 1.0)]).averaged()
  expect pool.draw(0.3) == mean
}

test "an averaged draw is the mean of the experts' draws" (seed: Int) {
  var rng = random.new(seed)
  experts = random_experts(edit rng, :tame)
  pool = pooled(experts, :averaged)
  input = rng.float()
  draw = pool.draw(input)
  size = weighted_mean(experts, own => own.draw(input).abs())
  expect draw.is_near(weighted_mean(experts, own => own.draw(input)), 1e-12 * size)
  furthest = draw - allowed_miss(experts, :averaged, input, draw)
  expect pool.chance_at_most(furthest.nextafter(-F64.infinity())) < input
  expect pool.chance_at_most(draw) >= input
}
