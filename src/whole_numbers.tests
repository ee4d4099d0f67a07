const no_limits = Limits { low: -F64.infinity(), high: F64.infinity() }

fn round_all(draws: [F64], limits: Limits, axis: Axis = :linear) -> List<F64> {
  draws.map(draw => round_within(draw, limits, axis))
}

test "a half goes up, and the float below it goes down" {
  (half, above) = each((-2.5, -2.0), (-0.5, 0.0), (0.5, 1.0), (2.5, 3.0), (4e15 + 0.5, 4e15 + 1.0))
  expect round_all([half.nextafter(-F64.infinity()), half], no_limits) == [above - 1.0, above]
}

test "a draw that's too large to have a fraction is unchanged" {
  draw = each(4_503_599_627_370_497.0, 9_007_199_254_740_991.0, 1e300, F64.max_value())
  expect round_all([-draw, draw], no_limits) == [-draw, draw]
}

test "a draw is never rounded to -0" {
  expect round_within(each(-0.5, -5e-324, -0.0), no_limits, :linear).bits() == 0
  expect round_within(-0.6, Limits { low: -0.7, high: -0.0 }, :linear).bits() == 0
}

test "a draw rounds away from a limit that it would break" {
  expect round_all([0.4, 0.5, 1.4, 9.4, 10.5, 10.6], Limits { low: 0.4, high: 10.6 })
    == [1.0, 1.0, 1.0, 9.0, 10.0, 10.0]
  expect round_all([-10.6, -0.5], Limits { low: -10.6, high: -0.5 }) == [-10.0, -1.0]
}

test "only 0 gives 0 on the ratio scale" {
  expect round_all([0.0, 5e-324, 0.3, 1.3], Limits { ..no_limits, low: 0.0 }, :ratio)
    == [0.0, 1.0, 1.0, 1.0]
}

test "a draw keeps its fraction if no whole number is allowed" {
  expect round_all([0.2, 0.5, 0.8], Limits { low: 0.2, high: 0.8 }) == [0.2, 0.5, 0.8]
  expect round_all([0.0, 0.3], Limits { low: 0.0, high: 0.8 }, :ratio) == [0.0, 0.3]
}

test "nearest_whole agrees with std's rounding, beside halves of every size" (mantissa: i32) {
  half = F64(mantissa).ldexp(each(-40, -20, 0, 19, 20, 21, 22, 40)).floor() + 0.5
  for draw in [half.nextafter(-F64.infinity()), half, half.nextafter(F64.infinity())] {
    expect nearest_whole(draw) == draw.round_half_ceiling()
  }
}
