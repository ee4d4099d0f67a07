import random

test "growing and shrinking agree with the library's exp" {
  log = each(0.0, 1e-15, 1e-6, 0.5, 3.0, 40.0, 499.9, 500.0, 500.1, 700.0)
  tolerance = 1e-15 * (1.0 + log)
  expect (grown(3.0, log) / (3.0 * log.exp())).is_near(1.0, tolerance)
  expect (shrunk(3.0, log) / (3.0 / log.exp())).is_near(1.0, tolerance)
}

test "the log of a ratio leads from any positive float to any other" (seed: Int) {
  var rng = random.new(seed)
  a = each(smallest_positive, F64.max_value(), (1.0 + rng.float()).ldexp(rng.below(2097) - 1074))
  b = each(smallest_positive, (1.0 + rng.float()).ldexp(rng.below(2097) - 1074))
  (low, high) = (min(a, b), max(a, b))
  expect grown(low, log_ratio(low, high)).is_near(high, 1e-11 * high)
  expect shrunk(high, log_ratio(low, high)).is_near(low, 1e-11 * low)
}

test "the log of the ratio of neighboring floats is above 0" {
  low = each(smallest_positive, 1e-300, 1.0, 1000.0, 1e300)
  expect log_ratio(low, low) == 0.0 and log_ratio(low, low.nextafter(F64.infinity())) > 0.0
}

test "growing or shrinking beyond the floats gives the nearest positive one" {
  log = each(1460.0, 1e9, F64.infinity())
  expect grown(smallest_positive, log) == F64.max_value()
  expect shrunk(F64.max_value(), log) == smallest_positive
}

test "power agrees with the library's pow" {
  base = each(1e-162, 0.3, 1.0, 1000.0, 1e154)
  exponent = each(0.0, 5e-324, 1e-17, 1e-5, 0.1, 1.0 / 3.0, 0.5, 0.999, 1.0)
  expect (power(base, exponent) / base.pow(exponent)).is_near(1.0, 1e-15)
}

expect log_ratio(0.0, 1.0) == F64.infinity() and log_ratio(1.0, F64.infinity()) == F64.infinity()
expect smallest_positive == F64.from_bits(1)
