// Guesses that span orders of magnitude.
import guesses { Statement, fit }

const ann: List<Statement> = [:ratio_scale, :percentile(0.05, 10.0), :percentile(0.95, 1000.0)]

fn is_about(value: F64, expected: F64) -> Bool { value.is_near(expected, 1e-5 * expected) }

fn verdict(statements: [Statement]) -> Text {
  _ = fit(statements) catch refusal { return "{refusal}" }
  "fitted"
}

test "from 10 to 1,000 means about 100, give or take a factor of ten" {
  loss = fit(each(ann, ann + [:at_least(0.0)], ann + [:at_least(-5.0)], ann + [:ratio_scale]))
  expect loss.draw(0.05) == 10.0 and loss.draw(0.95) == 1000.0
  expect is_about(loss.draw(0.0), 0.002300531) and is_about(loss.draw(0.25), 42.35384)
  expect is_about(loss.draw(0.5), 100.0) and is_about(loss.draw(0.99), 2761.418)
  expect is_about(loss.chance_at_most(100.0), 0.5)
  expect loss.chance_at_most(0.0) == 0.0 and loss.chance_at_most(-5.0) == 0.0
}

test "tail styles describe the logarithm" {
  expect is_about(fit(ann + [:upper_tail(:medium)]).draw(0.99), 3777.540)
  heavy = fit(ann + [:lower_tail(:heavy), :upper_tail(:heavy)])
  expect is_about(heavy.draw(0.99), 5109.476)
  expect heavy.draw(0.0) == 5e-324 and heavy.draw(1.0) == F64.max_value()
}

test "the smallest positive float has the chance of all that's too small to draw" {
  wide = fit([:ratio_scale, :percentile(0.25, 1e-300), :percentile(0.75, 1e300)])
  chance = wide.chance_at_most(5e-324)
  expect wide.draw(chance) == 5e-324 and wide.draw(chance + 0.001) > 5e-324
  expect wide.chance_at_most(0.0) == 0.0
}

test "0 takes the lowest inputs, and the curve shares out the rest" {
  zero = each(0.0, -0.0)
  chance_of_zero = each(Statement.exactly(0.7, zero), Statement.percentile(0.7, zero))
  loss = fit([chance_of_zero, :ratio_scale, :percentile(0.715, 10.0), :percentile(0.985, 1000.0)])
  expect "{loss.draw(0.0)} {loss.draw(0.7)}" == "0 0" and loss.draw(F64(0.7).nextafter(1.0)) > 0.0
  expect loss.draw(0.715) == 10.0
  expect is_about(loss.draw(0.85), 100.0) and is_about(loss.draw(0.997), 2761.418)
  expect loss.chance_at_most(0.0) == 0.7
}

test "two limits alone make the logarithm uniform" {
  loss = fit([:ratio_scale, :at_least(1.0), :at_most(10_000.0)])
  expect loss.draw(0.0) == 1.0 and loss.draw(1.0) == 10_000.0
  expect is_about(loss.draw(0.25), 10.0) and is_about(loss.draw(0.5), 100.0)
}

test "an upper limit of 0 gives 0 all of the chance" {
  expect fit([:ratio_scale, :at_most(0.0)]).draw(each(0.0, 0.5, 1.0)) == 0.0
}

test "values that share a logarithm are still told apart" {
  start = 4_503_599_627_370_496.0  // From here up, floats are 1 apart.
  size = fit([:ratio_scale, :percentile(0.25, start), :percentile(0.75, start + 4.0)])
  expect [0.25, 0.5, 0.75].map(input => size.draw(input) - start) == [0.0, 2.0, 4.0]
}

test "the ratio scale is blamed by its own index and words" {
  expect verdict([:percentile(0.1, -2.0), :percentile(0.9, 12.0), :ratio_scale])
    == "statement 1 (the 10% point is -2) conflicts with statement 3 (it's on a ratio scale)"
  expect verdict([:ratio_scale, :percentile(0.5, 0.0), :exactly(0.2, 0.0)])
    == "these can't all be true: statement 1 (it's on a ratio scale), "
      + "statement 2 (the 50% point is 0), statement 3 (exactly 0 has a 20% chance)"
}

test "0 sets no scale" {
  expect fit([:ratio_scale]) fails :too_vague
  expect fit([:ratio_scale, :at_least(0.0), :percentile(0.9, 100.0)]) fails :too_vague
  expect fit([:ratio_scale, :percentile(0.5, 0.0), :at_most(100.0)]) fails :too_vague
}
