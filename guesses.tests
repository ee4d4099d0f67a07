// Examples of one estimate. The other topics each have a file in tests/.
import ./tests/helpers { four_to_twelve }

test "a job that takes four to twelve days" {
  days = fit(four_to_twelve)
  expect days.draw(0.1) == 4.0 and days.draw(0.9) == 12.0 and days.draw(0.5).is_near(8.0, 1e-12)
  expect days.chance_at_most(12.0) == 0.9 and days.chance_at_most(8.0).is_near(0.5, 1e-12)
  expect days.draw(0.001) < 0.0 and days.draw(0.0).is_finite() and days.draw(1.0).is_finite()
}

test "the tightest limits are the ends of the range, and draws don't pile up on them" {
  days = fit(four_to_twelve + [:at_least(-5.0), :at_least(0.0), :at_most(15.0), :at_most(20.0)])
  expect days.draw(0.0) == 0.0 and days.draw(1.0) == 15.0
  expect days.draw(1e-6) > 0.0 and days.draw(0.999999) < 15.0
}

test "a tail's style changes only that tail" {
  plain = fit(four_to_twelve)
  styled = fit(four_to_twelve + [:upper_tail(:heavy), :lower_tail(:light)])
  expect styled.draw(0.999) > plain.draw(0.999) and styled.draw(0.001) > plain.draw(0.001)
  expect styled.draw(0.7) == plain.draw(0.7)
}

test "two limits alone give a uniform distribution" {
  uniform = each(0.0, 0.01, 0.3, 0.5, 0.8, 1.0)
  expect fit([:at_least(10.0), :at_most(20.0)]).draw(uniform).is_near(10.0 + 10.0 * uniform, 1e-12)
}

test "tail styles have no effect between two limits alone" {
  size = fit([:at_least(10.0), :at_most(20.0), :lower_tail(:light), :upper_tail(:heavy)])
  expect size.draw(0.25) == 12.5 and size.draw(0.9) == 19.0
}

test "percentiles count the chance of an exact value" {
  cost = fit([:exactly(0.2, 0.0), :at_least(0.0), :percentile(0.5, 40.0), :percentile(0.9, 100.0)])
  expect cost.draw(0.2) == 0.0 and cost.draw(0.2000001) > 0.0 and cost.draw(0.5) == 40.0
  expect cost.chance_at_most(0.0) == 0.2 and cost.chance_at_most(-1.0) == 0.0
}

test "an exact value goes where the curve crosses it" {
  days = fit(four_to_twelve + [:exactly(0.3, 8.0)])
  expect days.draw(0.349) < 8.0 and days.draw(0.351) == 8.0
  expect days.draw(0.649) == 8.0 and days.draw(0.651) > 8.0
}

test "a likely exact value between two percentiles stretches the tails" {
  plain = four_to_twelve + [:at_least(0.0)]
  expect fit(plain).draw(0.99).to_fixed(2) == "16.68"

  days = fit(plain + [:exactly(0.75, 8.0)])
  expect [0.1, 0.5, 0.9].map(uniform => days.draw(uniform)) == [4.0, 8.0, 12.0]
  expect days.draw(0.99).to_fixed(2) == "50.03"
}

test "a repeated exact value counts once, so tied observations need their chances added" {
  others: List<Statement> = [
    :at_least(0.0),
    :at_most(100.0),
    :exactly(0.2, 5.0),
    :exactly(0.2, 12.0),
  ]
  repeated = fit(others + List.filled(3, Statement.exactly(0.2, 4.0)))
  expect repeated.chance_at_most(4.0).to_fixed(9) == "0.216000000"
  expect repeated.draw(0.9).to_fixed(9) == "75.000000000"

  added = fit(others + [:exactly(0.6, 4.0)])
  expect [0.5, 0.7, 0.9].map(uniform => added.draw(uniform)) == [4.0, 5.0, 12.0]
}

test "an exact value may be far beyond the tail" {
  loss = fit(four_to_twelve + [:exactly(0.01, 1e6)])
  expect loss.draw(0.989) < 30.0 and loss.draw(0.991) == 1e6
}

test "a tail that's wider than the largest float doesn't pile draws onto an exact value" {
  up = fit([:percentile(0.2, -1.6e308), :at_most(1.6e308), :exactly(0.4, 8e307)])
  expect up.draw(0.49) < 8e307 and up.draw(0.51) == 8e307 and up.draw(0.91) > 8e307
  down = fit([:percentile(0.8, 1.6e308), :at_least(-1.6e308), :exactly(0.4, -8e307)])
  expect down.draw(0.09) < -8e307 and down.draw(0.49) == -8e307 and down.draw(0.51) > -8e307
}

test "two percentiles at one value give it the chance between them" {
  wait = fit([:percentile(0.1, 0.0), :percentile(0.4, 0.0), :percentile(0.9, 5.0)])
  expect wait.draw(0.09) < 0.0 and wait.draw(0.25) == 0.0 and wait.draw(0.41) > 0.0
}

test "exact values may take all of the chance" {
  size = fit([:exactly(0.1, 1.0), :exactly(0.2, 2.0), :exactly(0.7, 3.0), :at_least(0.0)])
  expect [0.0, 0.1, 0.11, 0.3, 0.31, 1.0].map(uniform => size.draw(uniform))
    == [1.0, 1.0, 2.0, 2.0, 3.0, 3.0]
  expect fit([:at_least(5.0), :at_most(5.0)]).draw(0.3) == 5.0
}

test "percentiles on neighboring exact values leave a smooth part of a sensible width" {
  size = fit([:exactly(0.3, 1.0), :percentile(0.2, 1.0), :exactly(0.3, 2.0), :percentile(0.5, 2.0)])
  expect -5.0 < size.draw(0.01) and size.draw(0.99) < 20.0
}

test "a percentile on an exact value goes in the middle of that value's chance" {
  size = fit([:at_least(0.0), :at_most(10.0), :exactly(0.2, 2.0), :percentile(0.5, 2.0)])
  expect size.chance_at_most(2.0) == 0.6
}

test "the smooth part ends at a percentile, if exact values take all of the chance above it" {
  size = fit([:at_least(0.0), :percentile(0.5, 1.0), :exactly(0.5, 2.0), :at_most(3.0)])
  expect [0.25, 0.5, 0.51, 1.0].map(uniform => size.draw(uniform)) == [0.5, 1.0, 2.0, 2.0]
}

test "any number of exact values can go with a smooth part" {
  count = each(1, 2, 3, 4, 50, 99)
  spikes = List.filled_by(count, i => Statement.exactly(0.01, F64(i + 1)))
  size = fit(spikes + [:at_least(0.0), :at_most(100.0)])
  expect size.chance_at_most(0.5).is_near(0.005 * (1.0 - 0.01 * F64(count)), 1e-12)
}
