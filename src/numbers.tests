const chances: List<F64> = [1e-12, 1e-6, 0.01, 0.1, 0.5, 0.75, 0.999, 0.999999999999]

test "log_odds is close to the true log of the odds" {
  chance = chances[each(0..chances.size)]
  exact = (chance / (1.0 - chance)).ln()
  expect log_odds(chance).is_near(exact, 0.002 * exact.abs())
}

test "chance_of undoes log_odds" {
  chance = chances[each(0..chances.size)]
  expect chance_of(log_odds(chance)).is_near(chance, 1e-12 * chance)
}

test "log_odds_slope is the derivative of log_odds" {
  chance = each(0.01, 0.5, 0.9)
  rise = log_odds(chance + 1e-6) - log_odds(chance - 1e-6)
  expect log_odds_slope(chance).is_near(rise / 2e-6, 1e-5)
}

expect compound_256(1e-200) == 256e-200
expect 1.0 - rarest == F64(1.0).nextafter(0.0)
