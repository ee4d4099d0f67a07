// Guesses that span orders of magnitude.
import guesses { Chance, Statement, fit }
import random
import ./helpers { is_about, ten_to_a_thousand, verdict }
import ./samples { Temper, as_float, completed, probing_inputs, random_statement }

test "from 10 to 1,000 means about 100, give or take a factor of ten" {
  loss = fit(
    each(
      ten_to_a_thousand,
      ten_to_a_thousand + [:at_least(0.0)],
      ten_to_a_thousand + [:at_least(-5.0)],
      ten_to_a_thousand + [:ratio_scale],
    )
  )
  expect loss.draw(0.05) == 10.0 and loss.draw(0.95) == 1000.0
  expect is_about(loss.draw(0.0), 0.002300531) and is_about(loss.draw(0.25), 42.35384)
  expect is_about(loss.draw(0.5), 100.0) and is_about(loss.draw(0.99), 2761.418)
  expect is_about(loss.chance_at_most(100.0), 0.5)
  expect loss.chance_at_most(0.0) == 0.0 and loss.chance_at_most(-5.0) == 0.0
}

test "on the ratio scale, tail styles describe the logarithm" {
  expect is_about(fit(ten_to_a_thousand + [:upper_tail(:medium)]).draw(0.99), 3777.540)
  heavy = fit(ten_to_a_thousand + [:lower_tail(:heavy), :upper_tail(:heavy)])
  expect is_about(heavy.draw(0.99), 5109.476)
  expect heavy.draw(0.0) == 5e-324 and heavy.draw(1.0) == F64.max_value()
}

test "the smallest positive float has the chance of all that's too small to draw" {
  wide = fit([:ratio_scale, :percentile(0.25, 1e-300), :percentile(0.75, 1e300)])
  chance = wide.chance_at_most(5e-324)
  expect wide.draw(chance) == 5e-324 and wide.draw(chance + 0.001) > 5e-324
  expect wide.chance_at_most(0.0) == 0.0
}

test "0 takes the lowest inputs, and the curve shares out the rest" {
  zero = each(0.0, -0.0)
  chance_of_zero = each(Statement.exactly(0.7, zero), Statement.percentile(0.7, zero))
  loss = fit([chance_of_zero, :ratio_scale, :percentile(0.715, 10.0), :percentile(0.985, 1000.0)])
  expect "{loss.draw(0.0)} {loss.draw(0.7)}" == "0 0" and loss.draw(F64(0.7).nextafter(1.0)) > 0.0
  expect loss.draw(0.715) == 10.0
  expect is_about(loss.draw(0.85), 100.0) and is_about(loss.draw(0.997), 2761.418)
  expect loss.chance_at_most(0.0) == 0.7
}

test "on the ratio scale, two limits alone make the logarithm uniform" {
  loss = fit([:ratio_scale, :at_least(1.0), :at_most(10_000.0)])
  expect loss.draw(0.0) == 1.0 and loss.draw(1.0) == 10_000.0
  expect is_about(loss.draw(0.25), 10.0) and is_about(loss.draw(0.5), 100.0)
}

test "an upper limit of 0 gives 0 all of the chance" {
  expect fit([:ratio_scale, :at_most(0.0)]).draw(each(0.0, 0.5, 1.0)) == 0.0
}

test "values that share a logarithm are still told apart" {
  start = 4_503_599_627_370_496.0  // From here up, floats are 1 apart.
  size = fit([:ratio_scale, :percentile(0.25, start), :percentile(0.75, start + 4.0)])
  expect [0.25, 0.5, 0.75].map(input => size.draw(input) - start) == [0.0, 2.0, 4.0]
}

test "the ratio scale is blamed by its own index and words" {
  expect verdict([:percentile(0.1, -2.0), :percentile(0.9, 12.0), :ratio_scale])
    == "statement 1 (the 10% point is -2) conflicts with statement 3 (it's on a ratio scale)"
  expect verdict([:ratio_scale, :percentile(0.5, 0.0), :exactly(0.2, 0.0)])
    == "these can't all be true: statement 1 (it's on a ratio scale), "
      + "statement 2 (the 50% point is 0), statement 3 (exactly 0 has a 20% chance)"
}

fn chance_of_zero(statements: [Statement]) -> Chance {
  var most: Chance = 0
  for said in statements {
    if said.value() != 0.0 { continue }
    if said is :percentile(chance, _) | :exactly(chance, _) { most = max(most, chance) }
    if said is :at_most(_) { most = 1 }
  }

  most
}

// What a user would state without the ratio scale. The lowest float stands in for the log of 0.
fn as_logarithms(statements: [Statement]) -> List<Statement> {
  var logs: List<Statement> = [:exactly(chance_of_zero(statements), F64.min_value())]
  if not statements.any(said => said is :lower_tail(_)) { logs.push(:lower_tail(:light)) }
  if not statements.any(said => said is :upper_tail(_)) { logs.push(:upper_tail(:light)) }
  for said in statements {
    match said {
      :percentile(chance, value) if value > 0.0 => logs.push(:percentile(chance, value.ln()))
      :exactly(chance, value) if value > 0.0 => logs.push(:exactly(chance, value.ln()))
      :at_least(limit) if limit > 0.0 => logs.push(:at_least(limit.ln()))
      :at_most(limit) if limit > 0.0 => logs.push(:at_most(limit.ln()))
      :lower_tail(_) | :upper_tail(_) => logs.push(said)
      else => {}
    }
  }

  logs
}

fn undo_logarithm(log: F64) -> F64 {
  if log == F64.min_value() { 0.0 } else { log.exp().clamp(5e-324, F64.max_value()) }
}

test "a draw on the ratio scale is what stating the logarithms would give" (
  seed: Int,
  temper: Temper,
) {
  var rng = random.new(seed)
  statements = completed(edit rng, [:ratio_scale], temper)
  (fitted, logs) = (fit(statements), fit(as_logarithms(statements)))
  for input in probing_inputs(edit rng, statements, 30) {
    expected = undo_logarithm(logs.draw(input))

    // The smallest floats are further apart than a millionth of their size.
    expect fitted.draw(input).is_near(expected, max(1e-6 * expected, 5e-324))
  }
}

test "on the ratio scale no draw is negative, and 0 has just the chance that it was given" (
  seed: Int,
  temper: Temper,
) {
  var rng = random.new(seed)
  statements = completed(edit rng, [:ratio_scale], temper)
  (fitted, chance) = (fit(statements), as_float(chance_of_zero(statements)))
  expect fitted.chance_at_most(0.0) == chance and fitted.chance_at_most(-5e-324) == 0.0
  for input in probing_inputs(edit rng, statements, 5) {
    draw = fitted.draw(input)
    expect if chance > 0.0 and input <= chance { "{draw}" == "0" } else { draw > 0.0 }
  }
}

test "on the ratio scale, a lower limit of 0 or less changes no draw" (seed: Int, temper: Temper) {
  var rng = random.new(seed)
  statements = completed(edit rng, [:ratio_scale], temper)
  limit: List<Statement> = [:at_least(each(0.0, -0.0, -5.0))]
  (plain, limited) = (fit(statements), fit(limit + statements))
  for input in probing_inputs(edit rng, statements, 5) {
    expect plain.draw(input).bits() == limited.draw(input).bits()
  }
}

test "the ratio scale conflicts as a limit of 0 would, and is as vague as the logarithms" (
  seed: Int,
  temper: Temper,
) {
  var rng = random.new(seed), statements: List<Statement> = [:ratio_scale]
  for _ in 0..20 {
    place = rng.below(statements.size + 1)
    statements.insert(place, random_statement(edit rng, temper))
    limited = statements.map(said => if said is :ratio_scale { :at_least(0.0) } else { said })
    if is_possible(limited) {
      expect verdict(statements) == verdict(as_logarithms(statements))
    } else {
      expect verdict(statements).replace("on a ratio scale", "at least 0") == verdict(limited)
      _ = statements.remove(place)
    }
  }
}

fn is_possible(statements: [Statement]) -> Bool {
  _ = fit(statements) catch refusal { return refusal is :too_vague }
  true
}
