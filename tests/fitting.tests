// The rules in NOTES.md, tried on random statements through the public calls.
import guesses { Chance, Statement, fit }
import random
import ./samples { Temper, as_float, just_under, probing_inputs, random_statements }

test "the curve passes through every percentile" (seed: Int, temper: Temper) {
  var rng = random.new(seed)
  statements = random_statements(edit rng, temper)
  fitted = fit(statements)
  for statement in statements {
    if statement is :percentile(chance, value) { expect fitted.draw(as_float(chance)) == value }
  }
}

test "draws are finite, rise, and keep within the limits" (seed: Int, temper: Temper) {
  var rng = random.new(seed)
  statements = random_statements(edit rng, temper)
  fitted = fit(statements)
  draws = probing_inputs(edit rng, statements, 30).map(input => fitted.draw(input))
  expect draws.all(draw => draw.is_finite())
  for i in 1..draws.size { expect draws[i - 1] <= draws[i] }
  for statement in statements {
    if statement is :at_least(limit) { expect draws.all(draw => draw >= limit) }
    if statement is :at_most(limit) { expect draws.all(draw => draw <= limit) }
  }
}

test "an exact value is drawn with its chance" (seed: Int) {
  var rng = random.new(seed)
  statements = random_statements(edit rng, :tame)
  fitted = fit(statements)
  for statement in statements {
    :exactly(chance, value) = statement else continue

    // Draws rise, so bisection finds the run of inputs that give the value.
    start = first_input(input => fitted.draw(input) >= value)
    end = first_input(input => fitted.draw(input) > value)
    expect (end - start).is_near(as_float(chance), 1e-9)
  }
}

test "at extreme sizes, an exact value loses no chance, and gains only by rounding" (seed: Int) {
  var rng = random.new(seed)
  statements = random_statements(edit rng, :wild)
  fitted = fit(statements)
  for statement in statements {
    :exactly(chance, value) = statement else continue
    start = first_input(input => fitted.draw(input) >= value)
    end = first_input(input => fitted.draw(input) > value)

    // This notices the loss of even the smallest step of a Chance.
    expect end - start >= as_float(chance) - 5e-16

    // An arc only resolves 1e-16 of its rise. If it ends flat, that can hold a millionth of chance.
    if not is_crowded(statements, value) { expect end - start <= as_float(chance) + 1e-5 }
  }
}

// Whether there may be so few floats on one side of the value that many smooth draws round to it.
fn is_crowded(statements: [Statement], value: F64) -> Bool {
  value.abs() == F64.max_value() or statements.any(said => {
    said.value() is some(other) and 0.0 < (other - value).abs() <= 1e-3 * value.abs() + 1e-310
  })
}

fn first_input(is_reached: fn(F64) -> Bool) -> F64 {
  var low = 0.0, high = 1.0
  for _ in 0..60 {
    middle = (low + high) / 2.0
    if is_reached(middle) { high = middle } else { low = middle }
  }

  high
}

test "chance_at_most agrees with the draws" (seed: Int, temper: Temper) {
  var rng = random.new(seed)
  statements = random_statements(edit rng, temper)
  fitted = fit(statements)
  for input in probing_inputs(edit rng, statements, 10) {
    draw = fitted.draw(input)
    expect 0.0 <= fitted.chance_at_most(draw) <= 1.0
    if temper == :tame {
      expect fitted.chance_at_most(just_under(draw)) <= input + 1e-9
      expect fitted.chance_at_most(draw + 1e-9) >= input - 1e-9
    }
  }
}

test "the order and repetition of statements change no draw" (seed: Int, temper: Temper) {
  var rng = random.new(seed)
  statements = random_statements(edit rng, temper)
  var shuffled: List<Statement> = statements + statements
  rng.shuffle(edit shuffled)
  (once, twice) = (fit(statements), fit(shuffled))
  for input in probing_inputs(edit rng, statements, 5) {
    expect once.draw(input) == twice.draw(input)
  }
}

test "every value has a chance from 0 to 1" (seed: Int, value: F64) {
  var rng = random.new(seed)
  fitted = fit(random_statements(edit rng, :wild))
  expect fitted.chance_at_most(-F64.infinity()) == 0.0
    and fitted.chance_at_most(F64.infinity()) == 1.0
  if not value.is_nan() { expect 0.0 <= fitted.chance_at_most(value) <= 1.0 }
}

test "a thousand percentiles of a known distribution give that distribution" {
  step: Chance = 0.001
  exponential =
    List.filled_by(999, i => Statement.percentile(step * (i + 1), -(-F64(i + 1) / 1000.0).log1p()))
  fitted = fit(exponential + [:at_least(0.0)])
  for input in [0.0005, 0.1234, 0.7777, 0.9985, 0.9999] {
    exact = -(-input).log1p()
    expect fitted.draw(input).is_near(exact, 0.01 * exact)
  }
}
