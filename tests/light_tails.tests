// How far a light tail reaches.
import guesses { Chance, Statement, fit }
import random
import ./samples { Temper, completed, probing_inputs }

const skewed_up: List<Statement> = [
  :ratio_scale,
  :percentile(0.05, 10.0),
  :percentile(0.5, 20.0),
  :percentile(0.95, 1000.0),
]

test "a percentile at the other end doesn't stretch a light upper tail" {
  loss = fit(skewed_up)
  expect [0.05, 0.5, 0.95].map(input => loss.draw(input)) == [10.0, 20.0, 1000.0]
  expect loss.draw(0.99) <= 5617.0 and loss.draw(0.999) <= 30_606.0
  expect loss.draw(0.01).to_fixed(2) == "8.79"
  expect fit(skewed_up + [:upper_tail(:medium)]).draw(0.99).to_fixed(0) == "213666"
}

test "a percentile at the other end doesn't stretch a light lower tail" {
  loss =
    fit([:ratio_scale, :percentile(0.1, 10.0), :percentile(0.5, 300.0), :percentile(0.9, 1000.0)])
  expect loss.draw(0.01) >= 0.595 and loss.draw(0.99).to_fixed(0) == "1812"
}

test "on the ordinary scale, a light tail is held back and a medium one isn't" {
  days: List<Statement> = [:percentile(0.1, 4.0), :percentile(0.5, 6.0), :percentile(0.9, 20.0)]
  expect fit(days).draw(0.99).to_fixed(1) == "63.3"
  expect fit(days + [:upper_tail(:light)]).draw(0.99) <= 31.62
}

test "a light tail that's already short enough stays as it is" {
  days =
    fit([:percentile(0.1, 4.0), :percentile(0.5, 6.0), :percentile(0.9, 20.0), :lower_tail(:light)])

  expect days.draw(0.01).is_near(3.372950725048963, 1e-12)
    and days.draw(0.3).is_near(4.751707423442014, 1e-12)
}

// Adding the 10% point moves the median within the chance of exactly 6.
test "a percentile on an exact value doesn't stretch the light tail at the other end" {
  both: List<Statement> = [
    :exactly(0.05, 4.0),
    :exactly(0.3, 6.0),
    :percentile(0.5, 6.0),
    :percentile(0.9, 20.0),
    :upper_tail(:light),
  ]

  expect fit(both + [:percentile(0.1, 4.0)]).draw(0.999).is_near(fit(both).draw(0.999), 1e-9)
}

// Returns three to six percentiles with uneven gaps. Some fall on an exact value, or share a value.
fn skewed_percentiles(edit rng: random.Rng) -> List<Statement> {
  step: Chance = 0.01
  var statements = List<Statement>(), chance: Chance = 0, value = 1.0
  for _ in 0..3 + rng.below(4) {
    chance += step * (6 + rng.below(6))
    value += F64(1 + rng.below(9)).powi(2)
    statements.push(:percentile(chance, value))
    match rng.below(4) {
      0 | 1 => statements.push(:exactly(step * (1 + rng.below(5)), value))
      2 => {
        chance += step * rng.below(2) * 5
        statements.push(:percentile(chance, value))
      }
      else => {}
    }

    if statements.last() is some(:exactly(mass, _)) { chance += mass }
  }

  statements
}

// The values that have a percentile, from the lowest up. One that's at a limit only says how much
// chance the limit has.
fn percentile_values(statements: [Statement]) -> List<F64> {
  var values = statements
    .filter_map(said => if said is :percentile(_, value) { some(value) } else { none })
    .filter(value => not statements.any(said => is_limit_at(said, value)))
    .sorted_by(value => value)
  values.dedup()
  values
}

fn is_limit_at(said: Statement, value: F64) -> Bool {
  said is :at_least(_) | :at_most(_) | :ratio_scale and said.value() == value
}

// Leaves out the percentiles at this value, but keeps the chance that several of them give it.
fn without_percentiles_at(statements: [Statement], value: F64) -> List<Statement> {
  var kept = List<Statement>(), first: Chance = 1, last: Chance = 0
  for said in statements {
    if said is :percentile(chance, at) and at == value {
      first = min(first, chance)
      last = max(last, chance)
    } else {
      kept.push(said)
    }
  }

  if not kept.any(said => said is :exactly(_, at) and at == value) {
    kept.push(:exactly(last - first, value))
  }

  kept
}

type Side = lower | upper

test "a light tail reaches no further than its two outermost percentiles alone take it" (
  seed: Int,
  temper: Temper,
  is_ratio: Bool,
) {
  var rng = random.new(seed)
  side = each(Side.all)
  var start = if each(false, true) { skewed_percentiles(edit rng) } else { [] }
  start.push(if side is :lower { :lower_tail(:light) } else { :upper_tail(:light) })
  if is_ratio { start.push(:ratio_scale) }
  statements = completed(edit rng, start, temper)

  var values = percentile_values(statements), fewer = copy statements
  if values.size < 3 { return }
  if side is :upper { values.reverse() }
  for value in values[2..] { fewer = without_percentiles_at(fewer, value) }

  // Exact values can take all of the chance beyond the outermost, which leaves no tail to compare.
  alone = fit(fewer) catch :too_vague { return }
  fitted = fit(statements)
  for input in probing_inputs(edit rng, statements, 30) {
    (draw, farthest) = (fitted.draw(input), alone.draw(input))
    rounding = 1e-9 * max(farthest.abs(), values[0].abs())
    if side is :lower and draw < values[0] { expect draw >= farthest - rounding }
    if side is :upper and draw > values[0] { expect draw <= farthest + rounding }
  }
}
