// Which statements say too little to set a scale.
import guesses { Chance, Statement, fit }
import random
import ../src/model { Guess, is_possible, is_vague, statements_of }
import ./helpers { exactly_each, verdict }
import ./samples { Temper, random_statement }

test "statements that set no scale are refused" {
  expect fit([]) fails :too_vague
  expect fit([:percentile(0.5, 4.0), :upper_tail(:heavy)]) fails :too_vague
  expect fit([:at_least(0.0), :exactly(0.5, 3.0)]) fails :too_vague
  expect fit([:percentile(0.1, 4.0), :percentile(0.9, 4.0)]) fails :too_vague
}

test "a percentile or a limit sets no scale if exact values take all of the chance up to it" {
  upper_half: List<Statement> = [:percentile(0.5, 1.0), :exactly(0.5, 2.0)]
  expect fit(upper_half + [:percentile(0.7, 2.0), :at_most(3.0)]) fails :too_vague
  expect fit(upper_half + [:at_least(0.0)]).draw(0.25) == 0.5
}

test "two values set a scale, even if the least chance is all that can go between them" {
  expect fit([:at_least(0.0), :exactly(0.999999999999999, 1.0), :percentile(0.5, 1.0)]) succeeds

  // Here that leaves nearly all of the rest above them, so it needs an end.
  barely_apart: List<Statement> = [
    :at_least(0.0),
    :exactly(0.5, 1.0),
    :percentile(0.000000000000001, 1.0),
  ]
  expect fit(barely_apart) fails :too_vague
  expect fit(barely_apart + [:at_most(2.0)]) succeeds
}

test "thirds that fall short are too vague, and are told to add up to 100%" {
  third: Chance = 0.333333333333333
  expect fit(exactly_each([third, third, third])) fails :too_vague
  expect verdict(exactly_each([third, third, third]))
    == "the statements don't say how wide the range is: add a percentile or a limit, "
      + "or make the exact values' chances add up to exactly 100%"

  scenario = fit(exactly_each([third, third, 0.333333333333334]))
  expect [0.2, 0.5, 0.9].map(uniform => scenario.draw(uniform)) == [1.0, 2.0, 3.0]
}

test "on the ratio scale, 0 sets no scale" {
  expect fit([:ratio_scale]) fails :too_vague
  expect fit([:ratio_scale, :at_least(0.0), :percentile(0.9, 100.0)]) fails :too_vague
  expect fit([:ratio_scale, :percentile(0.5, 0.0), :at_most(100.0)]) fails :too_vague
}

const lopsided: List<List<Statement>> = [
  [:ratio_scale, :percentile(0.9, 1000.0), :at_most(10_000.0)],
  [:ratio_scale, :at_least(1.0), :percentile(0.05, 10.0)],
  [:percentile(0.95, 12.0), :at_most(30.0)],
  [:at_least(0.0), :percentile(0.24, 4.0)],
  [:at_least(0.0), :exactly(0.45, 0.0), :percentile(0.5, 8.0)],
]

test "one percentile near the only limit is too vague" {
  expect fit(lopsided[each(0..lopsided.size)]) fails :too_vague
}

test "a percentile that's a quarter of the smooth chance from the only limit is fitted" {
  expect fit([:at_least(0.0), :percentile(0.25, 4.0)]).draw(0.5).to_fixed(2) == "8.87"
  expect fit([:percentile(0.75, 12.0), :at_most(30.0)]).draw(0.5).to_fixed(2) == "-9.91"
  expect fit([:at_least(0.0), :exactly(0.2, 0.0), :percentile(0.4, 8.0)]).draw(0.9).to_fixed(2)
    == "51.15"
}

test "the quarter is measured to the middle of an exact value that the percentile falls on" {
  sometimes_four: List<Statement> = [:at_least(0.0), :exactly(0.2, 4.0)]
  expect fit(sometimes_four + [:percentile(0.3, 4.0)]).chance_at_most(4.0) == 0.4
  expect fit(sometimes_four + [:percentile(0.29, 4.0)]) fails :too_vague
}

test "a percentile near one limit is fitted if there's a limit on the other side" {
  loss = fit([:ratio_scale, :at_least(1.0), :percentile(0.9, 1000.0), :at_most(10_000.0)])
  expect loss.draw(0.5).to_fixed(1) == "46.4"
}

// This says what an absurd spread is, without the rule. The percentile is 1 from the limit.
test "if a lone percentile and a limit are fitted, the median is not far off" {
  thousandth: Chance = 0.001
  chance = thousandth * each(1..1000)
  (limit, value) = each((Statement.at_least(0.0), 1.0), (Statement.at_most(0.0), -1.0))
  fitted = fit([limit, :percentile(chance, value)]) catch :too_vague { return }
  expect fitted.draw(0.5).abs() <= 2.5
}

// `random_statements` keeps only what `fit` accepts, so it can't notice a list that's wrongly
// vague.
test "a lower limit, and a limit or enough of a percentile above it, always set a scale" (
  seed: Int,
  temper: Temper,
) {
  var rng = random.new(seed), statements = List<Statement>()
  for _ in 0..40 {
    statements.push(random_statement(edit rng, temper))
    _ = fit(statements) catch refusal {
      if refusal is :too_vague {
        expect not rises_from_a_limit(statements)
      } else {
        _ = statements.pop()
      }

      continue
    }
  }
}

fn rises_from_a_limit(statements: [Statement]) -> Bool {
  lows = statements.filter_map(said => if said is :at_least(limit) { some(limit) } else { none })
  low = lows.max() else return false
  if statements.any(said => said is :at_most(high) and high > low) { return true }

  // A lone percentile needs a quarter of the chance below it, besides what exact values may take.
  above = statements.filter_map(said => {
    if said is :percentile(chance, value) and value > low { some((chance, value)) } else { none }
  })

  (first_chance, first_value) = above.min_by(percentile => percentile.0) else return false
  var between = first_chance
  for said in statements {
    if said is :exactly(chance, value) and value <= first_value { between -= chance }
    if said is :percentile(chance, value) and value == low { between -= chance }
  }

  between >= 0.25 or (between > 0 and above.any(percentile => percentile.1 > first_value))
}

// This guards against a fit that gets out of hard cases by calling them vague.
test "possible statements are fitted, if they put two percentiles apart" (guesses: List<Guess>) {
  var kept: List<Guess> = [:percentile(3, 1), :percentile(6, 2)]
  for guess in guesses.first_items(12) {
    if is_possible(kept + [guess]) { kept.push(guess) }
  }

  // Exact values can take all of the chance on one side of a percentile, so that it sets no scale.
  has_exact_value = kept.any(guess => guess is :exactly(_, _))
  _ = fit(statements_of(kept)) catch refusal {
    expect refusal is :too_vague and (has_exact_value or model.is_lopsided(kept))
    return
  }
}

fn is_refused_as_vague(statements: [Statement]) -> Bool {
  _ = fit(statements) catch :too_vague { return true }
  false
}

// Chances lean small, so that a list has room for several exact values.
fn random_guess(edit rng: random.Rng) -> Guess {
  place = rng.below(4)
  match rng.below(9) {
    0 => :at_least(place)
    1 => :at_most(place)
    2..=4 => :percentile(1 + rng.below(9), place)
    5..=6 => :exactly(rng.below(3), place)
    else => :exactly(rng.below(11), place)
  }
}

test "possible statements are too vague just when the model says so" (seed: Int) {
  var rng = random.new(seed), kept = List<Guess>()
  if each(false, true) { kept.push(:ratio_scale) }
  for _ in 0..12 {
    guess = random_guess(edit rng)
    if not is_possible(kept + [guess]) { continue }
    kept.push(guess)
    expect is_refused_as_vague(statements_of(kept)) == is_vague(kept)
  }
}
