import random
import ./model { Guess, is_possible, is_vague, statements_of }

test "the claims' measure of a curve notices a missed percentile or a broken limit" {
  fitted = fit_curve([:at_least(0.0), :percentile(0.5, 4.0), :at_most(10.0)])
  expect honors(fitted, :percentile(0.5, 4.0)) and not honors(fitted, :percentile(0.5, 4.001))
  expect honors(fitted, :at_least(0.0)) and not honors(fitted, :at_least(0.001))
  expect honors(fitted, :at_most(10.0)) and not honors(fitted, :at_most(9.999))
}

// This guards against a fit that gets out of hard cases by calling them vague.
test "possible statements are fitted, if they put two percentiles apart" (guesses: List<Guess>) {
  var kept: List<Guess> = [:percentile(3, 1), :percentile(6, 2)]
  for guess in guesses.first_items(12) {
    if is_possible(kept + [guess]) { kept.push(guess) }
  }

  // Exact values can take all of the chance on one side of a percentile, so that it sets no scale.
  has_exact_value = kept.any(guess => guess is :exactly(_, _))
  _ = fit_curve(statements_of(kept)) catch refusal {
    expect refusal is :too_vague and (has_exact_value or model.is_lopsided(kept))
    return
  }
}

fn is_refused_as_vague(statements: [Statement]) -> Bool {
  _ = fit_curve(statements) catch :too_vague { return true }
  false
}

// Chances lean small, so that a list has room for several exact values.
fn random_guess(edit rng: random.Rng) -> Guess {
  place = rng.below(4)
  match rng.below(9) {
    0 => :at_least(place)
    1 => :at_most(place)
    2..=4 => :percentile(1 + rng.below(9), place)
    5..=6 => :exactly(rng.below(3), place)
    else => :exactly(rng.below(11), place)
  }
}

test "possible statements are too vague just when the model says so" (seed: Int) {
  var rng = random.new(seed), kept = List<Guess>()
  if each(false, true) { kept.push(:ratio_scale) }
  for _ in 0..12 {
    guess = random_guess(edit rng)
    if not is_possible(kept + [guess]) { continue }
    kept.push(guess)
    expect is_refused_as_vague(statements_of(kept)) == is_vague(kept)
  }
}
