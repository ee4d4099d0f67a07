// What a caller is told when statements or a panel are refused. Those that are too vague are in
// vagueness.tests, and src/refusal.tests checks which statements are blamed.
import guesses { Chance, Cited, Expert, Panel, Statement, fit }
import random
import ./helpers { ann, bob, exactly_each, four_to_twelve, verdict }

test "a contradiction is refused with its pair" {
  expect fit(four_to_twelve + [:at_most(10.0)]) fails :conflict(
    Cited { index: 1, .. },
    Cited { index: 2, statement: :at_most(_) },
  )
}

test "sixths that overshoot are refused together, with their total" {
  sixth: Chance = 0.166666666666667
  die = exactly_each(List.filled(6, sixth))
  expect fit(die) fails :group_conflict([_, _, _, _, _, _])
  expect verdict(die).ends_with(", since their chances add up to 100.0000000000002%")
}

test "exact values alone are fitted, or the refusal says how they stand to 100%" (seed: Int) {
  var rng = random.new(seed)
  var chances = List.filled_by(3 + rng.below(6), _ => Chance.units(rng.below(500_000_000_000_000)))
  if chances.sum() < 1 and rng.below(2) == 0 { chances.push(1 - chances.sum()) }
  statements = List.filled_by(chances.size, i => Statement.exactly(chances[i], F64(i)))
  _ = fit(statements) catch refusal {
    if refusal is :group_conflict(group) {
      total = group.sum(cited => chances[cited.index]) * 100
      expect "{refusal}".ends_with(" add up to {total.text().without_trailing_zeros()}%")
    } else {
      expect chances.sum() < 1 and "{refusal}".ends_with(" add up to exactly 100%")
    }

    return
  }

  expect chances.sum() == 1
}

test "a panel says whose input it refuses" {
  expect Panel.new([]) fails :nobody_to_pool
  expect Panel.new([Expert { ..ann, weight: 0.0 }]) fails :nobody_to_pool
  expect Panel.new([ann, bob, ann]) fails :repeated_name("Ann")
  expect Panel.new([
    ann,
    Expert { ..bob, weight: each(-1.0, F64.nan(), F64.infinity()) },
  ]) fails :invalid_weight("Bob")
  expect Panel.new([
    ann,
    Expert { ..bob, statements: bob.statements + [:at_most(30.0)] },
  ]) fails :statements("Bob", :conflict(Cited { index: 1, .. }, Cited { index: 2, .. }))
}
