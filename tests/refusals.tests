// What a caller is told when statements or a panel are refused. Those that are too vague are in
// vagueness.tests, and src/refusal.tests checks which statements are blamed.
import guesses { Chance, Cited, Expert, Panel, Statement, fit }
import random
import ./helpers { ann, bob, exactly_each, four_to_twelve, verdict }

test "a contradiction is refused with its pair" {
  expect fit(four_to_twelve + [:at_most(10.0)]) fails :conflict(
    Cited { index: 1, .. },
    Cited { index: 2, statement: :at_most(_) },
  )
}

test "an invalid statement is told what it needs" {
  expect verdict([:exactly(1.1, 1.0)])
    == "statement 1 (exactly 1 has a 110% chance) is invalid: "
      + "it needs a finite value, and a chance from 0 to 1"
  expect verdict([:at_least(0.0), :at_most(F64.infinity())])
    == "statement 2 (it's at most Infinity) is invalid: it needs a finite value"
}

test "two styles for one tail are quoted as a conflict" {
  expect verdict([:upper_tail(:light), :upper_tail(:heavy)])
    == "statement 1 (the upper tail is light) conflicts with statement 2 (the upper tail is heavy)"
}

test "sixths that overshoot are refused together, with their total" {
  sixth: Chance = 0.166666666666667
  die = exactly_each(List.filled(6, sixth))
  expect fit(die) fails :group_conflict([_, _, _, _, _, _])
  expect verdict(die).ends_with(", since their chances add up to 100.0000000000002%")
}

test "exact values alone are fitted, or the refusal says how they stand to 100%" (seed: Int) {
  var rng = random.new(seed)
  var chances = List.filled_by(3 + rng.below(6), _ => Chance.units(rng.below(500_000_000_000_000)))
  if chances.sum() < 1 and rng.below(2) == 0 { chances.push(1 - chances.sum()) }
  statements = List.filled_by(chances.size, i => Statement.exactly(chances[i], F64(i)))
  _ = fit(statements) catch refusal {
    if refusal is :group_conflict(group) {
      total = group.sum(cited => chances[cited.index]) * 100
      expect "{refusal}".ends_with(" add up to {total.text().without_trailing_zeros()}%")
    } else {
      expect chances.sum() < 1 and "{refusal}".ends_with(" add up to exactly 100%")
    }

    return
  }

  expect chances.sum() == 1
}

test "a panel says whose input it refuses" {
  expect Panel.new([]) fails :nobody_to_pool
  expect Panel.new([Expert { ..ann, weight: 0.0 }]) fails :nobody_to_pool
  expect Panel.new([ann, bob, ann]) fails :repeated_name("Ann")
  expect Panel.new([
    ann,
    Expert { ..bob, weight: each(-1.0, F64.nan(), F64.infinity()) },
  ]) fails :invalid_weight("Bob")
  expect Panel.new([
    ann,
    Expert { ..bob, statements: bob.statements + [:at_most(30.0)] },
  ]) fails :statements("Bob", :conflict(Cited { index: 1, .. }, Cited { index: 2, .. }))
}

fn panel_verdict(experts: [Expert]) -> Text {
  _ = Panel.new(experts) catch refusal { return "{refusal}" }
  "accepted"
}

test "a panel's refusal says in words what's wrong" {
  expect panel_verdict([ann, ann]) == "Ann is on the panel twice"
  expect panel_verdict([ann, Expert { ..bob, weight: -1.0 }])
    == "Bob: a weight has to be finite, and 0 or more"
  expect panel_verdict([Expert { ..ann, weight: 0.0 }])
    == "a panel needs an expert whose weight is above 0"
}

test "a panel refuses the contradiction of an expert who has no weight" {
  torn = Expert { name: "Bob", statements: four_to_twelve + [:at_most(10.0)], weight: 0.0 }
  expect panel_verdict([ann, torn])
    == "Bob: statement 2 (the 90% point is 12) conflicts with statement 3 (it's at most 10)"
}
