import ./model { Guess, is_possible, statements_of }

fn blamed(statements: [Statement]) -> List<Int> {
  check_consistent(statements) catch refusal {
    return match refusal {
      :invalid(cited) => [cited.index]
      :conflict(first, second) => [first.index, second.index]
      :group_conflict(group) => group.map(cited => cited.index)
      :too_vague => panic("only fitting finds that")
    }
  }

  []
}

fn message(statements: [Statement]) -> Text {
  check_consistent(statements) catch refusal { return "{refusal}" }
  "accepted"
}

const conflicting_pairs: List<(Statement, Statement)> = [
  (:percentile(0.1, 12.0), :percentile(0.9, 4.0)),
  (:percentile(0.5, 4.0), :percentile(0.5, 5.0)),
  (:percentile(0.1, 4.0), :exactly(0.2, 0.0)),
  (:percentile(0.2, 4.0), :exactly(0.2, 0.0)),
  (:percentile(0.9, 4.0), :exactly(0.2, 30.0)),
  (:percentile(0.1, 4.0), :at_least(5.0)),
  (:percentile(0.9, 4.0), :at_most(3.0)),
  (:exactly(0.6, 0.0), :exactly(0.5, 1.0)),
  (:exactly(0.1, 0.0), :exactly(0.2, -0.0)),
  (:exactly(0.1, 0.0), :at_least(1.0)),
  (:exactly(0.1, 2.0), :at_most(1.0)),
  (:at_least(2.0), :at_most(1.0)),
  (:lower_tail(:light), :lower_tail(:heavy)),
  (:upper_tail(:medium), :upper_tail(:heavy)),
]

const compatible_pairs: List<(Statement, Statement)> = [
  (:percentile(0.5, 4.0), :percentile(0.5, 4.0)),
  (:percentile(0.1, 4.0), :percentile(0.9, 4.0)),
  (:percentile(0.1, 0.0), :exactly(0.2, 0.0)),
  (:percentile(0.7, 4.0), :exactly(0.3, 30.0)),
  (:percentile(0.1, 4.0), :at_least(4.0)),
  (:exactly(0.7, 0.0), :exactly(0.3, 1.0)),
  (:exactly(0.7, 0.0), :exactly(0.7, 0.0)),
  (:exactly(0, 0.0), :at_least(1.0)),
  (:at_least(1.0), :at_least(2.0)),
  (:at_least(1.0), :at_most(1.0)),
  (:lower_tail(:light), :upper_tail(:heavy)),
]

test "a conflicting pair is named, in either order" {
  (a, b) = conflicting_pairs[each(0..conflicting_pairs.size)]
  expect blamed([a, :at_most(99.0), b]) == [0, 2]
  expect blamed([:at_most(99.0), b, a]) == [1, 2]
}

test "a statement that conflicts with several earlier ones is paired with the earliest" {
  expect blamed([:at_least(6.0), :at_least(7.0), :at_least(5.0), :at_most(1.0)]) == [0, 3]
}

test "the pair that's complete first is named, even if another starts earlier" {
  expect blamed([:at_least(0.0), :percentile(0.5, 4.0), :percentile(0.5, 5.0), :at_most(-1.0)])
    == [1, 2]
}

test "the first invalid statement is named, even after a conflict" {
  expect blamed([:at_least(2.0), :at_most(1.0), :percentile(0, 1.0), :percentile(1, 1.0)]) == [2]
}

test "a pair that could both be true is accepted" {
  (a, b) = compatible_pairs[each(0..compatible_pairs.size)]
  expect blamed([a, b]) == [] and blamed([b, a]) == []
}

test "a statement whose value isn't finite is invalid" {
  bad = each(F64.nan(), F64.infinity(), -F64.infinity())
  expect blamed([:percentile(0.5, bad)]) == [0] and blamed([:exactly(0.5, bad)]) == [0]
  expect blamed([:at_least(bad)]) == [0] and blamed([:at_least(0.0), :at_most(bad)]) == [1]
}

test "a statement whose chance is out of range is invalid" {
  expect blamed([:percentile(0, 1.0)]) == [0] and blamed([:percentile(1, 1.0)]) == [0]
  expect blamed([:exactly(-0.1, 1.0)]) == [0] and blamed([:exactly(1.1, 1.0)]) == [0]
}

test "a refusal quotes the statements" {
  expect message([:percentile(0.025, 4.0), :at_least(5.0)])
    == "statement 1 (the 2.5% point is 4) conflicts with statement 2 (it's at least 5)"
  expect message([:percentile(90, 4.0)])
    == "statement 1 (the 9000% point is 4) is invalid: "
      + "it needs a finite value, and a chance above 0 and below 1"
}

test "chances that add up to exactly 100% are accepted" {
  expect blamed([:exactly(0.1, 1.0), :exactly(0.2, 2.0), :exactly(0.7, 3.0)]) == []
}

test "a group is named when no pair is to blame" {
  expect blamed([:exactly(0.4, 1.0), :exactly(0.1, 2.0), :exactly(0.4, 3.0), :exactly(0.4, 4.0)])
    == [0, 2, 3]
  expect blamed([:percentile(0.3, 1.0), :at_least(0.0), :exactly(0.4, 2.0), :percentile(0.6, 3.0)])
    == [0, 2, 3]
  expect message([:at_least(0.0), :percentile(0.1, 0.0), :exactly(0.05, 0.0)])
    == "these can't all be true: statement 1 (it's at least 0), "
      + "statement 2 (the 10% point is 0), statement 3 (exactly 0 has a 5% chance)"
}

fn first_impossible_pair(guesses: [Guess]) -> List<Int>? {
  for later, guess in guesses {
    earlier = guesses[..later].find_where(other => not is_possible([other, guess])) else continue
    return [earlier, later]
  }

  none
}

fn expect_right_verdict(guesses: [Guess]) {
  indexes = blamed(statements_of(guesses))
  group = indexes.map(index => guesses[index])
  expect group.is_empty() == is_possible(guesses)
  if group.is_empty() { return }

  expect not is_possible(group)
  if first_impossible_pair(guesses) is some(pair) {
    expect indexes == pair
  } else {
    expect group.size > 2
  }

  for i in 0..group.size { expect is_possible(group[..i] + group[i + 1..]) }
}

test "the verdict and the blame agree with a search for a distribution" (guesses: List<Guess>) {
  expect_right_verdict(guesses.first_items(10))
}

// Nearly every long list has a conflicting pair, which would hide the groups.
test "the verdict and the blame agree with a search when no pair conflicts" (guesses: List<Guess>) {
  var kept = List<Guess>()
  for guess in guesses.first_items(20) {
    if kept.all(earlier => is_possible([earlier, guess])) { kept.push(guess) }
  }

  expect_right_verdict(kept)
}
