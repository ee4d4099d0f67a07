// Finds the statements that are to blame when some can't be fitted.

part proofs/refusal

import ./meaning { Scenario, are_true, can_all_be_true, conflict, is_distribution, is_true }
import ./proofs/room
import ./site { has_room, sites_of }
import ./statement { Chance, Statement, agree_in_pairs, percent }

// A statement, and its index in the caller's list.
pub data Cited { index: Int, statement: Statement }

Cited is Shown {
  fn text(self) -> Text { "statement {@index + 1} ({@statement})" }
}

pub type Refusal =
  // A number isn't finite, or a chance is out of range.
  | invalid(Cited)
  // These two can't both be true. The earlier one comes first.
  | conflict(Cited, Cited)
  // No pair conflicts, but these three or more can't all be true. Without any one, the rest can.
  | group_conflict(List<Cited>)
  // Nothing conflicts, but there's too little to set a scale, as with a lone percentile, or one
  // that's near the only limit.
  | too_vague

Refusal is Shown {
  fn text(self) -> Text {
    match self {
      :invalid(cited) => "{cited} is invalid: {what_is_needed(cited.statement)}"
      :conflict(first, second) => "{first} conflicts with {second}"
      :group_conflict(group) =>
        "these can't all be true: {group.map(cited => "{cited}").join(", ")}{why_not(group)}"
      :too_vague => "the statements don't say how wide the range is: add a percentile or a limit, "
        + "or make the exact values' chances add up to exactly 100%"
    }
  }
}

// A group of nothing but exact values is over 100%, perhaps by too little to see.
fn why_not(group: [Cited]) -> Text {
  var total: Chance = 0
  for cited in group {
    :exactly(chance, _) = cited.statement else return ""
    total += chance
  }

  ", since their chances add up to {percent(total)}"
}

fn what_is_needed(statement: Statement) -> Str {
  match statement {
    :percentile(_, _) => "it needs a finite value, and a chance above 0 and below 1"
    :exactly(_, _) => "it needs a finite value, and a chance from 0 to 1"
    else => "it needs a finite value"
  }
}

fn cite(statements: [Statement], index: Int) -> Cited {
  Cited { index, statement: statements[index] }
}

// Fails unless some distribution makes all of the statements true.
pub fn check_consistent(statements: [Statement]) fails Refusal {
  claim if succeeds { agree_in_pairs(statements) and can_all_be_true(statements) }
  claim (fails :invalid(_)) == statements.any(said => not said.is_valid())
  claim if statements.all(said => said.is_valid()) {
    ((fails :conflict(_, _)) or (fails :group_conflict(_))) == (not can_all_be_true(statements))
  }

  claim if statements.all(statement => statement.is_valid()) {
    (fails :conflict(_, _)) == has_conflicting_pair(statements)
  }

  claim if fails :conflict(first, second) { is_conflicting_pair(statements, first, second) }
  claim if fails :conflict(first, second) {
    no_conflict_before(statements, first.index, second.index)
  }

  claim if fails :group_conflict(group) { is_impossible_group(group, statements) }
  claim if fails :group_conflict(group) {
    every i in 0..group.size { is_needed(group, i) }
  }

  claim never (fails :too_vague)

  check_pairs(statements)
  if not fit_together(statements) { fail :group_conflict(group_to_blame(statements)) }
}

fn fit_together(statements: [Statement]) -> Bool {
  proved require agree_in_pairs(statements)
  claim result == can_all_be_true(statements)

  sites = sites_of(statements)
  proof room.truth_needs_room(sites, statements)
  proof room.room_gives_truth(sites, statements)
  has_room(sites)
}

// Fails for the first invalid statement, or else for the first one that contradicts an earlier one.
fn check_pairs(statements: [Statement]) fails Refusal {
  claim if succeeds { agree_in_pairs(statements) }

  if statements.find_where(statement => not statement.is_valid()) is some(index) {
    fail :invalid(cite(statements, index))
  }

  for later in 0..statements.size {
    for earlier in 0..later {
      proof rule_for_pairs_is_exact(statements[earlier], statements[later])
      if statements[earlier].contradicts(statements[later]) {
        fail :conflict(cite(statements, earlier), cite(statements, later))
      }
    }
  }
}

// Drops each statement that the contradiction can do without, starting from the last.
fn group_to_blame(statements: [Statement]) -> List<Cited> {
  proved require agree_in_pairs(statements)
  proved require not can_all_be_true(statements)
  claim is_impossible_group(result, statements)
  claim every i in 0..result.size { is_needed(result, i) }

  var group = List.filled_by(statements.size, index => cite(statements, index))
  prove identical(group.map(cited => cited.statement), statements)
  for index in reverse 0..statements.size {
    invariant is_impossible_group(group, statements)
    invariant every i in index..group.size { is_needed(group, i) }

    spec before = group
    dropped = group.remove(index)
    prove every i in index..group.size { is_needed(group, i) } by {
      stays_needed(before, index, i + 1)
    }

    if fit_together(group.map(cited => cited.statement)) {
      group.insert(index, dropped)
      prove identical(group, before)
    }
  }

  group
}

pub spec fn is_cited_from(cited: Cited, statements: [Statement]) -> Bool {
  0 <= cited.index < statements.size and identical(cited.statement, statements[cited.index])
}

pub spec fn has_conflicting_pair(statements: [Statement]) -> Bool {
  any later in 0..statements.size {
    any earlier in 0..later { conflict(statements[earlier], statements[later]) }
  }
}

// Whether these are two of the statements, in order, and contradict each other.
pub spec fn is_conflicting_pair(statements: [Statement], first: Cited, second: Cited) -> Bool {
  is_cited_from(first, statements)
    and is_cited_from(second, statements)
    and first.index < second.index
    and conflict(first.statement, second.statement)
}

// Whether every pair that ends before `second`, or ends there and starts before `first`, is fine.
pub spec fn no_conflict_before(statements: [Statement], first: Int, second: Int) -> Bool {
  every later in 0..statements.size {
    every earlier in 0..later {
      if later < second or (later == second and earlier < first) {
        not conflict(statements[earlier], statements[later])
      }
    }
  }
}

// Whether these are some of the statements, in order, and no distribution makes them all true.
pub spec fn is_impossible_group(group: [Cited], statements: [Statement]) -> Bool {
  (every cited in group { is_cited_from(cited, statements) })
    and (every i in 1..group.size { group[i - 1].index < group[i].index })
    and not can_all_be_true(group.map(cited => cited.statement))
}

// Whether the rest of the group can all be true without this member.
pub spec fn is_needed(group: [Cited], member: Int) -> Bool {
  0 <= member < group.size and can_all_be_true(group.without(member).map(cited => cited.statement))
}
