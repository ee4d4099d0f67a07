part of refusal

proof fn rule_for_pairs_is_exact(a: Statement, b: Statement) {
  require a.is_valid(), b.is_valid()

  claim a.contradicts(b) == conflict(a, b)

  if a.contradicts(b) { contradiction_is_real(a, b) } else { room.agreeing_pair_is_possible(a, b) }
}

proof fn contradiction_is_real(a: Statement, b: Statement) {
  require a.is_valid(), b.is_valid(), a.contradicts(b)

  claim not can_all_be_true([a, b])

  prove every scenario: Scenario { not are_true([a, b], scenario) } by {
    one_is_false(a, b, scenario)
  }
}

proof fn one_is_false(a: Statement, b: Statement, scenario: Scenario) {
  require a.is_valid(), b.is_valid(), a.contradicts(b)

  claim not (is_distribution(scenario.lumps) and is_true(a, scenario) and is_true(b, scenario))

  if is_distribution(scenario.lumps) and a.value() is some(x) and b.value() is some(y) {
    meaning.chances_rise(scenario.lumps, x, y)
    meaning.chances_rise(scenario.lumps, y, x)
  }
}

proof fn stays_needed(group: [Cited], dropped: Int, needed: Int) {
  require 0 <= dropped < needed < group.size, is_needed(group, needed)

  claim is_needed(group.without(dropped), needed - 1)

  others = group.without(needed).map(cited => cited.statement)
  meaning.fewer_can_be_true(others, dropped)
}
