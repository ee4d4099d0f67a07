part of refusal

proof fn contradiction_is_real(a: Statement, b: Statement) {
  require a.is_valid(), b.is_valid(), a.contradicts(b)

  claim not can_all_be_true([a, b])

  prove every scenario: Scenario { not are_true([a, b], scenario) } by {
    one_is_false(a, b, scenario)
    prove identical([a, b][0], a) and identical([a, b][1], b)
  }
}

proof fn one_is_false(a: Statement, b: Statement, scenario: Scenario) {
  require a.is_valid(), b.is_valid(), a.contradicts(b)

  claim not (is_distribution(scenario.lumps) and is_true(a, scenario) and is_true(b, scenario))

  if is_distribution(scenario.lumps) and a.value() is some(x) and b.value() is some(y) {
    meaning.chances_rise(scenario.lumps, x, y)
    meaning.chances_rise(scenario.lumps, y, x)
  }
}
