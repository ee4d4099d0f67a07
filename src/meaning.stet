// What statements mean. Claims judge the refusals by this, so it uses none of their logic.
import ./statement { Statement, TailStyle }

// Certainty, in a Chance's smallest steps.
const certain = 1_000_000_000_000_000

// Some chance that's exactly at a value, and some that's spread between it and the float below it.
pub spec data Lump { value: F64, exactly: Int, just_below: Int }

// A distribution, in as much detail as statements can describe one. The lumps are in any order.
pub spec data Scenario { lumps: List<Lump>, lower_tail: TailStyle, upper_tail: TailStyle }

pub spec fn is_distribution(lumps: [Lump]) -> Bool {
  is_sound(lumps) and chance_up_to(lumps, F64.infinity()) == certain
}

pub spec fn is_sound(lumps: [Lump]) -> Bool {
  every lump in lumps { lump.exactly >= 0 and lump.just_below >= 0 }
}

pub spec fn chance_up_to(lumps: [Lump], value: F64) -> Int {
  lumps.sum(lump => if lump.value <= value { lump.exactly + lump.just_below } else { 0 })
}

pub spec fn chance_at(lumps: [Lump], value: F64) -> Int {
  lumps.sum(lump => if lump.value == value { lump.exactly } else { 0 })
}

pub spec fn chance_below(lumps: [Lump], value: F64) -> Int {
  chance_up_to(lumps, value) - chance_at(lumps, value)
}

pub spec fn is_true(said: Statement, scenario: Scenario) -> Bool {
  lumps = scenario.lumps
  match said {
    :percentile(chance, value) => is_first_to_reach(lumps, value, chance.units)
    :exactly(chance, value) => chance_at(lumps, value) == chance.units
    :at_least(limit) => chance_below(lumps, limit) == 0
    :ratio_scale => chance_below(lumps, 0.0) == 0
    :at_most(limit) => chance_up_to(lumps, limit) == certain
    :lower_tail(style) => scenario.lower_tail == style
    :upper_tail(style) => scenario.upper_tail == style
  }
}

pub spec fn is_first_to_reach(lumps: [Lump], value: F64, chance: Int) -> Bool {
  chance_below(lumps, value) <= chance <= chance_up_to(lumps, value) and every smaller: F64 {
    if smaller < value { chance_up_to(lumps, smaller) < chance }
  }
}

pub spec fn are_true(statements: [Statement], scenario: Scenario) -> Bool {
  is_distribution(scenario.lumps) and every said in statements { is_true(said, scenario) }
}

// Whether some distribution makes all of the statements true.
pub spec fn can_all_be_true(statements: [Statement]) -> Bool {
  any scenario: Scenario { are_true(statements, scenario) }
}

pub spec fn conflict(a: Statement, b: Statement) -> Bool {
  opaque
  not can_all_be_true([a, b])
}

pub proof fn fewer_can_be_true(statements: [Statement], dropped: Int) {
  require can_all_be_true(statements), 0 <= dropped < statements.size

  claim can_all_be_true(statements.without(dropped))
}

pub proof fn chances_rise(lumps: [Lump], a: F64, b: F64) {
  require is_sound(lumps)
  decreases lumps.size

  claim 0 <= chance_at(lumps, a) <= chance_up_to(lumps, a) <= chance_up_to(lumps, F64.infinity())
  claim if a < b { chance_up_to(lumps, a) <= chance_below(lumps, b) }
  claim if a == b {
    chance_up_to(lumps, a) == chance_up_to(lumps, b) and chance_at(lumps, a) == chance_at(lumps, b)
  }

  if lumps.size > 0 { chances_rise(lumps[..lumps.size - 1], a, b) }
}
