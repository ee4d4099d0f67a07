// Statements that agree in pairs can all be true exactly when there's room for their sites.
import ../meaning {
  Lump, Scenario, are_true, can_all_be_true, chance_at, chance_below, chance_up_to, chances_rise,
  is_distribution, is_first_to_reach, is_sound, is_true,
}
import ../site {
  Site, all_fit, are_sites_of, covers, is_covered, values_rise, sites_of, fits_at, gives_mass,
  gives_rank, is_stated, used_by, certain,
}
import ../statement { Statement, TailStyle, agree_in_pairs }

pub proof fn truth_needs_room(sites: [Site], statements: [Statement]) {
  require agree_in_pairs(statements), are_sites_of(sites, statements)

  claim if can_all_be_true(statements) { all_fit(sites) }

  prove every scenario: Scenario {
    if are_true(statements, scenario) { all_fit(sites) }
  } by {
    first_sites_fit(sites, statements, scenario, sites.size)
  }
}

// Any distribution that makes the statements true has used at least as much chance at each site.
proof fn first_sites_fit(sites: [Site], statements: [Statement], scenario: Scenario, count: Int) {
  require agree_in_pairs(statements),
    are_sites_of(sites, statements),
    are_true(statements, scenario)
  require 0 <= count <= sites.size
  decreases count

  claim count == 0 or used_by(sites, count) <= chance_up_to(scenario.lumps, sites[count - 1].value)
  claim every i in 0..count { fits_at(sites, i) }

  if count > 0 {
    last = sites[count - 1]
    first_sites_fit(sites, statements, scenario, count - 1)
    stated_site_is_true(last, statements, scenario)
  }
}

spec fn has_rank(lumps: [Lump], value: F64, rank: Int) -> Bool {
  chance_below(lumps, value) <= rank <= chance_up_to(lumps, value)
    and (rank == 0 or rank == certain or is_first_to_reach(lumps, value, rank))
}

proof fn stated_site_is_true(stated: Site, statements: [Statement], scenario: Scenario) {
  require is_stated(stated, statements), are_true(statements, scenario)

  claim if stated.ranks is some(ranks) { has_rank(scenario.lumps, stated.value, ranks.first) }
  claim if stated.ranks is some(ranks) { has_rank(scenario.lumps, stated.value, ranks.last) }
  claim if stated.stated_mass is some(mass) { chance_at(scenario.lumps, stated.value) == mass }

  if stated.ranks is some(ranks) {
    stated_rank_is_true(stated.value, ranks.first, statements, scenario)
  }
}

proof fn stated_rank_is_true(value: F64, rank: Int, statements: [Statement], scenario: Scenario) {
  require statements.any(said => gives_rank(said, value, rank)), are_true(statements, scenario)

  claim has_rank(scenario.lumps, value, rank)

  if statements.first_where(said => gives_rank(said, value, rank)) is some(source) {
    chances_rise(scenario.lumps, value, source.value() else 0.0)
  }
}

pub proof fn room_gives_truth(sites: [Site], statements: [Statement]) {
  require agree_in_pairs(statements), are_sites_of(sites, statements)

  claim if all_fit(sites) { can_all_be_true(statements) }

  if all_fit(sites) {
    scenario = Scenario {
      lumps: example(sites),
      lower_tail: style_in(statements.first_where(said => said is :lower_tail(_))),
      upper_tail: style_in(statements.first_where(said => said is :upper_tail(_))),
    }

    // The sites take no more than all of the chance, so the rest isn't negative.
    prove fits_at(sites, sites.size - 1) and is_distribution(scenario.lumps)
    prove every said in statements { is_true(said, scenario) } by {
      if said.value() is some(value) { example_makes_true(sites, scenario, said, value) }
    }
  }
}

spec fn style_in(said: Statement?) -> TailStyle {
  if said is some(:lower_tail(style) | :upper_tail(style)) { style } else { :medium }
}

// The distribution that puts each bit of chance as high as it can go.
spec fn example(sites: [Site]) -> [Lump] {
  rest = Lump {
    value: F64.infinity(),
    exactly: 0,
    just_below: certain - used_by(sites, sites.size),
  }

  first_lumps(sites, sites.size) + [rest]
}

spec fn first_lumps(sites: [Site], count: Int) -> [Lump] {
  claim is_sound(result)
  claim chance_up_to(result, F64.infinity()) == used_by(sites, count)

  if not (0 < count <= sites.size) { return [] }
  last = sites[count - 1]
  just_below = used_by(sites, count) - used_by(sites, count - 1) - last.mass()
  first_lumps(sites, count - 1) + [Lump { value: last.value, exactly: last.mass(), just_below }]
}

// How many of the sites are at or below the value.
spec fn count_up_to(sites: [Site], value: F64) -> Int {
  sites.find_where(site => site.value > value) else sites.size
}

proof fn chances_of_first_lumps(sites: [Site], count: Int, value: F64, passed: Int) {
  require values_rise(sites), 0 <= count <= sites.size, 0 <= passed <= sites.size
  require passed == 0 or sites[passed - 1].value <= value
  require passed == sites.size or value < sites[passed].value
  decreases count

  claim chance_up_to(first_lumps(sites, count), value) == used_by(sites, min(passed, count))
  claim chance_at(first_lumps(sites, count), value)
    == if 0 < passed <= count and sites[passed - 1].value == value {
      sites[passed - 1].mass()
    } else {
      0
    }

  if count > 0 { chances_of_first_lumps(sites, count - 1, value, passed) }
}

proof fn chances_of_example(sites: [Site], value: F64, passed: Int) {
  require values_rise(sites), 0 <= passed <= sites.size, value < F64.infinity()
  require passed == 0 or sites[passed - 1].value <= value
  require passed == sites.size or value < sites[passed].value

  claim chance_up_to(example(sites), value) == used_by(sites, passed)
  claim chance_at(example(sites), value)
    == if passed > 0 and sites[passed - 1].value == value { sites[passed - 1].mass() } else { 0 }

  chances_of_first_lumps(sites, sites.size, value, passed)
}

proof fn use_rises(sites: [Site], fewer: Int, more: Int) {
  require 0 <= fewer <= more <= sites.size
  decreases more

  claim used_by(sites, fewer) <= used_by(sites, more)

  if fewer < more { use_rises(sites, fewer, more - 1) }
}

proof fn example_makes_true(sites: [Site], scenario: Scenario, said: Statement, value: F64) {
  require values_rise(sites),
    site.limits_are_outermost(sites),
    all_fit(sites),
    identical(scenario.lumps, example(sites))
  require said.is_valid(), is_covered(said, sites), identical(said.value(), some(value))

  claim is_true(said, scenario)

  chances_of_example(sites, value, count_up_to(sites, value))
  if sites.find_where(own => covers(own, said)) is some(i) {
    prove fits_at(sites, i)
    if said is :percentile(chance, _) {
      chances_of_example(sites, value, i + 1)
      prove every smaller: F64 {
        if smaller < value { chance_up_to(scenario.lumps, smaller) < chance.units }
      } by {
        chances_of_example(sites, smaller, count_up_to(sites, smaller))
        use_rises(sites, count_up_to(sites, smaller), i)
      }
    }
  }
}

// The rule for pairs misses no contradiction.
pub proof fn agreeing_pair_is_possible(a: Statement, b: Statement) {
  require a.is_valid(), b.is_valid(), not a.contradicts(b)

  claim can_all_be_true([a, b])

  sites = sites_of([a, b])
  if sites.size > 2 { prove sites[0].value < sites[1].value < sites[2].value }
  room_gives_truth(sites, [a, b])
}
