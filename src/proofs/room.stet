// Statements that agree in pairs can all be true exactly when there's room for their sites.
import ../meaning {
  Lump, Scenario, are_true, can_all_be_true, chance_at, chance_below, chance_up_to, chances_rise,
  is_distribution, is_first_to_reach, is_sound, is_true,
}
import ../site {
  Site, all_fit, are_sites_of, fits_at, gives_mass, gives_rank, is_stated, used_by, whole,
}
import ../statement { Statement, agree_in_pairs }

pub proof fn truth_needs_room(sites: [Site], statements: [Statement]) {
  require agree_in_pairs(statements), are_sites_of(sites, statements)

  claim if can_all_be_true(statements) { all_fit(sites) }

  prove every scenario: Scenario {
    if are_true(statements, scenario) { all_fit(sites) }
  } by {
    first_sites_fit(sites, statements, scenario, sites.size)
  }
}

// Any distribution that makes the statements true has used at least as much chance at each site.
proof fn first_sites_fit(sites: [Site], statements: [Statement], scenario: Scenario, count: Int) {
  require agree_in_pairs(statements),
    are_sites_of(sites, statements),
    are_true(statements, scenario)
  require 0 <= count <= sites.size
  decreases count

  claim count == 0 or used_by(sites, count) <= chance_up_to(scenario.lumps, sites[count - 1].value)
  claim every i in 0..count { fits_at(sites, i) }

  if count > 0 {
    last = sites[count - 1]
    first_sites_fit(sites, statements, scenario, count - 1)
    stated_site_is_true(last, statements, scenario)
    chances_rise(scenario.lumps, last.value, last.value)
    if count > 1 {
      chances_rise(scenario.lumps, sites[count - 2].value, last.value)
    }

    prove used_by(sites, count) <= chance_up_to(scenario.lumps, last.value)
    prove fits_at(sites, count - 1)
  }
}

spec fn has_rank(lumps: [Lump], value: F64, rank: Int) -> Bool {
  chance_below(lumps, value) <= rank <= chance_up_to(lumps, value)
    and (rank == 0 or rank == whole or is_first_to_reach(lumps, value, rank))
}

proof fn stated_site_is_true(stated: Site, statements: [Statement], scenario: Scenario) {
  require is_stated(stated, statements), are_true(statements, scenario)

  claim if stated.ranks is some(ranks) { has_rank(scenario.lumps, stated.value, ranks.first) }
  claim if stated.ranks is some(ranks) { has_rank(scenario.lumps, stated.value, ranks.last) }
  claim if stated.stated_mass is some(mass) { chance_at(scenario.lumps, stated.value) == mass }

  if stated.ranks is some(ranks) {
    stated_rank_is_true(stated.value, ranks.first, statements, scenario)
    stated_rank_is_true(stated.value, ranks.last, statements, scenario)
  }

  if stated.stated_mass is some(mass)
      and statements.first_where(said => gives_mass(said, stated.value, mass)) is some(source) {
    chances_rise(scenario.lumps, stated.value, source.value() else 0.0)
  }
}

proof fn stated_rank_is_true(value: F64, rank: Int, statements: [Statement], scenario: Scenario) {
  require statements.any(said => gives_rank(said, value, rank)), are_true(statements, scenario)

  claim has_rank(scenario.lumps, value, rank)

  if statements.first_where(said => gives_rank(said, value, rank)) is some(source) {
    prove is_true(source, scenario)
    chances_rise(scenario.lumps, value, source.value() else 0.0)
  }
}
