part of site

spec fn needs_site(said: Statement, limits: Limits) -> Bool {
  match said {
    :percentile(_, _) | :exactly(_, _) => true
    :at_least(limit) => limit == limits.low
    :ratio_scale => limits.low == 0.0
    :at_most(limit) => limit == limits.high
    :lower_tail(_) | :upper_tail(_) => false
  }
}

spec fn has_no_other_limit(site: Site, limits: Limits) -> Bool {
  (site.ranks?.first != 0 or site.value == limits.low)
    and (site.ranks?.last != certain or site.value == limits.high)
}

spec fn is_own_site(site: Site, said: Statement) -> Bool {
  said.value() == site.value and covers(site, said)
}

spec fn is_gathered(said: Statement, sites: [Site], limits: Limits) -> Bool {
  not needs_site(said, limits) or any site in sites { is_own_site(site, said) }
}

proof fn kept_sites_suffice(
  statements: [Statement],
  limits: Limits,
  sorted: [Statement],
  gathered: [Site],
  sites: [Site],
) {
  require agree_in_pairs(statements), identical(limits, tightest_limits(statements))
  require is_permutation(sorted, statements)
  require values_rise(gathered),
    every site in gathered { is_stated(site, sorted) and has_no_other_limit(site, limits) }
  require every said in sorted { is_gathered(said, gathered, limits) }
  require identical(sites, gathered.filter(site => site.matters()))

  claim are_sites_of(sites, statements)

  prove values_rise(sites)
  prove every site in gathered { is_stated(site, statements) }
  prove every site in sites { is_stated(site, statements) and site.matters() }
  prove every said in statements { is_gathered(said, gathered, limits) }
  prove every said in statements { is_covered(said, gathered) }
  prove every said in statements { is_covered(said, sites) }
  prove every i in 1..sites.size { sites[i].ranks?.first != 0 } by {
    no_limit_between(sites[i - 1], sites[i], statements, limits)
  }

  prove every i in 0..sites.size - 1 { sites[i].ranks?.last != certain } by {
    no_limit_between(sites[i], sites[i + 1], statements, limits)
  }
}

proof fn no_limit_between(lower: Site, upper: Site, statements: [Statement], limits: Limits) {
  require identical(limits, tightest_limits(statements))
  require has_no_other_limit(lower, limits), has_no_other_limit(upper, limits)
  require agree_in_pairs(statements), lower.value < upper.value
  require is_stated(lower, statements),
    is_stated(upper, statements),
    lower.matters(),
    upper.matters()

  claim upper.ranks?.first != 0
  claim lower.ranks?.last != certain
}

pub proof fn sites_suit_axis(sites: [Site], statements: [Statement]) {
  require are_sites_of(sites, statements)

  claim if statements.any(said => said is :ratio_scale) { suit_axis(sites, :ratio) }
}

// Rounding never merges two chances.
pub proof fn inputs_rise(a: Steps, b: Steps) {
  claim 0.0 <= input_at(a) <= 1.0 and 0.0 <= input_at(b) <= 1.0
  claim input_at(0) == 0.0 and input_at(certain) == 1.0
  claim if a < b { input_at(a) < input_at(b) }
}
