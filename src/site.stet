// Gathers what the statements say about each value, and decides whether it all fits in 100%.

part proofs/site

import ./numbers { Finite }
import ./statement { Axis, Limits, Statement, agree_in_pairs, tightest_limits }

// Chances here are whole numbers of a Chance's smallest step, and this many make certainty.
pub const certain = 1_000_000_000_000_000

pub type Steps = Int where 0 <= it <= certain

// Returns the nearest float, which is what the same digits give as an F64 literal.
pub fn chance_from_steps(steps: Steps) -> F64 {
  claim identical(result, input_at(steps))

  F64(steps) / F64(certain)
}

// The uniform input that has this many steps of chance below it.
pub spec fn input_at(steps: Int) -> F64 {
  opaque
  F64(steps.clamp(0, certain)) / 1e15
}

// The lowest and highest percentiles that are stated for one value. A lower limit counts as the
// percentile at 0, and an upper limit as the one at `certain`.
pub data Ranks { first: Steps, last: Steps } where first <= last

pub fn Ranks.starts_at_percentile(self) -> Bool { 0 < @first < certain }

// A value that the statements mention.
pub data Site { value: Finite, ranks: Ranks? = none, stated_mass: Steps? = none }

// The chance of exactly this value. Unless it's stated, it's the least that the ranks allow.
pub fn Site.mass(self) -> Steps {
  @stated_mass else @ranks.map(ranks => ranks.last - ranks.first) else 0
}

fn Site.add_rank(edit self, rank: Steps) {
  ranks = @ranks else Ranks { first: rank, last: rank }
  @ranks = Ranks { first: min(ranks.first, rank), last: max(ranks.last, rank) }
}

fn Site.record(edit self, statement: Statement, limits: Limits) {
  match statement {
    :percentile(chance, _) => @add_rank(chance.units)
    :exactly(chance, _) => @stated_mass = chance.units
    :at_least(limit) => if limit == limits.low { @add_rank(0) }
    :at_most(limit) => if limit == limits.high { @add_rank(certain) }
    :ratio_scale => {
      @value = 0.0  // Another statement may have said -0, which would look like a negative draw.
      if limits.low == 0.0 { @add_rank(0) }
    }
    :lower_tail(_) | :upper_tail(_) => {}
  }
}

pub fn Site.matters(self) -> Bool { @ranks is not none or @mass() > 0 }

// Whether the smooth part is fitted to this site. On the ratio axis, 0 is infinitely far away.
pub fn Site.is_anchor(self, axis: Axis) -> Bool {
  @ranks is not none and (axis is :linear or @value > 0.0)
}

// Returns the sites in rising order. They say all that the statements do, and nothing more.
pub fn sites_of(statements: [Statement]) -> List<Site> {
  proved require agree_in_pairs(statements)
  claim never panics
  claim are_sites_of(result, statements)

  limits = tightest_limits(statements)
  sorted = statements.sorted_by(sort_key)
  var sites = gather(sorted, limits)
  spec gathered = sites
  sites.retain(site => site.matters())
  proof kept_sites_suffice(statements, limits, sorted, gathered, sites)
  sites
}

fn sort_key(statement: Statement) -> F64 { statement.value() else 0.0 }

fn gather(sorted: [Statement], limits: Limits) -> List<Site> {
  proved require agree_in_pairs(sorted)
  proved require every j in 0..sorted.size {
    every i in 0..j { sort_key(sorted[i]) <= sort_key(sorted[j]) }
  }

  claim values_rise(result)
  claim every site in result { is_stated(site, sorted) and has_no_other_limit(site, limits) }
  claim every said in sorted { is_gathered(said, result, limits) }

  var sites = List<Site>()
  for done, statement in sorted {
    invariant every i in 0..done { is_gathered(sorted[i], sites, limits) }
    invariant every i in done..sorted.size {
      sites.size == 0 or sites[sites.size - 1].value <= sort_key(sorted[i])
    }

    value = statement.value() else continue
    if sites.last()?.value != value { sites.push(Site { value }) }
    sites[sites.size - 1].record(statement, limits)
  }

  sites
}

pub spec fn are_sites_of(sites: [Site], statements: [Statement]) -> Bool {
  values_rise(sites)
    and limits_are_outermost(sites)
    and (every site in sites { is_stated(site, statements) and site.matters() })
    and every said in statements { is_covered(said, sites) }
}

pub spec fn values_rise(sites: [Site]) -> Bool {
  every j in 0..sites.size {
    every i in 0..j { sites[i].value < sites[j].value }
  }
}

// Whether everything about the site comes from one of the statements.
pub spec fn is_stated(site: Site, statements: [Statement]) -> Bool {
  if site.ranks is some(ranks) {
    if not statements.any(said => gives_rank(said, site.value, ranks.first)) { return false }
    if not statements.any(said => gives_rank(said, site.value, ranks.last)) { return false }
  }

  mass = site.stated_mass else return true
  statements.any(said => gives_mass(said, site.value, mass))
}

pub spec fn gives_rank(said: Statement, value: F64, rank: Int) -> Bool {
  match said {
    :percentile(chance, at) => at == value and rank == chance.units
    :at_least(limit) => limit == value and rank == 0
    :ratio_scale => value == 0.0 and rank == 0
    :at_most(limit) => limit == value and rank == certain
    else => false
  }
}

pub spec fn gives_mass(said: Statement, value: F64, mass: Int) -> Bool {
  said is :exactly(chance, at) and at == value and mass == chance.units
}

// Whether the sites say what the statement does, apart from a tail's style.
pub spec fn is_covered(said: Statement, sites: [Site]) -> Bool {
  match said {
    :lower_tail(_) | :upper_tail(_) => true
    :exactly(chance, value) if chance == 0 => every site in sites {
      site.value != value or site.stated_mass == 0
    }
    else => any site in sites { covers(site, said) }
  }
}

pub spec fn covers(site: Site, said: Statement) -> Bool {
  match said {
    :percentile(chance, value) => site.value == value
      and site.ranks is some(ranks)
      and ranks.first <= chance.units <= ranks.last
    :exactly(chance, value) => site.value == value and site.stated_mass == chance.units
    :at_least(limit) => site.value >= limit and site.ranks?.first == 0
    :ratio_scale => site.value >= 0.0 and site.ranks?.first == 0
    :at_most(limit) => site.value <= limit and site.ranks?.last == certain
    :lower_tail(_) | :upper_tail(_) => false
  }
}

// Whether some distribution agrees with all of the sites. It gives each as little chance as it can,
// from the lowest up, and sees whether that overshoots a percentile or 100%.
pub fn has_room(sites: [Site]) -> Bool {
  claim result == all_fit(sites)

  var used = 0
  for done, site in sites {
    invariant used == used_by(sites, done)

    if site.ranks is some(ranks) {
      if ranks.last - ranks.first > site.mass() { return false }

      // If smaller values had used up all of a percentile's chance, it would be one of them.
      if ranks.starts_at_percentile() and used >= ranks.first { return false }
    }

    used = max(used + site.mass(), site.ranks?.last else 0)
    if used > certain { return false }
  }

  true
}

// The least chance that the first few sites can take, along with the gaps below them.
pub spec fn used_by(sites: [Site], count: Int) -> Int {
  claim result >= 0

  if not (0 < count <= sites.size) { return 0 }
  site = sites[count - 1]
  max(used_by(sites, count - 1) + site.mass(), site.ranks?.last else 0)
}

pub spec fn all_fit(sites: [Site]) -> Bool {
  every i in 0..sites.size { fits_at(sites, i) }
}

pub spec fn fits_at(sites: [Site], i: Int) -> Bool {
  site = sites.get(i) else return true
  if used_by(sites, i + 1) > certain { return false }
  ranks = site.ranks else return true
  ranks.last - ranks.first <= site.mass()
    and (not ranks.starts_at_percentile() or used_by(sites, i) < ranks.first)
}

pub spec fn limits_are_outermost(sites: [Site]) -> Bool {
  every i in 0..sites.size {
    (sites[i].ranks?.first != 0 or i == 0)
      and (sites[i].ranks?.last != certain or i == sites.size - 1)
  }
}

// On the ratio axis, each site has to be above 0, or be a lower limit of 0.
pub spec fn suit_axis(sites: [Site], axis: Axis) -> Bool {
  axis is :linear or every site in sites {
    site.value > 0.0 or (site.value == 0.0 and site.ranks?.first == 0)
  }
}
