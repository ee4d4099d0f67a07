// Gathers what the statements say about each value, and decides whether it all fits in 100%.
import ./statement { Statement, tightest_limits }

// Chances here are whole numbers of a Chance's smallest step, and this many make certainty.
pub const whole = 1_000_000_000_000_000

// Returns the nearest float, which is what the same digits give as an F64 literal.
pub fn chance_from_steps(steps: Int) -> F64 { F64(steps) / F64(whole) }

// The lowest and highest percentiles that are stated for one value. A lower limit counts as the
// percentile at 0, and an upper limit as the one at `whole`.
pub data Ranks { first: Int, last: Int }

pub fn Ranks.starts_at_percentile(self) -> Bool { 0 < @first < whole }

// A value that the statements mention.
pub data Site { value: F64, ranks: Ranks? = none, stated_mass: Int? = none }

// The chance of exactly this value. Unless it's stated, it's the least that the ranks allow.
pub fn Site.mass(self) -> Int {
  @stated_mass else @ranks.map(ranks => ranks.last - ranks.first) else 0
}

fn Site.add_rank(edit self, rank: Int) {
  ranks = @ranks else Ranks { first: rank, last: rank }
  @ranks = Ranks { first: min(ranks.first, rank), last: max(ranks.last, rank) }
}

// Returns the sites in rising order. No two of the statements may contradict each other.
pub fn sites_of(statements: [Statement]) -> List<Site> {
  limits = tightest_limits(statements)
  var sites = List<Site>()
  for statement in statements.sorted_by(statement => statement.value() else 0.0) {
    value = statement.value() else continue
    if sites.last()?.value != value { sites.push(Site { value }) }

    edit site = sites[sites.size - 1]
    match statement {
      :percentile(chance, _) => site.add_rank(chance.units)
      :exactly(chance, _) => site.stated_mass = chance.units
      :at_least(_) => if value == limits.low { site.add_rank(0) }
      :at_most(_) => if value == limits.high { site.add_rank(whole) }
      :lower_tail(_) | :upper_tail(_) => {}
    }
  }

  sites.retain(site => site.ranks is not none or site.mass() > 0)
  sites
}

// Whether some distribution agrees with all of the sites. It gives each as little chance as it can,
// from the lowest up, and sees whether that overshoots a percentile or 100%.
pub fn has_room(sites: [Site]) -> Bool {
  var used = 0
  for site in sites {
    if site.ranks is some(ranks) {
      if ranks.last - ranks.first > site.mass() { return false }

      // If smaller values had used up all of a percentile's chance, it would be one of them.
      if ranks.starts_at_percentile() and used >= ranks.first { return false }
    }

    used = max(used + site.mass(), site.ranks?.last else 0)
    if used > whole { return false }
  }

  true
}
