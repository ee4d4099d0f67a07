// A slow, plain account of what statements mean, on a grid that's coarse enough to search and to
// make ties common. It uses none of the package's logic.
import ./statement { Chance, Statement }

pub type Place = Int where 0 <= it <= 3
pub type Tenths = Int where 0 <= it <= 10
pub type InnerTenths = Int where 1 <= it <= 9

pub type Guess =
  | percentile(InnerTenths, Place)
  | exactly(Tenths, Place)
  | at_least(Place)
  | at_most(Place)
  | ratio_scale

pub fn statements_of(guesses: [Guess]) -> List<Statement> { guesses.map(statement_of) }

fn statement_of(guess: Guess) -> Statement {
  tenth: Chance = 0.1
  match guess {
    :percentile(tenths, place) => :percentile(tenth * tenths, F64(place))
    :exactly(tenths, place) => :exactly(tenth * tenths, F64(place))
    :at_least(place) => :at_least(F64(place))
    :at_most(place) => :at_most(F64(place))
    :ratio_scale => :ratio_scale
  }
}

pub fn is_possible(guesses: [Guess]) -> Bool { can_share_out(guesses, none) }

// Whether there's chance left to spread out, and no two marked places to give it a scale. A place
// that has all of that chance below it leaves those above nothing to measure. Nor will a percentile
// do that's close to the only bound.
pub fn is_vague(guesses: [Guess]) -> Bool {
  spreads = [-1, 1, 3, 5, 7].filter(stretch => can_share_out(guesses, stretch))
  highest_spread = spreads.last() else return false
  marked = marked_places(guesses)
  marked.size < 2 or highest_spread < 2 * marked[0] or is_lopsided(guesses)
}

// Whether the rest of the chance is bounded on one side only, has just one percentile inside it,
// and has less than a quarter of itself between the two. Amounts are in twentieths.
pub fn is_lopsided(guesses: [Guess]) -> Bool {
  rest = 20 - 2 * tenths_exactly_below(guesses, 4)
  amounts = marked_places(guesses).map(place => rest_below(guesses, place, rest / 2))
  [inside] = amounts.filter(amount => 0 < amount < rest) else return false
  match (amounts.has(0), amounts.has(rest)) {
    (true, false) => 4 * inside < rest
    (false, true) => 4 * (rest - inside) < rest
    else => false
  }
}

// The twentieths of the rest that lie below a marked place. If an exact value there leaves a
// choice, it's halfway between the least and the most.
fn rest_below(guesses: [Guess], place: Int, rest: Int) -> Int {
  ranks = ranks_at(guesses, place)
  choices = up_to(rest + 1).filter(below => ranks.all(rank => {
    tenths_exactly_below(guesses, place) <= rank - below <= tenths_exactly_below(guesses, place + 1)
  }))

  choices[0] + choices[choices.size - 1]
}

// The chance of the exact values below a place, with those that percentiles imply.
fn tenths_exactly_below(guesses: [Guess], end: Int) -> Int {
  up_to(end).sum(place => {
    ranks = ranks_at(guesses, place)
    implied = (ranks.max() else 0) - (ranks.min() else 0)
    stated = up_to(11).find_where(tenths => guesses.has(:exactly(tenths, place)))
    stated else implied
  })
}

fn up_to(end: Int) -> List<Int> { List.filled_by(end, i => i) }

// The percentiles at a place in tenths, where a limit that no other beats counts as 0 or 10.
fn ranks_at(guesses: [Guess], place: Int) -> List<Int> {
  guesses.filter_map(guess => match guess {
    :percentile(tenths, at) if at == place => some(Int(tenths))
    :at_least(at) if at == place and is_tightest(guess, guesses) => some(0)
    :ratio_scale if place == 0 and is_tightest(:at_least(0), guesses) => some(0)
    :at_most(at) if at == place and is_tightest(guess, guesses) => some(10)
    else => none
  })
}

fn is_tightest(limit: Guess, guesses: [Guess]) -> Bool {
  not guesses.any(other => match (limit, other) {
    (:at_least(at), :at_least(x)) => x > at
    (:at_most(at), :at_most(x)) => x < at
    else => false
  })
}

// The places that have a percentile, or a limit that no other limit beats. On the ratio scale, 0
// doesn't count.
fn marked_places(guesses: [Guess]) -> List<Int> {
  up_to(4).filter(place => {
    not ranks_at(guesses, place).is_empty() and not (place == 0 and guesses.has(:ratio_scale))
  })
}

// Tries every way to share out 50 fiftieths among the places, which are even numbers of halves, and
// the stretches around them, which are odd. A stretch's share is spread all over it.
fn can_share_out(guesses: [Guess], stretch_with_some: Int?) -> Bool {
  var totals: List<Int> = [0]
  for halves in -1..=7 {
    least_share = if stretch_with_some == halves { 1 } else { 0 }
    var next = List<Int>()
    for total in 0..=50 {
      fits = totals.any(below => {
        below + least_share <= total and guesses.all(guess => allows(guess, halves, below, total))
      })

      if fits { next.push(total) }
    }

    totals = next
  }

  totals.has(50)
}

// Whether a place or a stretch can have `below` fiftieths under it, and `total` at or under it.
fn allows(guess: Guess, halves: Int, below: Int, total: Int) -> Bool {
  match guess {
    // The total reaches the chance at the place, and hasn't yet done so at the previous place.
    :percentile(tenths, place) => (halves != 2 * place or below <= 5 * tenths <= total)
      and (halves != 2 * place - 1 or below < 5 * tenths)
    :exactly(tenths, place) => halves != 2 * place or total - below == 5 * tenths
    :at_least(place) => halves >= 2 * place or total == below
    :at_most(place) => halves <= 2 * place or total == below
    :ratio_scale => halves >= 0 or total == below
  }
}
