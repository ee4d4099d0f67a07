// A slow, plain account of what statements mean, on a grid that's coarse enough to search and to
// make ties common. It uses none of the package's logic.
import ./statement { Chance, Statement }

pub type Place = Int where 0 <= it <= 3
pub type Tenths = Int where 0 <= it <= 10
pub type InnerTenths = Int where 1 <= it <= 9

pub type Guess =
  | percentile(InnerTenths, Place)
  | exactly(Tenths, Place)
  | at_least(Place)
  | at_most(Place)
  | ratio_scale

pub fn statements_of(guesses: [Guess]) -> List<Statement> { guesses.map(statement_of) }

fn statement_of(guess: Guess) -> Statement {
  tenth: Chance = 0.1
  match guess {
    :percentile(tenths, place) => :percentile(tenth * tenths, F64(place))
    :exactly(tenths, place) => :exactly(tenth * tenths, F64(place))
    :at_least(place) => :at_least(F64(place))
    :at_most(place) => :at_most(F64(place))
    :ratio_scale => :ratio_scale
  }
}

pub fn is_possible(guesses: [Guess]) -> Bool { can_share_out(guesses, none) }

// Whether there's chance left to spread out, and no two marked places to give it a scale. A place
// that has all of that chance below it leaves those above nothing to measure.
pub fn is_vague(guesses: [Guess]) -> Bool {
  spreads = [-1, 1, 3, 5, 7].filter(stretch => can_share_out(guesses, stretch))
  highest_spread = spreads.last() else return false
  marked = [0, 1, 2, 3].filter(place => is_marked(guesses, place))
  marked.size < 2 or highest_spread < 2 * marked[0]
}

// Whether the place has a percentile, or a limit that no other limit beats. On the ratio scale, 0
// doesn't count.
fn is_marked(guesses: [Guess], place: Int) -> Bool {
  if place == 0 and guesses.has(:ratio_scale) { return false }
  guesses.any(guess => match guess {
    :percentile(_, at) => at == place
    :exactly(_, _) | :ratio_scale => false
    :at_least(at) => at == place and not guesses.any(other => other is :at_least(x) and x > at)
    :at_most(at) => at == place and not guesses.any(other => other is :at_most(x) and x < at)
  })
}

// Tries every way to share out 50 fiftieths among the places, which are even numbers of halves, and
// the stretches around them, which are odd. A stretch's share is spread all over it.
fn can_share_out(guesses: [Guess], stretch_with_some: Int?) -> Bool {
  var totals: List<Int> = [0]
  for halves in -1..=7 {
    least_share = if stretch_with_some == halves { 1 } else { 0 }
    var next = List<Int>()
    for total in 0..=50 {
      fits = totals.any(below => {
        below + least_share <= total and guesses.all(guess => allows(guess, halves, below, total))
      })

      if fits { next.push(total) }
    }

    totals = next
  }

  totals.has(50)
}

// Whether a place or a stretch can have `below` fiftieths under it, and `total` at or under it.
fn allows(guess: Guess, halves: Int, below: Int, total: Int) -> Bool {
  match guess {
    // The total reaches the chance at the place, and hasn't yet done so at the previous place.
    :percentile(tenths, place) => (halves != 2 * place or below <= 5 * tenths <= total)
      and (halves != 2 * place - 1 or below < 5 * tenths)
    :exactly(tenths, place) => halves != 2 * place or total - below == 5 * tenths
    :at_least(place) => halves >= 2 * place or total == below
    :at_most(place) => halves <= 2 * place or total == below
    :ratio_scale => halves >= 0 or total == below
  }
}
