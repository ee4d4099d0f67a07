// A slow, plain account of what statements mean, on a grid that's coarse enough to search and to
// make ties common. It uses none of the package's logic.
import ./statement { Chance, Statement }

pub type Place = Int where 0 <= it <= 3
pub type Tenths = Int where 0 <= it <= 10
pub type InnerTenths = Int where 1 <= it <= 9

pub type Guess =
  | percentile(InnerTenths, Place)
  | exactly(Tenths, Place)
  | at_least(Place)
  | at_most(Place)

pub fn statements_of(guesses: [Guess]) -> List<Statement> { guesses.map(statement_of) }

fn statement_of(guess: Guess) -> Statement {
  tenth: Chance = 0.1
  match guess {
    :percentile(tenths, place) => :percentile(tenth * tenths, F64(place))
    :exactly(tenths, place) => :exactly(tenth * tenths, F64(place))
    :at_least(place) => :at_least(F64(place))
    :at_most(place) => :at_most(F64(place))
  }
}

// Tries every way to share out 50 fiftieths among the places, which are even numbers of halves, and
// the stretches around them, which are odd. A stretch's share is spread all over it.
pub fn is_possible(guesses: [Guess]) -> Bool {
  var totals: List<Int> = [0]
  for halves in -1..=7 {
    var next = List<Int>()
    for total in 0..=50 {
      fits = totals.any(below => {
        below <= total and guesses.all(guess => allows(guess, halves, below, total))
      })

      if fits { next.push(total) }
    }

    totals = next
  }

  totals.has(50)
}

// Whether a place or a stretch can have `below` fiftieths under it, and `total` at or under it.
fn allows(guess: Guess, halves: Int, below: Int, total: Int) -> Bool {
  match guess {
    // The total reaches the chance at the place, and hasn't yet done so at the previous place.
    :percentile(tenths, place) => (halves != 2 * place or below <= 5 * tenths <= total)
      and (halves != 2 * place - 1 or below < 5 * tenths)
    :exactly(tenths, place) => halves != 2 * place or total - below == 5 * tenths
    :at_least(place) => halves >= 2 * place or total == below
    :at_most(place) => halves <= 2 * place or total == below
  }
}
