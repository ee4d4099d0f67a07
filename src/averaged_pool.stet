// The pool that averages its members' percentiles.

part proofs/averaged_pool

import ./curve
import ./mean { Mean, arithmetic_allowance }
import ./numbers { Finite, Uniform }
import ./pool {
  Member, Pool, Range, confine_rises, last_input_at_most, no_draws, range_of, range_rises,
  surrounds,
}
import ./proofs/floats
import ./ratios { smallest_positive }

pub fn draw(pool: Pool, uniform: Uniform) -> F64 {
  own = tally(pool.members, uniform)
  own.range.confine(own.mean(pool.members.size).settled())
}

// Counts every input whose true mean could be this value or less.
pub fn chance_at_most(pool: Pool, value: F64) -> F64 {
  // Among the smallest floats, a share of a draw rounds by a fixed step and not in proportion.
  underflow = F64(pool.members.size) * smallest_positive
  last_input_at_most(value, uniform => {
    own = tally(pool.members, uniform)
    own.range.confine(own.mean(pool.members.size).least - underflow)
  })
}

// The members' own draws for one input. `gains` and `losses` are the positive and negative parts of
// their weighted mean. The range is gathered with them, so that each member is drawn from once.
data Tally { range: Range, gains: F64, losses: F64 }

const empty_tally = Tally { range: no_draws, gains: 0.0, losses: 0.0 }

fn tally(members: [Member], uniform: Uniform) -> Tally {
  claim identical(result, tally_of(members, uniform))

  var so_far = empty_tally
  for member in members {
    so_far = so_far.with_draw(member.estimate.draw(uniform), member.share)
  }

  so_far
}

spec fn tally_of(members: [Member], uniform: Uniform) -> Tally {
  last = members.last() else return empty_tally
  tally_of(members[..members.size - 1], uniform).with_draw(last.estimate.draw(uniform), last.share)
}

fn Tally.with_draw(self, own: F64, share: Uniform) -> Tally {
  Tally {
    range: @range.with_draw(own),
    gains: @gains + max(share * own, 0.0),
    losses: @losses + min(share * own, 0.0),
  }
}

fn Tally.mean(self, count: Size) -> Mean { Mean.of(@gains, @losses, arithmetic_allowance(count)) }
