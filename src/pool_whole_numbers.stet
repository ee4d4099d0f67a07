// Rounds a pooled draw to a whole number, in the same way for every kind of pool.

part proofs/pool_whole_numbers

import ./curve
import ./estimate { Estimate }
import ./numbers { Finite, Uniform }
import ./pool { Member, Pool, range_of, range_rises, surrounds }
import ./statement { Axis, Limits }
import ./whole_numbers { nearest_whole, round_within }

// Rounds this input's pooled draw to a whole number. It stays among the members' own whole draws,
// which keeps any limit that they all share.
pub fn round(pool: Pool, draw: F64, uniform: Uniform) -> F64 {
  // Only a limit that's in the way can put the nearest outside those, so they're seldom needed.
  nearest = nearest_whole(draw)
  if not pool.members.any(member => is_in_the_way(member.estimate, draw, nearest)) {
    return nearest
  }

  round_within(draw, whole_range(pool.members, uniform), shared_axis(pool))
}

fn is_in_the_way(own: Estimate, draw: F64, nearest: F64) -> Bool {
  nearest < own.limits.low <= draw
    or nearest > own.limits.high >= draw
    or (own.axis is :ratio and nearest == 0.0 and draw != 0.0)
}

const no_whole_draws = Limits { low: F64.infinity(), high: -F64.infinity() }

fn whole_range(members: [Member], uniform: Uniform) -> Limits {
  claim identical(result, whole_range_of(members, uniform))

  var range = no_whole_draws
  for member in members {
    own = member.estimate.draw_whole(uniform)
    range = Limits { low: min(range.low, own), high: max(range.high, own) }
  }

  range
}

spec fn whole_range_of(members: [Member], uniform: Uniform) -> Limits {
  last = members.last() else return no_whole_draws
  (rest, own) =
    (whole_range_of(members[..members.size - 1], uniform), last.estimate.draw_whole(uniform))
  Limits { low: min(rest.low, own), high: max(rest.high, own) }
}

fn shared_axis(pool: Pool) -> Axis {
  if pool.members.all(member => member.estimate.axis is :ratio) { :ratio } else { :linear }
}
