// What every kind of pool shares: its members, and the range of their draws. Each kind draws in its
// own module, and pool_whole_numbers.stet rounds for all of them.

part proofs/pool

import ./curve
import ./estimate { Estimate }
import ./expert { Panelist }
import ./numbers { Uniform }

// A pool's shares add up to 1, to within rounding.
pub data Member { estimate: Estimate, share: Uniform }

pub data Pool { members: List<Member> } where members.size > 0

// Keeps the panel's order, which is what mixing uses. There the order can only change the last
// digit of a chance, so sorting would gain nothing, and would move draws that users already get.
pub fn pool_of(panelists: [Panelist]) -> Pool {
  claim has_members_of(result, panelists)

  counted = panelists.filter(panelist => panelist.weight > 0.0)

  // Dividing by the heaviest weight first keeps the total from overflowing.
  heaviest = counted.map(panelist => panelist.weight).max() else panic("a panel has some weight")
  var total = 0.0
  for panelist in counted { total += panelist.weight / heaviest }

  Pool {
    members: counted.map(panelist => {
      Member { estimate: panelist.estimate, share: panelist.weight / heaviest / total }
    }),
  }
}

// Puts the members in an order of their own, for the averaged and geometric pools. There the last
// digit of a mean can decide whether an exact value's chance counts at all, so it has to round in
// the same way however the experts were listed. Two that tie on all but their names have the same
// exact values at the same inputs.
pub fn sorted_pool_of(panelists: [Panelist]) -> Pool {
  claim has_members_of(result, panelists)

  pool_of(panelists.sorted_by(panelist => {
    ends = panelist.estimate.curve.pieces.map(piece => (piece.until, piece.low, piece.high))
    (panelist.weight, ends, panelist.name[..])
  }))
}

// Whether the pool's members are just the panelists who have weight.
pub spec fn has_members_of(pool: Pool, panelists: [Panelist]) -> Bool {
  (every member in pool.members {
    any panelist in panelists {
      panelist.weight > 0.0 and identical(member.estimate, panelist.estimate)
    }
  })
    and every panelist in panelists {
      if panelist.weight > 0.0 {
        any member in pool.members { identical(member.estimate, panelist.estimate) }
      }
    }
}

// The lowest and highest of the members' own draws for one input. Every kind of pooled draw lies
// between them, apart from rounding. Removing that error keeps a limit or a percentile that the
// members all share.
pub data Range { lowest: F64, highest: F64 }

pub const no_draws = Range { lowest: F64.infinity(), highest: -F64.infinity() }

pub fn Range.with_draw(self, draw: F64) -> Range {
  Range { lowest: min(@lowest, draw), highest: max(@highest, draw) }
}

pub fn Range.confine(self, value: F64) -> F64 { value.clamp(@lowest, @highest) }

pub fn Pool.range_at(self, uniform: Uniform) -> Range {
  claim identical(result, range_of(@members, uniform))

  var range = no_draws
  for member in @members { range = range.with_draw(member.estimate.draw(uniform)) }
  range
}

pub spec fn range_of(members: [Member], uniform: Uniform) -> Range {
  last = members.last() else return no_draws
  range_of(members[..members.size - 1], uniform).with_draw(last.estimate.draw(uniform))
}

// Whether the members' own draws for this input lie on both sides of the value.
pub spec fn surrounds(pool: Pool, value: F64, uniform: Uniform) -> Bool {
  range_of(pool.members, uniform).lowest <= value <= range_of(pool.members, uniform).highest
}

// Returns the largest input whose draw is this value or less, or 0 if there's none.
pub fn last_input_at_most(value: F64, draw: fn(Uniform) -> F64) -> F64 {
  if value >= draw(1.0) { return 1.0 }
  if value < draw(0.0) { return 0.0 }

  // The floats from 0 to 1 are in the order of their bits.
  var under = F64(0.0).bits(), over = F64(1.0).bits()
  while over - under > 1 {
    middle = under + (over - under) / 2
    if draw(F64.from_bits(middle)) <= value { under = middle } else { over = middle }
  }

  F64.from_bits(under)
}
