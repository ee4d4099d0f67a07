// Lays the smooth part and the exact values end to end, as the pieces of a curve.

part proofs/assembly

import ./arc { Arc, Knot }
import ./curve { Curve, Piece, Ramp }
import ./layout { Slot, is_layout, left_over, mass_of_first }
import ./numbers { Finite, rarest }
import ./site {
  Site, Steps, chance_from_steps, input_at, inputs_rise, limits_are_outermost, suit_axis,
  values_rise, certain,
}
import ./statement { Axis }

// The distribution that's left when the exact values are taken out. It has `total` of the chance.
pub data SmoothPart { total: Steps, knots: List<Knot>, arcs: List<Arc>, axis: Axis }
  where arcs.size == knots.size + 1

fn SmoothPart.arc_up_to(self, value: F64) -> read Arc {
  @arcs[@knots.partition_point(knot => knot.value < value)]
}

// How much of the smooth part the arcs put below this value.
fn SmoothPart.amount_below(self, value: F64) -> Int {
  (@arc_up_to(value).chance_at(value, @axis) * F64(@total)).round().to_int()
    else panic("an arc's chance is from 0 to 1")
}

// Lays pieces end to end, and counts the chance that has gone to ramps and to exact values.
type Builder {
  pieces: List<Piece> = [],
  smooth: Steps = 0,
  mass: Steps = 0,
  last_value: Finite? = none,
}

pub fn assemble(sites: [Site], slots: [Slot], smooth_part: SmoothPart?) -> Curve {
  proved require values_rise(sites), limits_are_outermost(sites), is_layout(slots, sites)
  proved require sites.size > 0, (smooth_part?.total else 0) == left_over(sites)
  claim serve_all(result.pieces, sites, sites.size)
  claim result.pieces[0].from == 0.0 and match_masses(result.pieces, sites, sites.size)

  spec is_in_ratios = smooth_part?.axis != :linear and suit_axis(sites, :ratio)

  claim if is_in_ratios { ramps_are_positive(result.pieces) }

  var builder = Builder {}
  for done, slot in slots {
    // The pieces so far are joined up, and do all that the earlier sites ask.
    invariant builder.has_laid(sites, slots, done) and match_masses(builder.pieces, sites, done)
    invariant if is_in_ratios { ramps_are_positive(builder.pieces) }

    value = slot.site.value
    spec before = builder
    proof slot_is_next(builder, sites, slots, done)
    if smooth_part is some(part) {
      // An exact value goes where the arcs cross it, unless that would move a percentile.
      builder.add_ramp(part, part.amount_below(value).clamp(slot.least, slot.most), value)
    }

    spec ramped = builder
    builder.add_exact(value, slot.site.mass())
    proof mass_is_laid(before, ramped, builder, sites, slots, done)
    proof site_is_laid(before, ramped, builder, sites, slots, done)
  }

  spec laid = builder
  if smooth_part is some(part) { builder.add_ramp(part, part.total, F64.infinity()) }
  proof curve_is_complete(laid, builder, sites, slots)
  Curve { pieces: builder.pieces }
}

// Adds the smooth part's next stretch, if there's any, until `smooth` of it has been laid.
fn Builder.add_ramp(edit self, part: SmoothPart, smooth: Steps, next_value: F64) {
  proved require smooth <= part.total, smooth + @mass <= certain
  proved require if @last_value is some(last) { last < next_value } else { next_value.is_finite() }
  claim @smooth == max(smooth, old @smooth) and adds_ramp(old self, self, next_value)
  claim if part.axis is :ratio
      and ramps_are_positive(old @pieces)
      and (old @last_value else 0.0) >= 0.0
      and (next_value > 0.0 or smooth == 0) {
    ramps_are_positive(@pieces)
  }

  if smooth <= @smooth { return }

  // Where no site bounds a tail, it ends at its rarest value that a float can hold. On the ratio
  // axis 0 doesn't bound one, so no smooth draw is 0.
  stretch = part.arc_up_to(next_value)
  proof arc.arc_rises(stretch, rarest, 1.0 - rarest, part.axis)
  bound = if part.axis is :ratio and @last_value == 0.0 { none } else { @last_value }
  low = bound else stretch.value_at(rarest, part.axis).clamp(F64.min_value(), next_value)
  high =
    Finite.of(next_value) else stretch.value_at(1.0 - rarest, part.axis).clamp(low, F64.max_value())

  proof inputs_rise(@smooth + @mass, smooth + @mass)
  proof inputs_rise(0, part.total)
  proof inputs_rise(0, @mass)
  from = chance_from_steps(@smooth + @mass)
  @smooth = smooth
  ramp = Ramp {
    arc: stretch,
    skipped: chance_from_steps(@mass),
    share: chance_from_steps(part.total),
    axis: part.axis,
  }

  @pieces.push(Piece { from, until: chance_from_steps(@smooth + @mass), low, high, ramp })
}

fn Builder.add_exact(edit self, value: Finite, mass: Steps) {
  proved require @smooth + @mass + mass <= certain
  claim adds_exact(old self, self, value, mass)

  @last_value = value
  if mass == 0 { return }

  from = chance_from_steps(@smooth + @mass)
  @mass += mass
  until = chance_from_steps(@smooth + @mass)
  @pieces.push(Piece { from, until, low: value, high: value, ramp: none })
}

pub spec fn ramps_are_positive(pieces: [Piece]) -> Bool {
  every piece in pieces { piece.ramp is none or piece.low > 0.0 }
}

// Whether the pieces do what the first few sites ask.
pub spec fn serve_all(pieces: [Piece], sites: [Site], count: Int) -> Bool {
  every i in 0..min(count, sites.size) {
    meet_ranks(pieces, sites[i]) and keep_limits(pieces, sites[i])
  }
}

pub spec fn meet_ranks(pieces: [Piece], site: Site) -> Bool {
  ranks = site.ranks else return true
  every rank in max(ranks.first, 1)..=min(ranks.last, certain - 1) {
    pass_through(pieces, rank, site.value)
  }
}

pub spec fn pass_through(pieces: [Piece], rank: Int, value: F64) -> Bool {
  any piece in pieces { passes_through(piece, input_at(rank), value) }
}

pub spec fn passes_through(piece: Piece, input: F64, value: F64) -> Bool {
  piece.from < input <= piece.until
    and piece.high == value
    and (piece.low == value or input == piece.until)
}

pub spec fn keep_limits(pieces: [Piece], site: Site) -> Bool {
  every piece in pieces {
    (site.ranks?.first != 0 or piece.low >= site.value)
      and (site.ranks?.last != certain or piece.high <= site.value)
  }
}

// Whether the pieces without a ramp are one for each of the first few sites that has a mass.
pub spec fn match_masses(pieces: [Piece], sites: [Site], count: Int) -> Bool {
  0 <= count <= sites.size
    and (every i in 0..count {
      sites[i].mass() == 0 or any piece in pieces { is_mass_of(piece, sites[i]) }
    })
    and (every piece in pieces {
      piece.ramp is not none or any i in 0..count { is_mass_of(piece, sites[i]) }
    })
    and every j in 0..pieces.size {
      every i in 0..j {
        if pieces[i].ramp is none and pieces[j].ramp is none { pieces[i].low < pieces[j].low }
      }
    }
}

pub spec fn is_mass_of(piece: Piece, site: Site) -> Bool {
  piece.ramp is none
    and piece.low == site.value
    and piece.high == site.value
    and has_width(piece, site.mass())
}

pub spec fn has_width(piece: Piece, steps: Int) -> Bool {
  any start: Steps { runs_from(piece, start, steps) }
}

pub spec fn runs_from(piece: Piece, start: Int, steps: Int) -> Bool {
  start + steps <= certain
    and piece.from == input_at(start)
    and piece.until == input_at(start + steps)
}
