// One person's whole distribution, as pieces that are laid end to end.

part proofs/curve

import ./arc { Arc }
import ./numbers { Finite, Inner, Positive, Uniform, rarest }
import ./proofs/floats
import ./ratios { smallest_positive }
import ./statement { Axis }

// A rising stretch of the curve. It's an arc, squeezed into the `share` of chance that the exact
// values leave, and moved along by the chance of those that come before it.
pub data Ramp { arc: Arc, skipped: Uniform, share: Positive, axis: Axis = :linear }

// Turns the inputs from `from` to `until` into the values from `low` to `high`. A piece that has no
// ramp is an exact value.
pub data Piece { from: Uniform, until: Uniform, low: Finite, high: Finite, ramp: Ramp? }
  where from < until and low <= high

// Each input belongs to the first piece that reaches it.
pub data Curve { pieces: List<Piece> }
  where pieces.size > 0 and pieces[pieces.size - 1].until == 1.0 and every i in 1..pieces.size {
    pieces[i - 1].until == pieces[i].from and pieces[i - 1].high <= pieces[i].low
  }

pub fn Curve.draw(self, uniform: Uniform) -> F64 { @pieces[@index_for(uniform)].draw(uniform) }

pub spec fn Curve.piece_for(self, uniform: Uniform) -> Piece { @pieces[@index_for(uniform)] }

fn Curve.index_for(self, uniform: Uniform) -> Int {
  claim 0 <= result < @pieces.size and uniform <= @pieces[result].until
  claim result == 0 or @pieces[result - 1].until < uniform

  @pieces.partition_point(piece => piece.until < uniform)
}

fn Piece.draw(self, uniform: Uniform) -> F64 {
  // The ends are exact, so rounding never moves a stated percentile.
  if uniform <= @from { return @low }
  if uniform >= @until { return @high }
  ramp = @ramp else return @high

  // An arc may overshoot the piece's ends by a rounding error.
  ramp.arc.value_at(ramp.chance_on_arc(uniform), ramp.axis).clamp(@low, @high)
}

fn Ramp.chance_on_arc(self, uniform: Uniform) -> Inner {
  proof floats.shift_rises(@skipped, uniform, uniform)

  ((uniform - @skipped) / @share).clamp(rarest, 1.0 - rarest)
}

pub fn Curve.chance_at_most(self, value: F64) -> F64 {
  piece = @pieces.get(@pieces.partition_point(piece => piece.high <= value)) else return 1.0
  if value <= piece.low and not piece.underflows_to(value) { return piece.from }
  ramp = piece.ramp else return piece.from
  on_arc = ramp.arc.chance_at(value, ramp.axis)
  (ramp.skipped + ramp.share * on_arc).clamp(piece.from, piece.until)
}

// Whether this value stands in for all of a tail's values that are too small for a float.
fn Piece.underflows_to(self, value: F64) -> Bool {
  value == smallest_positive
    and value == @low
    and @ramp is some(Ramp { axis: :ratio, arc: :below(_, tail), .. })
    and tail.reach is none
}
