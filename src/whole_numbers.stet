// Rounds a draw to a whole number, without breaking what was stated.

part proofs/whole_numbers

import ./numbers { Finite }
import ./statement { Axis, Limits }

// This is `round_half_ceiling`, in a form that the prover can follow. Adding 0 turns -0 into 0.
pub fn nearest_whole(draw: F64) -> F64 {
  (if draw < draw.floor() + 0.5 { draw.floor() } else { draw.ceil() }) + 0.0
}

// Returns the nearest whole number. If the limits rule that out, or it would turn a positive draw
// into 0 on the ratio scale, it returns the one on the draw's other side. If both are ruled out,
// the draw keeps its fraction.
pub fn round_within(draw: F64, limits: Limits, axis: Axis) -> F64 {
  nearest = nearest_whole(draw)
  if is_allowed(nearest, draw, limits, axis) { return nearest }
  other = (if nearest < draw { draw.ceil() } else { draw.floor() }) + 0.0
  if is_allowed(other, draw, limits, axis) { other } else { draw }
}

fn is_allowed(rounded: F64, draw: F64, limits: Limits, axis: Axis) -> Bool {
  limits.low <= rounded <= limits.high and (axis is :linear or rounded != 0.0 or draw == 0.0)
}
