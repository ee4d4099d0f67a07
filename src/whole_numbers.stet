// Rounds a draw to a whole number, without breaking what was stated.
import ./statement { Axis, Limits }

// Returns the nearest whole number, with halves going up. If the limits rule that out, or it would
// turn a positive draw into 0 on the ratio scale, it returns the one on the draw's other side. If
// both are ruled out, the draw keeps its fraction.
pub fn round_within(draw: F64, limits: Limits, axis: Axis) -> F64 {
  (below, above) = (draw.floor(), draw.ceil())
  can_fall = below >= limits.low and not (axis is :ratio and below == 0.0)
  can_rise = above <= limits.high

  rounded = if can_fall and can_rise {
    // The floor of `draw + 0.5` would be wrong where that sum rounds up, as it does just under 0.5.
    if draw < below + 0.5 { below } else { above }
  } else if can_fall {
    below
  } else if can_rise {
    above
  } else {
    draw
  }

  // Adding 0 turns -0 into 0.
  rounded + 0.0
}
