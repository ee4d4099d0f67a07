part of whole_numbers

// A whole number is its own neighbor on both sides.
pub proof fn neighbors_agree(draw: Finite) {
  claim draw.floor() <= draw <= draw.ceil()
  claim draw.floor().is_finite() and draw.ceil().is_finite()
  claim (draw.floor() == draw) == (draw.ceil() == draw)

  prove draw.floor().ceil() == draw.floor() and draw.ceil().floor() == draw.ceil()
}

// Two draws either have a whole number between them, or share both neighbors.
pub proof fn neighbors_rise(a: Finite, b: Finite) {
  require a <= b

  claim a.floor() <= b.floor() and a.ceil() <= b.ceil()
  claim a.ceil() <= b.floor()
    or (a.floor() == b.floor() and a.ceil() == b.ceil() and a.floor() < a and b < b.ceil())

  prove a.ceil().floor() == a.ceil() and a.ceil().ceil() == a.ceil()
  prove b.floor().floor() == b.floor() and b.floor().ceil() == b.floor()
}

pub spec fn is_beside(rounded: F64, draw: F64) -> Bool {
  rounded == draw.floor() or rounded == draw.ceil() or rounded == draw
}

pub proof fn rounding_is_beside(draw: Finite, limits: Limits, axis: Axis) {
  spec rounded = round_within(draw, limits, axis)

  claim is_beside(rounded, draw) and draw.floor() <= rounded <= draw.ceil()
  claim rounded.is_finite()
  claim if limits.low <= draw <= limits.high { limits.low <= rounded <= limits.high }
  claim if axis is :ratio { (rounded == 0.0) == (draw == 0.0) }

  neighbors_agree(draw)
}

// Whether the limits reach one of the draw's neighbors, or lie between them.
pub spec fn are_near(limits: Limits, draw: F64) -> Bool {
  limits.low <= draw.ceil() and draw.floor() <= limits.high
}

// A pool's limits rise with its draws.
pub proof fn rounding_rises(a: Finite, b: Finite, less: Limits, more: Limits, axis: Axis) {
  require a <= b
  require identical(less, more)
    or (less.low <= more.low and less.high <= more.high and are_near(less, a) and are_near(more, b))

  claim round_within(a, less, axis) <= round_within(b, more, axis)

  neighbors_rise(a, b)
  rounding_is_beside(a, less, axis)
  rounding_is_beside(b, more, axis)
}

// A pooled draw may be outside its limits, so long as it can be rounded into them.
pub proof fn rounding_reaches_limits(draw: Finite, limits: Limits, axis: Axis) {
  require are_near(limits, draw)
  require limits.low <= draw
    or (draw.ceil() <= limits.high and (draw.ceil() != 0.0 or axis is :linear))
  require limits.high >= draw
    or (draw.floor() >= limits.low and (draw.floor() != 0.0 or axis is :linear))

  claim limits.low <= round_within(draw, limits, axis) <= limits.high

  neighbors_agree(draw)
}
