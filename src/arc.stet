// One smooth stretch of a curve, which turns a chance into a value.

part proofs/arc

import ./numbers { Finite, Inner, chance_of, log_odds }
import ./proofs/floats
import ./ratios { grown, log_ratio, shrunk }
import ./statement { Axis }
import ./tail { Rarity, Tail }

// A point that a curve passes through.
pub data Knot { chance: Inner, value: Finite }

fn Knot.moved_twice(self, step: F64, axis: Axis) -> F64 {
  match axis {
    :linear => 2.0 * (@value / 2.0 + step)
    :ratio if step < 0.0 => shrunk(@value, 2.0 * -step)
    :ratio => grown(@value, 2.0 * step)
  }
}

fn Knot.halfway_to(self, value: F64, axis: Axis) -> F64 {
  match axis {
    :linear => value / 2.0 - @value / 2.0
    :ratio if value < @value => -log_ratio(value, @value) / 2.0
    :ratio => log_ratio(@value, value) / 2.0
  }
}

pub data Bounds { low: Finite, high: Finite } where low <= high

// The full width could overflow.
fn Bounds.half_width(self) -> F64 { @high / 2.0 - @low / 2.0 }

// The value that's this share of the way up.
fn Bounds.value_at(self, share: F64, axis: Axis) -> F64 {
  if axis is :ratio { return grown(@low, log_ratio(@low, @high) * share) }

  half_rise = @half_width() * share
  @low + half_rise + half_rise
}

// The shares of the width that are below and above a value, which has to be strictly inside.
fn Bounds.shares_around(self, value: F64, axis: Axis) -> (F64, F64) {
  if axis is :ratio {
    (below, above) = (log_ratio(@low, value), log_ratio(value, @high))
    return (below / (below + above), above / (below + above))
  }

  factor = if (@high - @low).is_finite() { 1.0 } else { 0.5 }
  (low, middle, high) = (@low * factor, value * factor, @high * factor)
  ((middle - low) / (high - low), (high - middle) / (high - low))
}

// The log of some odds. An Inner chance's is under 37 in size.
pub type Position = F64 where -100.0 <= it <= 100.0

// A span's slope at one end, as a multiple of its average slope.
pub type Steepness = F64 where 0.0 < it <= 1e6

// The curve between two knots, as a rational quadratic in the log of the odds (Gregory and
// Delbourgo, 1982). Unlike a cubic, it rises whatever its end slopes are.
pub data Span {
  start: Position,
  end: Position,
  values: Bounds,
  start_steepness: Steepness,
  end_steepness: Steepness,
}

// Tails are at half scale, since the full distance from a knot to a value could overflow.
pub type Arc = below(Knot, Tail) | between(Span) | above(Knot, Tail) | even(Bounds)

// On a linear axis, a tail's value may overflow to an infinity.
pub fn Arc.value_at(self, chance: Inner, axis: Axis = :linear) -> F64 {
  match self {
    :below(knot, tail) => knot.moved_twice(-tail.distance(rarity_of(chance, knot.chance)), axis)
    :between(span) => span.values.value_at(span.share_risen(log_odds(chance)), axis)
    :above(knot, tail) =>
      knot.moved_twice(tail.distance(rarity_of(1.0 - chance, 1.0 - knot.chance)), axis)
    :even(values) => values.value_at(chance, axis)
  }
}

fn rarity_of(beyond_value: Inner, beyond_knot: Inner) -> Rarity {
  max(beyond_knot / beyond_value, 1.0)
}

// Undoes `value_at`.
pub fn Arc.chance_at(self, value: F64, axis: Axis = :linear) -> F64 {
  match self {
    :below(knot, tail) => knot.chance / tail.rarity_at(max(-knot.halfway_to(value, axis), 0.0))
    :between(span) => chance_of(span.position_of(value, axis))
    :above(knot, tail) =>
      1.0 - (1.0 - knot.chance) / tail.rarity_at(max(knot.halfway_to(value, axis), 0.0))
    :even(values) if value <= values.low => 0.0
    :even(values) if value >= values.high => 1.0
    :even(values) => values.shares_around(value, axis).0
  }
}

// The usual formula is rearranged so that rounding can't make it fall (see numbers.stet).
fn Span.share_risen(self, position: F64) -> F64 {
  if position <= @start { return 0.0 }
  if position >= @end { return 1.0 }
  @share_for(@progress_at(position))
}

// The ratio of the way that's behind to the way that's ahead.
fn Span.progress_at(self, position: F64) -> F64 { (position - @start) / (@end - position) }

fn Span.share_for(self, progress: F64) -> F64 {
  if progress > 0.0 { 1.0 / (1.0 + @odds_against(progress)) } else { 0.0 }
}

// The ratio of the rise that's ahead to the rise that's behind.
fn Span.odds_against(self, progress: F64) -> F64 {
  (1.0 / progress + @end_steepness) / (progress + @start_steepness)
}

// Finds where the span has this value, by solving a quadratic for its progress.
fn Span.position_of(self, value: F64, axis: Axis) -> F64 {
  if value <= @values.low { return @start }
  if value >= @values.high { return @end }
  (risen, left) = @values.shares_around(value, axis)

  // Each branch avoids subtracting nearly equal numbers.
  linear = @start_steepness * left - @end_steepness * risen
  root = (linear * linear + 4.0 * risen * left).sqrt()
  share = if linear > 0.0 {
    2.0 * risen / (2.0 * risen + root + linear)
  } else {
    (root - linear) / (root - linear + 2.0 * left)
  }

  @start + (@end - @start) * share
}
