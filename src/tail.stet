// The curve beyond the outermost percentile.

part proofs/tail

import ./numbers { Positive, compound_64, compound_256, root_256 }
import ./proofs/floats
import ./statement { TailStyle }

// A value's rarity says how many times less likely it is to be passed than the tail's start is.
pub type Rarity = F64 where 1.0 <= it <= 1e17

// The distance to a hard limit, in units of a tail's scale. A limit that's farther than this can't
// change a draw's digits, so the tail needn't bend for it.
pub const farthest_reach = 1e30

pub type Reach = F64 where 1.0 <= it <= farthest_reach

// Every style starts with the same slope, `scale`, so a style only changes the far values.
pub data Tail { style: TailStyle, scale: Positive, reach: Reach? }

// How far from the tail's start the value with this rarity is.
pub fn Tail.distance(self, rarity: Rarity) -> F64 {
  depth = depth_of(rarity)
  free = free_distance(@style, depth)
  @scale * if @reach is some(reach) { bend(depth, free, reach) } else { free }
}

// A value's depth in the tail is about ln(rarity).
fn depth_of(rarity: Rarity) -> F64 { 256.0 * (root_256(rarity) - 1.0) }

// The distance in units of the scale, if there's no limit. A heavy tail's is 4 (rarity^¼ - 1).
fn free_distance(style: TailStyle, depth: F64) -> F64 {
  match style {
    :light => 2.0 * ((1.0 + depth).sqrt() - 1.0)
    :medium => depth
    :heavy => 4.0 * compound_64(depth / 256.0)
  }
}

// Leaves short distances alone and eases long ones up to the limit. The gap that's left is about
// exp(-closeness) of the reach. Closeness never exceeds depth, so even a heavy tail closes the gap
// no faster than a uniform one does, and draws don't pile up on the limit.
fn bend(depth: F64, free: F64, reach: Reach) -> F64 {
  if depth <= 0.0 or free <= 0.0 { return 0.0 }
  approach(closeness_of(depth, free, reach), reach)
}

fn closeness_of(depth: F64, free: F64, reach: Reach) -> F64 {
  1.0 / (1.0 / depth + (reach - 1.0) / free)
}

fn approach(closeness: F64, reach: Reach) -> F64 {
  odds = compound_256(closeness / 256.0)
  if odds > 0.0 { reach / (1.0 + 1.0 / odds) } else { 0.0 }
}

// Undoes `distance`. It's infinite at or beyond a hard limit.
pub fn Tail.rarity_at(self, distance: F64) -> F64 {
  scaled = distance / @scale

  // Every tail starts as this line, to within rounding, and `unbend` can't work so close to 0.
  if scaled < 1e-8 { return 1.0 + scaled }

  depth = match @reach {
    none => free_depth(@style, scaled)
    some(reach) if scaled >= reach => F64.infinity()
    some(reach) => unbend(@style, scaled, reach)
  }

  1.0 + compound_256(depth / 256.0)
}

// Undoes `free_distance`.
fn free_depth(style: TailStyle, free: F64) -> F64 {
  match style {
    :light => free + free * free / 4.0
    :medium => free
    :heavy => 256.0 * ((free / 4.0).log1p() / 64.0).expm1()
  }
}

// The derivative of `free_distance`, at a depth where it's `free`.
fn free_slope(style: TailStyle, depth: F64, free: F64) -> F64 {
  match style {
    :light => 1.0 / (1.0 + free / 2.0)
    :medium => 1.0
    :heavy => (1.0 + free / 4.0) / (1.0 + depth / 256.0)
  }
}

// Returns the depth that `bend` takes to this distance.
fn unbend(style: TailStyle, distance: F64, reach: Reach) -> F64 {
  closeness = 256.0 * (-(-distance / reach).log1p() / 256.0).expm1()
  if style == :medium { return closeness * reach }

  // Newton's method makes `near + far` equal 1. Their sum is convex, and the start is too low by a
  // factor of 4 at most, so it converges from below within a few steps.
  excess = closeness * (reach - 1.0)
  var depth = max(closeness, free_depth(style, excess))
  for _ in 0..10 {
    free = free_distance(style, depth)
    (near, far) = (closeness / depth, excess / free)
    step = (near + far - 1.0) / (near / depth + far * free_slope(style, depth, free) / free)
    depth += step
    if step <= 1e-8 * depth { break }
  }

  depth
}
