// Combines several people's curves.

part proofs/pool, proofs/pool_whole_numbers

import ./curve
import ./estimate { Estimate }
import ./mean { Mean }
import ./numbers { Finite, Uniform }
import ./proofs/floats
import ./ratios { power, smallest_positive }
import ./statement { Axis, Limits }
import ./whole_numbers { nearest_whole, round_within }

// A pool's shares add up to 1, to within rounding.
pub data Member { estimate: Estimate, share: Uniform }

pub data Pool { members: List<Member> } where members.size > 0

// The members' own draws for one input. Every kind of pooled draw lies between the lowest and the
// highest, apart from rounding. Removing that error keeps a limit or a percentile that the members
// all share. `gains` and `losses` are the positive and negative parts of their weighted mean.
data Tally { lowest: F64, highest: F64, gains: F64, losses: F64 }

const no_draws = Tally { lowest: F64.infinity(), highest: -F64.infinity(), gains: 0.0, losses: 0.0 }

fn tally(members: [Member], uniform: Uniform) -> Tally {
  claim identical(result, tally_of(members, uniform))

  var so_far = no_draws
  for member in members {
    so_far = so_far.with_draw(member.estimate.draw(uniform), member.share)
  }

  so_far
}

spec fn tally_of(members: [Member], uniform: Uniform) -> Tally {
  last = members.last() else return no_draws
  tally_of(members[..members.size - 1], uniform).with_draw(last.estimate.draw(uniform), last.share)
}

fn Tally.confine(self, value: F64) -> F64 { value.clamp(@lowest, @highest) }

fn Tally.with_draw(self, draw: F64, share: Uniform) -> Tally {
  Tally {
    lowest: min(@lowest, draw),
    highest: max(@highest, draw),
    gains: @gains + max(share * draw, 0.0),
    losses: @losses + min(share * draw, 0.0),
  }
}

// Averages the members' percentiles.
pub fn Pool.averaged_draw(self, uniform: Uniform) -> F64 {
  own = tally(@members, uniform)
  own.confine(@average(own).settled())
}

// Counts every input whose true mean could be this value or less.
pub fn Pool.averaged_chance_at_most(self, value: F64) -> F64 {
  // Among the smallest floats, a share of a draw rounds by a fixed step and not in proportion.
  underflow = F64(@members.size) * smallest_positive
  last_input_at_most(value, uniform => {
    own = tally(@members, uniform)
    own.confine(@average(own).least - underflow)
  })
}

fn Pool.average(self, own: Tally) -> Mean { Mean.of(own.gains, own.losses, @rounding_allowance()) }

// Takes the geometric mean of the members' percentiles, none of which should be negative.
pub fn Pool.geometric_draw(self, uniform: Uniform) -> F64 {
  own = tally(@members, uniform)
  if own.lowest <= 0.0 { 0.0 } else { own.confine(@geometric_mean(uniform).settled()) }
}

fn Pool.geometric_mean(self, uniform: Uniform) -> Mean {
  root = root_of_geometric_mean(@members, uniform)
  Mean.of(root * root, 0.0, @geometric_allowance())
}

// The shares are exponents here, so their error is multiplied by the log of a draw, which is up to
// 745 in size. That gives 8.3e-14 for each half an epsilon, and the rest covers the roots.
fn Pool.geometric_allowance(self) -> F64 { 1.0 + F64(@members.size + 4) * 1e-13 }

// Working with square roots keeps every step far from overflow and underflow.
fn root_of_geometric_mean(members: [Member], uniform: Uniform) -> F64 {
  claim identical(result, product_of_factors(members, uniform))

  var product = 1.0
  for member in members { product *= member.factor_at(uniform) }
  product
}

spec fn product_of_factors(members: [Member], uniform: Uniform) -> F64 {
  last = members.last() else return 1.0
  product_of_factors(members[..members.size - 1], uniform) * last.factor_at(uniform)
}

fn Member.factor_at(self, uniform: Uniform) -> F64 { power(@estimate.draw(uniform).sqrt(), @share) }

// Counts every input whose true mean could be this value or less.
pub fn Pool.geometric_chance_at_most(self, value: F64) -> F64 {
  last_input_at_most(value, uniform => {
    own = tally(@members, uniform)
    if own.lowest <= 0.0 { 0.0 } else { own.confine(@geometric_mean(uniform).least) }
  })
}

// Returns the largest input whose draw is this value or less, or 0 if there's none.
fn last_input_at_most(value: F64, draw: fn(Uniform) -> F64) -> F64 {
  if value >= draw(1.0) { return 1.0 }
  if value < draw(0.0) { return 0.0 }

  // The floats from 0 to 1 are in the order of their bits.
  var under = F64(0.0).bits(), over = F64(1.0).bits()
  while over - under > 1 {
    middle = under + (over - under) / 2
    if draw(F64.from_bits(middle)) <= value { under = middle } else { over = middle }
  }

  F64.from_bits(under)
}

// Averages the members' chances.
pub fn Pool.mixed_chance_at_most(self, value: F64) -> F64 {
  var total = 0.0, least = 1.0, most = 0.0
  for member in @members {
    chance = member.estimate.chance_at_most(value)
    total += member.share * chance
    least = min(least, chance)
    most = max(most, chance)
  }

  // The shares are rounded, but a chance that everyone gives, such as 1, has to stay exact.
  total.clamp(least, most)
}

// Returns the smallest value whose mixed chance reaches the input. Picking a member at random and
// drawing from it would be faster, but a larger input could then give a smaller draw.
pub fn Pool.mixed_draw(self, uniform: Uniform) -> F64 {
  tally(@members, uniform).confine(value_of(@key_for(uniform)))
}

fn Pool.key_for(self, uniform: Uniform) -> u64 {
  // The ends are the members' outermost draws. A search would stop short at the top, where a chance
  // rounds to 1 long before its tail ends.
  if uniform == 0.0 { return lowest_key }
  if uniform == 1.0 { return highest_key }

  // Nine shares of 0.1 add up to just under 0.9, which would send that input across any gap to the
  // next value. So a chance counts as reaching an input that it misses only by rounding.
  @first_key_reaching(uniform / @rounding_allowance(), lowest_key, highest_key)
}

// The largest factor by which rounding can change a weighted mean of chances, or of draws that have
// one sign. Each member adds one rounding to the total weight and one to the mean, of half an
// epsilon each. The 4 covers the rest, which includes writing decimals as floats.
fn Pool.rounding_allowance(self) -> F64 { 1.0 + F64(@members.size + 4) * F64.epsilon() }

// A key is a float's place among all floats.
const lowest_key: u64 = F64.min_value().ordered_bits()
const highest_key: u64 = F64.max_value().ordered_bits()

// Adding 0 turns -0 into 0.
fn value_of(key: u64) -> F64 { F64.from_ordered_bits(key) + 0.0 }

// Bisects the keys from `low` to `high`. The points that it tries don't
// depend on the input, so two inputs follow one path until the larger goes right and the smaller
// goes left. That keeps draws in order even where rounding makes the chances wobble, which a faster
// root finder or a narrower first range wouldn't.
fn Pool.first_key_reaching(self, chance: F64, low: u64, high: u64) -> u64 {
  require low <= high
  decreases high - low

  claim low <= result <= high

  if low == high { return low }
  middle = low + (high - low) / 2
  if @mixed_chance_at_most(value_of(middle)) >= chance {
    @first_key_reaching(chance, low, middle)
  } else {
    @first_key_reaching(chance, middle + 1, high)
  }
}

// Rounds this input's pooled draw to a whole number. It stays among the members' own whole draws,
// which keeps any limit that they all share.
pub fn Pool.round(self, draw: F64, uniform: Uniform) -> F64 {
  // Only a limit that's in the way can put the nearest outside those, so they're seldom needed.
  nearest = nearest_whole(draw)
  if not @members.any(member => is_in_the_way(member.estimate, draw, nearest)) { return nearest }
  round_within(draw, whole_range(@members, uniform), @axis())
}

fn is_in_the_way(own: Estimate, draw: F64, nearest: F64) -> Bool {
  nearest < own.limits.low <= draw
    or nearest > own.limits.high >= draw
    or (own.axis is :ratio and nearest == 0.0 and draw != 0.0)
}

const no_range = Limits { low: F64.infinity(), high: -F64.infinity() }

fn whole_range(members: [Member], uniform: Uniform) -> Limits {
  claim identical(result, whole_range_of(members, uniform))

  var range = no_range
  for member in members {
    own = member.estimate.draw_whole(uniform)
    range = Limits { low: min(range.low, own), high: max(range.high, own) }
  }

  range
}

spec fn whole_range_of(members: [Member], uniform: Uniform) -> Limits {
  last = members.last() else return no_range
  (rest, own) =
    (whole_range_of(members[..members.size - 1], uniform), last.estimate.draw_whole(uniform))
  Limits { low: min(rest.low, own), high: max(rest.high, own) }
}

fn Pool.axis(self) -> Axis {
  if @members.all(member => member.estimate.axis is :ratio) { :ratio } else { :linear }
}
