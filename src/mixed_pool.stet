// The pool that averages its members' chances.

part proofs/mixed_pool

import ./curve
import ./estimate { Estimate }
import ./mean { arithmetic_allowance }
import ./numbers { Uniform }
import ./pool { Pool, confine_rises, range_of, range_rises, range_spans, surrounds }
import ./proofs/floats

// Returns the smallest value whose mixed chance reaches the input. Picking a member at random and
// drawing from it would be faster, but a larger input could then give a smaller draw.
pub fn draw(pool: Pool, uniform: Uniform) -> F64 {
  pool.range_at(uniform).confine(value_of(key_for(pool, uniform)))
}

pub fn chance_at_most(pool: Pool, value: F64) -> F64 {
  var total = 0.0, least = 1.0, most = 0.0
  for member in pool.members {
    chance = member.estimate.chance_at_most(value)
    total += member.share * chance
    least = min(least, chance)
    most = max(most, chance)
  }

  // The shares are rounded, but a chance that everyone gives, such as 1, has to stay exact.
  total.clamp(least, most)
}

fn key_for(pool: Pool, uniform: Uniform) -> u64 {
  // The ends are the members' outermost draws. A search would stop short at the top, where a chance
  // rounds to 1 long before its tail ends.
  if uniform == 0.0 { return lowest_key }
  if uniform == 1.0 { return highest_key }

  // Nine shares of 0.1 add up to just under 0.9, which would send that input across any gap to the
  // next value. So a chance counts as reaching an input that it misses only by rounding.
  least_chance = uniform / arithmetic_allowance(pool.members.size)
  first_key_reaching(pool, least_chance, lowest_key, highest_key)
}

// A key is a float's place among all floats.
const lowest_key: u64 = F64.min_value().ordered_bits()
const highest_key: u64 = F64.max_value().ordered_bits()

// Adding 0 turns -0 into 0.
fn value_of(key: u64) -> F64 { F64.from_ordered_bits(key) + 0.0 }

// Bisects the keys from `low` to `high`. The points that it tries don't depend on the input, so two
// inputs follow one path until the larger goes right and the smaller goes left. That keeps draws in
// order even where rounding makes the chances wobble, which a faster root finder or a narrower
// first range wouldn't.
fn first_key_reaching(pool: Pool, chance: F64, low: u64, high: u64) -> u64 {
  require low <= high
  decreases high - low

  claim low <= result <= high

  if low == high { return low }
  middle = low + (high - low) / 2
  if chance_at_most(pool, value_of(middle)) >= chance {
    first_key_reaching(pool, chance, low, middle)
  } else {
    first_key_reaching(pool, chance, middle + 1, high)
  }
}
