// The pool that takes the geometric mean of its members' percentiles, none of which should be
// negative.

part proofs/geometric_pool

import ./curve
import ./estimate { Estimate }
import ./mean { Mean, geometric_allowance }
import ./numbers { Finite, Uniform }
import ./pool {
  Member, Pool, confine_rises, last_input_at_most, range_is_within, range_of, range_rises,
  range_spans, surrounds,
}
import ./proofs/floats
import ./ratios { power }

pub fn draw(pool: Pool, uniform: Uniform) -> F64 { value_at(pool, uniform, own => own.settled()) }

// Counts every input whose true mean could be this value or less.
pub fn chance_at_most(pool: Pool, value: F64) -> F64 {
  last_input_at_most(value, uniform => value_at(pool, uniform, own => own.least))
}

// Returns 0 if any member draws 0. Otherwise `choose` picks a value for the mean, which rounding
// has left uncertain.
fn value_at(pool: Pool, uniform: Uniform, choose: fn(Mean) -> F64) -> F64 {
  range = pool.range_at(uniform)
  if range.lowest <= 0.0 { 0.0 } else { range.confine(choose(mean_at(pool, uniform))) }
}

fn mean_at(pool: Pool, uniform: Uniform) -> Mean {
  root = root_of_geometric_mean(pool.members, uniform)
  Mean.of(root * root, 0.0, geometric_allowance(pool.members.size))
}

// Working with square roots keeps every step far from overflow and underflow.
fn root_of_geometric_mean(members: [Member], uniform: Uniform) -> F64 {
  claim identical(result, product_of_factors(members, uniform))

  var product = 1.0
  for member in members { product *= factor_at(member, uniform) }
  product
}

spec fn product_of_factors(members: [Member], uniform: Uniform) -> F64 {
  last = members.last() else return 1.0
  product_of_factors(members[..members.size - 1], uniform) * factor_at(last, uniform)
}

fn factor_at(member: Member, uniform: Uniform) -> F64 {
  power(member.estimate.draw(uniform).sqrt(), member.share)
}
