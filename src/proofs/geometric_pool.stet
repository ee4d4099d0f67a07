part of geometric_pool

pub proof fn draws_rise(pool: Pool, a: Uniform, b: Uniform) {
  require a <= b

  claim draw(pool, a) <= draw(pool, b)
  claim draw(pool, a).is_finite()

  range_rises(pool.members, a, b)
  draw_is_confined(pool, b)
  (less, more) = (range_of(pool.members, a), range_of(pool.members, b))
  if less.lowest > 0.0 {
    (low, high) = (product_of_factors(pool.members, a), product_of_factors(pool.members, b))
    product_rises(pool.members, a, b)
    mean.settled_mean_rises(
      low * low,
      high * high,
      0.0,
      0.0,
      geometric_allowance(pool.members.size),
    )
    confine_rises(less, more, mean_at(pool, a).settled(), mean_at(pool, b).settled())
  }
}

pub proof fn draw_is_surrounded(pool: Pool, uniform: Uniform) {
  claim surrounds(pool, draw(pool, uniform), uniform) or draw(pool, uniform) == 0.0
  claim if every member in pool.members { member.estimate.draw(uniform) >= 0.0 } {
    surrounds(pool, draw(pool, uniform), uniform)
  }

  if every member in pool.members { member.estimate.draw(uniform) >= 0.0 } {
    range_is_within(pool.members, uniform, 0.0, F64.infinity())
  }

  draw_is_confined(pool, uniform)
}

pub proof fn keeps_zero(pool: Pool, own: Estimate, uniform: Uniform) {
  require any member in pool.members { identical(member.estimate, own) }

  claim if own.draw(uniform) == 0.0 { draw(pool, uniform) == 0.0 }

  range_spans(pool.members, own, uniform)
}

proof fn draw_is_confined(pool: Pool, uniform: Uniform) {
  spec own = range_of(pool.members, uniform)

  claim if own.lowest > 0.0 {
    own.lowest <= draw(pool, uniform) <= own.highest
  } else {
    draw(pool, uniform) == 0.0
  }

  range_rises(pool.members, uniform, uniform)
  if own.lowest > 0.0 {
    root = product_of_factors(pool.members, uniform)
    product_rises(pool.members, uniform, uniform)
    floats.square_rises(0.0, root)
    mean.settled_mean_rises(
      root * root,
      root * root,
      0.0,
      0.0,
      geometric_allowance(pool.members.size),
    )
  }
}

proof fn product_rises(members: [Member], a: Uniform, b: Uniform) {
  require a <= b, range_of(members, a).lowest > 0.0
  decreases members.size

  claim 0.0 <= product_of_factors(members, a) <= product_of_factors(members, b)

  if members.last() is some(last) {
    rest = members[..members.size - 1]
    product_rises(rest, a, b)
    curve.curve_rises(last.estimate.curve, a, b)
    with_factor_rises(
      product_of_factors(rest, a),
      product_of_factors(rest, b),
      last.estimate.draw(a),
      last.estimate.draw(b),
      last.share,
    )
  }
}

proof fn with_factor_rises(less: F64, more: F64, a: Finite, b: Finite, share: Uniform) {
  require 0.0 <= less <= more, 0.0 < a <= b

  claim 0.0 <= less * power(a.sqrt(), share) <= more * power(b.sqrt(), share)

  floats.root_rises(ratios.smallest_positive, a)
  floats.root_rises(b, F64.max_value())
  ratios.power_rises(a.sqrt(), b.sqrt(), share)
  floats.scale_and_amount_rise(less, more, power(a.sqrt(), share), power(b.sqrt(), share))
}
