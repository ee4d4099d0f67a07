part of pool

pub proof fn averaged_rises(pool: Pool, a: Uniform, b: Uniform) {
  require a <= b

  claim pool.averaged_draw(a) <= pool.averaged_draw(b)
  claim pool.averaged_draw(a).is_finite()

  tally_rises(pool.members, a, b)
  (less, more) = (tally_of(pool.members, a), tally_of(pool.members, b))
  mean.settled_mean_rises(
    less.gains,
    more.gains,
    less.losses,
    more.losses,
    pool.rounding_allowance(),
  )
  confine_rises(less, more, pool.average(less).settled(), pool.average(more).settled())
}

pub proof fn mixed_rises(pool: Pool, a: Uniform, b: Uniform) {
  require a <= b

  claim pool.mixed_draw(a) <= pool.mixed_draw(b)
  claim pool.mixed_draw(a).is_finite()

  tally_rises(pool.members, a, b)
  allowance = pool.rounding_allowance()
  floats.scaling_rises(allowance, a, b)
  search_rises(pool, a / allowance, b / allowance, lowest_key, highest_key)
  (left, right) = (pool.key_for(a), pool.key_for(b))
  keys_are_in_order(left, right)
  confine_rises(
    tally_of(pool.members, a),
    tally_of(pool.members, b),
    value_of(left),
    value_of(right),
  )
}

pub proof fn geometric_rises(pool: Pool, a: Uniform, b: Uniform) {
  require a <= b

  claim pool.geometric_draw(a) <= pool.geometric_draw(b)
  claim pool.geometric_draw(a).is_finite()

  tally_rises(pool.members, a, b)
  geometric_is_confined(pool, b)
  (less, more) = (tally_of(pool.members, a), tally_of(pool.members, b))
  if less.lowest > 0.0 {
    (low, high) = (product_of_factors(pool.members, a), product_of_factors(pool.members, b))
    product_rises(pool.members, a, b)
    mean.settled_mean_rises(low * low, high * high, 0.0, 0.0, pool.geometric_allowance())
    confine_rises(less, more, pool.geometric_mean(a).settled(), pool.geometric_mean(b).settled())
  }
}

proof fn geometric_is_confined(pool: Pool, uniform: Uniform) {
  spec own = tally_of(pool.members, uniform)

  claim if own.lowest > 0.0 {
    own.lowest <= pool.geometric_draw(uniform) <= own.highest
  } else {
    pool.geometric_draw(uniform) == 0.0
  }

  tally_rises(pool.members, uniform, uniform)
  if own.lowest > 0.0 {
    root = product_of_factors(pool.members, uniform)
    product_rises(pool.members, uniform, uniform)
    floats.square_rises(0.0, root)
    mean.settled_mean_rises(root * root, root * root, 0.0, 0.0, pool.geometric_allowance())
  }
}

proof fn product_rises(members: [Member], a: Uniform, b: Uniform) {
  require a <= b, tally_of(members, a).lowest > 0.0
  decreases members.size

  claim 0.0 <= product_of_factors(members, a) <= product_of_factors(members, b)

  if members.last() is some(last) {
    rest = members[..members.size - 1]
    product_rises(rest, a, b)
    curve.curve_rises(last.estimate.curve, a, b)
    with_factor_rises(
      product_of_factors(rest, a),
      product_of_factors(rest, b),
      last.estimate.draw(a),
      last.estimate.draw(b),
      last.share,
    )
  }
}

proof fn with_factor_rises(less: F64, more: F64, a: Finite, b: Finite, share: Uniform) {
  require 0.0 <= less <= more, 0.0 < a <= b

  claim 0.0 <= less * power(a.sqrt(), share) <= more * power(b.sqrt(), share)

  floats.root_rises(ratios.smallest_positive, a)
  floats.root_rises(b, F64.max_value())
  ratios.power_rises(a.sqrt(), b.sqrt(), share)
  floats.scale_and_amount_rise(less, more, power(a.sqrt(), share), power(b.sqrt(), share))
}

pub proof fn geometric_stays_among_members(pool: Pool, uniform: Uniform, low: F64, high: F64) {
  require every member in pool.members { low <= member.estimate.draw(uniform) <= high }
  require every member in pool.members { member.estimate.draw(uniform) >= 0.0 }

  claim low <= pool.geometric_draw(uniform) <= high

  tally_is_within(pool.members, uniform, low, high)
  geometric_is_confined(pool, uniform)
}

pub proof fn geometric_keeps_zero(pool: Pool, own: Estimate, uniform: Uniform) {
  require any member in pool.members { identical(member.estimate, own) }

  claim if own.draw(uniform) == 0.0 { pool.geometric_draw(uniform) == 0.0 }

  tally_spans(pool.members, own, uniform)
}

pub proof fn pool_stays_among_members(pool: Pool, uniform: Uniform, low: F64, high: F64) {
  require every member in pool.members { low <= member.estimate.draw(uniform) <= high }

  claim low <= pool.averaged_draw(uniform) <= high
  claim low <= pool.mixed_draw(uniform) <= high

  tally_rises(pool.members, uniform, uniform)
  tally_is_within(pool.members, uniform, low, high)
  averaged_rises(pool, uniform, uniform)
  key = pool.key_for(uniform)
  keys_are_in_order(key, key)
}

pub proof fn mixing_spans_member(pool: Pool, own: Estimate, uniform: Uniform) {
  require any member in pool.members { identical(member.estimate, own) }

  claim pool.mixed_draw(0.0) <= own.draw(uniform) <= pool.mixed_draw(1.0)

  curve.curve_rises(own.curve, 0.0, uniform)
  curve.curve_rises(own.curve, uniform, 1.0)
  tally_rises(pool.members, 0.0, 1.0)
  tally_spans(pool.members, own, 0.0)
  tally_spans(pool.members, own, 1.0)

  // The ends of the search are beyond every draw, so they're confined to the outermost.
  prove value_of(pool.key_for(0.0)) == F64.min_value()
  prove value_of(pool.key_for(1.0)) == F64.max_value()
  prove pool.mixed_draw(0.0) == tally_of(pool.members, 0.0).lowest
  prove pool.mixed_draw(1.0) == tally_of(pool.members, 1.0).highest
}

spec fn is_sound(own: Tally) -> Bool {
  own.lowest <= own.highest and own.lowest.is_finite() and own.highest.is_finite()
}

spec fn is_at_most(less: Tally, more: Tally) -> Bool {
  less.lowest <= more.lowest
    and less.highest <= more.highest
    and 0.0 <= less.gains <= more.gains
    and less.losses <= more.losses <= 0.0
}

proof fn confine_rises(less: Tally, more: Tally, a: F64, b: F64) {
  require is_sound(less), is_sound(more), is_at_most(less, more), a <= b

  claim less.confine(a) <= more.confine(b) and less.confine(a).is_finite()
}

proof fn tally_rises(members: [Member], a: Uniform, b: Uniform) {
  require a <= b
  decreases members.size

  claim is_at_most(tally_of(members, a), tally_of(members, b))
  claim members.size == 0 or (is_sound(tally_of(members, a)) and is_sound(tally_of(members, b)))

  if members.last() is some(last) {
    rest = members[..members.size - 1]
    tally_rises(rest, a, b)
    curve.curve_rises(last.estimate.curve, a, b)
    with_draw_rises(
      tally_of(rest, a),
      tally_of(rest, b),
      last.estimate.draw(a),
      last.estimate.draw(b),
      last.share,
    )
  }
}

proof fn with_draw_rises(less: Tally, more: Tally, a: Finite, b: Finite, share: Uniform) {
  require is_at_most(less, more), a <= b

  claim is_at_most(less.with_draw(a, share), more.with_draw(b, share))
  claim if is_sound(less) or identical(less, no_draws) { is_sound(less.with_draw(a, share)) }
  claim if is_sound(more) or identical(more, no_draws) { is_sound(more.with_draw(b, share)) }

  floats.product_rises(share, a, b)
  floats.share_is_finite(a, share)
  floats.total_rises(less.gains, more.gains, max(share * a, 0.0), max(share * b, 0.0))
  floats.total_rises(less.losses, more.losses, min(share * a, 0.0), min(share * b, 0.0))
}

proof fn tally_is_within(members: [Member], uniform: Uniform, low: F64, high: F64) {
  require low <= high, every member in members { low <= member.estimate.draw(uniform) <= high }
  decreases members.size

  claim low <= tally_of(members, uniform).lowest and tally_of(members, uniform).highest <= high

  if members.size > 0 {
    tally_is_within(members[..members.size - 1], uniform, low, high)
  }
}

proof fn tally_spans(members: [Member], own: Estimate, uniform: Uniform) {
  require any member in members { identical(member.estimate, own) }
  decreases members.size

  claim tally_of(members, uniform).lowest <= own.draw(uniform) <= tally_of(members, uniform).highest

  rest = members[..members.size - 1]
  last = members[members.size - 1]
  tally_rises(rest, uniform, uniform)
  curve.curve_rises(last.estimate.curve, uniform, uniform)
  if not identical(last.estimate, own) { tally_spans(rest, own, uniform) }
}

// This holds whatever `mixed_chance_at_most` returns.
proof fn search_rises(pool: Pool, a: F64, b: F64, low: u64, high: u64) {
  require a <= b, low <= high
  decreases high - low

  claim pool.first_key_reaching(a, low, high) <= pool.first_key_reaching(b, low, high)

  if low < high {
    middle = low + (high - low) / 2
    search_rises(pool, a, b, low, middle)
    search_rises(pool, a, b, middle + 1, high)
  }
}

proof fn keys_are_in_order(a: u64, b: u64) {
  require lowest_key <= a <= b <= highest_key

  claim value_of(a) <= value_of(b)
}
