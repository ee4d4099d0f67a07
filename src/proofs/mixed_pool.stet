part of mixed_pool

pub proof fn draws_rise(pool: Pool, a: Uniform, b: Uniform) {
  require a <= b

  claim draw(pool, a) <= draw(pool, b)
  claim draw(pool, a).is_finite()

  range_rises(pool.members, a, b)
  allowance = arithmetic_allowance(pool.members.size)
  floats.scaling_rises(allowance, a, b)
  search_rises(pool, a / allowance, b / allowance, lowest_key, highest_key)
  (left, right) = (key_for(pool, a), key_for(pool, b))
  keys_are_in_order(left, right)
  confine_rises(
    range_of(pool.members, a),
    range_of(pool.members, b),
    value_of(left),
    value_of(right),
  )
}

pub proof fn draw_is_surrounded(pool: Pool, uniform: Uniform) {
  claim surrounds(pool, draw(pool, uniform), uniform)

  range_rises(pool.members, uniform, uniform)
  key = key_for(pool, uniform)
  keys_are_in_order(key, key)
}

pub proof fn spans_member(pool: Pool, own: Estimate, uniform: Uniform) {
  require any member in pool.members { identical(member.estimate, own) }

  claim draw(pool, 0.0) <= own.draw(uniform) <= draw(pool, 1.0)

  curve.curve_rises(own.curve, 0.0, uniform)
  curve.curve_rises(own.curve, uniform, 1.0)
  range_rises(pool.members, 0.0, 1.0)
  range_spans(pool.members, own, 0.0)
  range_spans(pool.members, own, 1.0)

  // The ends of the search are beyond every draw, so they're confined to the outermost.
  prove value_of(key_for(pool, 0.0)) == F64.min_value()
  prove value_of(key_for(pool, 1.0)) == F64.max_value()
  prove draw(pool, 0.0) == range_of(pool.members, 0.0).lowest
  prove draw(pool, 1.0) == range_of(pool.members, 1.0).highest
}

// This holds whatever `chance_at_most` returns.
proof fn search_rises(pool: Pool, a: F64, b: F64, low: u64, high: u64) {
  require a <= b, low <= high
  decreases high - low

  claim first_key_reaching(pool, a, low, high) <= first_key_reaching(pool, b, low, high)

  if low < high {
    middle = low + (high - low) / 2
    search_rises(pool, a, b, low, middle)
    search_rises(pool, a, b, middle + 1, high)
  }
}

proof fn keys_are_in_order(a: u64, b: u64) {
  require lowest_key <= a <= b <= highest_key

  claim value_of(a) <= value_of(b)
}
