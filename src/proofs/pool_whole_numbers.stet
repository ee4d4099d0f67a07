part of pool_whole_numbers

pub proof fn pooled_rounding_rises(pool: Pool, a: Finite, b: Finite, at_a: Uniform, at_b: Uniform) {
  require a <= b, at_a <= at_b
  require surrounds(pool, a, at_a) or a == 0.0, surrounds(pool, b, at_b) or b == 0.0

  claim round(pool, a, at_a) <= round(pool, b, at_b)
  claim whole_numbers.is_beside(round(pool, a, at_a), a) and round(pool, a, at_a).is_finite()

  (less, more) = (whole_range_of(pool.members, at_a), whole_range_of(pool.members, at_b))
  pooled_rounding_is_beside(pool, a, at_a)
  pooled_rounding_is_beside(pool, b, at_b)
  if a != 0.0 and b != 0.0 {
    shortcut_changes_nothing(pool, a, at_a)
    shortcut_changes_nothing(pool, b, at_b)
    whole_range_rises(pool.members, at_a, at_b)
    whole_numbers.rounding_rises(a, b, less, more, shared_axis(pool))
  } else {
    prove a.ceil() <= b.floor()
  }
}

pub proof fn rounding_stays_among_members(
  pool: Pool,
  draw: Finite,
  uniform: Uniform,
  low: F64,
  high: F64,
) {
  require surrounds(pool, draw, uniform)
  require every member in pool.members { low <= member.estimate.draw_whole(uniform) <= high }

  claim low <= round(pool, draw, uniform) <= high

  shortcut_changes_nothing(pool, draw, uniform)
  whole_range_is_within(pool.members, uniform, low, high)
}

pub proof fn rounding_keeps_off_zero(pool: Pool, draw: Finite, uniform: Uniform) {
  require every member in pool.members { member.estimate.axis is :ratio }

  claim (round(pool, draw, uniform) == 0.0) == (draw == 0.0)

  prove pool.members[0].estimate.axis is :ratio

  whole_numbers.rounding_is_beside(draw, whole_range_of(pool.members, uniform), shared_axis(pool))
}

proof fn whole_range_is_within(members: [Member], uniform: Uniform, low: F64, high: F64) {
  require low <= high,
    every member in members { low <= member.estimate.draw_whole(uniform) <= high }
  decreases members.size

  claim low <= whole_range_of(members, uniform).low
  claim whole_range_of(members, uniform).high <= high

  if members.size > 0 {
    whole_range_is_within(members[..members.size - 1], uniform, low, high)
  }
}

proof fn pooled_rounding_is_beside(pool: Pool, draw: Finite, uniform: Uniform) {
  spec rounded = round(pool, draw, uniform)

  claim whole_numbers.is_beside(rounded, draw) and rounded.is_finite()
  claim draw.floor() <= rounded <= draw.ceil()

  whole_numbers.neighbors_agree(draw)
  whole_numbers.rounding_is_beside(draw, whole_range_of(pool.members, uniform), shared_axis(pool))
}

// `round` gives the same answer whether or not it looks at the members' whole draws.
proof fn shortcut_changes_nothing(pool: Pool, draw: Finite, uniform: Uniform) {
  require surrounds(pool, draw, uniform)

  spec range = whole_range_of(pool.members, uniform)

  claim round(pool, draw, uniform) == round_within(draw, range, shared_axis(pool))
  claim whole_numbers.are_near(range, draw)
  claim range.low <= round(pool, draw, uniform) <= range.high

  whole_numbers.neighbors_agree(draw)
  whole_range_rises(pool.members, uniform, uniform)
  range_reaches_down(pool.members, draw, uniform)
  range_reaches_up(pool.members, draw, uniform)
  prove shared_axis(pool) is :linear or pool.members[0].estimate.axis is :ratio
  prove round(pool, draw, uniform) == round_within(draw, range, shared_axis(pool))
  whole_numbers.rounding_reaches_limits(draw, range, shared_axis(pool))
}

proof fn range_reaches_down(members: [Member], draw: Finite, uniform: Uniform) {
  require range_of(members, uniform).lowest <= draw
  decreases members.size

  spec range = whole_range_of(members, uniform)

  claim range.low <= draw.ceil()
  claim range.low <= draw
    or (draw.ceil() <= range.high
      and (draw.ceil() != 0.0 or any member in members { member.estimate.axis is :linear }))
  claim range.low <= nearest_whole(draw)
    or any member in members { is_in_the_way(member.estimate, draw, nearest_whole(draw)) }

  if members.last() is some(last) {
    rest = members[..members.size - 1]
    range_rises(rest, uniform, uniform)
    whole_range_rises(rest, uniform, uniform)
    member_rounding_rises(last.estimate, uniform, uniform)
    if last.estimate.draw(uniform) <= draw {
      member_rounds_under(last.estimate, draw, uniform)
    } else {
      range_reaches_down(rest, draw, uniform)
    }
  }
}

proof fn range_reaches_up(members: [Member], draw: Finite, uniform: Uniform) {
  require range_of(members, uniform).highest >= draw
  decreases members.size

  spec range = whole_range_of(members, uniform)

  claim range.high >= draw.floor()
  claim range.high >= draw
    or (draw.floor() >= range.low
      and (draw.floor() != 0.0 or any member in members { member.estimate.axis is :linear }))
  claim range.high >= nearest_whole(draw)
    or any member in members { is_in_the_way(member.estimate, draw, nearest_whole(draw)) }

  if members.last() is some(last) {
    rest = members[..members.size - 1]
    range_rises(rest, uniform, uniform)
    whole_range_rises(rest, uniform, uniform)
    member_rounding_rises(last.estimate, uniform, uniform)
    if last.estimate.draw(uniform) >= draw {
      member_rounds_over(last.estimate, draw, uniform)
    } else {
      range_reaches_up(rest, draw, uniform)
    }
  }
}

proof fn member_rounds_under(member: Estimate, draw: Finite, uniform: Uniform) {
  require member.draw(uniform) <= draw

  spec own = member.draw_whole(uniform)

  claim own <= draw.ceil() and (own <= draw or own == draw.ceil())
  claim own <= draw or own != 0.0 or member.axis is :linear
  claim own <= nearest_whole(draw) or is_in_the_way(member, draw, nearest_whole(draw))

  member_rounding_rises(member, uniform, uniform)
  whole_numbers.neighbors_agree(draw)
  whole_numbers.neighbors_rise(member.draw(uniform), draw)
  whole_numbers.rounding_is_beside(member.draw(uniform), member.limits, member.axis)
}

proof fn member_rounds_over(member: Estimate, draw: Finite, uniform: Uniform) {
  require member.draw(uniform) >= draw

  spec own = member.draw_whole(uniform)

  claim own >= draw.floor() and (own >= draw or own == draw.floor())
  claim own >= draw or own != 0.0 or member.axis is :linear
  claim own >= nearest_whole(draw) or is_in_the_way(member, draw, nearest_whole(draw))

  member_rounding_rises(member, uniform, uniform)
  whole_numbers.neighbors_agree(draw)
  whole_numbers.neighbors_rise(draw, member.draw(uniform))
  whole_numbers.rounding_is_beside(member.draw(uniform), member.limits, member.axis)
}

proof fn member_rounding_rises(member: Estimate, a: Uniform, b: Uniform) {
  require a <= b

  claim member.draw_whole(a) <= member.draw_whole(b)
  claim member.draw(a).is_finite()
  claim member.limits.low <= member.draw(a) <= member.limits.high

  curve.curve_rises(member.curve, 0.0, a)
  curve.curve_rises(member.curve, a, b)
  curve.curve_rises(member.curve, a, 1.0)
  (low, high) = (member.draw(a), member.draw(b))
  whole_numbers.rounding_rises(low, high, member.limits, member.limits, member.axis)
}

proof fn whole_range_rises(members: [Member], a: Uniform, b: Uniform) {
  require a <= b
  decreases members.size

  claim whole_range_of(members, a).low <= whole_range_of(members, b).low
  claim whole_range_of(members, a).high <= whole_range_of(members, b).high

  if members.last() is some(last) {
    whole_range_rises(members[..members.size - 1], a, b)
    member_rounding_rises(last.estimate, a, b)
  }
}
