part of averaged_pool

pub proof fn draws_rise(pool: Pool, a: Uniform, b: Uniform) {
  require a <= b

  claim draw(pool, a) <= draw(pool, b)
  claim draw(pool, a).is_finite()

  range_rises(pool.members, a, b)
  tally_rises(pool.members, a, b)
  (less, more, count) = (tally_of(pool.members, a), tally_of(pool.members, b), pool.members.size)
  mean.settled_mean_rises(
    less.gains,
    more.gains,
    less.losses,
    more.losses,
    arithmetic_allowance(count),
  )
  confine_rises(less.range, more.range, less.mean(count).settled(), more.mean(count).settled())
}

pub proof fn draw_is_surrounded(pool: Pool, uniform: Uniform) {
  claim surrounds(pool, draw(pool, uniform), uniform)

  range_rises(pool.members, uniform, uniform)
  tally_rises(pool.members, uniform, uniform)
  draws_rise(pool, uniform, uniform)
}

spec fn parts_rise(less: Tally, more: Tally) -> Bool {
  0.0 <= less.gains <= more.gains and less.losses <= more.losses <= 0.0
}

proof fn tally_rises(members: [Member], a: Uniform, b: Uniform) {
  require a <= b
  decreases members.size

  claim parts_rise(tally_of(members, a), tally_of(members, b))
  claim identical(tally_of(members, a).range, range_of(members, a))
  claim identical(tally_of(members, b).range, range_of(members, b))

  if members.last() is some(last) {
    rest = members[..members.size - 1]
    tally_rises(rest, a, b)
    curve.curve_rises(last.estimate.curve, a, b)
    with_draw_rises(
      tally_of(rest, a),
      tally_of(rest, b),
      last.estimate.draw(a),
      last.estimate.draw(b),
      last.share,
    )
  }
}

proof fn with_draw_rises(less: Tally, more: Tally, a: Finite, b: Finite, share: Uniform) {
  require parts_rise(less, more), a <= b

  claim parts_rise(less.with_draw(a, share), more.with_draw(b, share))

  floats.product_rises(share, a, b)
  floats.share_is_finite(a, share)
  floats.total_rises(less.gains, more.gains, max(share * a, 0.0), max(share * b, 0.0))
  floats.total_rises(less.losses, more.losses, min(share * a, 0.0), min(share * b, 0.0))
}
