part of mean

pub proof fn settled_mean_rises(
  gains: F64,
  more_gains: F64,
  losses: F64,
  fewer_losses: F64,
  allowance: F64,
) {
  require 0.0 <= gains <= more_gains, losses <= fewer_losses <= 0.0
  require allowance >= 1.0, allowance.is_finite()

  spec less = Mean.of(gains, losses, allowance)
  spec more = Mean.of(more_gains, fewer_losses, allowance)

  claim less.settled() <= more.settled()

  (up, higher_up) = (min(gains, F64.max_value()), min(more_gains, F64.max_value()))
  (down, higher_down) = (max(losses, F64.min_value()), max(fewer_losses, F64.min_value()))
  parts_rise(up, higher_up, down, higher_down, allowance)
  parts_surround(up, down, allowance)
  parts_surround(higher_up, higher_down, allowance)
  settling_rises(less, more)
}

proof fn parts_rise(
  up: Finite,
  higher_up: Finite,
  down: Finite,
  higher_down: Finite,
  factor: Finite,
) {
  require 0.0 <= up <= higher_up, down <= higher_down <= 0.0, factor >= 1.0

  claim up / factor + factor * down <= higher_up / factor + factor * higher_down
  claim up + down <= higher_up + higher_down
  claim factor * up + down / factor <= factor * higher_up + higher_down / factor

  floats.scaling_rises(factor, up, higher_up)
  floats.scaling_rises(factor, down, higher_down)
  factor_spreads(up, factor)
  factor_spreads(down, factor)
  factor_spreads(higher_down, factor)
  floats.total_rises(factor * down, factor * higher_down, up / factor, higher_up / factor)
  floats.total_rises(factor * up, factor * higher_up, down / factor, higher_down / factor)
}

proof fn parts_surround(up: Finite, down: Finite, factor: Finite) {
  require up >= 0.0, down <= 0.0, factor >= 1.0

  claim up / factor + factor * down <= up + down <= factor * up + down / factor

  factor_spreads(up, factor)
  factor_spreads(down, factor)
  floats.total_rises(factor * down, down, up / factor, up)
}

proof fn factor_spreads(part: Finite, factor: Finite) {
  require factor >= 1.0

  claim if part >= 0.0 { 0.0 <= part / factor <= part <= factor * part }
  claim if part <= 0.0 { factor * part <= part <= part / factor <= 0.0 }
}

spec fn is_sound(own: Mean) -> Bool { own.least <= own.value <= own.most }

spec fn is_at_most(less: Mean, more: Mean) -> Bool {
  less.least <= more.least and less.value <= more.value and less.most <= more.most
}

spec fn doubled(own: Mean) -> Mean {
  Mean { least: 2.0 * own.least, value: 2.0 * own.value, most: 2.0 * own.most }
}

proof fn settling_rises(less: Mean, more: Mean) {
  require is_sound(less), is_sound(more), is_at_most(less, more)

  claim less.settled() <= more.settled()

  settling_stays_small(less)
  settling_stays_small(more)
  if less.value.abs() < only_halves and more.value.abs() < only_halves {
    (a, b) = (doubled(less), doubled(more))
    doubling_rises(less, more)
    whole_if_within_rises(a, b)
    floats.scaling_rises(
      2.0,
      whole_if_within(a.least, a.value, a.most),
      whole_if_within(b.least, b.value, b.most),
    )
  }
}

proof fn doubling_rises(less: Mean, more: Mean) {
  require is_sound(less), is_sound(more), is_at_most(less, more)

  claim is_sound(doubled(less)) and is_sound(doubled(more))
  claim is_at_most(doubled(less), doubled(more))

  floats.scaling_rises(2.0, less.least, less.value)
  floats.scaling_rises(2.0, less.value, less.most)
  floats.scaling_rises(2.0, more.least, more.value)
  floats.scaling_rises(2.0, more.value, more.most)
  floats.scaling_rises(2.0, less.least, more.least)
  floats.scaling_rises(2.0, less.value, more.value)
  floats.scaling_rises(2.0, less.most, more.most)
}

proof fn settling_stays_small(own: Mean) {
  claim if own.value.abs() < only_halves { own.settled().abs() <= only_halves }
}

// The two values either have a whole number between them, or share both neighbors.
proof fn whole_if_within_rises(less: Mean, more: Mean) {
  require is_sound(less), is_sound(more), is_at_most(less, more)
  require less.value.is_finite(), more.value.is_finite()

  claim whole_if_within(less.least, less.value, less.most)
    <= whole_if_within(more.least, more.value, more.most)

  whole_numbers.neighbors_agree(less.value)
  whole_numbers.neighbors_agree(more.value)
  whole_numbers.neighbors_rise(less.value, more.value)
}
