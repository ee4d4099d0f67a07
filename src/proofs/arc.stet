part of arc

pub proof fn arc_rises(arc: Arc, a: Inner, b: Inner, axis: Axis) {
  require a <= b

  claim arc.value_at(a, axis) <= arc.value_at(b, axis)
  claim if axis is :ratio { arc.value_at(a, axis) > 0.0 }

  match arc {
    :below(knot, lower) => {
      rarity_falls(knot.chance, a, b)
      (near, far) = (rarity_of(b, knot.chance), rarity_of(a, knot.chance))
      tail.distance_rises(lower, near, far)
      move_rises(knot, -lower.distance(far), -lower.distance(near), axis)
    }
    :between(span) => {
      numbers.log_odds_rises(a, b)
      share_rises(span, log_odds(a), log_odds(b))
      value_rises(span.values, span.share_risen(log_odds(a)), span.share_risen(log_odds(b)), axis)
    }
    :above(knot, upper) => {
      // This mirrors the lower tail, with the chances above a value in place of those below it.
      complement_falls(a, b)
      complement_falls(knot.chance, knot.chance)
      (near, far) = (rarity_of(1.0 - a, 1.0 - knot.chance), rarity_of(1.0 - b, 1.0 - knot.chance))

      // Rarer values are farther from the knot.
      tail.distance_rises(upper, near, far)
      move_rises(knot, upper.distance(near), upper.distance(far), axis)
    }
    :even(values) => value_rises(values, a, b, axis)
  }
}

proof fn move_rises(knot: Knot, a: F64, b: F64, axis: Axis) {
  require a <= b

  claim knot.moved_twice(a, axis) <= knot.moved_twice(b, axis)
  claim if axis is :ratio { knot.moved_twice(a, axis) > 0.0 }

  if axis is :linear {
    floats.shift_rises(knot.value / 2.0, a, b)
    floats.scaling_rises(2.0, knot.value / 2.0 + a, knot.value / 2.0 + b)
  } else {
    floats.scaling_rises(2.0, a, b)
    floats.scaling_rises(2.0, -b, -a)
    ratios.growth_rises(knot.value, 2.0 * a, 2.0 * b)
    ratios.growth_rises(knot.value, 2.0 * -b, 2.0 * -a)
  }
}

proof fn complement_falls(a: Inner, b: Inner) {
  require a <= b

  claim numbers.rarest <= 1.0 - b <= 1.0 - a <= 1.0 - numbers.rarest
}

proof fn rarity_falls(at_knot: Inner, a: Inner, b: Inner) {
  require a <= b

  claim 1.0 <= rarity_of(b, at_knot) <= rarity_of(a, at_knot) <= 1e17

  floats.inverse_falls(at_knot, a, b)
  prove at_knot / a <= 1e17
}

proof fn value_rises(bounds: Bounds, a: F64, b: F64, axis: Axis) {
  require 0.0 <= a <= b <= 1.0

  claim bounds.value_at(a, axis) <= bounds.value_at(b, axis)
  claim if axis is :ratio { bounds.value_at(a, axis) > 0.0 }

  // This holds whatever `log_ratio` returns, since the prover doesn't know ln.
  width = log_ratio(bounds.low, bounds.high)
  part_of_width_rises(width, a, b)
  ratios.growth_rises(bounds.low, width * a, width * b)

  half = bounds.half_width()
  half_width_fits(bounds)
  floats.product_rises(half, a, b)
  floats.total_rises(bounds.low + half * a, bounds.low + half * b, half * a, half * b)
}

proof fn part_of_width_rises(width: F64, a: F64, b: F64) {
  require 0.0 <= a <= b <= 1.0

  claim width * a <= width * b or not (width * a > 0.0)
}

proof fn half_width_fits(bounds: Bounds) {
  claim 0.0 <= bounds.half_width() and bounds.half_width().is_finite()

  floats.scaling_rises(2.0, bounds.low, bounds.high)
  floats.scaling_rises(2.0, F64.min_value(), bounds.low)
  floats.halves_are_close(bounds.low / 2.0, bounds.high / 2.0)
}

proof fn share_rises(span: Span, a: F64, b: F64) {
  require a <= b

  claim 0.0 <= span.share_risen(a) <= span.share_risen(b) <= 1.0

  if span.start < a < span.end {
    progress_rises(span, a, a)
    curve_rises(span, span.progress_at(a), span.progress_at(a))
  }

  if span.start < b < span.end {
    progress_rises(span, b, b)
    curve_rises(span, span.progress_at(b), span.progress_at(b))
  }

  if span.start < a and b < span.end {
    progress_rises(span, a, b)
    curve_rises(span, span.progress_at(a), span.progress_at(b))
  }
}

proof fn progress_rises(span: Span, a: F64, b: F64) {
  require span.start < a <= b < span.end

  claim 0.0 <= span.progress_at(a) <= span.progress_at(b)

  floats.shift_rises(span.start, a, b)
  floats.shift_rises(span.end, a, b)
  floats.quotient_rises(a - span.start, b - span.start, span.end - a, span.end - b)
}

proof fn curve_rises(span: Span, a: F64, b: F64) {
  require 0.0 <= a <= b

  claim 0.0 <= span.share_for(a) <= span.share_for(b) <= 1.0

  if b > 0.0 {
    least = if a > 0.0 { a } else { b }
    odds_fall(span, least, b)
    floats.sum_rises(1.0, 1.0, span.odds_against(b), span.odds_against(least))
    floats.inverse_falls(1.0, 1.0 + span.odds_against(b), 1.0 + span.odds_against(least))
  }
}

proof fn odds_fall(span: Span, a: F64, b: F64) {
  require 0.0 < a <= b

  claim 0.0 <= span.odds_against(b) <= span.odds_against(a)

  (start, end) = (span.start_steepness, span.end_steepness)
  floats.sum_rises(1.0 / b, 1.0 / a, end, end)
  floats.sum_rises(a, b, start, start)
  quotient_is_defined(a, start, end)
  quotient_is_defined(b, start, end)
  floats.quotient_rises(1.0 / b + end, 1.0 / a + end, b + start, a + start)
}

proof fn quotient_is_defined(progress: F64, start: Steepness, end: Steepness) {
  require progress > 0.0

  claim (1.0 / progress + end).is_finite() or (progress + start).is_finite()

  if progress >= 1.0 { floats.inverse_falls(1.0, 1.0, progress) }
}
