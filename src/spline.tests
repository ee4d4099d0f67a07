import random

const no_limits = Limits { low: -F64.infinity(), high: F64.infinity() }

fn knots_of(points: [(F64, F64)]) -> List<Knot> {
  points.map(((chance, value)) => Knot { chance, value })
}

const skewed = knots_of([(0.05, 1.0), (0.3, 3.0), (0.5, 4.0), (0.95, 30.0)])

fn linear_arcs(knots: [Knot], limits: Limits, styles: Styles) -> List<Arc> {
  arcs_through(knots, limits, styles, :linear, uncapped)
}

// These start each tail no steeper than the line through its two outermost knots.
fn outermost_slopes(knots: [Knot], axis: Axis) -> SlopeCaps {
  if knots.size < 2 { return uncapped }
  SlopeCaps {
    lower: log_slope_between(knots[0], knots[1], axis),
    upper: log_slope_between(knots[knots.size - 2], knots[knots.size - 1], axis),
  }
}

test "arcs meet at each knot, with the same slope" {
  limits = each(no_limits, Limits { low: 0.9, high: 365.0 })
  styles = Styles { lower: each(TailStyle.all), upper: each(TailStyle.all) }
  caps = each(uncapped, outermost_slopes(skewed, :linear))
  arcs = arcs_through(skewed, limits, styles, :linear, caps)
  for i, knot in skewed {
    expect arcs[i].value_at(knot.chance).is_near(knot.value, 1e-12)
    expect arcs[i + 1].value_at(knot.chance).is_near(knot.value, 1e-12)

    before = knot.value - arcs[i].value_at(knot.chance - 1e-7)
    after = arcs[i + 1].value_at(knot.chance + 1e-7) - knot.value
    expect (before / after).is_near(1.0, 1e-3)
  }
}

test "chance_at undoes value_at" {
  arcs = linear_arcs(skewed, each(no_limits, Limits { low: 0.0, high: 365.0 }), Styles {})
  for i, chance in [0.001, 0.1, 0.49, 0.8, 0.9999] {
    expect arcs[i].chance_at(arcs[i].value_at(chance)).is_near(chance, 1e-12)
  }
}

test "arcs on the ratio axis are those through the logarithms" {
  (limits, log_limits) = each(
    (no_limits, no_limits),
    (Limits { low: 0.9, high: 365.0 }, Limits { low: F64(0.9).ln(), high: F64(365.0).ln() }),
  )

  styles = Styles { lower: each(TailStyle.all), upper: each(TailStyle.all) }
  arcs = arcs_through(skewed, limits, styles, :ratio, uncapped)
  logs =
    linear_arcs(skewed.map(knot => Knot { ..knot, value: knot.value.ln() }), log_limits, styles)
  for i, chance in [0.001, 0.1, 0.49, 0.8, 0.9999] {
    value = arcs[i].value_at(chance, :ratio)
    expect value.ln().is_near(logs[i].value_at(chance), 1e-12)
    expect arcs[i].chance_at(value, :ratio).is_near(chance, 1e-12)
  }
}

test "two knots give a logistic distribution between them" {
  span = linear_arcs(knots_of([(0.1, 4.0), (0.9, 12.0)]), no_limits, Styles {})[1]
  expect span.value_at(0.5).is_near(8.0, 1e-12)
  expect span.value_at(0.75).is_near(10.0, 1e-4)
}

// The references are the quartiles and the 99th percentile of each distribution.
test "three percentiles of a lognormal give about that lognormal" {
  knots = knots_of([(0.1, 0.5269), (0.5, 1.0), (0.9, 1.8980)])
  arcs = linear_arcs(knots, Limits { ..no_limits, low: 0.0 }, Styles {})
  expect arcs[1].value_at(0.25).is_near(0.7137, 0.02)
  expect arcs[2].value_at(0.75).is_near(1.4011, 0.04)
  expect arcs[3].value_at(0.99).is_near(3.2001, 0.3)
}

test "three percentiles of a normal, with light tails, give about that normal" {
  knots = knots_of([(0.1, -1.2816), (0.5, 0.0), (0.9, 1.2816)])
  arcs = linear_arcs(knots, no_limits, Styles { lower: :light, upper: :light })
  expect arcs[0].value_at(0.001).is_near(-3.0902, 0.05)
  expect arcs[2].value_at(0.75).is_near(0.6745, 0.04)
  expect arcs[3].value_at(0.99).is_near(2.3263, 0.05)
}

test "a sudden jump doesn't squeeze the spans beside it" {
  knots = knots_of([(0.1, 0.0), (0.5, 1.0), (0.51, 100.0), (0.9, 101.0)])
  expect 0.1 < linear_arcs(knots, no_limits, Styles {})[1].value_at(0.3) < 0.9
}

const extreme_chances: List<F64> = [1e-15, 2e-15, 0.3, 0.5, 0.500000000000001, 0.999999999999999]

// The proof that `fit` never panics leaves out steepness, a tail's scale and an arc's chances.
test "any rising knots give arcs with a chance for every value" (
  seed: Int,
  floats: List<F64>,
  styles: Styles,
) {
  var rng = random.new(seed), values = List<F64>()
  for value in floats.first_items(6) {
    values.push(value)
    if rng.below(3) == 0 { values.push(value.nextafter(0.0)) }
    if rng.below(3) == 0 {
      values.push((rng.float() - 0.5).ldexp(rng.below(2100) - 1074))
    }
  }

  axis = each(Axis.all)
  if axis is :ratio {
    values = values.map(value => value.abs()).filter(value => value > 0.0)
  }

  values.retain(value => value.is_finite())
  values.sort_by(value => value)
  values.dedup()
  if values.size < 3 { return }

  // Exact values can leave two knots with the same chance.
  inner = values[1..values.size - 1]
  chances =
    inner.map(_ => extreme_chances[rng.below(extreme_chances.size)]).sorted_by(chance => chance)
  knots = List.filled_by(inner.size, i => Knot { chance: chances[i], value: inner[i] })
  var limits = no_limits
  if rng.below(2) == 0 { limits.low = values[0] }
  if rng.below(2) == 0 or (knots.size == 1 and limits == no_limits) {
    limits.high = values[values.size - 1]
  }

  lowest = if axis is :ratio { 5e-324 } else { F64.min_value() }
  caps = each(uncapped, outermost_slopes(knots, axis))
  for arc in arcs_through(knots, limits, styles, axis, caps) {
    for value in values + [lowest, 0.0, F64.max_value(), arc.value_at(0.4, axis)] {
      expect 0.0 <= arc.chance_at(value, axis) <= 1.0
    }
  }
}
