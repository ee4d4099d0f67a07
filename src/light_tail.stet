// Holds a light tail to what its two outermost percentiles would give it alone.
//
// With just two knots, a tail starts along the straight line between them. A third sets a trend,
// which the spline carries on outward, so a percentile at the other end could stretch the tail. To
// stop that, the sites are laid out again with only those two percentiles. The tail's slope is then
// capped at the one that gives it the scale that it would have there.
import ./arc { Knot }
import ./layout { lay_out, left_over }
import ./outline { outline_of }
import ./site { Site, all_fit, certain, limits_are_outermost, suit_axis, values_rise }
import ./spline { SlopeCaps, Styles, log_slope_between, log_stretch, uncapped }
import ./statement { Axis }

pub fn light_tail_caps(
  knots: [Knot],
  styles: Styles,
  sites: [Site],
  total: Int,
  axis: Axis,
) -> SlopeCaps {
  proved require all_fit(sites), limits_are_outermost(sites), suit_axis(sites, axis)
  proved require values_rise(sites), 0 < total == left_over(sites)

  var caps = uncapped
  if knots.size <= 2 { return caps }

  // A tail's scale is its slope times its knot's stretch, which changes if the knot has moved.
  if styles.lower is :light {
    first = knots[0]
    (low, high) = placed_alone(first, knots[1], sites, total, axis)
    change = log_stretch(low, low.chance) - log_stretch(first, first.chance)
    caps.lower = log_slope_between(low, high, axis) + change
  }

  if styles.upper is :light {
    last = knots[knots.size - 1]
    (low, high) = placed_alone(knots[knots.size - 2], last, sites, total, axis)
    change = log_stretch(high, 1.0 - high.chance) - log_stretch(last, 1.0 - last.chance)
    caps.upper = log_slope_between(low, high, axis) + change
  }

  caps
}

// Returns two neighboring knots as they would be if no other percentile were stated. That differs
// only for a percentile on an exact value, whose place within that value's chance depends on the
// others.
fn placed_alone(low: Knot, high: Knot, sites: [Site], total: Int, axis: Axis) -> (Knot, Knot) {
  proved require all_fit(sites), limits_are_outermost(sites), suit_axis(sites, axis)
  proved require values_rise(sites), 0 < total == left_over(sites)

  alone =
    sites.map(site => if low.value <= site.value <= high.value { site } else { unranked(site) })
  knots = outline_of(lay_out(alone, axis), total, axis).knots

  // One that has only a step or two of chance to move in may have been rounded into a limit.
  if knots is [first, second] { (first, second) } else { (low, high) }
}

// Forgets the site's percentiles, unless it's a limit, and keeps its mass.
fn unranked(site: Site) -> Site {
  if site.ranks?.first == 0 or site.ranks?.last == certain { return site }
  Site { value: site.value, stated_mass: site.mass() }
}
