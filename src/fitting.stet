// Builds the curve that a list of statements describes.

part proofs/fitting

import ./arc { Arc, Bounds, Knot }
import ./assembly {
  SmoothPart, assemble, is_mass_of, match_masses, runs_from, passes_through, serve_all,
  ramps_are_positive,
}
import ./curve { Curve }
import ./layout {
  Slot, are_in_order, has_spread, is_layout, is_lopsided, lay_out, lay_out_alone, left_over,
  sets_scale, smooth_total,
}
import ./meaning { can_all_be_true }
import ./proofs/room
import ./numbers { Finite, Uniform, rarest }
import ./refusal { Refusal, check_consistent }
import ./site {
  Site, Steps, all_fit, chance_from_steps, covers, input_at, is_covered, limits_are_outermost,
  sites_of, suit_axis, values_rise, certain,
}
import ./spline { Pair, Restraints, Styles, arcs_through }
import ./statement { Axis, Limits, Statement, agree_in_pairs, axis_of }

pub fn fit_curve(statements: [Statement]) -> Curve fails Refusal {
  claim if succeeds {
    every statement in statements { honors(result, statement) }
  }

  claim if succeeds {
    every statement in statements { gives_chance(result, statement) }
  }

  claim if succeeds and axis_of(statements) is :ratio {
    every uniform: Uniform {
      (result.draw(uniform) == 0.0) == give_zero(statements, uniform)
    }
  }

  check_consistent(statements)
  build_curve(statements)
}

// A curve's draws rise, so its ends settle whether it keeps a limit.
pub fn honors(fitted: Curve, statement: Statement) -> Bool {
  match statement {
    :percentile(chance, value) => Steps.of(chance.units) is some(steps)
      and Uniform.of(chance_from_steps(steps)) is some(uniform)
      and fitted.draw(uniform) == value
    :at_least(limit) => fitted.draw(0.0) >= limit
    :ratio_scale => fitted.draw(0.0) >= 0.0
    :at_most(limit) => fitted.draw(1.0) <= limit
    :exactly(_, _) | :lower_tail(_) | :upper_tail(_) => true
  }
}

// Whether an exact value has a run of inputs that's as long as its chance.
pub spec fn gives_chance(fitted: Curve, statement: Statement) -> Bool {
  :exactly(chance, value) = statement else return true
  any start: Steps { is_run_of(fitted, value, start, chance.units) }
}

// Any other input that draws the value is 0, or is on the smooth part and was rounded to it.
pub spec fn is_run_of(fitted: Curve, value: F64, start: Int, steps: Int) -> Bool {
  start + steps <= certain and every uniform: Uniform {
    (input_at(start) < uniform <= input_at(start + steps))
      == (fitted.draw(uniform) == value
        and uniform > 0.0
        and fitted.piece_for(uniform).ramp is none)
  }
}

// Whether this input is within a chance that's stated for 0, counting from the lowest input.
pub spec fn give_zero(statements: [Statement], uniform: F64) -> Bool {
  any said in statements { gives_zero(said, uniform) }
}

spec fn gives_zero(said: Statement, uniform: F64) -> Bool {
  match said {
    :percentile(chance, value) | :exactly(chance, value) =>
      value == 0.0 and chance > 0 and uniform <= input_at(chance.units)
    :at_most(limit) => limit == 0.0
    else => false
  }
}

pub spec fn are_vague(sites: [Site], axis: Axis) -> Bool {
  left_over(sites) > 0 and (not sets_scale(sites, axis) or are_lopsided(sites, axis))
}

pub spec fn are_lopsided(sites: [Site], axis: Axis) -> Bool {
  all_fit(sites)
    and limits_are_outermost(sites)
    and suit_axis(sites, axis)
    and is_lopsided(lay_out(sites, axis), smooth_total(sites), axis)
}

// Whether there's a lower limit, and either an upper limit or a percentile above every lower one.
// On the ratio scale, that limit has to be above 0.
pub spec fn rises_from_a_limit(statements: [Statement]) -> Bool {
  is_ratio = statements.any(said => said is :ratio_scale)
  has_limit = any said in statements { said is :at_least(limit) and (limit > 0.0 or not is_ratio) }
  has_limit and any said in statements {
    said is :at_most(_)
      or (said is :percentile(_, value) and every other in statements {
        if other is :at_least(limit) { limit < value }
      })
  }
}

fn build_curve(statements: [Statement]) -> Curve fails Refusal {
  proved require agree_in_pairs(statements), can_all_be_true(statements)
  claim if succeeds {
    every statement in statements { honors(result, statement) }
  }

  claim if succeeds {
    every statement in statements { gives_chance(result, statement) }
  }

  claim if succeeds and axis_of(statements) is :ratio {
    every uniform: Uniform {
      (result.draw(uniform) == 0.0) == give_zero(statements, uniform)
    }
  }

  claim fails == are_vague(sites_of(statements), axis_of(statements))
  claim succeeds or fails :too_vague
  claim if rises_from_a_limit(statements) and fails {
    are_lopsided(sites_of(statements), axis_of(statements))
      and not statements.any(said => said is :at_most(_))
  }

  axis = axis_of(statements)
  sites = sites_of(statements)
  proof room.truth_needs_room(sites, statements)
  proof site.sites_suit_axis(sites, statements)
  slots = lay_out(sites, axis)
  total = smooth_total(sites)
  prove if total > 0 and rises_from_a_limit(statements) { sets_scale(sites, axis) }

  smooth_part = if total == 0 {
    none
  } else {
    some(fit_smooth_part(sites, slots, total, styles_of(statements, axis), axis))
  }

  fitted = assemble(sites, slots, smooth_part)
  prove every statement in statements { honors(fitted, statement) } by {
    serving_honors(fitted, sites, statement)
  }

  prove every statement in statements { gives_chance(fitted, statement) } by {
    masses_give_chance(fitted, sites, statement)
  }

  proof if axis is :ratio { zero_has_its_chance(fitted, sites, statements) }
  fitted
}

fn styles_of(statements: [Statement], axis: Axis) -> Styles {
  var styles = if axis is :ratio { Styles { lower: :light, upper: :light } } else { Styles {} }
  for statement in statements {
    if statement is :lower_tail(style) { styles.lower = style }
    if statement is :upper_tail(style) { styles.upper = style }
  }

  styles
}

fn fit_smooth_part(
  sites: [Site],
  slots: [Slot],
  total: Int,
  styles: Styles,
  axis: Axis,
) -> SmoothPart fails Refusal {
  proved require all_fit(sites), limits_are_outermost(sites), suit_axis(sites, axis)
  proved require values_rise(sites), is_layout(slots, sites), 0 < total == left_over(sites)
  claim fails == (not has_spread(slots, total, axis) or is_lopsided(slots, total, axis))
  claim if succeeds { result.total == total and result.axis == axis } else { fails :too_vague }

  (knots, limits) = knots_and_limits(slots, total, axis)
  bounds = [limits.low, limits.high].count(limit => limit.is_finite())
  if knots.size + bounds < 2 or is_lopsided(slots, total, axis) { fail :too_vague }
  if knots.is_empty() {
    even = Arc.even(Bounds { low: limits.low, high: limits.high })
    return SmoothPart { total, knots, arcs: [even], axis }
  }

  // A third knot sets a trend, which a light tail mustn't follow outward.
  var restraints = Restraints {}
  if knots.size > 2 and styles.lower is :light {
    restraints.lower = placed_alone(Pair { low: knots[0], high: knots[1] }, sites, total, axis)
  }

  if knots.size > 2 and styles.upper is :light {
    highest = Pair { low: knots[knots.size - 2], high: knots[knots.size - 1] }
    restraints.upper = placed_alone(highest, sites, total, axis)
  }

  SmoothPart { total, knots, arcs: arcs_through(knots, limits, styles, axis, restraints), axis }
}

// Returns the pair as it would be if no other percentile were stated. That differs only for a
// percentile on an exact value, whose place within that value's chance depends on the others.
fn placed_alone(pair: Pair, sites: [Site], total: Int, axis: Axis) -> Pair {
  proved require all_fit(sites), limits_are_outermost(sites), suit_axis(sites, axis)
  proved require values_rise(sites), 0 < total == left_over(sites)

  slots = lay_out_alone(sites, pair.low.value, pair.high.value, axis)
  (knots, _) = knots_and_limits(slots, total, axis)

  // One that has only a step or two of chance to move in may have been rounded into a limit.
  if knots is [low, high] { Pair { low, high } } else { pair }
}

// Returns the points that the smooth part passes through, and its ends.
fn knots_and_limits(slots: [Slot], total: Int, axis: Axis) -> (List<Knot>, Limits) {
  proved require every j in 0..slots.size {
    every i in 0..j { slots[i].site.value < slots[j].site.value }
  }

  proved require 0 < total <= certain,
    are_in_order(slots),
    every slot in slots { 0 <= slot.least <= total }

  var knots = List<Knot>(), low = -F64.infinity(), high = F64.infinity()
  for done, slot in slots {
    invariant low.is_finite() == any i in 0..done { slots[i].is_anchor_within(axis, 0, 0) }
    invariant high.is_finite() == any i in 0..done { slots[i].is_anchor_within(axis, total, total) }
    invariant (knots.size > 0) == any i in 0..done { slots[i].is_anchor_within(axis, 1, total - 1) }
    invariant (knots.size > 1) == any j in 0..done {
      slots[j].is_anchor_within(axis, 1, total - 1)
        and any i in 0..j { slots[i].is_anchor_within(axis, 1, total - 1) }
    }

    invariant low < high
    invariant every i in done..slots.size { low < slots[i].site.value }
    invariant every knot in knots {
      every i in done..slots.size { knot.value < slots[i].site.value }
    }

    if not slot.site.is_anchor(axis) { continue }

    // A site that has all of the smooth part on one side is a limit for it.
    value = slot.site.value
    if slot.least == 0 {
      low = value
    } else if slot.least == total {
      high = min(high, value)
    } else {
      proof share_is_inner(slot.least, total)
      knots.push(Knot { chance: F64(slot.least) / F64(total), value })
    }
  }

  (knots, Limits { low, high })
}
