// Builds the curve that a list of statements describes.

part proofs/fitting

import ./arc { Arc, Bounds }
import ./assembly {
  SmoothPart, assemble, is_mass_of, match_masses, runs_from, passes_through, serve_all,
  ramps_are_positive,
}
import ./curve { Curve }
import ./layout {
  Slot, are_settled, has_spread, is_layout, lay_out, left_over, sets_scale, smooth_total,
}
import ./light_tail { light_tail_caps }
import ./meaning { can_all_be_true }
import ./numbers { Finite, Uniform }
import ./outline { Outline, outline_of }
import ./proofs/room
import ./refusal { Refusal, check_consistent }
import ./site {
  Site, Steps, all_fit, certain, chance_from_steps, covers, input_at, is_covered,
  limits_are_outermost, sites_of, suit_axis, values_rise,
}
import ./spline { Styles, arcs_through }
import ./statement { Axis, Statement, agree_in_pairs, axis_of }
import ./vagueness { are_lopsided, are_vague, rises_from_a_limit }

pub fn fit_curve(statements: [Statement]) -> Curve fails Refusal {
  claim if succeeds {
    every statement in statements { honors(result, statement) }
  }

  claim if succeeds {
    every statement in statements { gives_chance(result, statement) }
  }

  claim if succeeds and axis_of(statements) is :ratio {
    every uniform: Uniform {
      (result.draw(uniform) == 0.0) == give_zero(statements, uniform)
    }
  }

  check_consistent(statements)
  build_curve(statements)
}

// A curve's draws rise, so its ends settle whether it keeps a limit.
pub fn honors(fitted: Curve, statement: Statement) -> Bool {
  match statement {
    :percentile(chance, value) => Steps.of(chance.units) is some(steps)
      and Uniform.of(chance_from_steps(steps)) is some(uniform)
      and fitted.draw(uniform) == value
    :at_least(limit) => fitted.draw(0.0) >= limit
    :ratio_scale => fitted.draw(0.0) >= 0.0
    :at_most(limit) => fitted.draw(1.0) <= limit
    :exactly(_, _) | :lower_tail(_) | :upper_tail(_) => true
  }
}

// Whether an exact value has a run of inputs that's as long as its chance.
pub spec fn gives_chance(fitted: Curve, statement: Statement) -> Bool {
  :exactly(chance, value) = statement else return true
  any start: Steps { is_run_of(fitted, value, start, chance.units) }
}

// Any other input that draws the value is 0, or is on the smooth part and was rounded to it.
pub spec fn is_run_of(fitted: Curve, value: F64, start: Int, steps: Int) -> Bool {
  start + steps <= certain and every uniform: Uniform {
    (input_at(start) < uniform <= input_at(start + steps))
      == (fitted.draw(uniform) == value
        and uniform > 0.0
        and fitted.piece_for(uniform).ramp is none)
  }
}

// Whether this input is within a chance that's stated for 0, counting from the lowest input.
pub spec fn give_zero(statements: [Statement], uniform: F64) -> Bool {
  any said in statements { gives_zero(said, uniform) }
}

spec fn gives_zero(said: Statement, uniform: F64) -> Bool {
  match said {
    :percentile(chance, value) | :exactly(chance, value) =>
      value == 0.0 and chance > 0 and uniform <= input_at(chance.units)
    :at_most(limit) => limit == 0.0
    else => false
  }
}

fn build_curve(statements: [Statement]) -> Curve fails Refusal {
  proved require agree_in_pairs(statements), can_all_be_true(statements)
  claim if succeeds {
    every statement in statements { honors(result, statement) }
  }

  claim if succeeds {
    every statement in statements { gives_chance(result, statement) }
  }

  claim if succeeds and axis_of(statements) is :ratio {
    every uniform: Uniform {
      (result.draw(uniform) == 0.0) == give_zero(statements, uniform)
    }
  }

  claim fails == are_vague(sites_of(statements), axis_of(statements))
  claim succeeds or fails :too_vague
  claim if rises_from_a_limit(statements) and fails {
    are_lopsided(sites_of(statements), axis_of(statements))
      and not statements.any(said => said is :at_most(_))
  }

  axis = axis_of(statements)
  sites = sites_of(statements)
  proof room.truth_needs_room(sites, statements)
  proof site.sites_suit_axis(sites, statements)
  slots = lay_out(sites, axis)
  total = smooth_total(sites)
  prove if total > 0 and rises_from_a_limit(statements) { sets_scale(sites, axis) }
  proof if rises_from_a_limit(statements) and statements.any(said => said is :at_most(_)) {
    two_limits_are_not_lopsided(statements, sites, slots, axis)
  }

  smooth_part = if total == 0 {
    none
  } else {
    some(fit_smooth_part(sites, slots, total, styles_of(statements, axis), axis))
  }

  fitted = assemble(sites, slots, smooth_part)
  prove every statement in statements { honors(fitted, statement) } by {
    serving_honors(fitted, sites, statement)
  }

  prove every statement in statements { gives_chance(fitted, statement) } by {
    masses_give_chance(fitted, sites, statement)
  }

  proof if axis is :ratio { zero_has_its_chance(fitted, sites, statements) }
  fitted
}

fn styles_of(statements: [Statement], axis: Axis) -> Styles {
  var styles = if axis is :ratio { Styles { lower: :light, upper: :light } } else { Styles {} }
  for statement in statements {
    if statement is :lower_tail(style) { styles.lower = style }
    if statement is :upper_tail(style) { styles.upper = style }
  }

  styles
}

fn fit_smooth_part(
  sites: [Site],
  slots: [Slot],
  total: Int,
  styles: Styles,
  axis: Axis,
) -> SmoothPart fails Refusal {
  proved require all_fit(sites), limits_are_outermost(sites), suit_axis(sites, axis)
  proved require values_rise(sites), is_layout(slots, sites), 0 < total == left_over(sites)
  proved require are_settled(slots, sites, sites.size, axis)
  claim fails == (not has_spread(slots, total, axis) or are_lopsided(sites, axis))
  claim if succeeds { result.total == total and result.axis == axis } else { fails :too_vague }

  outline = outline_of(slots, total, axis)
  if outline.is_too_vague() { fail :too_vague }
  Outline { knots, limits, .. } = take outline
  if knots.is_empty() {
    even = Arc.even(Bounds { low: limits.low, high: limits.high })
    return SmoothPart { total, knots, arcs: [even], axis }
  }

  caps = light_tail_caps(knots, styles, sites, total, axis)
  SmoothPart { total, knots, arcs: arcs_through(knots, limits, styles, axis, caps), axis }
}
