// Builds the curve that a list of statements describes.

part proofs/fitting

import ./arc { Arc, Bounds, Knot }
import ./assembly {
  SmoothPart, assemble, is_mass_of, match_masses, runs_from, passes_through, serve_all,
}
import ./curve { Curve }
import ./layout { Slot, lay_out, smooth_total }
import ./meaning { can_all_be_true }
import ./proofs/room
import ./numbers { Finite, Uniform, rarest }
import ./refusal { Refusal, check_consistent }
import ./site { Site, Steps, covers, input_at, is_covered, chance_from_steps, sites_of }
import ./spline { Styles, arcs_through }
import ./statement { Limits, Statement, agree_in_pairs }

pub fn fit_curve(statements: [Statement]) -> Curve fails Refusal {
  claim if succeeds {
    every statement in statements { honors(result, statement) }
  }

  claim if succeeds {
    every statement in statements { gives_chance(result, statement) }
  }

  check_consistent(statements)
  build_curve(statements)
}

// A curve's draws rise, so its ends settle whether it keeps a limit.
pub fn honors(fitted: Curve, statement: Statement) -> Bool {
  match statement {
    :percentile(chance, value) => Steps.of(chance.units) is some(steps)
      and Uniform.of(chance_from_steps(steps)) is some(uniform)
      and fitted.draw(uniform) == value
    :at_least(limit) => fitted.draw(0.0) >= limit
    :at_most(limit) => fitted.draw(1.0) <= limit
    :exactly(_, _) | :lower_tail(_) | :upper_tail(_) => true
  }
}

// Whether an exact value has a run of inputs that's as long as its chance.
pub spec fn gives_chance(fitted: Curve, statement: Statement) -> Bool {
  :exactly(chance, value) = statement else return true
  any start: Steps { is_run_of(fitted, value, start, chance.units) }
}

// Any other input that draws the value is 0, or is on the smooth part and was rounded to it.
pub spec fn is_run_of(fitted: Curve, value: F64, start: Int, steps: Int) -> Bool {
  start + steps <= site.whole and every uniform: Uniform {
    (input_at(start) < uniform <= input_at(start + steps))
      == (fitted.draw(uniform) == value
        and uniform > 0.0
        and fitted.piece_for(uniform).slope is none)
  }
}

fn build_curve(statements: [Statement]) -> Curve fails Refusal {
  proved require agree_in_pairs(statements), can_all_be_true(statements)
  claim if succeeds {
    every statement in statements { honors(result, statement) }
  }

  claim if succeeds {
    every statement in statements { gives_chance(result, statement) }
  }

  sites = sites_of(statements)
  proof room.truth_needs_room(sites, statements)
  slots = lay_out(sites)
  total = smooth_total(sites)
  smooth_part = if total == 0 {
    none
  } else {
    some(fit_smooth_part(slots, total, styles_of(statements)))
  }

  fitted = assemble(sites, slots, smooth_part)
  prove every statement in statements { honors(fitted, statement) } by {
    serving_honors(fitted, sites, statement)
  }

  prove every statement in statements { gives_chance(fitted, statement) } by {
    masses_give_chance(fitted, sites, statement)
  }

  fitted
}

fn styles_of(statements: [Statement]) -> Styles {
  var styles = Styles {}
  for statement in statements {
    if statement is :lower_tail(style) { styles.lower = style }
    if statement is :upper_tail(style) { styles.upper = style }
  }

  styles
}

fn fit_smooth_part(slots: [Slot], total: Int, styles: Styles) -> SmoothPart fails Refusal {
  var knots = List<Knot>(), low = -F64.infinity(), high = F64.infinity()
  for slot in slots {
    if slot.site.ranks is none { continue }

    // A site that has all of the smooth part on one side is a limit for it.
    value = slot.site.value
    if slot.least == 0 {
      low = value
    } else if slot.least == total {
      high = min(high, value)
    } else {
      knots.push(Knot { chance: F64(slot.least) / F64(total), value })
    }
  }

  if knots.size + [low, high].count(limit => limit.is_finite()) < 2 { fail :too_vague }
  if knots.is_empty() {
    return SmoothPart { total, knots, arcs: [:even(Bounds { low, high })] }
  }

  SmoothPart { total, knots, arcs: arcs_through(knots, Limits { low, high }, styles) }
}
