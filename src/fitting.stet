// Builds the curve that a list of statements describes.
import ./arc { Arc, Bounds, Knot }
import ./curve { Curve, Piece, Slope }
import ./layout { Slot, lay_out, smooth_total }
import ./meaning { can_all_be_true }
import ./proofs/room
import ./numbers { Finite, Uniform, rarest }
import ./refusal { Refusal, check_consistent }
import ./site { chance_from_steps, sites_of }
import ./spline { Styles, arcs_through }
import ./statement { Limits, Statement, agree_in_pairs }

pub fn fit_curve(statements: [Statement]) -> Curve fails Refusal {
  claim if succeeds {
    every statement in statements { honors(result, statement) }
  }

  check_consistent(statements)
  fitted = build_curve(statements)
  if not statements.all(statement => honors(fitted, statement)) {
    panic("a fitted curve meets every percentile and limit")
  }

  fitted
}

// A curve's draws rise, so its ends settle whether it keeps a limit.
pub fn honors(fitted: Curve, statement: Statement) -> Bool {
  match statement {
    :percentile(chance, value) =>
      Uniform.of(chance_from_steps(chance.units)) is some(uniform) and fitted.draw(uniform) == value
    :at_least(limit) => fitted.draw(0.0) >= limit
    :at_most(limit) => fitted.draw(1.0) <= limit
    :exactly(_, _) | :lower_tail(_) | :upper_tail(_) => true
  }
}

fn build_curve(statements: [Statement]) -> Curve fails Refusal {
  proved require agree_in_pairs(statements), can_all_be_true(statements)

  sites = sites_of(statements)
  proof room.truth_needs_room(sites, statements)
  slots = lay_out(sites)
  total = smooth_total(sites)
  if total == 0 { return assemble(slots, none) }
  assemble(slots, fit_smooth_part(slots, total, styles_of(statements)))
}

fn styles_of(statements: [Statement]) -> Styles {
  var styles = Styles {}
  for statement in statements {
    if statement is :lower_tail(style) { styles.lower = style }
    if statement is :upper_tail(style) { styles.upper = style }
  }

  styles
}

// The distribution that's left when the exact values are taken out. It has `total` of the chance.
data SmoothPart { total: Int, knots: List<Knot>, arcs: List<Arc> }

fn fit_smooth_part(slots: [Slot], total: Int, styles: Styles) -> SmoothPart fails Refusal {
  var knots = List<Knot>(), low = -F64.infinity(), high = F64.infinity()
  for slot in slots {
    if slot.site.ranks is none { continue }

    // A site that has all of the smooth part on one side is a limit for it.
    value = slot.site.value
    if slot.least == 0 {
      low = value
    } else if slot.least == total {
      high = min(high, value)
    } else {
      knots.push(Knot { chance: F64(slot.least) / F64(total), value })
    }
  }

  if knots.size + [low, high].count(limit => limit.is_finite()) < 2 { fail :too_vague }
  if knots.is_empty() {
    return SmoothPart { total, knots, arcs: [:even(Bounds { low, high })] }
  }

  SmoothPart { total, knots, arcs: arcs_through(knots, Limits { low, high }, styles) }
}

fn SmoothPart.arc_up_to(self, value: F64) -> read Arc {
  @arcs[@knots.partition_point(knot => knot.value < value)]
}

// How much of the smooth part the arcs put below this value.
fn SmoothPart.amount_below(self, value: F64) -> Int {
  (@arc_up_to(value).chance_at(value) * F64(@total)).round().to_int()
    else panic("an arc's chance is from 0 to 1")
}

// Lays pieces end to end, and counts the chance that has gone to slopes and to exact values.
type Builder { pieces: List<Piece> = [], smooth: Int = 0, mass: Int = 0, last_value: F64? = none }

fn assemble(slots: [Slot], smooth_part: SmoothPart?) -> Curve {
  var builder = Builder {}
  for slot in slots {
    value = slot.site.value
    if smooth_part is some(part) {
      // An exact value goes where the arcs cross it, unless that would move a percentile.
      builder.add_slope(part, part.amount_below(value).clamp(slot.least, slot.most), value)
    }

    builder.add_exact(value, slot.site.mass())
  }

  if smooth_part is some(part) { builder.add_slope(part, part.total, F64.infinity()) }
  Curve { pieces: builder.pieces }
}

// Adds the smooth part's next stretch, if there's any, until `smooth` of it has been laid.
fn Builder.add_slope(edit self, part: SmoothPart, smooth: Int, next_value: F64) {
  if smooth <= @smooth { return }

  // Where no site bounds a tail, it ends at its rarest value that a float can hold.
  arc = part.arc_up_to(next_value)
  low = @last_value else arc.value_at(rarest).clamp(F64.min_value(), next_value)
  high = Finite.of(next_value) else arc.value_at(1.0 - rarest).clamp(low, F64.max_value())

  from = chance_from_steps(@smooth + @mass)
  @smooth = smooth
  slope = Slope { arc, skipped: chance_from_steps(@mass), share: chance_from_steps(part.total) }
  @pieces.push(Piece { from, until: chance_from_steps(@smooth + @mass), low, high, slope })
}

fn Builder.add_exact(edit self, value: F64, mass: Int) {
  @last_value = value
  if mass == 0 { return }

  from = chance_from_steps(@smooth + @mass)
  @mass += mass
  until = chance_from_steps(@smooth + @mass)
  @pieces.push(Piece { from, until, low: value, high: value, slope: none })
}
