// The points that the smooth part is fitted to, and whether they're enough to set its scale.

part proofs/outline

import ./arc { Knot }
import ./layout { Slot, are_in_order }
import ./numbers { rarest }
import ./site { Steps, certain }
import ./statement { Axis, Limits }

// The smooth part passes through the knots, and ends at the limits. Those may be percentiles, if
// exact values take all of the chance beyond them. A knot's chance is rounded, so the smooth part's
// `total` and the amount that's below the last knot are also kept exactly.
pub data Outline { knots: List<Knot>, limits: Limits, total: Steps, below_last_knot: Steps }

// A scale needs two points. If they're a knot and the only limit, a quarter of the chance has to
// lie between them, since a shorter stretch would set an absurd scale for the open side.
pub fn Outline.is_too_vague(self) -> Bool {
  (has_low, has_high) = (@limits.low.is_finite(), @limits.high.is_finite())
  match @knots {
    [] => not (has_low and has_high)
    [_] if has_low and not has_high => 4 * @below_last_knot < @total
    [_] if has_high and not has_low => 4 * (@total - @below_last_knot) < @total
    [_] => not (has_low or has_high)
    else => false
  }
}

pub fn outline_of(slots: [Slot], total: Int, axis: Axis) -> Outline {
  proved require every j in 0..slots.size {
    every i in 0..j { slots[i].site.value < slots[j].site.value }
  }

  proved require 0 < total <= certain,
    are_in_order(slots),
    every slot in slots { 0 <= slot.least <= total }

  var knots = List<Knot>(), low = -F64.infinity(), high = F64.infinity()
  var below_last_knot: Steps = 0
  for done, slot in slots {
    invariant low.is_finite() == any i in 0..done { is_anchor_within(slots[i], axis, 0, 0) }
    invariant high.is_finite()
      == any i in 0..done { is_anchor_within(slots[i], axis, total, total) }
    invariant (knots.size > 0)
      == any i in 0..done { is_anchor_within(slots[i], axis, 1, total - 1) }
    invariant (knots.size > 1) == any j in 0..done {
      is_anchor_within(slots[j], axis, 1, total - 1)
        and any i in 0..j { is_anchor_within(slots[i], axis, 1, total - 1) }
    }

    invariant if knots.size == 1 {
      every i in 0..done {
        if is_anchor_within(slots[i], axis, 1, total - 1) { slots[i].least == below_last_knot }
      }
    }

    invariant low < high
    invariant every i in done..slots.size { low < slots[i].site.value }
    invariant every knot in knots {
      every i in done..slots.size { knot.value < slots[i].site.value }
    }

    if not slot.site.is_anchor(axis) { continue }

    // A site that has all of the smooth part on one side is a limit for it.
    value = slot.site.value
    if slot.least == 0 {
      low = value
    } else if slot.least == total {
      high = min(high, value)
    } else {
      proof share_is_inner(slot.least, total)
      knots.push(Knot { chance: F64(slot.least) / F64(total), value })
      below_last_knot = slot.least
    }
  }

  Outline { knots, limits: Limits { low, high }, total, below_last_knot }
}
