part of layout

spec fn can_be_ordered(slots: [Slot]) -> Bool {
  every j in 0..slots.size {
    every i in 0..=j { slots[i].least <= slots[j].most }
  }
}

spec fn is_narrowing(slots: [Slot], wider: [Slot]) -> Bool {
  slots.size == wider.size and every i in 0..slots.size {
    identical(slots[i].site, wider[i].site)
      and wider[i].least <= slots[i].least <= slots[i].most <= wider[i].most
  }
}

spec fn part_way(slot: Slot, steps: Int, out_of: Int) -> Int {
  opaque

  claim if steps == 0 { result == slot.least }

  slot.least + (slot.most - slot.least) * steps / max(out_of, 1)
}

proof fn part_way_rises(low: Slot, high: Slot, steps: Int, out_of: Int) {
  require low.least <= low.most <= high.most,
    low.least <= high.least <= high.most,
    0 < steps < out_of

  claim part_way(low, steps, out_of) <= part_way(high, steps, out_of)
  claim part_way(high, steps - 1, out_of) <= part_way(high, steps, out_of)

  prove part_way(low, steps, out_of) * out_of <= low.least * (out_of - steps) + low.most * steps
}

// The part of `used_by` that's smooth.
spec fn smooth_used_by(sites: [Site], count: Int) -> Int {
  used_by(sites, count) - mass_of_first(sites, count)
}

proof fn smooth_use_rises(sites: [Site], fewer: Int, more: Int) {
  require 0 <= fewer <= more <= sites.size
  decreases more

  claim smooth_used_by(sites, fewer) <= smooth_used_by(sites, more)

  if fewer < more { smooth_use_rises(sites, fewer, more - 1) }
}

pub proof fn mass_rises(sites: [Site], fewer: Int, more: Int) {
  require 0 <= fewer <= more <= sites.size
  decreases more

  claim mass_of_first(sites, fewer) <= mass_of_first(sites, more)

  if fewer < more { mass_rises(sites, fewer, more - 1) }
}

// What `has_room` uses lies between every floor and ceiling, and rises.
proof fn floors_are_under_ceilings(sites: [Site], i: Int, j: Int) {
  require all_fit(sites), limits_are_outermost(sites), 0 <= i <= j < sites.size

  claim floor_at(sites, i) <= ceiling_at(sites, j)

  // The sites up to a later one need at least as much of the smooth part.
  smooth_use_rises(sites, i + 1, j + 1)
}

// Whether each slot's ends come from the slots that it has to stay in order with.
spec fn is_forced(slots: [Slot], wider: [Slot]) -> Bool {
  slots.size == wider.size
    and (every i in 0..slots.size {
      any j in 0..=i { slots[i].least == wider[j].least }
    })
    and every i in 0..slots.size {
      any j in i..slots.size { slots[i].most == wider[j].most }
    }
}

spec fn are_widest(slots: [Slot], sites: [Site]) -> Bool {
  (every i in 0..slots.size {
    any j in 0..=i { slots[i].least == floor_at(sites, j) }
  })
    and every i in 0..slots.size {
      any j in i..slots.size { slots[i].most == ceiling_at(sites, j) }
    }
}

proof fn outer_slots_are_free(slots: [Slot], sites: [Site], lowest: Int, highest: Int, axis: Axis) {
  require all_fit(sites),
    suit_axis(sites, axis),
    limits_are_outermost(sites),
    slots.size == sites.size,
    are_widest(slots, sites)
  require 0 <= lowest < highest < sites.size, left_over(sites) > 0
  require every i in 0..sites.size { not sites[i].is_anchor(axis) or lowest <= i <= highest }

  claim slots[lowest].least <= floor_at(sites, lowest)
  claim slots[highest].most > 0

  smooth_use_rises(sites, 0, highest)
}

proof fn widest_slot_is_range(slots: [Slot], sites: [Site], i: Int) {
  require is_layout(slots, sites), are_widest(slots, sites), 0 <= i < sites.size

  claim slots[i].least == least_below(sites, i) and slots[i].most == most_below(sites, i)
  claim slots[i].is_loose() == has_choice(sites, i)
}

proof fn loose_slots_have_choices(slots: [Slot], sites: [Site], count: Int) {
  require is_layout(slots, sites), are_widest(slots, sites), 0 <= count <= sites.size
  decreases count

  claim slots[..count].count(slot => slot.is_loose()) == choices_in_first(sites, count)

  if count > 0 {
    loose_slots_have_choices(slots, sites, count - 1)
    widest_slot_is_range(slots, sites, count - 1)
  }
}

// This is `smooth_below` in the terms that `lay_out` works in.
proof fn widest_slot_decides(slots: [Slot], sites: [Site], i: Int, axis: Axis) {
  require is_layout(slots, sites), are_widest(slots, sites), 0 <= i < sites.size

  spec settled = slots[..i].count(slot => slot.is_loose()) + 1
  spec place = part_way(slots[i], settled, slots.count(slot => slot.is_loose()) + 1)

  claim smooth_below(sites, i, axis)
    == if not slots[i].is_loose() {
      slots[i].least
    } else if is_last_of_several_anchors(sites, i, axis) {
      max(place, 1)
    } else {
      place
    }

  widest_slot_is_range(slots, sites, i)
  loose_slots_have_choices(slots, sites, sites.size)
}
