// Shares out the chance that exact values leave, which is the smooth part, among the gaps between
// sites.

part proofs/layout

import ./site { Site, all_fit, fits_at, limits_are_outermost, suit_axis, used_by, certain }
import ./statement { Axis }

// A site, and how much of the smooth part may lie below it.
pub data Slot { site: Site, least: Int, most: Int }

pub fn smooth_total(sites: [Site]) -> Int {
  proved require all_fit(sites)
  claim result == left_over(sites) and 0 <= result <= certain

  certain - sites.sum(site => site.mass())
}

// Returns a slot for each site. One that has ranks is settled, so its `least` equals its `most`.
// The others may go anywhere in their range, as long as they stay in order. There has to be room
// for the sites.
pub fn lay_out(sites: [Site], axis: Axis) -> List<Slot> {
  proved require all_fit(sites), limits_are_outermost(sites), suit_axis(sites, axis)
  claim is_layout(result, sites)
  claim every slot in result { not slot.is_loose() }
  claim are_settled(result, sites, sites.size, axis)
  claim if left_over(sites) > 0 {
    has_spread(result, left_over(sites), axis) == sets_scale(sites, axis)
  }

  var slots = widest_slots(sites)
  spec widest = slots

  // A percentile that falls on an exact value may lie anywhere within that value's chance. One such
  // site goes in the middle of its range. Several are staggered, or they could all land together.
  loose = slots.count(slot => slot.is_loose())
  lowest = sites.find_where(site => site.is_anchor(axis))
  highest = sites.find_last_where(site => site.is_anchor(axis))
  var settled = 0
  for i in 0..slots.size {
    invariant settled == widest[..i].count(slot => slot.is_loose())
    invariant every k in i..slots.size { identical(slots[k], widest[k]) }
    invariant is_narrowing(slots, widest)
    invariant can_be_ordered(slots)
    invariant are_settled(slots, sites, i, axis)
    invariant if lowest is some(k) and widest[k].is_loose() {
      slots[k].least < widest[k].most and (k >= i or slots[k].most == slots[k].least)
    }

    invariant if highest is some(k) and lowest != k and k < i and widest[k].most > 0 {
      slots[k].least > 0
    }

    invariant every k in 0..i {
      every later in i..slots.size {
        if widest[later].is_loose() {
          slots[k].least <= part_way(widest[later], settled, loose + 1)
        }
      }
    }

    proof widest_slot_decides(widest, sites, i, axis)
    if not slots[i].is_loose() { continue }
    settled += 1
    prove settled <= loose
    var place = slots[i].part_way(settled, loose + 1)
    prove every later in i..slots.size {
      max(place, part_way(widest[later], settled - 1, loose + 1))
        <= part_way(widest[later], settled, loose + 1)
    } by {
      part_way_rises(widest[i], widest[later], settled, loose + 1)
    }

    // If all of them were rounded down to 0, they would set no scale.
    if highest == i and lowest != i { place = max(place, 1) }
    prove place == smooth_below(sites, i, axis)
    slots[i].least = place
    slots[i].most = place
  }

  keep_in_order(edit slots)
  proof if lowest is some(low)
      and highest is some(high)
      and left_over(sites) > 0
      and sets_scale(sites, axis) {
    outer_slots_are_free(widest, sites, low, high, axis)
    prove are_spread(slots[low], slots[high], left_over(sites), axis)
  }

  slots
}

fn Slot.is_loose(self) -> Bool { @site.ranks is not none and @least < @most }

fn Slot.part_way(self, steps: Int, out_of: Int) -> Int {
  proved require 0 <= @least < @most <= certain, 0 <= steps < out_of
  claim result == part_way(self, steps, out_of) and @least <= result < @most

  @least + Int(i128(@most - @least) * steps / out_of)
}

fn widest_slots(sites: [Site]) -> List<Slot> {
  proved require all_fit(sites), limits_are_outermost(sites)
  claim is_layout(result, sites)
  claim are_widest(result, sites)

  var slots = List<Slot>(), mass_below = 0
  total = smooth_total(sites)
  for done, site in sites {
    invariant slots.size == done and mass_below == mass_of_first(sites, done)
    invariant every i in 0..done {
      identical(slots[i].site, sites[i]) and slots[i].least == floor_at(sites, i)
    }

    invariant every i in 0..done - 1 { slots[i].most == ceiling_at(sites, i) }
    invariant done == 0 or slots[done - 1].most == own_ceiling_at(sites, done - 1)

    var slot = Slot { site, least: 0, most: total }
    if site.ranks is some(ranks) {
      slot.least = max(ranks.last - mass_below - site.mass(), 0)
      slot.most = min(ranks.first - mass_below, total)

      // The previous site has to end before this percentile, or that value would be drawn for it.
      if ranks.starts_at_percentile() and edit slots.last() is some(previous) {
        previous.most = min(previous.most, ranks.first - mass_below - 1)
      }
    }

    slots.push(slot)
    mass_below += site.mass()
  }

  prove every j in 0..sites.size {
    every i in 0..=j { floor_at(sites, i) <= ceiling_at(sites, j) }
  } by {
    floors_are_under_ceilings(sites, i, j)
  }

  keep_in_order(edit slots)
  slots
}

fn keep_in_order(edit slots: [Slot]) {
  proved require can_be_ordered(slots)
  claim is_narrowing(slots, old slots) and are_in_order(slots)
  claim is_forced(slots, old slots)

  for i in 1..slots.size {
    invariant is_narrowing(slots, old slots) and can_be_ordered(slots)
    invariant every k in 0..min(i, slots.size) {
      every j in 0..k { slots[j].least <= slots[k].least }
    }

    slots[i].least = max(slots[i].least, slots[i - 1].least)
  }

  for i in reverse 1..slots.size {
    invariant every k in 0..slots.size {
      every j in max(i - 1, 0)..k { slots[j].most <= slots[k].most }
    }

    slots[i - 1].most = min(slots[i - 1].most, slots[i].most)
  }
}

// Whether every percentile and limit is met, wherever each site goes in its slot.
pub spec fn is_layout(slots: [Slot], sites: [Site]) -> Bool {
  slots.size == sites.size and are_in_order(slots) and every i in 0..slots.size {
    identical(slots[i].site, sites[i])
      and floor_at(sites, i) <= slots[i].least <= slots[i].most <= ceiling_at(sites, i)
  }
}

// Whether each of the first few sites that has ranks is left just the place that it should have.
pub spec fn are_settled(slots: [Slot], sites: [Site], count: Int, axis: Axis) -> Bool {
  every i in 0..min(count, slots.size) {
    if sites.get(i)?.ranks is not none {
      slots[i].least == smooth_below(sites, i, axis) and slots[i].most == slots[i].least
    }
  }
}

// Whether there are two anchors, and the lowest needn't have all of the smooth part below it.
pub spec fn sets_scale(sites: [Site], axis: Axis) -> Bool {
  lowest = sites.find_where(site => site.is_anchor(axis)) else return false
  floor_at(sites, lowest) < left_over(sites)
    and any i in lowest + 1..sites.size { sites[i].is_anchor(axis) }
}

// Whether the smooth part has two points to be fitted through.
pub spec fn has_spread(slots: [Slot], total: Int, axis: Axis) -> Bool {
  any j in 0..slots.size {
    any i in 0..j { are_spread(slots[i], slots[j], total, axis) }
  }
}

pub spec fn are_spread(low: Slot, high: Slot, total: Int, axis: Axis) -> Bool {
  low.site.is_anchor(axis) and high.site.is_anchor(axis) and low.least < total and high.least > 0
}

pub spec fn are_in_order(slots: [Slot]) -> Bool {
  every j in 0..slots.size {
    every i in 0..j {
      slots[i].least <= slots[j].least and slots[i].most <= slots[j].most
    }
  }
}

pub spec fn mass_of_first(sites: [Site], count: Int) -> Int {
  claim result >= 0

  if not (0 < count <= sites.size) { return 0 }
  mass_of_first(sites, count - 1) + sites[count - 1].mass()
}

pub spec fn left_over(sites: [Site]) -> Int { certain - mass_of_first(sites, sites.size) }

// With less of the smooth part below it, the site would end before its last rank.
pub spec fn floor_at(sites: [Site], i: Int) -> Int {
  ranks = sites.get(i)?.ranks else return 0
  max(ranks.last - mass_of_first(sites, i + 1), 0)
}

// With more, it would start after its first rank.
pub spec fn own_ceiling_at(sites: [Site], i: Int) -> Int {
  ranks = sites.get(i)?.ranks else return left_over(sites)
  min(ranks.first - mass_of_first(sites, i), left_over(sites))
}

// Nor may it reach the next site's percentile.
pub spec fn ceiling_at(sites: [Site], i: Int) -> Int {
  if sites.get(i + 1)?.ranks is some(next) and next.starts_at_percentile() {
    return min(own_ceiling_at(sites, i), next.first - mass_of_first(sites, i + 1) - 1)
  }

  own_ceiling_at(sites, i)
}

// How much of the smooth part lies below a site that has ranks. If n sites have a choice, the kth
// goes k / (n + 1) of the way through its range, so a lone one goes halfway.
pub spec fn smooth_below(sites: [Site], i: Int, axis: Axis) -> Int {
  opaque
  (least, most) = (least_below(sites, i), most_below(sites, i))
  if not has_choice(sites, i) { return least }
  place = least
    + (most - least) * choices_in_first(sites, i + 1) / (choices_in_first(sites, sites.size) + 1)

  // The highest of several anchors is never rounded down to nothing.
  if is_last_of_several_anchors(sites, i, axis) { max(place, 1) } else { place }
}

// The sites stay in order, so each has to clear every floor up to its own.
spec fn least_below(sites: [Site], i: Int) -> Int {
  claim every j in 0..=i { floor_at(sites, j) <= result }
  claim i < 0 or any j in 0..=i { floor_at(sites, j) == result }

  if i <= 0 { floor_at(sites, 0) } else { max(least_below(sites, i - 1), floor_at(sites, i)) }
}

// It also has to stay under every ceiling from its own on.
spec fn most_below(sites: [Site], i: Int) -> Int {
  decreases sites.size - i

  claim every j in i..sites.size { result <= ceiling_at(sites, j) }
  claim i >= sites.size or any j in i..sites.size { result == ceiling_at(sites, j) }

  if i >= sites.size - 1 { return ceiling_at(sites, i) }
  min(ceiling_at(sites, i), most_below(sites, i + 1))
}

spec fn has_choice(sites: [Site], i: Int) -> Bool {
  sites.get(i)?.ranks is not none and least_below(sites, i) < most_below(sites, i)
}

spec fn choices_in_first(sites: [Site], count: Int) -> Int {
  claim result >= 0

  if count <= 0 { return 0 }
  choices_in_first(sites, count - 1) + if has_choice(sites, count - 1) { 1 } else { 0 }
}

spec fn is_last_of_several_anchors(sites: [Site], i: Int, axis: Axis) -> Bool {
  sites.find_last_where(site => site.is_anchor(axis)) == i
    and sites.find_where(site => site.is_anchor(axis)) != i
}
