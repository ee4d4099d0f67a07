// Shares out the chance that exact values leave, which is the smooth part, among the gaps between
// sites.
import ./site { Site, whole }

// A site, and how much of the smooth part may lie below it.
pub data Slot { site: Site, least: Int, most: Int }

pub fn smooth_total(sites: [Site]) -> Int { whole - sites.sum(site => site.mass()) }

// Returns a slot for each site. One that has ranks is settled, so its `least` equals its `most`.
// The others may go anywhere in their range, as long as they stay in order. There has to be room
// for the sites.
pub fn lay_out(sites: [Site]) -> List<Slot> {
  var slots = widest_slots(sites)

  // A percentile that falls on an exact value may lie anywhere within that value's chance. One such
  // site goes in the middle of its range. Several are staggered, or they could all land together.
  loose = slots.count(slot => slot.site.ranks is not none and slot.least < slot.most)
  lowest = sites.find_where(site => site.ranks is not none)
  highest = sites.find_last_where(site => site.ranks is not none)
  var settled = 0
  for i, edit slot in slots {
    if slot.site.ranks is none or slot.least == slot.most { continue }
    settled += 1
    slot.least += Int(i128(slot.most - slot.least) * settled / (loose + 1))

    // If all of them were rounded down to 0, they would set no scale.
    if highest == i and lowest != i { slot.least = max(slot.least, 1) }
    slot.most = slot.least
  }

  keep_in_order(edit slots)
  slots
}

fn widest_slots(sites: [Site]) -> List<Slot> {
  var slots = List<Slot>(), mass_below = 0
  total = smooth_total(sites)
  for site in sites {
    var slot = Slot { site, least: 0, most: total }
    if site.ranks is some(ranks) {
      slot.least = max(ranks.last - mass_below - site.mass(), 0)
      slot.most = min(ranks.first - mass_below, total)

      // The previous site has to end before this percentile, or that value would be drawn for it.
      if ranks.starts_at_percentile() and edit slots.last() is some(previous) {
        previous.most = min(previous.most, ranks.first - mass_below - 1)
      }
    }

    slots.push(slot)
    mass_below += site.mass()
  }

  keep_in_order(edit slots)
  slots
}

fn keep_in_order(edit slots: [Slot]) {
  for i in 1..slots.size { slots[i].least = max(slots[i].least, slots[i - 1].least) }
  for i in reverse 1..slots.size { slots[i - 1].most = min(slots[i - 1].most, slots[i].most) }
}
