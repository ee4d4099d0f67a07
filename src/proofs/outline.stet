part of outline

// Whether the smooth part is fitted to this slot, with from `least` to `most` of it below.
spec fn is_anchor_within(slot: Slot, axis: Axis, least: Int, most: Int) -> Bool {
  slot.site.is_anchor(axis) and least <= slot.least <= most
}

proof fn share_is_inner(part: Int, total: Int) {
  require 0 < part < total <= certain

  claim rarest <= F64(part) / F64(total) <= 1.0 - rarest
}
