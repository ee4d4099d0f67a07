part of assembly

spec fn Builder.end(self) -> F64 { input_at(@smooth + @mass) }

spec fn adds_piece(before: Builder, after: Builder, piece: Piece) -> Bool {
  identical(after.pieces, before.pieces + [piece])
    and piece.from == before.end()
    and piece.until == after.end()
}

spec fn adds_ramp(before: Builder, after: Builder, next_value: F64) -> Bool {
  if after.smooth <= before.smooth { return identical(after, before) }
  piece = after.pieces.last() else return false
  avoids_zero = piece.ramp?.axis == :ratio and before.last_value == 0.0
  adds_piece(before, after, piece)
    and after.mass == before.mass
    and piece.ramp is not none
    and (if avoids_zero {
      piece.low > 0.0
    } else {
      piece.low == (before.last_value else piece.low)
    })
    and (piece.high == next_value or not next_value.is_finite())
}

spec fn adds_exact(before: Builder, after: Builder, value: F64, mass: Int) -> Bool {
  if after.smooth != before.smooth or after.mass != before.mass + mass { return false }
  if not (after.last_value is some(last) and last == value) { return false }
  if mass == 0 { return identical(after.pieces, before.pieces) }
  piece = after.pieces.last() else return false
  adds_piece(before, after, piece)
    and piece.ramp is none
    and piece.low == value
    and piece.high == value
}

// Whether the pieces run from 0 to the builder's end without a gap, and rise to `top` at most.
spec fn Builder.is_joined(self, top: F64) -> Bool {
  last = @pieces.last() else return @smooth + @mass == 0
  @pieces[0].from == 0.0
    and last.until == @end()
    and last.high <= top
    and every i in 1..@pieces.size {
      @pieces[i - 1].until == @pieces[i].from and @pieces[i - 1].high <= @pieces[i].low
    }
}

spec fn Builder.is_after(self, sites: [Site], slots: [Slot], count: Int) -> Bool {
  if @mass != mass_of_first(sites, count) { return false }
  slot = slots.get(count - 1) else return @smooth == 0 and @last_value is none and @pieces.size == 0
  slot.least <= @smooth <= slot.most
    and @last_value is some(last)
    and last == slot.site.value
    and @is_joined(last)
}

spec fn Builder.has_laid(self, sites: [Site], slots: [Slot], count: Int) -> Bool {
  @is_after(sites, slots, count) and serve_all(@pieces, sites, count)
}

proof fn slot_is_next(builder: Builder, sites: [Site], slots: [Slot], i: Int) {
  require values_rise(sites),
    is_layout(slots, sites),
    0 <= i < slots.size,
    builder.is_after(sites, slots, i)

  claim 0 <= slots[i].least <= slots[i].most <= left_over(sites) and builder.smooth <= slots[i].most
  claim slots[i].most + builder.mass + slots[i].site.mass() <= certain
  claim if builder.last_value is some(last) { last < slots[i].site.value }
}

proof fn site_is_laid(
  before: Builder,
  ramped: Builder,
  after: Builder,
  sites: [Site],
  slots: [Slot],
  i: Int,
) {
  require values_rise(sites),
    limits_are_outermost(sites),
    is_layout(slots, sites),
    0 <= i < slots.size
  require before.has_laid(sites, slots, i), slots[i].least <= ramped.smooth <= slots[i].most
  require adds_ramp(before, ramped, sites[i].value),
    adds_exact(ramped, after, sites[i].value, sites[i].mass())

  claim after.has_laid(sites, slots, i + 1)

  slot_is_next(before, sites, slots, i)
  inputs_rise(0, certain)
  if sites[i].ranks is some(ranks) {
    prove every rank in max(ranks.first, 1)..=min(ranks.last, certain - 1) {
      pass_through(after.pieces, rank, sites[i].value)
    } by {
      // The layout ends the previous site before this rank.
      prove before.smooth + before.mass < rank
      rank_is_met(before, ramped, after, sites[i], rank)
    }
  }

  prove meet_ranks(after.pieces, sites[i])
  prove before.pieces.size <= after.pieces.size
    and identical(after.pieces[..before.pieces.size], before.pieces)
  prove every k in 0..i { meet_ranks(after.pieces, sites[k]) }

  joined_pieces_are_under(after, sites[i].value, 0)
}

// A rank is either at the end of the ramp that leads to its site, or within the site's own chance.
proof fn rank_is_met(before: Builder, ramped: Builder, after: Builder, site: Site, rank: Steps) {
  require adds_ramp(before, ramped, site.value), adds_exact(ramped, after, site.value, site.mass())
  require before.smooth + before.mass < rank,
    ramped.smooth + ramped.mass <= rank <= after.smooth + after.mass <= certain

  claim pass_through(after.pieces, rank, site.value)

  inputs_rise(ramped.smooth + ramped.mass, rank)
}

proof fn joined_pieces_are_under(builder: Builder, top: F64, from: Int) {
  require builder.is_joined(top), 0 <= from <= builder.pieces.size
  decreases builder.pieces.size - from

  claim every i in from..builder.pieces.size { builder.pieces[i].high <= top }

  if from < builder.pieces.size { joined_pieces_are_under(builder, top, from + 1) }
}

proof fn curve_is_complete(before: Builder, after: Builder, sites: [Site], slots: [Slot]) {
  require values_rise(sites), limits_are_outermost(sites), is_layout(slots, sites), sites.size > 0
  require before.has_laid(sites, slots, sites.size)
  require adds_ramp(before, after, F64.infinity()), after.smooth == left_over(sites)

  claim after.is_joined(F64.infinity()) and after.end() == 1.0 and after.pieces.size > 0
  claim serve_all(after.pieces, sites, sites.size)

  inputs_rise(0, certain)
}

proof fn mass_is_laid(
  before: Builder,
  ramped: Builder,
  after: Builder,
  sites: [Site],
  slots: [Slot],
  i: Int,
) {
  require values_rise(sites), is_layout(slots, sites), 0 <= i < slots.size
  require before.is_after(sites, slots, i),
    match_masses(before.pieces, sites, i),
    after.smooth + after.mass <= certain
  require adds_ramp(before, ramped, sites[i].value),
    adds_exact(ramped, after, sites[i].value, sites[i].mass())

  claim match_masses(after.pieces, sites, i + 1)
}
