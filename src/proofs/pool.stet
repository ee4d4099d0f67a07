part of pool

pub spec fn is_sound(own: Range) -> Bool {
  own.lowest <= own.highest and own.lowest.is_finite() and own.highest.is_finite()
}

pub spec fn is_at_most(less: Range, more: Range) -> Bool {
  less.lowest <= more.lowest and less.highest <= more.highest
}

pub proof fn confine_rises(less: Range, more: Range, a: F64, b: F64) {
  require is_sound(less), is_sound(more), is_at_most(less, more), a <= b

  claim less.confine(a) <= more.confine(b) and less.confine(a).is_finite()
}

pub proof fn range_rises(members: [Member], a: Uniform, b: Uniform) {
  require a <= b
  decreases members.size

  claim is_at_most(range_of(members, a), range_of(members, b))
  claim members.size == 0 or (is_sound(range_of(members, a)) and is_sound(range_of(members, b)))

  if members.last() is some(last) {
    rest = members[..members.size - 1]
    range_rises(rest, a, b)
    curve.curve_rises(last.estimate.curve, a, b)
  }
}

pub proof fn range_is_within(members: [Member], uniform: Uniform, low: F64, high: F64) {
  require low <= high, every member in members { low <= member.estimate.draw(uniform) <= high }
  decreases members.size

  claim low <= range_of(members, uniform).lowest and range_of(members, uniform).highest <= high

  if members.size > 0 {
    range_is_within(members[..members.size - 1], uniform, low, high)
  }
}

pub proof fn range_spans(members: [Member], own: Estimate, uniform: Uniform) {
  require any member in members { identical(member.estimate, own) }
  decreases members.size

  claim range_of(members, uniform).lowest <= own.draw(uniform) <= range_of(members, uniform).highest

  rest = members[..members.size - 1]
  last = members[members.size - 1]
  range_rises(rest, uniform, uniform)
  curve.curve_rises(last.estimate.curve, uniform, uniform)
  if not identical(last.estimate, own) { range_spans(rest, own, uniform) }
}
