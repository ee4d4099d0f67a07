// What a person can say about an uncertain quantity.

// A probability, where 1 is certainty. It's an exact decimal so that chances of 0.1, 0.2 and 0.7
// add up to exactly 1, and no verdict on a contradiction depends on rounding.
pub type Chance = Decimal(15)

// How fast the chances fade beyond the outermost percentile: like a normal distribution's, like an
// exponential's, or like a power law's.
pub type TailStyle = light | medium | heavy

// What the curve is fitted to: the values themselves, or on the ratio scale their logarithms.
// Values are always kept in the user's units, and this only says how to measure the distances
// between them.
pub type Axis = linear | ratio

pub type Statement =
  // The value is the smallest that the quantity stays at or under with this chance.
  | percentile(Chance, F64)
  // The quantity is exactly the value with this chance.
  | exactly(Chance, F64)
  | at_least(F64)
  | at_most(F64)
  | lower_tail(TailStyle)
  | upper_tail(TailStyle)
  // The quantity is at least 0, and the curve is fitted to its logarithm.
  | ratio_scale

Statement is Shown {
  fn text(self) -> Text {
    match self {
      :percentile(chance, value) => "the {percent(chance)} point is {value}"
      :exactly(chance, value) => "exactly {value} has a {percent(chance)} chance"
      :at_least(limit) => "it's at least {limit}"
      :at_most(limit) => "it's at most {limit}"
      :lower_tail(style) => "the lower tail is {style.name}"
      :upper_tail(style) => "the upper tail is {style.name}"
      :ratio_scale => "it's on a ratio scale"
    }
  }
}

type Percent = Decimal(13)

pub fn percent(chance: Chance) -> Text {
  "{Percent.units(chance.units).text().without_trailing_zeros()}%"
}

// Whether the statement makes sense by itself. A percentile at 0 or 1 doesn't, since it could mean
// a hard limit or just a very unlikely value.
pub fn Statement.is_valid(self) -> Bool {
  match self {
    :percentile(chance, value) => 0 < chance < 1 and value.is_finite()
    :exactly(chance, value) => 0 <= chance <= 1 and value.is_finite()
    :at_least(limit) | :at_most(limit) => limit.is_finite()
    :lower_tail(_) | :upper_tail(_) | :ratio_scale => true
  }
}

// Whether no distribution could make both statements true.
pub fn Statement.contradicts(self, other: Statement) -> Bool {
  require @is_valid(), other.is_valid()

  rules_out(self, other) or rules_out(other, self)
}

// Whether each statement is valid, and no two contradict each other.
pub spec fn agree_in_pairs(statements: [Statement]) -> Bool {
  (every said in statements { said.is_valid() }) and every a in statements {
    every b in statements { not a.contradicts(b) }
  }
}

// Covers each kind of pair in one order only.
fn rules_out(a: Statement, b: Statement) -> Bool {
  require a.is_valid(), b.is_valid()

  match (a, b) {
    (:percentile(p, x), :percentile(q, y)) => x < y and p >= q
    (:percentile(p, x), :exactly(mass, y)) => (y < x and mass >= p) or (y > x and mass > 1 - p)
    (:exactly(p, x), :exactly(q, y)) => if x == y { p != q } else { p + q > 1 }
    (:at_least(limit), :percentile(chance, x) | :exactly(chance, x)) => x < limit and chance > 0
    (:at_most(limit), :percentile(chance, x) | :exactly(chance, x)) => x > limit and chance > 0
    (:at_least(low), :at_most(high)) => high < low
    (:ratio_scale, :percentile(chance, x) | :exactly(chance, x)) => x < 0.0 and chance > 0
    (:ratio_scale, :at_most(high)) => high < 0.0
    (:lower_tail(s), :lower_tail(t)) | (:upper_tail(s), :upper_tail(t)) => s != t
    else => false
  }
}

// The value of the quantity that the statement is about, if it's about one.
pub fn Statement.value(self) -> F64? {
  match self {
    :percentile(_, value) | :exactly(_, value) | :at_least(value) | :at_most(value) => value
    :ratio_scale => 0.0
    :lower_tail(_) | :upper_tail(_) => none
  }
}

pub fn axis_of(statements: [Statement]) -> Axis {
  if statements.any(said => said is :ratio_scale) { :ratio } else { :linear }
}

// A side that has no limit is infinite.
pub data Limits { low: F64, high: F64 }

pub fn tightest_limits(statements: [Statement]) -> Limits {
  claim every said in statements {
    if said is :at_least(limit) { not (limit > result.low) }
  }

  claim every said in statements {
    if said is :at_most(limit) { not (limit < result.high) }
  }

  claim every said in statements {
    if said is :ratio_scale { result.low >= 0.0 }
  }

  claim result.low == -F64.infinity()
    or (result.low == 0.0 and any said in statements { said is :ratio_scale })
    or any said in statements { said is :at_least(limit) and limit == result.low }
  claim result.high == F64.infinity()
    or any said in statements { said is :at_most(limit) and limit == result.high }

  var low = -F64.infinity(), high = F64.infinity()
  for statement in statements {
    if statement is :at_least(limit) and limit > low { low = limit }
    if statement is :ratio_scale and low < 0.0 { low = 0.0 }
    if statement is :at_most(limit) and limit < high { high = limit }
  }

  Limits { low, high }
}
