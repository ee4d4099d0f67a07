part of numbers

pub proof fn root_256_rises(a: F64, b: F64) {
  require 0.0 <= a <= b

  claim 0.0 <= root_256(a) <= root_256(b)
  claim if a >= 1.0 { root_256(a) >= 1.0 }
  claim if a > 0.0 { root_256(a) > 0.0 }
  claim if b.is_finite() { root_256(b).is_finite() }

  (a4, b4) = (fourth_root(a), fourth_root(b))
  fourth_root_rises(a4, b4)
  (a16, b16) = (fourth_root(a4), fourth_root(b4))
  fourth_root_rises(a16, b16)
  fourth_root_rises(fourth_root(a16), fourth_root(b16))
}

proof fn fourth_root_rises(a: F64, b: F64) {
  require 0.0 <= a <= b

  claim 0.0 <= fourth_root(a) <= fourth_root(b)
  claim if a >= 1.0 { fourth_root(a) >= 1.0 }
  claim if a > 0.0 { fourth_root(a) > 0.0 }
  claim if b.is_finite() { fourth_root(b).is_finite() }
}

pub proof fn compounding_rises(a: F64, b: F64) {
  require 0.0 <= a <= b

  claim 0.0 <= compound_64(a) <= compound_64(b)
  claim 0.0 <= compound_256(a) <= compound_256(b)

  compound_4_rises(a, b)
  compound_4_rises(compound_4(a), compound_4(b))
  compound_4_rises(compound_4(compound_4(a)), compound_4(compound_4(b)))
  compound_4_rises(compound_64(a), compound_64(b))
}

proof fn compound_4_rises(a: F64, b: F64) {
  require 0.0 <= a <= b

  claim 0.0 <= compound_4(a) <= compound_4(b)

  compound_2_rises(a, b)
  compound_2_rises(compound_2(a), compound_2(b))
}

proof fn compound_2_rises(a: F64, b: F64) {
  require 0.0 <= a <= b

  claim 0.0 <= compound_2(a) <= compound_2(b)

  prove a * (a + 2.0) <= a * (b + 2.0) or a == 0.0
}

pub proof fn log_odds_rises(a: Inner, b: Inner) {
  require a <= b

  claim log_odds(a) <= log_odds(b)

  floats.quotient_rises(a, b, 1.0 - a, 1.0 - b)
  root_256_rises(a / (1.0 - a), b / (1.0 - b))
  (low, high) = (root_256(a / (1.0 - a)), root_256(b / (1.0 - b)))
  floats.inverse_falls(1.0, low, high)
  prove low - 1.0 / low <= high - 1.0 / low
  floats.shift_rises(high, 1.0 / high, 1.0 / low)
  floats.scaling_rises(128.0, low - 1.0 / low, high - 1.0 / high)
}

proof fn root_of_odds_is_near_one(chance: Inner) {
  claim 0.8 <= root_256(chance / (1.0 - chance)) <= 1.2

  odds = chance / (1.0 - chance)
  prove 1e-17 <= odds <= 1e17
  root_256_rises(1e-17, odds)
  root_256_rises(odds, 1e17)
}
