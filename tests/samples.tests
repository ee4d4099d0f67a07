// Random statements and inputs that lean toward ties, neighboring floats and extreme sizes.
import guesses { Chance, Expert, Statement, TailStyle, fit }
import random { Rng }

const awkward_values: List<F64> = [
  0.0,
  -0.0,
  1.0,
  1.0000000000000002,
  5e-324,
  -5e-324,
  1e-300,
  1e300,
  -1e300,
  F64.max_value(),
  F64.min_value(),
]

const awkward_chances: List<Chance> = [
  0, 0.000000000000001, 0.000000000000002, 0.499999999999999, 0.5, 0.999999999999999, 1,
]

// Tame samples have no sizes that strain a float, so their round trips can be checked closely.
pub type Temper = tame | wild

fn random_value(edit rng: Rng, temper: Temper) -> F64 {
  match rng.below(if temper == :wild { 4 } else { 2 }) {
    0 => F64(rng.below(5))
    1 => F64(rng.below(2000) - 500) / 10.0
    2 => awkward_values[rng.below(awkward_values.size)]
    else => (rng.float() - 0.5).ldexp(rng.below(2090) - 1066)
  }
}

fn random_chance(edit rng: Rng, temper: Temper) -> Chance {
  match rng.below(if temper == :wild { 4 } else { 2 }) {
    0 => Chance.units(rng.below(11) * 100_000_000_000_000)
    1 => Chance.units(rng.below(1000) * 1_000_000_000_000)
    2 => awkward_chances[rng.below(awkward_chances.size)]
    else => Chance.units(rng.below(1_000_000_000_000_000))
  }
}

pub fn random_statement(edit rng: Rng, temper: Temper) -> Statement {
  chance = random_chance(edit rng, temper)
  value = random_value(edit rng, temper)
  style = TailStyle.all[rng.below(3)]
  match rng.below(10) {
    0 => :at_least(value)
    1 => :at_most(value)
    2 => :lower_tail(style)
    3 => :upper_tail(style)
    4..=5 => :exactly(chance, value)
    else => :percentile(chance, value)
  }
}

// Returns statements that can be fitted, on either scale.
pub fn random_statements(edit rng: Rng, temper: Temper) -> List<Statement> {
  start: List<Statement> = if rng.below(2) == 0 { [:ratio_scale] } else { [] }
  completed(edit rng, start, temper)
}

// Returns statements that can be fitted, and that begin with these.
pub fn completed(edit rng: Rng, start: [Statement], temper: Temper) -> List<Statement> {
  var statements = copy start, tries = rng.below(30)
  loop {
    tries -= 1

    // Nothing can make some lists definite, such as one whose lower limit is the largest float.
    if tries < -30 { return completed(edit rng, start, temper) }
    statements.push(random_statement(edit rng, temper))
    _ = fit(statements) catch refusal {
      if refusal is not :too_vague { _ = statements.pop() }
      continue
    }

    if tries <= 0 { return statements }
  }
}

pub fn as_float(chance: Chance) -> F64 { "{chance}".to_float() else panic("a decimal is a number") }

// Returns a value that's lower by 1e-9, or the next float down if floats are further apart than
// that.
pub fn just_under(value: F64) -> F64 { min(value - 1e-9, value.nextafter(-F64.infinity())) }

// Returns rising inputs, in runs of neighboring floats around the ends, each stated chance and some
// random places.
pub fn probing_inputs(edit rng: Rng, statements: [Statement], random_places: Int) -> List<F64> {
  var centers: List<F64> = [0.0, 1e-16, 1e-9, 1.0 - 1e-9, 1.0], inputs = List<F64>()
  for _ in 0..random_places { centers.push(rng.float()) }
  for statement in statements {
    if statement is :percentile(chance, _) | :exactly(chance, _) { centers.push(as_float(chance)) }
  }

  for center in centers {
    var below = center, above = center
    for _ in 0..3 {
      inputs.extend([below, above])
      below = below.nextafter(0.0)
      above = above.nextafter(1.0)
    }
  }

  inputs.sorted_by(input => input)
}

// None of these can draw below 0, on either scale.
pub fn random_nonnegative_experts(edit rng: Rng, temper: Temper) -> List<Expert> {
  var experts = random_experts(edit rng, temper)
  for edit expert in experts {
    if fit(expert.statements).draw(0.0) < 0.0 {
      expert.statements = completed(edit rng, [:at_least(0.0)], temper)
    }
  }

  experts
}

// Any expert but the first may have no weight.
pub fn random_experts(edit rng: Rng, temper: Temper) -> List<Expert> {
  var experts = List<Expert>()
  for i in 0..=rng.below(4) {
    statements = random_statements(edit rng, temper)
    weight = if i > 0 and rng.below(4) == 0 { 0.0 } else { F64(1 + rng.below(9)) }
    experts.push(Expert { name: "expert {i}", statements, weight })
  }

  experts
}
