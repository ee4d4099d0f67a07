// A panel's three reports.
import guesses { Chance, Expert, Panel, Statement, fit }
import random
import ./helpers { four_to_twelve, ten_to_a_thousand }
import ./samples { Temper, random_experts }

fn uniform_expert(name: Str, low: F64, high: F64) -> Expert {
  Expert { name, statements: [:at_least(low), :at_most(high)] }
}

fn three_experts() -> Panel {
  Panel.new([
    uniform_expert("Cy", 20.0, 30.0),
    uniform_expert("Ann", 0.0, 10.0),
    Expert { ..uniform_expert("Bob", 0.0, 25.0), weight: 0.0 },
  ])
}

test "answers go from the lowest up" {
  expect three_experts().answers_at(0.5).map(answer => "{answer.name} {answer.value}")
    == ["Ann 5", "Bob 12.5", "Cy 25"]
}

test "each pair's widest gap is shown, with the widest first" {
  expect three_experts().disagreements().map(disagreement => "{disagreement}") == [
    "Ann gives 100.0% to 10 or less, and Cy gives 0.0%",
    "Bob gives 80.0% to 20 or less, and Cy gives 0.0%",
    "Ann gives 100.0% to 10 or less, and Bob gives 40.0%",
  ]
}

test "the widest gap is found at a value that the draws skip" {
  start = 4_503_599_627_370_496.0  // From here up, floats are 1 apart.
  bob = Expert { name: "Bob", statements: [:exactly(0.1, start), :exactly(0.9, start + 4.0)] }
  found = Panel.new([uniform_expert("Ann", start, start + 4.0), bob]).disagreements()[0]
  expect found.value == start + 3.0 and found.gap().is_near(0.65, 1e-12)
}

test "experts who agree have no gap and no disputes" {
  panel = Panel.new([uniform_expert("Ann", 0.0, 1.0), uniform_expert("Bob", 0.0, 1.0)])
  expect panel.disagreements().map(disagreement => disagreement.gap()) == [0.0]
  expect panel.disputed_limits().is_empty()
}

test "a limit is disputed by the chance beyond it, and not the chance on it" {
  bob = Expert {
    name: "Bob",
    statements: [:exactly(0.1, -1.0), :exactly(0.6, 0.0), :exactly(0.3, 11.0)],
  }

  disputes = Panel.new([uniform_expert("Ann", 0.0, 10.0), bob]).disputed_limits()
  expect disputes.map(dispute => "{dispute}") == [
    "Ann says it's at most 10, and Bob gives 30.0% to values beyond that",
    "Ann says it's at least 0, and Bob gives 10.0% to values beyond that",
  ]
}

test "a remote chance of breaking a limit isn't shown as none" {
  bob = Expert { name: "Bob", statements: [:at_least(0.0), :percentile(0.5, 1.0)] }
  disputes = Panel.new([uniform_expert("Ann", 0.0, 20.0), bob]).disputed_limits()
  expect disputes.map(dispute => "{dispute}")
    == ["Ann says it's at most 20, and Bob gives under 0.1% to values beyond that"]
}

test "an expert without weight disputes limits on both sides, and has them disputed" {
  (ann_weight, bob_weight) = each((1.0, 0.0), (0.0, 1.0))
  panel = Panel.new([
    Expert { ..uniform_expert("Ann", 1.0, 7.0), weight: ann_weight },
    Expert { ..uniform_expert("Bob", 0.0, 10.0), weight: bob_weight },
  ])

  expect panel.disputed_limits().map(dispute => "{dispute}") == [
    "Ann says it's at most 7, and Bob gives 30.0% to values beyond that",
    "Ann says it's at least 1, and Bob gives 10.0% to values beyond that",
  ]
}

test "the ratio scale is disputed as a limit of 0, unless there's a tighter one" {
  ann = Expert { name: "Ann", statements: ten_to_a_thousand }
  cy = Expert { name: "Cy", statements: four_to_twelve }
  expect Panel.new([ann, cy]).disputed_limits().map(dispute => "{dispute}")
    == ["Ann says it's at least 0, and Cy gives 1.4% to values beyond that"]

  (stated, reported) = each((-5.0, 0.0), (1.0, 1.0))
  panel = Panel.new([Expert { ..ann, statements: ten_to_a_thousand + [:at_least(stated)] }, cy])
  expect panel.disputed_limits().map(dispute => dispute.limit) == [:at_least(reported)]
}

test "weights change none of the reports" (seed: Int, temper: Temper) {
  var rng = random.new(seed)
  experts = random_experts(edit rng, temper)
  weighted = Panel.new(experts)
  level = Panel.new(experts.map(expert => Expert { ..expert, weight: 1.0 }))
  chance = rng.float()
  expect weighted.answers_at(chance) == level.answers_at(chance)
  expect weighted.disagreements() == level.disagreements()
  expect weighted.disputed_limits() == level.disputed_limits()
}

test "no value has a much wider gap than the one that's reported" (seed: Int, temper: Temper) {
  var rng = random.new(seed)
  experts = random_experts(edit rng, temper)
  [a, b, ..] = experts else return
  (first, second) = (fit(a.statements), fit(b.statements))
  [found] = Panel.new([a, b]).disagreements() else panic("two experts are one pair")
  expect (first.chance_at_most(found.value) - second.chance_at_most(found.value)).abs()
    == found.gap()
  for _ in 0..100 {
    for value in [first.draw(rng.float()), second.draw(rng.float()), F64(rng.below(5)) - 1e-9] {
      expect (first.chance_at_most(value) - second.chance_at_most(value)).abs()
        <= found.gap() + 0.001001
    }
  }
}

// Returns an expert whose limits are the first and last of these rising values, and whose other
// statements are about them too.
fn expert_among(edit rng: random.Rng, name: Str, values: [F64]) -> Expert {
  step: Chance = 0.001
  var statements: List<Statement> = [:at_least(values[0]), :at_most(values[values.size - 1])]
  for _ in 0..rng.below(6) {
    (chance, value) = (step * rng.below(1000), values[rng.below(values.size)])
    statements.push(
      if rng.below(2) == 0 { :percentile(chance, value) } else { :exactly(chance, value) }
    )
    _ = fit(statements) catch _ {
      _ = statements.pop()
      continue
    }
  }

  Expert { name, statements }
}

test "the reported gap is the widest, when there are few enough floats to try them all" (
  seed: Int,
) {
  var rng = random.new(seed), values: List<F64> = [each(-2e-323, 1.0, -1e15, 1e300)]
  for i in 0..=rng.below(each(8, 200)) { values.push(values[i].nextafter(F64.infinity())) }
  (a, b) = (expert_among(edit rng, "Ann", values), expert_among(edit rng, "Bob", values))
  (first, second) = (fit(a.statements), fit(b.statements))
  found = Panel.new([a, b]).disagreements()[0]
  expect (first.chance_at_most(found.value) - second.chance_at_most(found.value)).abs()
    == found.gap()
  for value in values {
    expect (first.chance_at_most(value) - second.chance_at_most(value)).abs()
      <= found.gap() + 0.001001
  }
}

test "a limit is disputed once by each expert who can break it, and by nobody else" (
  seed: Int,
  temper: Temper,
) {
  var rng = random.new(seed)
  experts = random_experts(edit rng, temper)
  disputes = Panel.new(experts).disputed_limits()
  for other in experts {
    own = fit(other.statements)
    for owner in experts {
      found = disputes.filter(
        dispute => dispute.name == owner.name and dispute.doubter.name == other.name
      )
      stated =
        owner.statements.map(said => if said is :ratio_scale { :at_least(0.0) } else { said })
      goes_under = stated.any(said => said is :at_least(limit) and own.draw(0.0) < limit)
      goes_over = stated.any(said => said is :at_most(limit) and own.draw(1.0) > limit)
      expect found.count(dispute => dispute.limit is :at_least(_)) == Int(goes_under)
      expect found.count(dispute => dispute.limit is :at_most(_)) == Int(goes_over)
      expect found.all(dispute => stated.has(dispute.limit))
    }
  }
}

test "a pool breaks only the limits that are reported as disputed" (seed: Int, temper: Temper) {
  var rng = random.new(seed)
  experts = random_experts(edit rng, temper)
  panel = Panel.new(experts)
  disputes = panel.disputed_limits()
  pool = each(panel.mixed(), panel.averaged())
  for expert in experts {
    own = disputes.filter(dispute => dispute.name == expert.name)
    for statement in expert.statements {
      if statement is :at_least(limit) and pool.draw(0.0) < limit {
        expect own.any(dispute => dispute.limit is :at_least(_))
      }

      if statement is :at_most(limit) and pool.draw(1.0) > limit {
        expect own.any(dispute => dispute.limit is :at_most(_))
      }
    }
  }
}
