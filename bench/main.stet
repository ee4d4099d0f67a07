// Times fitting and drawing.
import guesses { Chance, Distribution, Expert, Panel, Statement, Uniform, fit }
import random

fn estimate(typical: F64) -> List<Statement> {
  [
    :percentile(0.1, typical / 2.0),
    :percentile(0.5, typical),
    :percentile(0.9, typical * 2.0),
    :at_least(0.0),
    :upper_tail(:heavy),
  ]
}

const in_ratios: List<Statement> = [:ratio_scale, :percentile(0.05, 10.0), :percentile(0.95, 1e3)]

fn panel_of(size: Int) -> Panel {
  Panel.new(List.filled_by(size, i => Expert { name: "{i}", statements: estimate(F64(8 + i)) }))
}

fn time_draws(label: Str, distribution: Distribution, count: Int) {
  time_calls(label, count, uniform => distribution.draw(uniform))
  time_calls("{label}, whole", count, uniform => distribution.draw_whole(uniform))
}

fn time_calls(label: Str, count: Int, draw: fn(Uniform) -> F64) {
  var rng = random.new(1), total = 0.0
  start = Clock.monotonic()
  for _ in 0..count { total += draw(rng.float()) }
  nanos = (Clock.monotonic() - start).float_seconds() * 1e9 / F64(count)
  Console.print("{label}: {nanos.to_fixed(0)} ns a draw, mean {(total / F64(count)).to_fixed(2)}")
}

fn time_once(label: Str, work: fn() -> Text) {
  start = Clock.monotonic()
  outcome = work()
  Console.print("{label}: {outcome} in {Clock.monotonic() - start}")
}

fn verdict(statements: [Statement]) -> Text {
  _ = fit(statements) catch _ { return "refused" }
  "fitted"
}

fn main() {
  time_draws("one estimate", fit(estimate(8.0)), 10_000_000)
  time_draws("one on the ratio scale", fit(in_ratios), 10_000_000)
  time_draws("5 averaged", panel_of(5).averaged(), 1_000_000)
  time_draws("5 geometric", panel_of(5).geometric(), 100_000)
  time_draws("5 mixed", panel_of(5).mixed(), 100_000)

  crowd = panel_of(200)
  time_once("200 experts", () => "{crowd.disagreements().size} disagreements")

  step: Chance = 0.0001
  percentiles = List.filled_by(9999, i => Statement.percentile(step * (i + 1), F64(i)))
  time_once("9,999 percentiles", () => verdict(percentiles))

  masses = List.filled_by(10_001, i => Statement.exactly(step, F64(i)))
  time_once("10,001 exact values", () => verdict(masses))
}
