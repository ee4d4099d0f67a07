// One percentile and one bound, which is the least that can set a scale.
import guesses { Chance, Statement, fit }

const lopsided: List<List<Statement>> = [
  [:ratio_scale, :percentile(0.9, 1000.0), :at_most(10_000.0)],
  [:ratio_scale, :at_least(1.0), :percentile(0.05, 10.0)],
  [:percentile(0.95, 12.0), :at_most(30.0)],
  [:at_least(0.0), :percentile(0.24, 4.0)],
  [:at_least(0.0), :exactly(0.45, 0.0), :percentile(0.5, 8.0)],
]

test "one percentile near the only limit is too vague" {
  expect fit(lopsided[each(0..lopsided.size)]) fails :too_vague
}

test "a quarter of the rest of the chance is enough" {
  expect fit([:at_least(0.0), :percentile(0.25, 4.0)]).draw(0.5).to_fixed(2) == "8.87"
  expect fit([:percentile(0.75, 12.0), :at_most(30.0)]).draw(0.5).to_fixed(2) == "-9.91"
  expect fit([:at_least(0.0), :exactly(0.2, 0.0), :percentile(0.4, 8.0)]).draw(0.9).to_fixed(2)
    == "51.15"
}

test "so is a limit on the other side" {
  loss = fit([:ratio_scale, :at_least(1.0), :percentile(0.9, 1000.0), :at_most(10_000.0)])
  expect loss.draw(0.5).to_fixed(1) == "46.4"
}

// This says what an absurd spread is, without the rule. The percentile is 1 from the limit.
test "if a lone percentile and a limit are fitted, the median is not far off" {
  thousandth: Chance = 0.001
  chance = thousandth * each(1..1000)
  (limit, value) = each((Statement.at_least(0.0), 1.0), (Statement.at_most(0.0), -1.0))
  fitted = fit([limit, :percentile(chance, value)]) catch :too_vague { return }
  expect fitted.draw(0.5).abs() <= 2.5
}
