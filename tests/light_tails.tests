// How far a light tail reaches.
import guesses { Statement, fit }

const skewed_up: List<Statement> = [
  :ratio_scale,
  :percentile(0.05, 10.0),
  :percentile(0.5, 20.0),
  :percentile(0.95, 1000.0),
]

test "a percentile at the other end doesn't stretch a light tail" {
  loss = fit(skewed_up)
  expect [0.05, 0.5, 0.95].map(input => loss.draw(input)) == [10.0, 20.0, 1000.0]
  expect loss.draw(0.99) <= 5617.0 and loss.draw(0.999) <= 30_606.0
  expect loss.draw(0.01).to_fixed(2) == "8.79"
  expect fit(skewed_up + [:upper_tail(:medium)]).draw(0.99).to_fixed(0) == "213666"
}

test "nor does it stretch a light lower tail" {
  loss =
    fit([:ratio_scale, :percentile(0.1, 10.0), :percentile(0.5, 300.0), :percentile(0.9, 1000.0)])
  expect loss.draw(0.01) >= 0.595 and loss.draw(0.99).to_fixed(0) == "1812"
}

test "off the ratio scale too, only a light tail is held back" {
  days: List<Statement> = [:percentile(0.1, 4.0), :percentile(0.5, 6.0), :percentile(0.9, 20.0)]
  expect fit(days).draw(0.99).to_fixed(1) == "63.3"
  expect fit(days + [:upper_tail(:light)]).draw(0.99) <= 31.62
}
