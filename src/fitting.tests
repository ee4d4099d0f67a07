test "the claims' measure of a curve notices a missed percentile or a broken limit" {
  fitted = fit_curve([:at_least(0.0), :percentile(0.5, 4.0), :at_most(10.0)])
  expect honors(fitted, :percentile(0.5, 4.0)) and not honors(fitted, :percentile(0.5, 4.001))
  expect honors(fitted, :at_least(0.0)) and not honors(fitted, :at_least(0.001))
  expect honors(fitted, :at_most(10.0)) and not honors(fitted, :at_most(9.999))
}
