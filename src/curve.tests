import ./arc { Knot }
import ./tail { Tail }

// A 20% chance of 0, and otherwise anything from 2 to 10 alike.
fn zero_or_uniform() -> Curve {
  knot = Knot { chance: 0.5, value: 6.0 }
  tail = Tail { style: :medium, scale: 2.0, reach: 1.0 }
  below = Ramp { arc: :below(knot, tail), skipped: 0.2, share: 0.8 }
  above = Ramp { ..below, arc: :above(knot, tail) }
  Curve {
    pieces: [
      Piece { from: 0.0, until: 0.2, low: 0.0, high: 0.0, ramp: none },
      Piece { from: 0.2, until: 0.6, low: 2.0, high: 6.0, ramp: below },
      Piece { from: 0.6, until: 1.0, low: 6.0, high: 10.0, ramp: above },
    ],
  }
}

test "a draw comes from the first piece that reaches the input" {
  curve = zero_or_uniform()
  expect [0.0, 0.1, 0.2, 0.6, 1.0].map(uniform => curve.draw(uniform)) == [0.0, 0.0, 0.0, 6.0, 10.0]
  expect curve.draw(0.3).is_near(3.0, 1e-12) and curve.draw(0.9).is_near(9.0, 1e-12)
}

test "the chance of at most a value includes that value" {
  curve = zero_or_uniform()
  expect [-1.0, 0.0, 1.0, 6.0, 10.0, 11.0].map(value => curve.chance_at_most(value))
    == [0.0, 0.2, 0.2, 0.6, 1.0, 1.0]
  expect curve.chance_at_most(3.0).is_near(0.3, 1e-12)
}
