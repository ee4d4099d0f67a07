import ./fitting { fit_curve }
import ./statement { Statement, axis_of, tightest_limits }

fn member_of(statements: [Statement], share: F64) -> Member {
  (limits, axis) = (tightest_limits(statements), axis_of(statements))
  Member { curve: fit_curve(statements), limits, axis, share }
}

fn uniform_member(low: F64, high: F64, share: F64) -> Member {
  member_of([:at_least(low), :at_most(high)], share)
}

fn far_apart() -> Pool {
  Pool { members: [uniform_member(0.0, 10.0, 0.75), uniform_member(100.0, 120.0, 0.25)] }
}

test "mixing keeps both opinions, and nothing in between" {
  pool = far_apart()
  expect pool.mixed_draw(0.375).is_near(5.0, 1e-12) and pool.mixed_draw(0.875).is_near(110.0, 1e-12)
  expect pool.mixed_draw(0.75).is_near(10.0, 1e-12) and pool.mixed_draw(0.7500001) > 100.0
  expect pool.mixed_draw(0.0) == 0.0 and pool.mixed_draw(1.0) == 120.0
  expect pool.mixed_chance_at_most(50.0) == 0.75
}

test "averaging finds the middle ground" {
  pool = far_apart()
  expect [0.0, 0.5, 1.0].map(uniform => pool.averaged_draw(uniform)) == [25.0, 31.25, 37.5]
  expect pool.averaged_chance_at_most(31.25).is_near(0.5, 1e-12)
  expect pool.averaged_chance_at_most(24.0) == 0.0 and pool.averaged_chance_at_most(37.5) == 1.0
}

test "a mixed exact value has its share of the chance" {
  sometimes_zero = member_of([:exactly(0.4, 0.0), :at_least(0.0), :at_most(6.0)], 0.5)
  pool = Pool { members: [sometimes_zero, uniform_member(-1.0, 9.0, 0.5)] }
  expect pool.mixed_draw(0.049) < 0.0 and pool.mixed_draw(0.251) > 0.0
  expect "{pool.mixed_draw(0.051)} {pool.mixed_draw(0.249)}" == "0 0"
}
