// Averaged and geometric pools, at inputs where every expert is on an exact value.
import guesses { Expert, Panel, Statement }

fn likely(value: F64) -> List<Statement> {
  [:at_least(value), :exactly(0.6, value), :percentile(0.9, 20.0)]
}

fn sure_of(value: F64) -> List<Statement> { [:exactly(1, value)] }

// Experts are named by their places, so their names say nothing about who they are.
fn panel_of(views: [(List<Statement>, F64)]) -> Panel {
  Panel.new(List.filled_by(views.size, i => {
    Expert { name: "{i}", statements: views[i].0, weight: views[i].1 }
  }))
}

fn in_each_order(values: [F64]) -> List<F64> {
  var left = copy values, order = List<F64>()
  while not left.is_empty() { order.push(left.remove(each(0..left.size))) }
  order
}

test "an averaged pool counts the chance of its experts' mean" {
  pool = panel_of([(likely(1.0), 3.0), (likely(6.0), 2.0)]).averaged()
  expect pool.chance_at_most(3.0).is_near(0.6, 1e-10) and pool.chance_at_most(2.999999) == 0.0
}

test "it does so in any order" {
  days = in_each_order([5.0, 4.0, 3.0, 2.0, 1.0])
  pool = panel_of(days.map(value => (likely(value), 1.0))).averaged()
  expect pool.chance_at_most(3.0).is_near(0.6, 1e-10) and pool.chance_at_most(2.999999) == 0.0
}

test "a pool gives no chance to less than every expert allows" {
  panel = panel_of([(likely(3.0), 3.0), (likely(3.0), 2.0)])
  pool = each(panel.averaged(), panel.geometric())
  expect pool.chance_at_most(3.0).is_near(0.6, 1e-10)
  expect pool.chance_at_most(2.9999999999999996) == 0.0
}

test "a mean that's a half goes up, in any order" {
  days = in_each_order([1.0, 1.0, 1.0, 2.0, 2.0, 2.0])
  expect panel_of(days.map(value => (sure_of(value), 1.0))).averaged().draw_whole(0.3) == 2.0
}

test "a geometric pool counts the chance of its experts' mean" {
  losses = in_each_order([100.0, 10_000.0])
  pool = panel_of(losses.map(value => (sure_of(value) + [:ratio_scale], 1.0))).geometric()
  expect pool.chance_at_most(1000.0) == 1.0 and pool.chance_at_most(999.999) == 0.0
}
