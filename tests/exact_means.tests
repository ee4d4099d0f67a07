// How the averaged and geometric pools both allow for rounding, where the true mean is known.
import guesses { Distribution }
import random
import ./helpers { Method, View, allowed_miss, experts_of, likely, panel_of, pooled, sure_of }

test "a pool gives no chance to less than every expert allows" {
  panel = panel_of([(likely(3.0), 3.0), (likely(3.0), 2.0)])
  pool = each(panel.averaged(), panel.geometric())
  expect pool.chance_at_most(3.0).is_near(0.6, 1e-10)
  expect pool.chance_at_most(2.9999999999999996) == 0.0
}

test "a mean that's whole or a half is drawn exactly" {
  expect panel_of([(likely(1.0), 3.0), (likely(6.0), 2.0)]).averaged().draw(0.3) == 3.0
  expect panel_of([(sure_of(0.3), 1.0), (sure_of(0.7), 1.0)]).averaged().draw(0.3) == 0.5
  expect panel_of([(sure_of(100.0), 1.0), (sure_of(1e4), 1.0)]).geometric().draw(0.3) == 1000.0
}

// Returns sure views whose true mean is digits * 10^exponent, as a person would write them. They
// come in pairs that balance, by differences or by powers of ten, and may be of either sign.
fn views_around(edit rng: random.Rng, digits: Int, exponent: Int, method: Method) -> List<View> {
  var views = List<View>()
  weight_exponent = -rng.below(3)
  for _ in 0..=rng.below([2, 4, 50][rng.below(3)]) {
    (a, b) = (1 + rng.below(9), 1 + rng.below(9))
    step = rng.below(if method is :averaged { 10.pow(1 + rng.below(7)) } else { 33 })
    for (weight, offset) in [(a, b * step), (b, -a * step)] {
      value = if method is :averaged {
        F64.from_decimal(digits + offset, exponent)
      } else {
        F64.from_decimal(digits, exponent + offset)
      }

      views.push((sure_of(value), F64.from_decimal(weight, weight_exponent)))
    }
  }

  rng.shuffle(edit views)
  views
}

test "the true mean has its chance, and a value that misses it by more than rounding hasn't" (
  seed: Int,
) {
  var rng = random.new(seed)
  method = each(Method.averaged, Method.geometric)
  (digits, exponent) = if method is :averaged {
    (rng.below(2000) - 1000, each(0, -1, -2, -323, rng.below(600) - 310))
  } else {
    (1 + rng.below(1000), rng.below(20) - 10)
  }

  mean = F64.from_decimal(digits, exponent)
  experts = experts_of(views_around(edit rng, digits, exponent, method))
  pool = pooled(experts, method)
  expect pool.chance_at_most(mean) == 1.0
  expect pool.chance_at_most(mean - allowed_miss(experts, method, 0.3, mean)) == 0.0
}

test "a true mean that's a half goes up" (seed: Int) {
  var rng = random.new(seed)
  method = each(Method.averaged, Method.geometric)
  below = rng.below(10.pow(rng.below(12))) * if method is :averaged { each(1, -1) } else { 1 }
  pool = pooled(experts_of(views_around(edit rng, 10 * below + 5, -1, method)), method)
  expect pool.draw_whole(0.3) == F64(below + 1)
}

// Bisects the positive floats.
fn lowest_value_with_chance(pool: Distribution) -> F64 {
  var low: u64 = 0, high = F64.max_value().bits()
  while low < high {
    middle = low + (high - low) / 2
    if pool.chance_at_most(F64.from_bits(middle)) > 0.0 { high = middle } else { low = middle + 1 }
  }

  F64.from_bits(low)
}

test "the experts' order doesn't move the value where their mean's chance starts" (seed: Int) {
  var rng = random.new(seed), views = List<View>()
  for _ in 0..2 + rng.below(6) {
    views.push((sure_of(0.1 + rng.float()), F64(1 + rng.below(3)) / 10.0))
  }

  method = each(Method.averaged, Method.geometric)
  pool = pooled(experts_of(views), method)
  rng.shuffle(edit views)
  shuffled = pooled(experts_of(views), method)
  expect lowest_value_with_chance(pool) == lowest_value_with_chance(shuffled)
  expect pool.draw(0.3) == shuffled.draw(0.3)
}
