fn unlimited(style: TailStyle) -> Tail { Tail { style, scale: 2.0, reach: none } }

test "a heavier style reaches farther" {
  rarity = each(1.5, 10.0, 1e6, 1e16)
  expect unlimited(:light).distance(rarity) < unlimited(:medium).distance(rarity)
  expect unlimited(:medium).distance(rarity) < unlimited(:heavy).distance(rarity)
}

test "a medium tail is about exponential, and a heavy one is a power law" {
  expect unlimited(:medium).distance(100.0).is_near(2.0 * F64(100.0).ln(), 0.1)
  expect unlimited(:heavy).distance(10_000.0).is_near(72.0, 1e-11)
}

test "every tail starts at 0 with the slope of its scale" {
  tail = Tail { style: each(TailStyle.all), scale: 2.0, reach: each(none, some(1.0), some(1e30)) }
  expect tail.distance(1.0) == 0.0
  expect (tail.distance(1.00001) / 0.00001).is_near(2.0, 0.001)
}

test "a medium tail is uniform if its limit is one scale away" {
  tail = Tail { style: :medium, scale: 8.0, reach: 1.0 }
  expect tail.distance(2.0).is_near(4.0, 1e-12) and tail.distance(8.0).is_near(7.0, 1e-12)
  expect tail.rarity_at(8.0) == F64.infinity()
}

test "a far limit doesn't bend a tail" {
  tail = unlimited(each(TailStyle.all))
  expect Tail { ..tail, reach: 1e25 }.distance(1e9).is_near(tail.distance(1e9), 1e-10)
}

test "rarity_at undoes distance" {
  tail = Tail {
    style: each(TailStyle.all),
    scale: 2.0,
    reach: each(none, some(1.0), some(1.5), some(5.0), some(1e20)),
  }

  rarity = each(1.0, 1.000000001, 1.0000001, 1.01, 30.0, 1e4)
  expect tail.rarity_at(tail.distance(rarity)).is_near(rarity, 1e-9 * rarity)
}

test "no style piles draws onto a limit" {
  tail = Tail {
    style: each(TailStyle.all),
    scale: 1.0,
    reach: each(some(1.0), some(3.0), some(50.0)),
  }

  reach = tail.reach else panic("it has a limit")
  rarity = each(2.0, 1e3, 1e6, 1e9)
  expect reach - tail.distance(rarity) >= 0.999 * reach / rarity
}
