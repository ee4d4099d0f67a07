part of tail

pub proof fn distance_rises(tail: Tail, a: Rarity, b: Rarity) {
  require a <= b

  claim tail.distance(a) <= tail.distance(b)

  (depth, deeper) = (depth_of(a), depth_of(b))
  (free, farther) = (free_distance(tail.style, depth), free_distance(tail.style, deeper))
  depth_rises(a, b)
  free_distance_rises(tail.style, depth, deeper)
  if tail.reach is some(reach) {
    bend_rises(depth, deeper, free, farther, reach)
    floats.scaling_rises(tail.scale, bend(depth, free, reach), bend(deeper, farther, reach))
  } else {
    floats.scaling_rises(tail.scale, free, farther)
  }
}

proof fn depth_rises(a: Rarity, b: Rarity) {
  require a <= b

  claim 0.0 <= depth_of(a) <= depth_of(b)

  numbers.root_256_rises(a, b)
  floats.shift_rises(1.0, root_256(a), root_256(b))
  floats.scaling_rises(256.0, root_256(a) - 1.0, root_256(b) - 1.0)
}

proof fn free_distance_rises(style: TailStyle, a: F64, b: F64) {
  require 0.0 <= a <= b

  claim 0.0 <= free_distance(style, a) <= free_distance(style, b)

  if style is :light {
    floats.shift_rises(1.0, (1.0 + a).sqrt(), (1.0 + b).sqrt())
    floats.scaling_rises(2.0, (1.0 + a).sqrt() - 1.0, (1.0 + b).sqrt() - 1.0)
  } else if style is :heavy {
    floats.scaling_rises(256.0, a, b)
    numbers.compounding_rises(a / 256.0, b / 256.0)
    floats.scaling_rises(4.0, compound_64(a / 256.0), compound_64(b / 256.0))
  }
}

proof fn bend_rises(depth: F64, deeper: F64, free: F64, farther: F64, reach: Reach) {
  require 0.0 <= depth <= deeper, 0.0 <= free <= farther

  claim 0.0 <= bend(depth, free, reach) <= bend(deeper, farther, reach)

  if deeper > 0.0 and farther > 0.0 {
    most = closeness_of(deeper, farther, reach)
    closeness_rises(deeper, deeper, farther, farther, reach)
    approach_rises(most, most, reach)
    if depth > 0.0 and free > 0.0 {
      // Deeper values are closer to the limit, and so farther along the way to it.
      closeness_rises(depth, deeper, free, farther, reach)

      // The distance rises with the closeness.
      approach_rises(closeness_of(depth, free, reach), most, reach)
    }
  }
}

proof fn closeness_rises(depth: F64, deeper: F64, free: F64, farther: F64, reach: Reach) {
  require 0.0 < depth <= deeper, 0.0 < free <= farther

  claim 0.0 <= closeness_of(depth, free, reach) <= closeness_of(deeper, farther, reach)

  floats.inverse_falls(1.0, depth, deeper)
  floats.inverse_falls(reach - 1.0, free, farther)
  floats.sum_rises(1.0 / deeper, 1.0 / depth, (reach - 1.0) / farther, (reach - 1.0) / free)
}

proof fn approach_rises(a: F64, b: F64, reach: Reach) {
  require 0.0 <= a <= b

  claim 0.0 <= approach(a, reach) <= approach(b, reach)

  floats.scaling_rises(256.0, a, b)
  numbers.compounding_rises(a / 256.0, b / 256.0)
  (less, more) = (compound_256(a / 256.0), compound_256(b / 256.0))
  if more > 0.0 {
    least = if less > 0.0 { less } else { more }
    floats.inverse_falls(1.0, least, more)
    floats.sum_rises(1.0, 1.0, 1.0 / more, 1.0 / least)
    floats.inverse_falls(reach, 1.0 + 1.0 / more, 1.0 + 1.0 / least)
  }
}
