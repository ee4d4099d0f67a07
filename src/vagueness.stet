// When statements are too vague. Claims judge the fit by this, so it's written in terms of the
// sites, and uses neither the code that lays them out nor the code that refuses them.
import ./layout { left_over, sets_scale, smooth_below }
import ./site { Site }
import ./statement { Axis, Statement }

pub spec fn are_vague(sites: [Site], axis: Axis) -> Bool {
  left_over(sites) > 0 and (not sets_scale(sites, axis) or are_lopsided(sites, axis))
}

// The rule of a quarter. The rest of the chance is bounded on one side only, has just one
// percentile inside it, and has less than a quarter of itself between the two.
pub spec fn are_lopsided(sites: [Site], axis: Axis) -> Bool {
  rest = left_over(sites)
  has_low = any i in 0..sites.size { has_below(sites, i, axis, 0, 0) }
  has_high = any i in 0..sites.size { has_below(sites, i, axis, rest, rest) }
  has_low != has_high and any only in 0..sites.size {
    below = smooth_below(sites, only, axis)
    between = if has_low { below } else { rest - below }
    4 * between < rest
      and every i in 0..sites.size { has_below(sites, i, axis, 1, rest - 1) == (i == only) }
  }
}

// Whether this site is a percentile or a limit, with from `least` to `most` of the rest below it.
pub spec fn has_below(sites: [Site], i: Int, axis: Axis, least: Int, most: Int) -> Bool {
  0 <= i < sites.size and sites[i].is_anchor(axis) and least <= smooth_below(sites, i, axis) <= most
}

// Whether there's a lower limit, and either an upper limit or a percentile above every lower one.
// On the ratio scale, that limit has to be above 0.
pub spec fn rises_from_a_limit(statements: [Statement]) -> Bool {
  is_ratio = statements.any(said => said is :ratio_scale)
  has_limit = any said in statements { said is :at_least(limit) and (limit > 0.0 or not is_ratio) }
  has_limit and any said in statements {
    said is :at_most(_)
      or (said is :percentile(_, value) and every other in statements {
        if other is :at_least(limit) { limit < value }
      })
  }
}
