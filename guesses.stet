// Turns people's guesses about an uncertain quantity into a distribution to draw from.
//
// This file has the public calls, each with its own claims. The claims that compare calls, such as
// that draws rise and that pools keep what their experts agree on, are in guarantees.stet.

pub module

part guarantees, src/proofs/guesses

import ./src/averaged_pool
import ./src/curve { Curve }
import ./src/disagreement
import ./src/estimate { Estimate, fit_estimate }
import ./src/expert { Panelist, fit_panelists, stands_for }
import ./src/fitting { gives_chance, honors }
import ./src/geometric_pool
import ./src/meaning { can_all_be_true }
import ./src/mixed_pool
import ./src/numbers
import ./src/pool { Pool, pool_of, sorted_pool_of }
import ./src/pool_whole_numbers
import ./src/refusal
import ./src/site
import ./src/spline
import ./src/assembly
import ./src/statement { axis_of, tightest_limits }
import ./src/vagueness
import ./src/whole_numbers { nearest_whole, round_within }

pub type Chance = statement.Chance
pub type TailStyle = statement.TailStyle
pub type Statement = statement.Statement
pub type Cited = refusal.Cited
pub type Refusal = refusal.Refusal
pub type Expert = expert.Expert
pub type PanelRefusal = expert.PanelRefusal
pub type Answer = disagreement.Answer
pub type Belief = disagreement.Belief
pub type Disagreement = disagreement.Disagreement
pub type DisputedLimit = disagreement.DisputedLimit

// A number from 0 to 1, such as `random.Rng.float` returns.
pub type Uniform = numbers.Uniform

// One person's estimate, or a pool of several.
pub type Distribution { shape: Shape }

type Shape = fitted(Estimate) | mixed(Pool) | averaged(Pool) | geometric(Pool)

// Returns a distribution that makes every statement true. Their order doesn't matter.
pub fn fit(statements: [Statement]) -> Distribution fails Refusal {
  // The draws meet every percentile and limit, and give each exact value its chance.
  claim if succeeds {
    every said in statements {
      every uniform: Uniform { allows(said, uniform, result.draw(uniform)) }
    }
  }

  claim if succeeds {
    result.shape is :fitted(own) and every said in statements { gives_chance(own.curve, said) }
  }

  claim if succeeds {
    result.shape is :fitted(own)
      and every uniform: Uniform { identical(result.draw(uniform), own.curve.draw(uniform)) }
  }

  claim if succeeds {
    result.shape is :fitted(own)
      and identical(own.limits, tightest_limits(statements))
      and own.axis == axis_of(statements)
  }

  // On the ratio scale, 0 is drawn for just the inputs that the statements give it.
  claim if succeeds and statements.any(said => said is :ratio_scale) {
    every uniform: Uniform {
      (result.draw(uniform) == 0.0) == fitting.give_zero(statements, uniform)
    }
  }

  // A whole draw breaks no hard limit, and on the ratio scale it's 0 only if the draw is.
  claim if succeeds {
    every uniform: Uniform {
      permit(statements, result.draw(uniform), result.draw_whole(uniform))
    }
  }

  // It's the nearest whole number if that's permitted, and is whole if either neighbor is.
  claim if succeeds {
    every uniform: Uniform {
      is_best_rounding(statements, result.draw(uniform), result.draw_whole(uniform))
    }
  }

  claim (fails :invalid(_)) == statements.any(said => not said.is_valid())

  // Valid statements are refused as contradictory exactly when no distribution makes them true.
  claim if statements.all(said => said.is_valid()) {
    ((fails :conflict(_, _)) or (fails :group_conflict(_))) == (not can_all_be_true(statements))
  }

  // They're refused for a pair exactly when some pair conflicts, and it names the first.
  claim if statements.all(said => said.is_valid()) {
    (fails :conflict(_, _)) == refusal.has_conflicting_pair(statements)
  }

  claim if fails :conflict(first, second) { refusal.is_conflicting_pair(statements, first, second) }
  claim if fails :conflict(first, second) {
    refusal.no_conflict_before(statements, first.index, second.index)
  }

  // A group that's named can't all be true, but without any one member it can.
  claim if fails :group_conflict(group) { refusal.is_impossible_group(group, statements) }
  claim if fails :group_conflict(group) {
    every i in 0..group.size { refusal.is_needed(group, i) }
  }

  // Statements that can all be true are refused exactly when they set no scale, or break the rule
  // of a quarter.
  claim if statement.agree_in_pairs(statements) and can_all_be_true(statements) {
    (fails :too_vague) == vagueness.are_vague(site.sites_of(statements), axis_of(statements))
  }

  // A lower limit sets a scale with any upper limit, or with a percentile that isn't too near it.
  claim if vagueness.rises_from_a_limit(statements) and (fails :too_vague) {
    statement.agree_in_pairs(statements)
      and vagueness.are_lopsided(site.sites_of(statements), axis_of(statements))
      and not statements.any(said => said is :at_most(_))
  }

  // The exceptions rely on the ranges of exp and ln, which the prover doesn't know.
  claim never panics except [spline.steepness, spline.Side.tail, assembly.SmoothPart.amount_below]

  fitted = fit_estimate(statements)
  proof estimate_keeps_statements(fitted, statements)
  Distribution { shape: :fitted(fitted) }
}

// Turns a uniform number into a draw. This is also the quantile function, so `draw(0.9)` is the
// 90th percentile.
pub fn Distribution.draw(self, uniform: Uniform) -> F64 {
  // A mixed or geometric draw recurses 64 levels deep.
  claim never panics except ["deep recursion"]

  match @shape {
    :fitted(fitted) => fitted.draw(uniform)
    :mixed(pooled) => mixed_pool.draw(pooled, uniform)
    :averaged(pooled) => averaged_pool.draw(pooled, uniform)
    :geometric(pooled) => geometric_pool.draw(pooled, uniform)
  }
}

// Returns `draw` rounded to the nearest whole number, with halves going up, and never -0. It rounds
// the other way to keep a hard limit, to stay off 0 on the ratio scale, or to keep a pool among its
// experts' whole draws. If neither way would do, the draw keeps its fraction.
pub fn Distribution.draw_whole(self, uniform: Uniform) -> F64 {
  claim never panics except ["deep recursion"]

  match @shape {
    :fitted(fitted) => fitted.draw_whole(uniform)
    :mixed(pooled) | :averaged(pooled) | :geometric(pooled) =>
      pool_whole_numbers.round(pooled, @draw(uniform), uniform)
  }
}

// The chance that a draw is this value or less.
pub fn Distribution.chance_at_most(self, value: F64) -> F64 {
  require not value.is_nan()

  match @shape {
    :fitted(fitted) => fitted.chance_at_most(value)
    :mixed(pooled) => mixed_pool.chance_at_most(pooled, value)
    :averaged(pooled) => averaged_pool.chance_at_most(pooled, value)
    :geometric(pooled) => geometric_pool.chance_at_most(pooled, value)
  }
}

// Several people's estimates of the same quantity.
pub type Panel { panelists: List<Panelist> }

// Fits each expert's statements separately, since experts are free to contradict each other.
pub fn Panel.new(experts: [Expert]) -> Panel fails PanelRefusal {
  Panel { panelists: fit_panelists(experts) }
}

// Pools by averaging the experts' chances, as if each draw came from one of them. The result is
// wide where they disagree, and may have several peaks.
pub fn Panel.mixed(self) -> Distribution { Distribution { shape: :mixed(pool_of(@panelists)) } }

// Pools by averaging the experts' percentiles. The result is about as wide as a typical expert's,
// and may center on a value that none of them expects.
pub fn Panel.averaged(self) -> Distribution {
  Distribution { shape: :averaged(sorted_pool_of(@panelists)) }
}

// Pools by the geometric mean of the experts' percentiles, so the middle ground between 100 and
// 10,000 is 1,000. A draw is 0 if any expert's is. It fails for the first expert with weight who
// can draw below 0.
pub fn Panel.geometric(self) -> Distribution fails PanelRefusal {
  claim fails == any panelist in @panelists { bars_geometric_pool(panelist) }
  claim succeeds or fails :can_draw_below_zero(_)
  claim if fails :can_draw_below_zero(name) {
    any i, panelist in @panelists {
      panelist.name == name
        and bars_geometric_pool(panelist)
        and every earlier in 0..i { not bars_geometric_pool(@panelists[earlier]) }
    }
  }

  claim if succeeds {
    (sorted_pool_of(@panelists) returns _)
      and identical(result.shape, :geometric(sorted_pool_of(@panelists)))
  }

  for panelist in @panelists {
    proof lowest_draw_decides(panelist)
    if panelist.weight > 0.0 and panelist.estimate.draw(0.0) < 0.0 {
      fail :can_draw_below_zero(panelist.name)
    }
  }

  Distribution { shape: :geometric(sorted_pool_of(@panelists)) }
}

// Returns every expert's value for one percentile, from the lowest up, whether or not they stated
// it.
pub fn Panel.answers_at(self, chance: Uniform) -> List<Answer> {
  disagreement.answers_at(@panelists, chance)
}

// Returns, for each pair of experts, the value where their chances are furthest apart, to within
// 0.001. The pair that disagrees most comes first.
pub fn Panel.disagreements(self) -> List<Disagreement> { disagreement.widest_gaps(@panelists) }

// Returns the hard limits that another expert's draws can break. A pool's `draw` may break these
// too, and no others. Its `draw_whole` can also break a limit that has a fraction, if another
// expert's draw rounds past it.
pub fn Panel.disputed_limits(self) -> List<DisputedLimit> {
  disagreement.disputed_limits(@panelists)
}
