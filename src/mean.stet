// A pool's mean, which rounding may have left on the wrong side of a value that matters.

part proofs/mean

import ./numbers { Finite }
import ./proofs/floats
import ./whole_numbers { nearest_whole }

// The true mean lies from `least` to `most`, and `value` is what the floats gave.
pub data Mean { least: F64, value: F64, most: F64 }

// The largest factor by which rounding can change a weighted mean of this many chances, or of draws
// that have one sign. Each adds one rounding to the total weight and one to the mean, of half an
// epsilon each. The 4 covers the rest, which includes writing decimals as floats.
pub fn arithmetic_allowance(count: Size) -> F64 { 1.0 + F64(count + 4) * F64.epsilon() }

// The same for a geometric mean. Its shares are exponents, so their error is multiplied by the log
// of a draw, which is up to 745 in size. That gives 8.3e-14 for each half an epsilon, and the rest
// covers the roots.
pub fn geometric_allowance(count: Size) -> F64 { 1.0 + F64(count + 4) * 1e-13 }

// Returns the mean that has these positive and negative parts, each of which may be too large or
// too small by the factor `allowance`.
pub fn Mean.of(gains: F64, losses: F64, allowance: F64) -> Mean {
  // Only rounding can take a part past the largest float.
  (up, down) = (min(gains, F64.max_value()), max(losses, F64.min_value()))
  Mean {
    least: up / allowance + allowance * down,
    value: up + down,
    most: allowance * up + down / allowance,
  }
}

// From this size up, which is 2^51, every float is a whole number or a half.
const only_halves = 2_251_799_813_685_248.0

// Returns the nearest whole number or half if that could be the true mean, and otherwise the value.
// A half then goes up when it's rounded, whichever way the floats missed it.
pub fn Mean.settled(self) -> F64 {
  if @value.abs() >= only_halves { return @value }
  whole_if_within(2.0 * @least, 2.0 * @value, 2.0 * @most) / 2.0
}

fn whole_if_within(least: F64, value: F64, most: F64) -> F64 {
  near = nearest_whole(value)
  if least <= near <= most { near } else { value }
}
