// Chooses the slopes that join a curve's arcs smoothly.
//
// Slopes are in distance along the axis per log of the odds, where a straight line is a logistic
// distribution. They're kept as logarithms, since a quotient of extreme values could overflow.
import ./arc { Arc, Bounds, Knot, Span, Steepness }
import ./numbers { log_odds, log_odds_slope }
import ./ratios { log_ratio }
import ./statement { Axis, Limits, TailStyle }
import ./tail { Reach, Tail }

pub data Styles { lower: TailStyle = :medium, upper: TailStyle = :medium }

// The logs of the steepest slopes that the tails may start with.
pub data SlopeCaps { lower: F64, upper: F64 }

pub const uncapped = SlopeCaps { lower: F64.infinity(), upper: F64.infinity() }

// A knot's slope is at most this many times the average slope of a span beside it. A much steeper
// one would crowd that span's draws against its other end.
const steepest = 4.0

// How finely `log_odds` tells chances apart. Knots that are closer count as this far apart.
const narrowest_span = 1e-13

// The straight line between two knots.
data Chord { width: F64, log_slope: F64 }

// Returns the lower tail, the spans and the upper tail, so arc i ends at knot i. The knots have to
// rise, and lie strictly inside the limits. A lone knot needs a limit to give it a scale.
pub fn arcs_through(
  knots: [Knot],
  limits: Limits,
  styles: Styles,
  axis: Axis,
  caps: SlopeCaps,
) -> List<Arc> {
  require knots.size >= 2
    or (knots.size == 1 and (limits.low.is_finite() or limits.high.is_finite()))
  proved require every i in 1..knots.size { knots[i - 1].value < knots[i].value }
  claim result.size == knots.size + 1

  first = knots[0]
  last = knots[knots.size - 1]
  lower = Side.new(first, first.chance, log_gap(limits.low, first.value, axis))
  upper = Side.new(last, 1.0 - last.chance, log_gap(last.value, limits.high, axis))
  chords = List.filled_by(knots.size - 1, i => chord(knots[i], knots[i + 1], axis))

  var slopes = log_slopes(chords)
  slopes[0] = min(min(slopes[0], lower.steepest_log_slope()), caps.lower)
  slopes[chords.size] = min(min(slopes[chords.size], upper.steepest_log_slope()), caps.upper)

  var arcs: List<Arc> = [:below(first, lower.tail(styles.lower, slopes[0]))]
  for i, chord in chords {
    arcs.push(:between(Span {
      start: log_odds(knots[i].chance),
      end: log_odds(knots[i + 1].chance),
      values: Bounds { low: knots[i].value, high: knots[i + 1].value },
      start_steepness: steepness(slopes[i], chord),
      end_steepness: steepness(slopes[i + 1], chord),
    }))
  }

  arcs.push(:above(last, upper.tail(styles.upper, slopes[chords.size])))
  arcs
}

fn chord(from: Knot, to: Knot, axis: Axis) -> Chord {
  width = max(log_odds(to.chance) - log_odds(from.chance), narrowest_span)
  Chord { width, log_slope: log_gap(from.value, to.value, axis) - width.ln() }
}

pub fn log_slope_between(from: Knot, to: Knot, axis: Axis) -> F64 {
  chord(from, to, axis).log_slope
}

// Returns the log of the distance from `low` to `high`, even if that distance overflows. A missing
// limit is infinitely far away on either axis.
fn log_gap(low: F64, high: F64, axis: Axis) -> F64 {
  if axis is :ratio and low.is_finite() {
    log_ratio(low, high).ln()
  } else if (high - low).is_finite() {
    (high - low).ln()
  } else {
    (high / 2.0 - low / 2.0).ln() + F64(2.0).ln()
  }
}

// Returns a slope for each knot. Geometric means suit the skewed guesses that people tend to give.
// A lone knot's is infinite, which leaves it to the limits.
fn log_slopes(chords: [Chord]) -> List<F64> {
  if chords.is_empty() { return [F64.infinity()] }
  if chords is [only] { return [only.log_slope, only.log_slope] }

  inner = List.filled_by(chords.size - 1, i => inner_log_slope(chords[i], chords[i + 1]))
  first = outer_log_slope(chords[0], inner[0])
  last = outer_log_slope(chords[inner.size], inner[inner.size - 1])
  [first] + inner + [last]
}

fn inner_log_slope(left: Chord, right: Chord) -> F64 {
  mean = (left.log_slope * right.width + right.log_slope * left.width) / (left.width + right.width)
  min(mean, min(left.log_slope, right.log_slope) + steepest.ln())
}

// Carries on the trend from the span's inner end.
fn outer_log_slope(chord: Chord, inner: F64) -> F64 {
  chord.log_slope + min(chord.log_slope - inner, steepest.ln())
}

// A slope that's too small for a float is as good as the smallest that isn't.
fn steepness(log_slope: F64, chord: Chord) -> Steepness {
  max((log_slope - chord.log_slope).exp(), F64.smallest_normal())
}

// Where a tail starts. Its scale is its knot's slope times `stretch`, and `room` is the distance to
// its limit.
data Side { log_stretch: F64, log_room: F64 }

fn Side.new(knot: Knot, chance_beyond: F64, log_room: F64) -> Side {
  Side { log_stretch: log_stretch(knot, chance_beyond), log_room }
}

pub fn log_stretch(knot: Knot, chance_beyond: F64) -> F64 {
  (log_odds_slope(knot.chance) * chance_beyond).ln()
}

// This slope spreads a medium tail evenly up to its limit. A steeper one would crowd draws there.
fn Side.steepest_log_slope(self) -> F64 { @log_room - @log_stretch }

fn Side.tail(self, style: TailStyle, log_slope: F64) -> Tail {
  // An arc's tail is at half scale, which is kept to what a float can hold.
  log_half = F64(0.5).ln()
  scale = (log_slope + @log_stretch + log_half).exp().clamp(F64.from_bits(1), F64.max_value())
  Tail { style, scale, reach: Reach.of(max((@log_room + log_half - scale.ln()).exp(), 1.0)) }
}
