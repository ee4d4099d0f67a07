# guesses
A Stet package that turns guesses such as "probably four to twelve days" into a distribution to draw from. It also pools several people's estimates, and shows where they disagree.

Add it to your project with `stet add PATH/TO/guesses local/guesses`. demo/main.stet is a longer example.

```stet
import local/guesses { Expert, Panel }
import random

fn main() {
  days = guesses.fit([:percentile(0.1, 4.0), :percentile(0.9, 12.0), :at_least(0.0)])
  var rng = random.new(1)
  Console.print("{days.draw(rng.float())}")  // A random draw.
  Console.print("{days.draw(0.9)}")  // 12
  Console.print(days.chance_at_most(10.0).to_fixed(2))  // 0.75

  panel = Panel.new([
    Expert { name: "Ann", statements: [:at_least(0.0), :at_most(10.0)], weight: 3.0 },
    Expert { name: "Bob", statements: [:at_least(0.0), :at_most(25.0)] },
  ])

  Console.print("{panel.averaged().draw(0.5)}")  // 6.875
  Console.print("{panel.disagreements()[0]}")  // Ann gives 100.0% to 10 or less, and Bob gives 40.0%
}
```

## Statements
A chance is an exact decimal from 0 to 1 with up to 15 places, and always comes before the value. To use a float, write `Chance.from_float(x, :half_even)`.

| Statement | Meaning |
|-|-|
| `:percentile(0.9, 12.0)` | The 90th percentile is 12. It counts the exact values too. |
| `:exactly(0.2, 0.0)` | There's a 20% chance of exactly 0. |
| `:at_least(0.0)`, `:at_most(30.0)` | Hard limits. Without `:at_least(0.0)`, a duration can come out negative. |
| `:lower_tail(:light)`, `:upper_tail(:heavy)` | How fast the chances fade beyond the outermost percentile. `:light` is like a normal distribution, `:medium` (the default) like an exponential, and `:heavy` like a power law of index 4. |

Between two lone percentiles the curve is a logistic distribution. More percentiles skew it, and its density has no jumps at them. A tail bends toward a hard limit, so draws don't pile up there.

`fit` fails with a `Refusal`, which prints as a sentence and holds each blamed statement with its index.

| Refusal | When |
|-|-|
| `:invalid(statement)` | A number isn't finite, or a chance is out of range. A percentile can't be at 0 or 1: use a limit. |
| `:conflict(first, second)` | These two can't both be true. |
| `:group_conflict(statements)` | No pair conflicts, but these do together, as three exact values at 40% each would. All of them are needed for the contradiction. |
| `:too_vague` | Nothing sets a scale, as with a lone percentile. |

## Panels
| Call | What it returns |
|-|-|
| `mixed()` | The distribution that averages the experts' chances. It keeps each opinion, and may have several peaks. |
| `averaged()` | The distribution that averages their percentiles, which finds the middle ground. |
| `answers_at(0.9)` | Each expert's value for that percentile, from the lowest up. |
| `disagreements()` | For each pair, the value where their chances are furthest apart (to within 0.001), with the widest gap first. |
| `disputed_limits()` | Each hard limit that another expert's draws can break. **A pool may break these too.** |

## Speed
In bench/main.stet, a draw takes about 40 ns from one estimate, 0.2 µs from five that are averaged, and 15 µs from five that are mixed, which needs a search. `fit` compares every pair of statements, so 10,000 take 0.2 s to fit and 1.5 s to refuse as a group.

## What's proved
These proofs are about the actual floating-point operations, with their rounding.
- A larger uniform input never gives a smaller draw, and every draw is finite. That holds for one estimate and for both kinds of pool.
- A pooled draw is never below or above all of the pooled experts' own draws for the same input.
- Valid statements are refused as a `:conflict` exactly when two of them break the package's rule for pairs, and the two that are named do break it. That this rule matches what the statements mean is only tested.

**Checked on every fit:** the curve passes exactly through each percentile, and its two ends are within the hard limits. A fit would panic otherwise. Given that check, it's proved that no draw from a fitted estimate breaks a limit. An input to `draw` that's outside 0 to 1 panics, and so does a NaN for `chance_at_most`.

**Only tested:**
- Which statements are refused and which are blamed, against a brute-force search for a distribution.
- That fitting succeeds, on random statements that include extreme and neighboring floats.
- The chances of exact values, the curve's shape and smoothness, and `chance_at_most`.
- That a panel fits each expert's own statements, that its pools are the right weighted averages, and its reports of disagreement.
