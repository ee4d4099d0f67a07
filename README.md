# guesses
A Stet package that turns guesses such as "probably four to twelve days" into a distribution to draw from. It also pools several people's estimates, and shows where they disagree.

Add it to your project with `stet add PATH/TO/guesses local/guesses`. demo/main.stet is a longer example.

```stet
import local/guesses { Expert, Panel }
import random

fn main() {
  days = guesses.fit([:percentile(0.1, 4.0), :percentile(0.9, 12.0), :at_least(0.0)])
  var rng = random.new(1)
  Console.print("{days.draw(rng.float())}")  // A random draw.
  Console.print("{days.draw(0.9)}")  // 12
  Console.print("{days.draw_whole(0.7)}")  // 10, where `draw` gives 9.54247137641819
  Console.print(days.chance_at_most(10.0).to_fixed(2))  // 0.75

  panel = Panel.new([
    Expert { name: "Ann", statements: [:at_least(0.0), :at_most(10.0)], weight: 3.0 },
    Expert { name: "Bob", statements: [:at_least(0.0), :at_most(25.0)] },
  ])

  Console.print("{panel.averaged().draw(0.5)}")  // 6.875
  Console.print("{panel.disagreements()[0]}")  // Ann gives 100.0% to 10 or less, and Bob gives 40.0%
}
```

## Statements
A chance is an exact decimal from 0 to 1 with up to 15 places, and always comes before the value. To use a float, write `Chance.from_float(x, :half_even)`, which returns an optional.

| Statement | Meaning |
|-|-|
| `:percentile(0.9, 12.0)` | The 90th percentile is 12. It counts the exact values too. |
| `:exactly(0.2, 0.0)` | There's a 20% chance of exactly 0. |
| `:at_least(0.0)`, `:at_most(30.0)` | Hard limits. Without `:at_least(0.0)`, a duration can come out negative. |
| `:lower_tail(:light)`, `:upper_tail(:heavy)` | How fast the chances fade beyond the outermost percentile. `:light` is like a normal distribution, `:medium` like an exponential, and `:heavy` like a power law of index 4. The default is medium, or light on the ratio scale. |
| `:ratio_scale` | It's at least 0, and is guessed in ratios. See below. |

Exact values that stand alone have to add up to exactly 1. For thirds or sixths, let the last take what's left:

```stet
scenario = guesses.fit([
  :exactly(0.333333333333333, 1.0),
  :exactly(0.333333333333333, 2.0),
  :exactly(0.333333333333334, 3.0),
])
```

Between two lone percentiles the curve is a logistic distribution. More percentiles skew it, and its density has no jumps at them. A tail bends toward a hard limit, so draws don't pile up there. A light tail reaches no further than the two outermost percentiles on its side would take it alone (NOTES.md has one narrow exception), while skew can stretch a medium or heavy one.

`fit` fails with a `Refusal`, which prints as a sentence and holds each blamed statement with its index.

| Refusal | When |
|-|-|
| `:invalid(statement)` | A number isn't finite, or a chance is out of range. A percentile can't be at 0 or 1: use a limit. |
| `:conflict(first, second)` | These two can't both be true. |
| `:group_conflict(statements)` | No pair conflicts, but these do together, as three exact values at 40% each would. All of them are needed for the contradiction. If they're all exact values, the message gives their total. |
| `:too_vague` | Too little sets a scale, as with a lone percentile, or one that's near the only limit. |

**One percentile and one limit need a quarter of the chance between them.** Leave the exact values aside. If the rest of the chance is bounded on one side only, has just one percentile inside it, and has less than a quarter of itself between that percentile and the bound, the statements are too vague. So "at least 0, the 25% point is 4" is fitted, but "the 95% point is 12, at most 30" needs another percentile or a lower limit. On the ratio scale, 0 is no bound.

## The ratio scale
Losses and failure rates are guessed in ratios: "90% sure it's from 10 to 1,000" means about 100, give or take a factor of ten. With `:ratio_scale` anywhere in the list, the curve is fitted to the logarithm. All that you state, draw or are told stays in your own units.

```stet
loss = guesses.fit([:ratio_scale, :percentile(0.05, 10.0), :percentile(0.95, 1000.0)])
Console.print(loss.draw(0.5).to_fixed(0))  // 100
Console.print(loss.draw(0.99).to_fixed(0))  // 2761
```

- Tail styles describe the logarithm. The default is light, which is close to a lognormal. **A medium or heavy tail can swamp an average,** since one rare draw may outweigh all of the others together. If you use one, give an `:at_most` too.
- A draw that's too large or too small for a float is the largest or smallest positive one.
- For contradictions and disputed limits, it counts as "at least 0".
- You can give 0 a chance, as with `:exactly(0.7, 0.0)`, a percentile at 0 or `:at_most(0.0)`. It then takes the lowest inputs. Otherwise every draw is above 0.
- 0 sets no scale, so the curve needs percentiles or limits at two values above 0.

## Whole numbers
`draw_whole` takes the same input as `draw`, and rounds that draw to the nearest whole number. Halves go up, so 2.5 gives 3 and -2.5 gives -2. The answer is a float, and is never -0. A pool rounds its pooled draw.

It rounds the other way where the nearest would break one of these rules:
- **Hard limits hold.** With `:at_most(10.6)`, a draw of 10.55 gives 10.
- **On the ratio scale, only 0 gives 0,** so 0.3 gives 1. To let a count be 0 there, give 0 a chance. The same goes for a pool whose experts are all on that scale.
- **A pool stays among its experts' own whole draws** for that input.

**If neither way is allowed, the draw keeps its fraction,** as with "at least 0.2, at most 0.8". That never happens if your limits are whole numbers. `chance_at_most` and the panel's reports describe the draws before rounding.

## Panels
Experts on both scales may share a panel.

| Call | What it returns |
|-|-|
| `mixed()` | The distribution that averages the experts' chances. It keeps each opinion, and may have several peaks. **Only mixing is sure to keep an exact value that everyone stated.** |
| `averaged()` | The distribution that averages their percentiles, which finds the middle ground. |
| `geometric()` | The distribution that takes the weighted geometric mean of their percentiles, so the middle ground between 100 and 10,000 is 1,000. A draw is 0 if any expert's is. If an expert with weight can draw below 0, it fails with the `PanelRefusal` `:can_draw_below_zero(name)`, for the first of them. |
| `answers_at(0.9)` | Each expert's value for that percentile, from the lowest up. |
| `disagreements()` | For each pair, the value where their chances are furthest apart (to within 0.001), with the widest gap first. |
| `disputed_limits()` | Each hard limit that another expert's draws can break. **A pool may break these too.** |

**The averaged and geometric pools allow for rounding.** If the experts' true mean is 3 with a chance of 60%, `chance_at_most(3.0)` counts that 60%, and if it's 1.5, `draw_whole` gives 2. Their order changes nothing.
- A mean that's just above the value that you ask about may count too, and one that's just beside a whole number or a half may be drawn as that.
- With n experts, an average may miss by up to (n + 4) × 5e-16 of the weighted mean of the sizes of their draws, and (n + 4) × 1e-323 more among the smallest floats. A geometric mean may miss by up to (n + 4) × 2e-13 of itself.
- Where that comes to more than 0.5, floats may not tell a half from its neighbors, so it isn't sure to go up.

## Speed
In bench/main.stet, a draw takes about 40 ns from one estimate, 0.25 µs from five that are averaged, and 15 µs from five that are mixed, which needs a search. One estimate on the ratio scale takes about 0.1 µs, and a geometric pool of five takes 3 µs. `draw_whole` adds some 10 to 30 ns to these. Where rounding a pooled draw would cross an expert's limit, or give 0 with an expert on the ratio scale, it also draws from each expert once more. `fit` compares every pair of statements, so its time grows with the square of their number. 10,000 take 0.2 s to fit. Refusing them as a group takes 1.5 s if they're in order of value, and 6 s if they're shuffled.

## What's proved
These proofs are about the actual floating-point operations, with their rounding. The claims are in guesses.stet.

**One estimate**
- `draw` gives exactly the stated value at each stated percentile, and never breaks a hard limit.
- Each exact value gets its stated chance: it's drawn for that share of the inputs, as nearly as floats allow. Draws from the smooth curve around it may also round onto it, and how often is only tested.
- A larger input never gives a smaller draw, and every draw is finite.
- All of that holds on both scales. On the ratio scale no draw is negative, and 0 is drawn only if you gave it a chance, and then for exactly the inputs up to that chance.

**Refusals.** The proofs judge these by a separate definition of when a statement is true, in src/meaning.stet. It counts chances in steps of 1e-15, as statements do.
- Valid statements are refused as contradictory exactly when no distribution makes them all true.
- A pair is named whenever two of them can't both be true. It's the first statement that conflicts with an earlier one, and the first one that it conflicts with.
- A group that's named can't all be true, and without any one member it can.
- Valid statements that can all be true are fitted, unless they're too vague. They never are if they have both a lower limit (above 0, on the ratio scale) and an upper limit. With such a lower limit and a percentile above every lower limit, only the rule of a quarter can refuse them. They're too vague exactly by the rules in NOTES.md, though that proof shares some helpers with the code, and takes the code's own word for the rule of a quarter. That it measures the quarter correctly is only tested.

**Pools** of all three kinds. Here "expert" means one whose weight is above 0.
- A larger input never gives a smaller draw, and every draw is finite.
- A draw lies between the lowest and the highest of the experts' own draws for that input. Where it lies between them, and so what the weights do, is only tested.
- A mixed pool's range, from `draw(0.0)` to `draw(1.0)`, takes in every expert's draws.
- A percentile that every expert stated is met exactly. A limit is kept if every expert stated it or a tighter one.
- A geometric draw is 0 exactly when some expert's is. That pool is refused exactly when an expert can draw below 0, and it names the first who can.

**Whole draws**
- A larger input never gives a smaller whole draw, on either scale and for every pool. Each is finite, and is the draw itself or a whole number next to it.
- One estimate's whole draw never breaks a hard limit, and on the ratio scale it's 0 exactly when the draw is. It departs from plain rounding only to keep those two rules, and keeps a fraction only if they rule out both neighbors.
- A pool's whole draw lies between the lowest and the highest of its experts' own, so it keeps a limit that they all stated. If they're all on the ratio scale, it's 0 exactly when the pooled draw is.
- Stated percentiles and exact values are proved for `draw` alone. A whole draw rounds them like any other.

**Panics.** The claims above are about calls that return. `draw` and `draw_whole` never panic for an input from 0 to 1, given the stack for a recursion that's 64 calls deep. `fit` never panics outside three small functions that rely on `exp` and `ln`: `steepness`, `Side.tail` and `SmoothPart.amount_below`.

**Checked at run time:** an input to `draw` or `draw_whole` that's outside 0 to 1 panics, and so does a NaN for `chance_at_most`.

**Only tested:**
- That those three functions don't panic, on random input that includes extreme and neighboring floats. The same goes for `chance_at_most` and a panel's calls.
- That an exact value gains under 1e-9 of chance by rounding at ordinary sizes, and under 1e-5 at extreme ones. There's no such bound for the largest float, for the smallest positive one on the ratio scale, or for a value that's very close to another stated one (see NOTES.md).
- Which single statements are invalid, and the wording of refusals.
- The curve's shape and smoothness, the tail styles, how far a light tail reaches, and `chance_at_most`.
- That draws on the ratio scale are within a millionth of what stating the logarithms gives.
- That plain rounding picks the nearer whole number, with halves going up, and that a whole draw is never -0.
- That a pool's whole draw is the nearest whole number that's allowed, and keeps a fraction only if neither neighbor is.
- That pools are the right weighted averages or geometric means, to within rounding.
- That those two pools count the true mean's chance, take a true half up and ignore the experts' order, and how near a miss they treat alike.
- That mixing keeps the chance of an exact value that everyone stated, and which side of a gap a mixed percentile falls on.
- Which panels are accepted, and the panel's reports, including that `disputed_limits()` lists every limit that a pool's `draw` can break.

The tests also compare refusals, including `:too_vague`, with a brute-force search for a distribution.
