# guesses
People can often say that a job will "probably take four to twelve days", but can't name a distribution. This Stet package turns such guesses into a distribution that a simulation can draw from. It also pools several people's estimates, and shows where they disagree.

## Getting started
Add the package to your project with `stet add PATH/TO/guesses local/guesses`. This program fits one estimate, draws from it, and then pools two people's estimates.

```stet
import local/guesses { Expert, Panel }
import random

fn main() {
  // The job takes under 4 days one time in ten, and over 12 days one time in ten.
  days = guesses.fit([:percentile(0.1, 4.0), :percentile(0.9, 12.0), :at_least(0.0)])

  var rng = random.new(1)
  Console.print("One random job takes {days.draw(rng.float()).to_fixed(1)} days.")
  Console.print("The 90% point is {days.draw(0.9)} days.")
  Console.print("In whole days, the 70% point is {days.draw_whole(0.7)}.")
  Console.print("The chance of 10 days or less is {days.chance_at_most(10.0).to_fixed(2)}.")

  // Ann's opinion counts three times as much as Bob's.
  panel = Panel.new([
    Expert { name: "Ann", statements: [:at_least(0.0), :at_most(10.0)], weight: 3.0 },
    Expert { name: "Bob", statements: [:at_least(0.0), :at_most(25.0)] },
  ])

  Console.print("Their averaged median is {panel.averaged().draw(0.5)} days.")
  Console.print("{panel.disagreements()[0]}.")
}
```

It prints this:

```text
One random job takes 9.6 days.
The 90% point is 12 days.
In whole days, the 70% point is 10.
The chance of 10 days or less is 0.75.
Their averaged median is 6.875 days.
Ann gives 100.0% to 10 or less, and Bob gives 40.0%.
```

There's a longer example in demo/main.stet.

## Fitting an estimate
`fit` takes a list of statements in any order, and returns a `Distribution` that makes all of them true.

| Statement | What it says |
|-|-|
| `:percentile(0.9, 12.0)` | The 90th percentile is 12. It counts the exact values too. |
| `:exactly(0.2, 0.0)` | There's a 20% chance of exactly 0. |
| `:at_least(0.0)`, `:at_most(30.0)` | These are hard limits. Without `:at_least(0.0)`, a duration can come out negative. |
| `:lower_tail(:light)`, `:upper_tail(:heavy)` | These say how fast the chances fade beyond the outermost percentile. `:light` is like a normal distribution, `:medium` like an exponential, and `:heavy` like a power law of index 4. The default is medium, or light on the ratio scale. |
| `:ratio_scale` | The quantity is at least 0, and is guessed in ratios, as "The ratio scale" explains below. |

A chance is an exact decimal from 0 to 1 with up to 15 places, and always comes before the value. To use a float, write `Chance.from_float(x, :half_even)`, which returns an optional.

Between two lone percentiles the curve is a logistic distribution. More percentiles skew it, and its density has no jumps at them. A tail bends toward a hard limit, so draws don't pile up there. Skew can stretch a medium or heavy tail, but a light one reaches no further than the two outermost percentiles on its side would take it alone. NOTES.md gives the one narrow exception to that.

### Exact values
**A likely exact value between two percentiles stretches the tails,** because it leaves little other chance between them. "At least 0, the 10% point is 4, the 90% point is 12" has a 99% point of 16.68. With a 75% chance of exactly 8 as well, that point is 50.03.

**A repeated statement counts once, so add up the chances of tied observations.** If five past jobs took 4, 4, 4, 5 and 12 days, write `:exactly(0.6, 4.0)`. Writing `:exactly(0.2, 4.0)` three times gives 4 only 20%, and the missing 40% is spread between your limits without any warning.

Exact values that stand alone have to add up to exactly 1. For thirds or sixths, let the last take what's left, as in 0.333333333333333, 0.333333333333333 and 0.333333333333334.

### When statements are refused
`fit` fails with a `Refusal`, which prints as a sentence and holds each blamed statement with its index.

| Refusal | What it means |
|-|-|
| `:invalid(statement)` | A number isn't finite, or a chance is out of range. A percentile can't be at 0 or 1: use a limit. |
| `:conflict(first, second)` | These two can't both be true. |
| `:group_conflict(statements)` | No pair conflicts, but these do together, as three exact values at 40% each would. All of them are needed for the contradiction. If they're all exact values, the message gives their total. |
| `:too_vague` | Too little sets a scale, as with a lone percentile, or one that's near the only limit. |

**One percentile and one limit need a quarter of the chance between them.** Leave the exact values aside. If the rest of the chance is bounded on one side only, has just one percentile inside it, and has less than a quarter of itself between that percentile and the bound, the statements are too vague. So "at least 0, the 25% point is 4" is fitted, but "the 95% point is 12, at most 30" needs another percentile or a lower limit. On the ratio scale, 0 is no bound.

## Drawing
A distribution has three calls, whether it's one estimate or a pool.

- `draw(u)` turns a uniform number from 0 to 1 into a draw. Pass it `rng.float()` for a random draw, or 0.9 for the 90th percentile.
- `draw_whole(u)` rounds that draw to a whole number.
- `chance_at_most(x)` returns the chance that a draw is x or less.

### Whole numbers
`draw_whole` gives the nearest whole number. Halves go up, so 2.5 gives 3 and -2.5 gives -2. The answer is a float, and is never -0. A stated percentile or exact value is rounded like any other draw, and a pool rounds its pooled draw.

It rounds the other way where the nearest would break one of these rules:
- **Hard limits hold.** With `:at_most(10.6)`, a draw of 10.55 gives 10.
- **On the ratio scale, only 0 gives 0,** so 0.3 gives 1. That raises the mean of a quantity that's often under a half. To let a count be 0 there, give 0 a chance. The same goes for a pool whose experts with weight are all on that scale.
- **A pool stays among its experts' own whole draws** for that input.

**If neither way is allowed, the draw keeps its fraction,** as with "at least 0.2, at most 0.8". That never happens if your limits are whole numbers. `chance_at_most` and the panel's reports describe the draws before rounding.

**One estimate's draw can fall a hair under a half, and then it rounds down.** "The 10% point is 4, the 90% point is 11" draws 7.499999999999989 at 0.5, so its whole draw there is 7.

## Pooling several estimates
`Panel.new` takes a list of experts, each with a name, statements and a weight, which is 1 by default. It fits each one separately, so they may contradict each other, and needn't use the same scale. If it can't, it fails with a `PanelRefusal`, which prints as a sentence.

A panel has three ways to pool, and each returns a distribution.

- `mixed()` averages the experts' chances. It keeps each opinion, and may have several peaks. **Only mixing is sure to keep an exact value that everyone stated.**
- `averaged()` averages their percentiles, which finds the middle ground.
- `geometric()` takes the weighted geometric mean of their percentiles, so the middle ground between 100 and 10,000 is 1,000. A draw is 0 if any expert's is, however small that expert's weight. If an expert with weight can draw below 0, it fails with `:can_draw_below_zero(name)` for the first of them.

It also has three reports on where the experts differ.

- `answers_at(0.9)` lists each expert's value for that percentile, from the lowest up.
- `disagreements()` finds, for each pair, the value where their chances are furthest apart (to within 0.001), and lists the widest gap first. **Its time grows with the square of the panel's size,** so 200 experts take about 2 s, and 1,000 take about a minute.
- `disputed_limits()` lists each hard limit that another expert's draws can break. **A pool may break these too.** A pool's whole draw can also break an undisputed limit that has a fraction. If Ann says "at most 10.6" and Bob can draw 10.5, it may be 11.

## The ratio scale
Losses and failure rates are guessed in ratios: "90% sure it's from 10 to 1,000" means about 100, give or take a factor of ten. With `:ratio_scale` anywhere in the list, the curve is fitted to the logarithm. All that you state, draw or are told stays in your own units.

```stet
loss = guesses.fit([:ratio_scale, :percentile(0.05, 10.0), :percentile(0.95, 1000.0)])
Console.print(loss.draw(0.5).to_fixed(0))  // This prints 100.
Console.print(loss.draw(0.99).to_fixed(0))  // This prints 2761.
```

- Tail styles describe the logarithm. The default is light, which is close to a lognormal. **A medium or heavy tail can swamp an average,** since one rare draw may outweigh all of the others together. If you use one, give an `:at_most` too.
- A draw that's too large or too small for a float is the largest or smallest positive one.
- For contradictions and disputed limits, `:ratio_scale` counts as "at least 0".
- You can give 0 a chance, as with `:exactly(0.7, 0.0)`, a percentile at 0 or `:at_most(0.0)`. It then takes the lowest inputs. Otherwise every draw is above 0.
- 0 sets no scale, so the curve needs percentiles or limits at two values above 0.

## Speed
In bench/main.stet, a draw takes about 40 ns from one estimate, 0.25 µs from five that are averaged, and 15 µs from five that are mixed, which needs a search. One estimate on the ratio scale takes about 0.1 µs, and a geometric pool of five takes 3 µs. `draw_whole` adds some 10 to 30 ns to these. Where rounding a pooled draw would cross an expert's limit, or give 0 with an expert on the ratio scale, it also draws from each expert once more.

`fit` compares every pair of statements, so its time grows with the square of their number. A list of 10,000 takes 0.2 s to fit. Refusing them as a group takes 1.5 s if they're in order of value, and 6 s if they're shuffled.

## What's proved
Stet proves these for every input, about the actual floating-point operations with their rounding. A claim about one call is on that function in guesses.stet, and those that compare calls are in guarantees.stet.

### One estimate
- `draw` gives exactly the stated value at each stated percentile, and never breaks a hard limit.
- Each exact value gets its stated chance: it's drawn for that share of the inputs, as nearly as floats allow. Draws from the smooth curve around it may also round onto it, and how often is only tested.
- A larger input never gives a smaller draw, and every draw is finite.
- All of that holds on both scales. On the ratio scale no draw is negative, and 0 is drawn only if you gave it a chance, and then for exactly the inputs up to that chance.

### Refusals
The proofs judge these by a separate definition of when a statement is true, in src/meaning.stet. It counts chances in steps of 1e-15, as statements do.
- Valid statements are refused as contradictory exactly when no distribution makes them all true.
- A pair is named whenever two of them can't both be true. It's the first statement that conflicts with an earlier one, and the first one that it conflicts with.
- A group that's named can't all be true, and without any one member it can.
- Valid statements that can all be true are fitted, unless they're too vague. They never are if they have both a lower limit (above 0, on the ratio scale) and an upper limit. With such a lower limit and a percentile above every lower limit, only the rule of a quarter can refuse them.
- They're too vague exactly by the rules in NOTES.md, and that includes measuring the quarter. The proof has its own statement of those rules, which starts in src/vagueness.stet. It shares with the code only the step that gathers what's said about each value, and the small helpers that read what was gathered.

### Pools
These hold for all three kinds of pool, unless they name one. Here "expert" means one whose weight is above 0.
- A larger input never gives a smaller draw, and every draw is finite.
- A draw lies between the lowest and the highest of the experts' own draws for that input. Where it lies between them, and so what the weights do, is only tested.
- A mixed pool's range, from `draw(0.0)` to `draw(1.0)`, takes in every expert's draws.
- A percentile that every expert stated is met exactly. A limit is kept if every expert stated it or a tighter one.
- A geometric draw is 0 exactly when some expert's is. That pool is refused exactly when an expert can draw below 0, and it names the first who can.

### Whole draws
- A larger input never gives a smaller whole draw, on either scale and for every pool. Each is finite, and is the draw itself or a whole number next to it.
- One estimate's whole draw never breaks a hard limit, and on the ratio scale it's 0 exactly when the draw is. It departs from plain rounding only to keep those two rules, and keeps a fraction only if they rule out both neighbors.
- A pool's whole draw lies between the lowest and the highest of its experts' own, so it keeps a limit that they all stated. If they're all on the ratio scale, it's 0 exactly when the pooled draw is.
- Stated percentiles and exact values are proved for `draw` alone. A whole draw rounds them like any other.

### Panics
The claims above are about calls that return. `draw` and `draw_whole` never panic for an input from 0 to 1, given the stack for a recursion that's 64 calls deep. `fit` never panics outside three small functions that rely on `exp` and `ln`: `steepness`, `Side.tail` and `SmoothPart.amount_below`.

Two mistakes are caught at run time. An input to `draw` or `draw_whole` that's outside 0 to 1 panics, and so does a NaN for `chance_at_most`.

## What's only tested
Tests check the rest, on examples and on random input that includes ties, extreme sizes and neighboring floats.

- The three functions above don't panic, and nor do `chance_at_most` and a panel's calls.
- An exact value gains under 1e-9 of chance by rounding at ordinary sizes, and under 1e-5 at extreme ones. There's no such bound for the largest float, for the smallest positive one on the ratio scale, or for a value that's very close to another stated one (see NOTES.md).
- The right single statements are called invalid, the right panels are accepted, and refusals have the right words.
- The curve has the shape and smoothness that are described above, the tails follow their styles, and a light tail reaches no further than it may.
- `chance_at_most` agrees with the draws.
- A draw on the ratio scale is within a millionth of what stating the logarithms gives, wherever floats allow.
- Plain rounding picks the nearer whole number, with halves going up, and a whole draw is never -0.
- A pool's whole draw is the nearest whole number that's allowed, and keeps a fraction only if neither neighbor is.
- Pools are the right weighted averages or geometric means, to within rounding.
- The averaged and geometric pools count the true mean's chance, take a true half up and ignore the experts' order, within the margins below.
- Mixing keeps the chance of an exact value that everyone stated, and a mixed percentile falls on the right side of a gap.
- The panel's reports are right, and `disputed_limits()` lists every limit that a pool's `draw` can break.

The tests also compare refusals, including `:too_vague`, with a brute-force search for a distribution.

## Margins of rounding
The averaged and geometric pools allow for rounding. If the experts' true mean is 3 with a chance of 60%, `chance_at_most(3.0)` counts that 60%, and if it's 1.5, `draw_whole` gives 2. Their order changes nothing.

- A mean that's just above the value that you ask about may count too, and one that's just beside a whole number or a half may be drawn as that.
- With n experts, an average may miss by up to (n + 4) × 5e-16 of the weighted mean of the sizes of their draws, and (n + 4) × 1e-323 more among the smallest floats. A geometric mean may miss by up to (n + 4) × 2e-13 of itself.
- Where that comes to more than 0.5, floats may not tell a half from its neighbors, so it isn't sure to go up.
