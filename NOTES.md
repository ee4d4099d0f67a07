# Notes

## Rules that must always hold
These hold exactly, on both scales. If I said 1,000, I get 1,000, and not 999.9999999999998. Rules 2, 3, 6 and 7 hold for whole draws too.

1. The curve passes through every percentile that I stated.
2. No draw breaks a hard limit that I stated, and every draw is a finite number.
3. A larger uniform input never gives me a smaller draw, not even by a rounding error.
4. An exact value comes up with the chance that I gave it, apart from smooth draws that round onto it.
5. My statements are refused as contradictory only if they are, and then I'm told exactly which ones conflict.
6. A pooled draw is never outside the range of the experts' own draws, so a percentile or a limit that they all agree on survives any kind of pooling. Only mixing is sure to keep an exact value that they all stated.
7. On the ratio scale no draw is negative, and 0 comes up only with the chance that I gave it. A smooth draw never rounds onto 0 there.
8. The order of the experts never decides whether a pool counts an exact value's chance.
9. A light tail never reaches further, up to rounding, than the two outermost percentiles on its side would take it alone, with the same limits and exact values.
   - Several percentiles at one value count as one, and the chance between them counts as an exact value. One that has none of the rest of the chance beyond it, such as a percentile at a hard limit, doesn't count.
   - There's one exception, since this rule never moves an exact value. If the two lowest percentiles both fall on exact values, and the next has only 1e-15 of chance to itself, the lower tail can start at a larger input than it would alone. It's still no wider.

## Other rules
"The rest" is the chance that the exact values leave.

### Statements
- A percentile is the smallest value whose chance of that or less reaches the stated one. So "20% chance of exactly 0" conflicts with "the 20% point is 4", while "20% chance of exactly 30" fits "the 80% point is 4".
- Two percentiles at one value give that value the chance between them. A percentile at a hard limit gives the limit all the chance beyond that percentile.
- Of several limits on one side, the tightest applies. Two different styles for one tail, or two different chances for one exact value, conflict.
- An exact value with a chance of 0 may lie outside the limits.
- The first invalid statement is named before any conflict. Messages count statements from 1, and `index` counts from 0.
- Unless exact values take all of the chance, statements are too vague in just three cases:
  - They don't have percentiles or limits at two different values. An exact value alone sets no scale.
  - All of the rest has to lie below the lowest of those values, as with "the median is 1, there's a 50% chance of exactly 2, and it's at most 3".
  - They break README.md's rule of a quarter. For that rule, a percentile that has all of the rest on one side is a bound, several at one value count as one, and one that falls on an exact value counts where the curve puts it.

### The curve
- Two limits with no percentile between them give a uniform distribution (of the logarithm, on the ratio scale), and tail styles then have no effect.
- A tail carries on the trend of the percentiles before it. A light one that would then break rule 9 starts just as wide as that rule allows, and the draws between its two outermost percentiles bend to meet it.
- An exact value goes where the smooth curve crosses it, unless that would move a percentile. A percentile that falls on an exact value is put within that value's chance. One such percentile goes halfway through the range that it could have, and several are staggered, away from the ends if there's room.
- A smooth draw may round onto an exact value, which never loses chance. It gains a noticeable amount only if few floats lie beside it, as when the limits are 1 and 1.0000000000000002, or the value is the largest float, or on the ratio scale the smallest positive one. Some such statements can't be met by any floats, and they're fitted rather than refused. `chance_at_most` and the reports describe the curve before that rounding, so in such a range they don't match how often each float is drawn.
- Inputs of 0 and 1 give the hard limits, if any chance lies next to them. A tail without a limit ends where one draw in 2^53 would pass it. For a mixed pool, they give the lowest and highest of the experts' own ends.

### The ratio scale
- A refusal blames `:ratio_scale` by its own index and words. A disputed limit reports it as "at least 0", unless its expert gave a tighter limit.
- A lower limit of 0 or less changes no draw, and 0 is drawn as 0 even if it was stated as -0.
- `chance_at_most` counts a draw that's too large or too small for a float at the float that stands in for it.

### Pools
- An expert whose weight is 0 is left out of the pools, but still appears in the reports. A panel refuses a repeated name, a negative or infinite weight, and having no weight at all.
- A mixed pool's chance counts as reaching an input if it's short by no more than rounding could explain, which is about 2e-16 for each expert. So if nine experts in ten say "at most 12" and the other says "at least 100", the 90th percentile is at most 12, and its chance is 90% up to rounding. The value can be well under 12 if the nine leave almost no chance near their limit: it's 11.0 if they also say "the 10% point is 2, the 90% point is 4".
- The averaged and geometric pools keep an exact value that everyone stated only where the experts' curves reach it at the same inputs.
- Those two pools never count a value below every expert's draw as their mean, even within README.md's margins.
- A true mean that's a half goes up wherever rounding can't move the mean by a quarter. Five experts are sure of that up to 1e14 in the averaged pool, and 2e11 in the geometric. Beyond that the whole draw can be the lower neighbor, though it's the same in any order.
- Whether an expert "can draw below 0" goes by their lowest draw, and not by the limits that they stated.

### Whole draws
- Only stated limits turn a whole draw the other way, and not the place where a tail or a list of exact values happens to end.
