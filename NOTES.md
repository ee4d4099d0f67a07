# Notes

## Open questions
- **Which are a light tail's "two outermost percentiles", if some only mark an exact value or an end?** I counted several at one value as one, and the chance between them as an exact value. I left out one that has none of the rest of the chance beyond it, such as a percentile at a hard limit.
- **May rule 9 move an exact value?** I assumed not, so the rule has one gap. If the two lowest percentiles both fall on exact values, and the next has only 1e-15 of chance to itself, the lower tail can start at a larger input than it would alone. It's still no wider.
- **Must a half go up in a pool of huge values?** It does wherever rounding can't move the mean by a quarter. Five experts are sure of that up to 1e14 in the averaged pool, and 2e11 in the geometric. Beyond that the whole draw can be the lower neighbor, though it's the same in any order. I assumed that's better than slowing every draw with exact arithmetic.

## Rules that must always hold
1. The curve passes through every percentile that I stated.
2. No draw breaks a hard limit that I stated, and every draw is a finite number.
3. A larger uniform input never gives me a smaller draw, not even by a rounding error.
4. An exact value comes up with the chance that I gave it, apart from smooth draws that round onto it.
5. My statements are refused as contradictory only if they are, and then I'm told exactly which ones conflict.
6. A pooled draw is never outside the range of the experts' own draws, so what they all agree on survives pooling. Only mixing is sure to keep an exact value that they all stated.
7. On the ratio scale no draw is negative, and 0 comes up only with the chance that I gave it. A smooth draw never rounds onto 0 there.
8. A larger input never gives me a smaller whole draw.
9. A light tail never reaches further, up to rounding, than the two outermost percentiles on its side would take it alone, with the same limits and exact values.
10. The order of the experts never decides whether a pool counts an exact value's chance.

These hold as strictly on the ratio scale and for the geometric pool. If I said 1,000, I get 1,000, and not 999.9999999999998. Rules 2, 6 and 7 hold for whole draws too. Rules 1 and 4 are about the curve that a whole draw rounds.

## Other rules
- A percentile is the smallest value whose chance of that or less reaches the stated one. So "20% chance of exactly 0" conflicts with "the 20% point is 4", while "20% chance of exactly 30" fits "the 80% point is 4".
- Two percentiles at one value give that value the chance between them. A percentile at a hard limit gives the limit all the chance beyond that percentile.
- A repeated statement counts once, and of several limits on one side the tightest applies. Two different styles for one tail, or two different chances for one exact value, conflict.
- An exact value with a chance of 0 may lie outside the limits.
- If several pairs conflict, the one that's named is the first to be complete as the list is read in order. If its later statement conflicts with several earlier ones, the earliest is named. An invalid statement is named before any conflict. Messages count statements from 1, and `index` counts from 0.
- A pair is named whenever there is one. Otherwise the refusal names a group in which every statement is needed for the contradiction, as with three exact values at 40% each.
- Unless exact values take all of the chance, the rest needs percentiles or limits at two different values. An exact value alone sets no scale, and on the ratio scale only values above 0 count. The statements are also too vague if all of the rest has to lie below the lowest of those values, as with "the median is 1, there's a 50% chance of exactly 2, and it's at most 3".
- They're too vague as well if the rest is bounded on one side only, has just one percentile inside it, and has less than a quarter of itself between the two. A percentile that has all of the rest on one side is a bound, and several at one value count as one. One that falls on an exact value counts where it's put, which is halfway through the range that it could have. Nothing else is too vague.
- Two limits with no percentile between them give a uniform distribution (of the logarithm, on the ratio scale), and tail styles then have no effect.
- A tail carries on the trend of the percentiles before it, unless it's light and would start out wider than its two outermost would make it alone. It then starts just that wide, and the draws between those two bend to meet it.
- An exact value goes where the smooth curve crosses it, unless that would move a percentile. A percentile that falls on an exact value is put within that value's chance, away from its ends if there's room.
- A smooth draw may round onto an exact value, which never loses chance. It gains a noticeable amount only if few floats lie beside it, as when the limits are 1 and 1.0000000000000002, or the value is the largest float, or on the ratio scale the smallest positive one. Some such statements can't be met by any floats, and they're fitted rather than refused. `chance_at_most` and the reports describe the curve before that rounding, so in such a range they don't match how often each float is drawn.
- Inputs of 0 and 1 give the hard limits, if any chance lies next to them. A tail without a limit ends where one draw in 2^53 would pass it. For a mixed pool, they give the lowest and highest of the experts' own ends.
- A pool keeps a limit that every pooled expert keeps. It may break any other, and the panel reports each limit that another expert disputes.
- The averaged and geometric pools keep an exact value that everyone stated only where the experts' curves reach it at the same inputs.
- Where the experts' true mean is the value that I ask about, those two pools count its chance, and where it's a half, the whole draw goes up. README.md says how near a miss is treated alike, but a value below every expert's draw never counts as one.
- A mixed pool's chance counts as reaching an input if it's short by no more than rounding could explain, which is about 2e-16 for each expert. So if nine experts in ten say "at most 12" and the other says "at least 100", the 90th percentile is at most 12, and its chance is 90% up to rounding. The value can be well under 12 if the nine leave almost no chance near their limit: it's 11.0 if they also say "the 10% point is 2, the 90% point is 4".
- An expert whose weight is 0 is left out of the pools, but still appears in the reports of disagreement. A panel refuses a repeated name, a negative or infinite weight, and having no weight at all.

### The ratio scale
- A draw is what stating the values' logarithms, drawing and undoing the logarithm would give, to within a millionth of its size wherever floats allow. Tail styles describe the logarithm, and are light by default.
- A draw that's too large or too small for a float is the largest or smallest positive one, and `chance_at_most` counts it there.
- For contradictions, `:ratio_scale` counts as "at least 0" would in its place, and is blamed by its own index and words. For disputed limits it's reported as "at least 0", unless its expert gave a tighter limit. A lower limit of 0 or less changes no draw.
- 0 gets a chance from an exact value, a percentile at 0 or "at most 0". It then takes the lowest inputs, and is drawn as 0 even if it was stated as -0. Otherwise every draw is above 0, even for an input of 0.

### The geometric pool
- Its draw is the weighted geometric mean of the draws of the experts with weight, on either scale. It's 0 if any of those is 0, however small that expert's weight.
- It's refused if an expert with weight can draw below 0, and the first of them is named. That goes by their lowest draw, and not by the limits that they stated. The panel's other calls still work.

### Whole draws
- A whole draw is the draw rounded to the nearest whole number, with halves going up. It's never -0, and a draw that's already whole is unchanged.
- If the nearest would break a stated limit, it's the whole number on the draw's other side. With "at most 10.6", a draw of 10.55 gives 10. Only stated limits count, and not where a tail or a list of exact values happens to end.
- On the ratio scale a positive draw never rounds onto 0, so 0.3 gives 1. That raises the mean of a quantity that's often under a half.
- If both neighbors are ruled out, as with "at least 0.2, at most 0.8", the draw comes back with its fraction, and nothing is refused.
- A stated percentile or exact value is rounded like any other draw, so "exactly 2.5" comes up as 3.
- A pool rounds its pooled draw in the same way. Its limits for an input are the lowest and highest whole draws that the experts with weight give for that input, so it keeps any limit that they all stated. It's on the ratio scale if all of them are.
