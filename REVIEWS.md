# Reviews

## 2027-01-07, of 437277e

### What I tried
I called the library from a program that isn't committed, and compared it with models in Python.
- 60,000 random lists of statements on both scales, of which 33,000 were fitted, with extreme floats and chances among them. I checked draws against `chance_at_most`, mirrored statements and stated logarithms, and looked for pile-ups and jumps in density.
- 5,000 random panels: all three pools, their whole draws and the reports.
- Pools with a known answer, the same experts in another order, inputs outside 0 to 1, README.md's first example from another project, and large lists and panels.

Nothing panicked that shouldn't. I found one bug, and it's a narrow one.

### Bug: an averaged or geometric pool can miss all of an exact value's chance
Below, "likely k" stands for `[:at_least(k), :exactly(0.6, k), :percentile(0.9, 20.0)]`. That expert draws exactly k for every input up to 0.6, so the pool has a 60% chance of exactly the experts' mean.

| Panel | Call | Right answer | What it gave |
|-|-|-|-|
| Likely 1 with weight 3, and likely 6 with weight 2 | `averaged().chance_at_most(3.0)` | 0.6, since the mean is 3 | 0 |
| Likely 5, 4, 3, 2 and 1, with equal weights | `averaged().chance_at_most(3.0)` | 0.6, since the mean is 3 | 0, but 0.6 with the experts in the opposite order |
| Likely 1, 1, 1, 2, 2 and 2, with equal weights | `averaged().draw_whole(0.3)` | 2, since the mean is 1.5 and halves go up | 1, but 2 in the opposite order |
| `[:ratio_scale, :exactly(1.0, 100.0)]`, and the same for 10,000 | `geometric().chance_at_most(1000.0)` | 1, since README.md says that their middle ground is 1,000 | 0 |

The draws themselves are off only in the last digit: 3.0000000000000004, 3.0000000000000004, 1.4999999999999998 and 1000.0000000000002. But "will it be done in 3 days?" gets 0% instead of 60% without warning, and listing the same people in another order moves 60% of the whole draws by a day. It takes inputs at which every expert is on an exact value. Of 1,556 panels of five who are each sure of a number from 1 to 6, and whose mean is whole, 362 gave no chance to that mean or less.

### For the owner to decide
These follow README.md and NOTES.md, but could hurt a user.
1. **On the ratio scale, small whole draws are all 1.** For "ratio scale, the 5% point is 0.01, the 95% point is 0.4", the mean draw is 0.12 and the mean whole draw is 1.0. The ticket asks for the nearest whole number, which is nearly always 0.
2. **A whole draw may not be whole.** Add "at most 0.9" to those statements, and `draw_whole(0.5)` is 0.0632…, without warning.
3. **One percentile near one limit is fitted, with an absurd spread.** "Ratio scale, the 99% point is 1,000, at most 1,000,000" has a median of 1e-174, and a quarter of its draws are 5e-324. "Ratio scale, at least 1, the 5% point is 10" has a median of 5e11. "The 95% point is 12, at most 30" has a median of -208. Should these be too vague?
4. **A pool's whole draw can break a limit that isn't reported as disputed.** Ann says "at least 0, at most 10.6", and Bob gives 50% each to exactly 2 and exactly 10.5. `disputed_limits()` is empty, and a quarter of the mixed pool's whole draws are 11. README.md says that the reports describe draws before rounding, but the comment on `disputed_limits` says that a pool breaks "no others".
5. **Any weight at all can turn a geometric pool to 0.** An expert with a weight of 0.000001 who gives 70% to exactly 0 makes 70% of the pool's draws 0, against an expert with a weight of 1 who says 10 to 1,000.
6. **Thirds and sixths can't be stated.** Three exact values at 0.333333333333333 are refused with "add a percentile or a limit", and a fair die at 0.166666666666667 a face is refused as contradictory. Neither message says that the chances miss 100% by a rounding error.
7. **Very large inputs are slow.** Fitting 100,000 percentiles took 34 s, and refusing 60,000 shuffled exact values at 0.000016666666667 each took over 5 minutes. `disagreements()` took 0.6 s for 100 experts and 58 s for 1,000, which README.md doesn't mention.

## 2027-01-07, of b48c778

### What I tried
I looked where the review above didn't, again from a program that isn't committed.
- 10,280 fitted lists of small whole values, many with ties, each with one thing changed: its units, a shift of 1.8e9, far limits, or an exact value with little or no chance.
- 6,000 mixed pools of up to 100 experts who state only exact values, against exact fractions at every boundary.
- 2,000 panels in all three pools, with an expert split in two and a weightless one added. 5,000 widest gaps, against a grid.
- Percentiles of known distributions, means of simulations, two camps with a gap between them, and the wording of refusals.
- A caller built as JavaScript and as WebAssembly, which matched the native one on 4,604 lists and panels. Also a fit at build time, one pool in four tasks, the demo, and the benchmark before and after `draw_whole`.

I found no new bug. The code hasn't changed, so the one above is still open.

### For the owner to decide
These follow the documents' rules, but could hurt a user.

8. **The ratio scale's default tail can swamp an average too.** README.md warns only of medium and heavy tails. "Ratio scale, the median is 20, the 95% point is 1,000" has a 99.9% point of 31,000. Add "the 5% point is 10", which is about the other end, and it's 3,400,000. The means of 20 runs of 10,000 draws then went from 8,700 to 195,000, and in 5 of them one draw outweighed all of the rest.
9. **A likely exact value between two percentiles stretches the tails.** "The 10% point is 4, the 90% point is 12, at least 0" has a 99% point of 17. With a 75% chance of exactly 8 it's 50, and with 79% it's 197, so being surer of 8 days makes overruns far longer. For README.md's loss of 10 to 1,000, an 85% chance of exactly 100 takes the 99% point from 2,761 to 468,000.
10. **A mixed percentile at a gap can fall well short of the limit.** NOTES.md says that if nine experts in ten say "at most 12" and the other says "at least 100", the 90th percentile is "12, up to rounding". If the nine also say "the 10% point is 2, the 90% point is 4", `mixed().draw(0.9)` is 11.0, or 7.8 with a light upper tail. It's the chance that's right up to rounding, as the rule before that example says, so random draws aren't affected. Should the example change, or the answer?
11. **Tied observations lose their chance without warning.** A repeated statement counts once. So if past jobs of 4, 4, 4, 5 and 12 days are entered as `:exactly(0.2, …)` each, with limits of 0 and 100, then 4 gets 20% and not 60%. The rest is spread up to 100, and the 90% point is 75.
12. **A median that should be a half usually rounds down.** "The 10% point is 4, the 90% point is 11" draws 7.499999999999989 at 0.5, so `draw_whole(0.5)` is 7, though halves go up. That happened for 88 of 100 such ranges, and for 68 of 81 mixed pools.
