# Notes

## Open questions
- **What if no pair is to blame?** SPEC.md says that a refusal names the pair that conflicts, but three exact values at 40% each are impossible although any two are fine. A pair is named whenever there is one. Otherwise the refusal names a group in which every statement is needed for the contradiction.
- **Whose hard limits bind a pool?** If Ann says "at most 10" and Bob expects 20, no pool can follow both. A pool keeps a limit that every pooled expert keeps, and the panel reports each limit that another expert disputes.

## Rules that must always hold
1. The curve passes through every percentile that I stated.
2. No draw breaks a hard limit that I stated, and every draw is a finite number.
3. A larger uniform input never gives me a smaller draw, not even by a rounding error.
4. An exact value comes up with the chance that I gave it.
5. My statements are refused as contradictory only if they are, and then I'm told exactly which ones conflict.
6. A pooled draw is never outside the range of the experts' own draws, so what they all agree on survives pooling.
