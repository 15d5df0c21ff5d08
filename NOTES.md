# Notes

## Open questions
SPEC.md names neither the teaching language nor the cost model, so this project defines both. If the
course already has its own, they would have to replace these.

## Rules that must always hold
1. My function never takes more steps than its reported bound, on any input, and nor does any line.
2. Loop sums are worked out in exact fractions. Nothing is rounded down and nothing overflows.
3. A library call is charged the cost that it declares.
4. A loop or a recursion that the analyzer can't bound is reported as unknown, and so is whatever
   calls it. It's never given a guess.
5. I'm told that I meet the target only if no term of my bound grows faster than the target.
6. The lines' bounds add up to the function's, and the marked lines are those that produce its
   fastest-growing terms.
