# Notes

## Open questions
SPEC.md names neither the teaching language nor the cost model, so this project defines both. If the
course already has its own, they would have to replace these. Three choices matter
most to a student:
- Lists are values, and passing or assigning one is free. In Python, two names can share a list.
- Arithmetic is free, however large the numbers are.
- Every `while` loop is unknown, since SPEC.md speaks only of counted loops.

SPEC.md is also silent on these, which matter if the exit code is used for grading:
- Should a loose bound fail a target? It does, as "NOT met", though the solution may be fast enough.
  README.md lists the usual causes. The alternative is to say "not shown to be met".
- Should O(n^2 + m^2) allow n m, which is never larger? It doesn't, since terms are compared singly.
- Should targets and libraries come from a file of the teacher's? They're in the student's file, so
  deleting the target, or declaring a `sort` that costs 1, exits with 0.
- Should the analysis have a time limit? It has none. Twenty nested loops take half a second, but
  forty take 15 s, so a service that runs it needs a limit of its own.

## Rules that must always hold
1. My function never takes more steps than its reported bound, on any input, and nor does any line.
2. Loop sums are worked out in exact fractions. Nothing is rounded down and nothing overflows.
3. A library call is charged the cost that it declares.
4. A loop or a recursion that the analyzer can't bound is reported as unknown, and so is whatever
   calls it. It's never given a guess.
5. I'm told that I meet the target only if no term of my bound grows faster than the target.
6. The lines' bounds add up to the function's, and the marked lines are those that produce its
   fastest-growing terms.

## Other rules
- A function with no target never changes the exit code, even if its bound is unknown.
- With several files, a mistake in one doesn't stop the others, and the exit code is the highest. Only
  one of a file's mistakes is reported, and it needn't be the earliest.
- Growth is compared with every size large, so O(n m) allows n. It's compared a term at a time, so
  O(n^2 + m^2) doesn't allow n m, though O((n + m)^2) does.
- An irrational base or exponent is rounded up to two decimal places, as in 1.62^n and n^1.59. An
  exact one may be too, if a recursion divides by more than a million, or if an exponential cost's
  argument has a coefficient with more than two places: 8^n at n / 3 is charged as 2.03^n.
- A library's cost with `log` or a root of anything but a single size is rounded up to a formula of
  the same growth. So log(n + m) is charged as log(n) + log(m) + 1.
- A line that can only be followed by a `return` or a `break` is charged for one pass of its loop. A
  recursive call there is counted once too, unless an earlier pass could also have recursed.
- A recursion that would only end in an error, by taking a `nat` or a list's length below 0, is
  unknown. So is one that both subtracts and divides, or that may call itself in every pass of a
  loop whose count isn't a constant.
- Base cases may be tested in any order, but only the last five `==` tests wait for a later one, as
  `n == 1` does for `n == 0`. A test that's first stored in a `bool` isn't seen as a base case.
- A line is unknown if its steps depend on a size that grows from call to call, unless that grows by
  a constant and the recursion subtracts.
- A recursion that can't be solved makes every line of its function unknown.
- A line is unknown if its formula would need a power above 100, more than 1,000 terms, a
  coefficient of more than 4,096 bits, or an exponent that isn't linear.
- Blocks nest up to 100 deep, and brackets up to 99, where an operator's right side counts as a level
  too. Up to 499 operators may follow each other, and a number has up to 5,000 digits. More than that
  is a mistake in the file.
