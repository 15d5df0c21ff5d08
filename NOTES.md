# Notes

## Open questions
None.

## Rules that must always hold
1. My function never takes more steps than its reported bound, on any input, and nor does any line.
2. Loop sums are worked out in exact fractions. Nothing is rounded down and nothing overflows.
3. A library call is charged the cost that it declares.
4. A `while` loop that could run forever on some input, and any other loop or recursion that the
   analyzer can't bound, is reported as unknown. So is whatever calls it. It's never given a guess.
5. I'm told that I meet a target only if my bound stays within a constant multiple of it when every
   size is large. So O(n m) allows n.
6. The lines' bounds add up to the function's, and the marked lines are those that produce its
   fastest-growing terms.
7. The order of a recursion's parameters never decides whether it meets its own target.
8. Knowing what `min` and `max` return never costs my function its target.

## Other rules
These add to README.md, and to the pages that it names.

### Reports and exit codes
- A bound that misses its target says "NOT met", even if it's loose, and a note directly below says
  that it's an upper bound. A target that can't be checked has no such note.
- A function with no target never changes the exit code, even if its bound is unknown.
- With several files, a mistake in one doesn't stop the others, and the exit code is the highest.
  Only one of a file's mistakes is reported, and it needn't be the earliest.

### Which bound is reported
- A function falls back on its bound with `min` and `max` as plain library calls, if only that meets
  its target, or only that is known. Its calls are then charged that way too, which may not be the
  callee's reported bound.
- If a target isn't met, and some function that's called has a target, each function falls back in
  the same way on a basic analysis. Its callers' reports don't change with it. The basic analysis
  leaves out four things, each of which can have a callee meet its own target by other sizes:
  - `while` loops that only end through a variable multiplier, a pass that stops if it hasn't moved,
    or an inner loop's result
  - keeping a count as hi - lo
  - limiting a `min` by the tests around it, and passing its constant to a costly call
  - limiting a base case's work on lo..hi by its test
- To meet a target, the other parts of each `while` test and the other argument of each `min` or
  `max` are tried in turn, and then the first 64 combinations of them. If none meets it, the first
  are reported.
- If a line would be unknown because an int may be far below 0, its function is analyzed with each
  int read as a `nat` wherever the tests so far show that it's at least 0. That goes for arguments
  and recursions as well as loops. A loop from a number such as j - k, which is tested as a whole,
  is counted from 0. A test that leaves the int negative, such as `k >= -3`, doesn't help.
- A count of hi - lo items is raised to hi, unless the two are known to be in order and keeping it
  gives the function a bound that grows more slowly. A helper is then charged by the difference, as
  in `8 (hi - lo) + 6`, which isn't its reported bound.
- If several sizes would each bound a recursion, or limit its result, the first is used. If that
  misses the function's target or is unknown, the first that meets it is used, if any does. Callers
  get the limit on the result that the reported bound rests on.

### Loops
- A line that can only be followed by a `return` or a `break` is charged for one pass of its loop. A
  recursive call there is counted once too, unless an earlier pass could also have recursed. A
  `while` loop in which no path comes back to the test has one pass and one test, whatever the test.
- A `while` line's derivation opens with why the loop ends. A counter that's multiplied by a
  variable is said there to be multiplied by at least 2, even if the variable is known to be more.
- A `while` test is charged at the values that it sees each time, including the time that it fails.
- A gap is also found under `not`. A side with a quotient or a call in it is taken at its highest.
- A counter from 0 also doubles if one more than it does, as with `i = 2 * i + 1`. One whose square
  is tested may start at 0, for one more pass, or be tested as `(d + 1) * (d + 1)`.
- The parts of a `while` test are preferred in this order: each single part, then the sum of several
  gaps without any that it doesn't need, and then the parts that the basic analysis leaves out. A
  part whose gap has no limit is passed over.

### `min` and `max`
- A choice of argument that gives a constant number of passes is the only one that's tried, whatever
  the target. It doesn't put its part of a `while` test before an earlier part.
- Outside a loop's ends, as in `filled(min(n, m), 0)` or a `return`, a `min` is limited by a
  constant argument if it has one, and otherwise by the first that has a limit. A call whose cost
  has a power of such a size, and never falls as it rises, is charged as if given the constant.

### Recursion
- A recursion that can't be solved makes every line of its function unknown. That includes one that
  would only end in an error, by taking a `nat` or a list's length below 0, one that both subtracts
  and divides, and one that may call itself in every pass of a loop whose count isn't a constant.
- A line is unknown if its steps depend on a size that grows from call to call, unless that grows by
  a constant and the recursion subtracts.
- Base cases may be tested in any order, but only the last five `==` tests wait for a later one, as
  `n == 1` does for `n == 0`. A test that's first stored in a `bool` isn't seen as a base case.
- A base case's work on lo..hi is charged for the largest hi - lo at which no call recurses, even if
  its own test is narrower.

### Rounding and size
- An irrational base or exponent is rounded up to two decimal places, as in 1.62^n and n^1.59. An
  exact one may be too, if a recursion divides by more than a million, or if an exponential cost's
  argument has a coefficient with more than two places: 8^n at n / 3 is charged as 2.03^n.
- A library's cost with `log` or a root of anything but a single size is rounded up to a formula of
  the same growth. So log(n + m) is charged as log(n) + log(m) + 1.
- A line is unknown if its formula would need a power above 100, more than 1,000 terms, a
  coefficient of more than 4,096 bits, or an exponent that isn't linear.
- Blocks nest up to 100 deep, and brackets up to 99, where an operator's right side counts as a
  level too. Up to 499 operators may follow each other, and a number has up to 5,000 digits. More
  than that is a mistake in the file.
