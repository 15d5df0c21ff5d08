The cost model

1. A statement takes 1 step each time it runs. That's an assignment, an
   append, a call on a line of its own, `return`, `break` or `continue`.
2. The test of an `if`, an `elif` or a `while` takes 1 step.
3. A `for` loop takes 1 step to start, and 1 step for each pass.
4. Making a list, with [a, b], xs[i..j] or xs + ys, takes 1 step for each
   item of the new list.
5. `x in xs` takes 1 step for each item of xs.
6. A library call takes the steps that it's declared to cost.
7. A call of your own function takes the steps of that function's lines.
8. Everything else takes no steps: arithmetic on numbers of any size,
   comparisons, xs[i], len(xs), and naming, passing or returning a list.

A run that stops with an error has taken the steps up to that point.

In a formula, log(n) is the number of binary digits in n, so log(0) is 0 and
log(8) is 4. The name of an `int` stands for 0 if its value is negative.
