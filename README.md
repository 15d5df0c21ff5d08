# growth

`growth` shows a student why a solution is slow. For each function in an exercise it prints an upper
bound on its steps, marks the lines that produce the dominant term, derives each line's bound, and
compares the result with the exercise's target.

    stet build
    tmp/main examples/duplicates.algo

```
function has_duplicate(xs: list[n]) -> bool
  Bound:     O(n^2)
  Steps:     at most n^2 + n + 3
  Dominant:  n^2, from lines 6 and 7
  Target:    O(n log(n)) is NOT met: this bound has n^2, which the target doesn't allow
  Note:      this is an upper bound, and the marked lines may take fewer steps

    Line  Steps, at most   Code
       5  n + 1            for i in 0..n:
 *     6  1/2 n^2 + 1/2 n      for j in i + 1..n:
 *     7  1/2 n^2 - 1/2 n          if xs[i] == xs[j]:
       8  1                            return true
       9  1                return false

  Derivation
    ...
    Line 7: if xs[i] == xs[j]:
      the test: 1
        summed over j in i + 1..n: n - i - 1
        summed over i in 0..n: 1/2 n^2 - 1/2 n
```

It takes any number of files, or standard input. [LANGUAGE.md](LANGUAGE.md) describes the teaching
language, and examples/ has more exercises. `tmp/main --cost-model` prints the
[cost model](COST-MODEL.txt) and the cost of each standard library call.

It exits with 0 if every target is met, 1 if one is missed or can't be checked, 2 if a file can't be
read or has a mistake, and 3 if a report couldn't be written.

**If you grade by the exit code,** check the `target` and `library` lines yourself. They're in the
student's file, so deleting a target, or declaring a `sort` that costs 1, exits with 0. Set a time
limit yourself too, since the command has none, and forty nested loops take it some 15 s. Fifty
nested windows, or 300 `while` loops that share a counter, take longer, and so can a function with
dozens of calls of `min` and `max` that misses its target or has an unknown line.

[BOUNDS.md](BOUNDS.md) says which loops and recursions get a bound, and lists the limits.

## What's proved, and what's tested
**That a bound never understates the steps is tested, and not proved.** Most of the algebra that it
rests on is proved, one operation at a time. Turning an exercise into that algebra is only tested.

### Proved
These hold at all sizes, whenever the algebra gives an answer. It may instead find that a formula is
too large, and the line is then unknown. That this is rare is only tested.

Formulas:
- Adding, subtracting, multiplying, dividing and comparing fractions is exact.
- Adding, subtracting and scaling formulas is exact.
- The logarithm, the root or the exponential of a polynomial is rounded up, and never down.
- A formula that's raised so that it's never negative is at least 0, and at least what it was.
- What's concluded from a set of inequalities is true wherever they all are.

The next four are proved where no formula, limit or loop's end has a root in it, such as n^0.5. With
a root, count them as only tested.
- It's exact to multiply formulas, to raise one to a whole power, and to put one in place of a
  size's whole powers.
- The formula for a loop's sum equals its passes added up one at a time. That's for a loop that
  counts by 1 between whole numbers, and doesn't end before it starts. It rests on a check that's
  made on every call: the formula has to rise from one pass to the next by exactly what's being
  summed, or the command panics.
- A formula that's raised inside loops with whole-number ends is at least 0, and at least what it
  was, in each of their passes.
- Putting the most that a value can be in its place never lowers a formula.

The results, before they're printed:
- A function's bound is the sum of its lines' bounds, and is unknown exactly when one of them is.
- O(...) holds only positive terms of the bound that no other outgrows, and none of them is within
  another. Every other positive term grows no faster than one of them.
- The lines that are named for a term are exactly those whose bounds have a positive share of it.
  Each term of O(...) has at least one.
- A target is called met exactly when one of the two rules in BOUNDS.md allows each positive term of the
  bound. A miss names only terms that neither allows.
- Given a function's results with and without limits on `min` and `max`, the one that's kept meets
  the target if the one without them does. Working out both, and reporting the kept one, are only
  tested. So it isn't proved that those limits never cost a function its target. The same
  goes for its results with and without a closer look at loops, gaps and base cases.
- A file's exit code is 0 only if each function that was analyzed has no target, or has a bound that
  meets it. That every function, line and target in the file gets that far is only tested.
- Unless output is lost, the command tries as many files as it was given, and its code is no lower
  than any of theirs.

### Only tested
- Following the size of each value, the limits and facts that this gives, and what each line is
  charged for.
- Putting the proved algebra together for a nest of loops, the final raising of a line's bound by
  what its loops say about the sizes, and sums of logarithms, roots and exponentials.
- That a `while` loop which could run forever gets no bound. Finding a loop's form, counting its
  passes, summing over longer steps, halvings and windows, and picking a part of its test.
- What `min` and `max` return, the choice of their arguments, and that the chosen ends never count
  too few passes.
- Solving recursions, limiting their results and their base cases, and putting a call's arguments
  into its cost, or into its cost for indexes that are in order.
- That the order of a recursion's parameters never decides whether it meets its own target.
- That library calls are charged what they declare, and that unsupported forms come out as unknown.
- That the order of growth in the proofs is the usual one: logarithms, powers, then exponentials.
- That a bound which the two rules allow stays within a constant multiple of its target.
- That a bound is close to the truth. The proofs of rounding would allow one that's far too high, so
  tests hold logarithms, roots and exponentials to the digit or the hundredth.
- Parsing, and printing the report.

A separate interpreter counts each line's steps in the tests' exercises and in 2,000 generated ones,
with more for as long as `stet test --for` runs. 400 of those are full of `while` loops, many of
which never end, and 400 of `min` and `max`. It also runs some 400 textbook solutions with a slip or
two in them, and those of 400 loops with trees of `if`s that get a bound. Its counts are held
against the printed report, which the tests read with a parser of their own. They also check that
the printed lines add up, and that the right ones are marked. Sizes go up to 2^58 for recursions,
slices and library calls. A run stops after some 20,000 statements, so long loops are only run at
sizes up to a few thousand. Closed forms are also compared with sums and recurrences that are worked
out a term at a time.

## The code
`checker` parses and checks an exercise. `walk/` follows the size of each value, and lists what each
line is charged for. It first surveys a `while` loop's body, to find why the loop ends. `tally` sums
a charge over its loops, and `recursion/` over recursive calls. `analysis` drives those, `picks`
chooses among the parts of `while` tests and the arguments of `min` and `max`, `verdict` compares
the result with the target, and `report` prints it. `ranges` finds the parameters that a helper
works between.

Claims give a formula its value through `meaning/`, and the longer lemmas are in `src/proofs/`.
Neither is part of the built program.
