# growth

`growth` shows a student why a solution is slow. For each function in an exercise it prints an upper
bound on its steps, marks the lines that produce the dominant term, derives each line's bound, and
compares the result with the exercise's target.

    stet build
    tmp/main examples/duplicates.algo

```
function has_duplicate(xs: list[n]) -> bool
  Bound:     O(n^2)
  Steps:     at most n^2 + n + 3
  Dominant:  n^2, from lines 6 and 7
  Target:    O(n log(n)) is NOT met: this bound has n^2, which the target doesn't allow

    Line  Steps, at most   Code
       5  n + 1            for i in 0..n:
 *     6  1/2 n^2 + 1/2 n      for j in i + 1..n:
 *     7  1/2 n^2 - 1/2 n          if xs[i] == xs[j]:
       8  1                            return true
       9  1                return false

  Derivation
    ...
    Line 7: if xs[i] == xs[j]:
      the test: 1
        summed over j in i + 1..n: n - i - 1
        summed over i in 0..n: 1/2 n^2 - 1/2 n
```

It takes any number of files, or standard input. [LANGUAGE.md](LANGUAGE.md) describes the teaching
language, and examples/ has more exercises. `tmp/main --cost-model` prints the
[cost model](COST-MODEL.txt) and the cost of each standard library call.

It exits with 0 if every target is met, 1 if one is missed or can't be checked, 2 if a file can't be
read or has a mistake, and 3 if output was lost.

## What it can bound
- **`for` loops** whose ends are made from sizes, outer counters, `+`, `-`, `*`, `%` and division by
  a constant. That includes the length of a list that a loop has filled, or a count that it has kept.
- **Calls** of the library, and of other functions that it can bound.
- **Recursion** with a base case, where every call shrinks one size by a constant, or every call
  shrinks it to a fixed fraction. The size can be a difference or a sum, such as `high - low`.

Anything else is reported as unknown, with the line and the reason. That includes `while` loops, a
loop up to a list's item, quicksort, and functions that call each other.

A bound can be above the true worst case. For example, both sides of an `if` are charged, and a loop
with a `break` is charged for all its passes.

## What's proved, and what's tested
Proved:
- Adding, subtracting, multiplying, dividing and comparing fractions is exact, at any size.
- Each positive term of a bound grows no faster than some term of its O(...).
- A target is called met only if each positive term of the bound grows no faster than some term of
  the target. It's called missed only for terms of the bound of which that isn't true.
- A function's bound is unknown exactly when one of its lines' bounds is.

Checked on every run: the closed form for each sum of a polynomial rises, from one pass to the next,
by exactly what's being summed.

Only tested:
- **That a bound never understates the steps.** A separate interpreter counts each line's steps in
  the tests' exercises and in 600 generated ones, on inputs with sizes up to 16. Closed forms are also
  compared with sums and recurrences that are worked out a term at a time.
- That library calls are charged what they declare, and that unsupported forms come out as unknown.
- That the order of growth in those proofs is the usual one: logarithms, powers, then exponentials.
- Parsing, marking the dominant lines, and the printed report.

## The code
`checker` parses and checks an exercise. `walk/` follows the size of each value, and lists what each
line is charged for. `tally` sums a charge over its loops, and `recursion/` over recursive calls.
`analysis` drives those, `verdict` compares the result with the target, and `report` prints it.
