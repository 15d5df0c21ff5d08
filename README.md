# growth

`growth` shows a student why a solution is slow. For each function in an exercise it prints an upper
bound on its steps, marks the lines that produce the dominant term, derives each line's bound, and
compares the result with the exercise's target.

    stet build
    tmp/main examples/duplicates.algo

```
function has_duplicate(xs: list[n]) -> bool
  Bound:     O(n^2)
  Steps:     at most n^2 + n + 3
  Dominant:  n^2, from lines 6 and 7
  Target:    O(n log(n)) is NOT met: this bound has n^2, which the target doesn't allow
  Note:      this is an upper bound, and the marked lines may take fewer steps

    Line  Steps, at most   Code
       5  n + 1            for i in 0..n:
 *     6  1/2 n^2 + 1/2 n      for j in i + 1..n:
 *     7  1/2 n^2 - 1/2 n          if xs[i] == xs[j]:
       8  1                            return true
       9  1                return false

  Derivation
    ...
    Line 7: if xs[i] == xs[j]:
      the test: 1
        summed over j in i + 1..n: n - i - 1
        summed over i in 0..n: 1/2 n^2 - 1/2 n
```

It takes any number of files, or standard input. [LANGUAGE.md](LANGUAGE.md) describes the teaching
language, and examples/ has more exercises. `tmp/main --cost-model` prints the
[cost model](COST-MODEL.txt) and the cost of each standard library call.

It exits with 0 if every target is met, 1 if one is missed or can't be checked, 2 if a file can't be
read or has a mistake, and 3 if a report couldn't be written.

**If you grade by the exit code,** check the `target` and `library` lines yourself. They're in the
student's file, so deleting a target, or declaring a `sort` that costs 1, exits with 0. Set a time
limit yourself too, since the command has none, and forty nested loops take it some 15 s. Fifty
nested windows, or 300 `while` loops that share a counter, take longer, and so can a function with
dozens of calls of `min` and `max` that misses its target or has an unknown line.

## What it can bound
- **`for` loops** whose ends are made from sizes, outer counters, `+`, `-`, `*`, `%` and division by
  a constant. That includes the length of a list that a loop has filled, or a count that it has kept.
  A loop may start at an `int` that a test has shown not to be negative, as `if k < 0: return` does.
- **`while` loops** of the forms in the next section.
- **Loops that stop at `min` or `max`,** as in the section after that.
- **Calls** of the library, and of other functions that it can bound.
- **Recursion** with a base case, where every call shrinks one size by a constant, or every call
  shrinks it to a fixed fraction. The size can be a difference or a sum, such as `high - low`. A base
  case that loops over, slices or searches `low..high` is charged for the most that its test allows.
  A merge sort may return a new list, merge back into its own, or have a helper that gathers the
  items between indexes that it's known to pass in order.

Anything else is reported as unknown, with the line and the reason. That includes a loop up to a
list's item, quicksort, and functions that call each other. An unknown line has no derivation.

A bound can be above the true worst case, so a solution that's fast enough can miss its target:
- Both sides of an `if` are charged in every pass, and a loop with a `break` for all its passes.
- If two sizes shrink to a base case, as in `f(k - 1, n / 2)`, the bound follows the first, unless
  only another meets the function's own target. Callers are charged the bound that's reported.
- What a recursion returns is limited by its sizes, even if it's always short.
- A logarithm or an exponential in a branching recursion is charged at the first call's size. So two
  calls on halves, with log(n) steps in each, come to O(n log(n)) and not O(n). Likewise, sorting
  `low..high` in a base case is charged log(high).

## `while` loops
A comparison has a *gap*, which is at least 1 while it holds: b - a for `a < b`, b - a + 1 for `a <=
b`, and likewise for `>` and `>=`. `a != b` has one only if its sides can never pass each other. The
comparison may be the whole test or any part of an `and`. Either side may move, and may be a list's
length. "Each pass" means every path that comes back to the test, including by `continue`.

After `if big == i: break`, no path comes back with `big` still at `i`, as in a heap's sift-down. A
pass may take its progress from an inner loop, as a knockout does from a list of half the length,
and a bubble sort from its last swap.

| Form | What has to hold | Passes |
|-|-|-|
| Counting | Each pass takes at least a constant off the gap. | As for a `for` over the starting gap, by that step |
| Several gaps | Each pass narrows one of the gaps, and widens none, as in a merge. | Their sum |
| Halving | Each pass shrinks the gap to a fixed fraction. | log(gap) for a half or less, and otherwise a multiple of that |
| Doubling | Each pass multiplies a counter that starts at 1 or more by at least 2, towards a limit n that never rises. The factor may be a variable that's known to be at least 2. | log(n) |
| Squares | The test is `d * d <= n` or `d * d < n`, n never rises, and d starts at 1 or more and rises in each pass. | n^0.5 |
| Sliding window | Nothing in the outer loop moves an inner counting loop's counter back. | Counted once for all its runs, and one more in each run if it can `break` |

Work that depends on a counter with a fixed step is summed exactly, and work that shrinks or grows
with a halving or a doubling is summed as in a recursion. The test is charged once more than the
passes. Counts and lengths that a loop builds are known afterwards, so a merge of n and m items
returns at most n + m, and a merge sort meets O(n log(n)). If several parts of a test would each
bound the loop, the first is used, unless only another meets the function's target.

These loops are unknown, even if they always end:
- One that ends by a flag, as `while swapped` does, or in which some pass only sets a flag. Use
  `break` or `return` there.
- One whose test is an `or`, or whose gap only narrows if an inner loop runs.
- One with `!=` whose sides meet only because of their parity, or because of what an outer loop
  does.
- One whose progress depends on more than 64 combinations of its `if`s, or a sift-down that picks
  among many children, such as eight.
- A knockout that adds an odd item back after its inner loop, or whose inner loop is a `while`. Use
  `for i in 0..len(xs) by 2` there.
- One that needs two inner loops together to narrow its gap, as a cocktail shaker sort does.

And these get a bound that can be well above the truth:
- A loop that's faster than its form. Euclid's on two `nat`s is counted down by 1, so it's O(b), and
  so is one that halves in some passes and subtracts in others.
- A loop whose step is a variable, which is counted at the least that the step can be. So a sieve is
  O(n^1.5), and a bottom-up merge sort is O(n^2).
- An inner loop whose counter is set afresh or may be moved back, as a stack's top is. It's counted
  in each run.
- Work inside a sliding window, which is charged at its most in every pass.

## `min` and `max`
| A loop that | Is counted as if it |
|-|-|
| ends at `min(a, b)` | ended at a, or at b |
| starts at `max(a, b)` | started at a, or at b |
| ends at `max(a, b)` | ended at a + b |
| starts at `min(a, b)` | started at 0, if it's known not to start below that |

The same goes for the limit in a `while` test, for the start of its counter, and for a value that's
first stored in a variable. Calls may be nested. A `while` loop that counts down is the other way
around, so it may start at a `min` and stop at a `max`. Each loop makes its own choice:
1. An argument with no limit, such as a list's item, is passed over.
2. If some choice gives a constant number of passes, the one with the fewest is taken. So
   `0..min(n, 10)` has 10, and `max(0, i - 2)..min(n, i + 3)` has 5. Next best is a choice that
   stays within a constant, as `i..min(n, 10)` does.
3. Otherwise the first arguments are taken, unless only another choice meets the function's target.

The table and the derivation read as if the chosen ends had been written, and each call still costs
its step. Where that could count too few steps, more are counted:
- An argument of `max` that may be negative is raised until it can't be. So `0..max(n - 5, m)` is
  counted up to n + m. `0..max(n - 5, 0)` needs no raising, since the 0 gives no passes.
- A counter that starts at a `max` and counts by 3 may be up to 2 above the values that are counted.

These loops are unknown:
- One up to a `min` of two items, or up to a `max` with an item in it.
- One from a `min` that may be far below 0.
- A `while` loop that moves on by a `min`, as in `i = min(i + 4, n)`, or whose limit is a `max` of a
  number that the loop changes.

And these get a bound that can be well above the truth:
- A loop up to a running maximum. `best = max(best, i)` is counted as `best += i`.
- A loop whose ends have more than 64 choices between them, since only the first 64 are tried.
- A call of a function that had a choice. It's charged the reported bound, whatever the caller's
  target, so give the function a target of its own.
- A slice that starts or ends at either, which is charged for its whole list.

A value that's divided, merged by an `if` or passed to a call is limited by the arguments too. Its
derivation may then name `shortfall(min)` or `extra(max)`, which is how far the result is from the
chosen argument. For `i in 0..n by 8`, a block of `min(n - i, 8)` or `i..min(i + 8, n)` has a
constant size, even if it's squared, halved or multiplied by another. A `min` that may be far below
0 can still have a large square. An exercise's own `min` or `max` is treated like any other function
or library.

## Meeting a target
A bound meets its target if the target allows each of its positive terms, by either of two rules:
- The term grows no faster than one of the target's.
- The term has several sizes, and the first rule allows it with each of those in turn in place of all
  the others. So n m meets O(n^2 + m^2), and n log(m) meets O(n log n + m log m).

The second rule needs every one of those forms, so n m misses O(n^2 + m). That's also its limit:
n log(m) still misses O(n^2 + m), though it never outgrows it, because m log(m) does.

## What's proved, and what's tested
**That a bound never understates the steps is tested, and not proved.** Most of the algebra that it
rests on is proved, one operation at a time. Turning an exercise into that algebra is only tested.

### Proved
These hold at all sizes, whenever the algebra gives an answer. It may instead find that a formula is
too large, and the line is then unknown. That this is rare is only tested.

Formulas:
- Adding, subtracting, multiplying, dividing and comparing fractions is exact.
- Adding, subtracting and scaling formulas is exact.
- The logarithm, the root or the exponential of a polynomial is rounded up, and never down.
- A formula that's raised so that it's never negative is at least 0, and at least what it was.
- What's concluded from a set of inequalities is true wherever they all are.

The next four are proved where no formula, limit or loop's end has a root in it, such as n^0.5. With
a root, count them as only tested.
- It's exact to multiply formulas, to raise one to a whole power, and to put one in place of a
  size's whole powers.
- The formula for a loop's sum equals its passes added up one at a time. That's for a loop that
  counts by 1 between whole numbers, and doesn't end before it starts. It rests on a check that's
  made on every call: the formula has to rise from one pass to the next by exactly what's being
  summed, or the command panics.
- A formula that's raised inside loops with whole-number ends is at least 0, and at least what it
  was, in each of their passes.
- Putting the most that a value can be in its place never lowers a formula.

The results, before they're printed:
- A function's bound is the sum of its lines' bounds, and is unknown exactly when one of them is.
- O(...) holds only positive terms of the bound that no other outgrows, and none of them is within
  another. Every other positive term grows no faster than one of them.
- The lines that are named for a term are exactly those whose bounds have a positive share of it.
  Each term of O(...) has at least one.
- A target is called met exactly when one of the two rules above allows each positive term of the
  bound. A miss names only terms that neither allows.
- Given a function's results with and without limits on `min` and `max`, the one that's kept meets
  the target if the one without them does. Working out both, and reporting the kept one, are only
  tested. So it isn't proved that those limits never cost a function its target. The same
  goes for its results with and without a closer look at loops, gaps and base cases.
- A file's exit code is 0 only if each function that was analyzed has no target, or has a bound that
  meets it. That every function, line and target in the file gets that far is only tested.
- Unless output is lost, the command tries as many files as it was given, and its code is no lower
  than any of theirs.

### Only tested
- Following the size of each value, the limits and facts that this gives, and what each line is
  charged for.
- Putting the proved algebra together for a nest of loops, the final raising of a line's bound by
  what its loops say about the sizes, and sums of logarithms, roots and exponentials.
- That a `while` loop which could run forever gets no bound. Finding a loop's form, counting its
  passes, summing over longer steps, halvings and windows, and picking a part of its test.
- What `min` and `max` return, the choice of their arguments, and that the chosen ends never count
  too few passes.
- Solving recursions, limiting their results and their base cases, and putting a call's arguments
  into its cost, or into its cost for indexes that are in order.
- That the order of a recursion's parameters never decides whether it meets its own target.
- That library calls are charged what they declare, and that unsupported forms come out as unknown.
- That the order of growth in the proofs is the usual one: logarithms, powers, then exponentials.
- That a bound which the two rules allow stays within a constant multiple of its target.
- That a bound is close to the truth. The proofs of rounding would allow one that's far too high, so
  tests hold logarithms, roots and exponentials to the digit or the hundredth.
- Parsing, and printing the report.

A separate interpreter counts each line's steps in the tests' exercises and in 2,000 generated ones,
with more for as long as `stet test --for` runs. 400 of those are full of `while` loops, many of
which never end, and 400 of `min` and `max`. It also runs some 400 textbook solutions with a slip or
two in them, and those of 400 loops with trees of `if`s that get a bound. Its counts are held
against the printed report, which the tests read with a parser of their own. They also check that
the printed lines add up, and that the right ones are marked. Sizes go up to 2^58 for recursions,
slices and library calls. A run stops after some 20,000 statements, so long loops are only run at
sizes up to a few thousand. Closed forms are also compared with sums and recurrences that are worked
out a term at a time.

## The code
`checker` parses and checks an exercise. `walk/` follows the size of each value, and lists what each
line is charged for. It first surveys a `while` loop's body, to find why the loop ends. `tally` sums
a charge over its loops, and `recursion/` over recursive calls. `analysis` drives those, `picks`
chooses among the parts of `while` tests and the arguments of `min` and `max`, `verdict` compares
the result with the target, and `report` prints it. `ranges` finds the parameters that a helper
works between.

Claims give a formula its value through `meaning/`, and the longer lemmas are in `src/proofs/`.
Neither is part of the built program.
