# growth

`growth` shows a student why a solution is slow. It reads an exercise that's written in a small
teaching language. For each function it prints an upper bound on the steps, marks the lines that
produce the fastest-growing term, shows how each line's bound was derived, and compares the result
with the exercise's target. If it can't bound a loop or a recursion, it says "unknown" and why.

## Running it
This exercise is examples/duplicates.algo. It should take O(n log n) steps, but it compares every
pair of items.

```
# Does a list hold the same number twice?

function has_duplicate(xs: list[n]) -> bool:
    target O(n log n)
    for i in 0..n:
        for j in i + 1..n:
            if xs[i] == xs[j]:
                return true
    return false
```

Build the command, and give it the file:

    stet build
    tmp/main examples/duplicates.algo

It prints this report, and exits with 1 because the target is missed.

```
function has_duplicate(xs: list[n]) -> bool
  Bound:     O(n^2)
  Steps:     at most n^2 + n + 3
  Dominant:  n^2, from lines 6 and 7
  Target:    O(n log(n)) is NOT met: this bound has n^2, which the target doesn't allow
  Note:      this is an upper bound, and the marked lines may take fewer steps

    Line  Steps, at most   Code
       5  n + 1            for i in 0..n:
 *     6  1/2 n^2 + 1/2 n      for j in i + 1..n:
 *     7  1/2 n^2 - 1/2 n          if xs[i] == xs[j]:
       8  1                            return true
       9  1                return false

  Derivation
    Line 5: for i in 0..n:
      starting the loop: 1
      each pass: 1
        summed over i in 0..n: n
      in all: n + 1
    Line 6: for j in i + 1..n:
      starting the loop: 1
        summed over i in 0..n: n
      each pass: 1
        summed over j in i + 1..n: n - i - 1
        summed over i in 0..n: 1/2 n^2 - 1/2 n
      in all: 1/2 n^2 + 1/2 n
    Line 7: if xs[i] == xs[j]:
      the test: 1
        summed over j in i + 1..n: n - i - 1
        summed over i in 0..n: 1/2 n^2 - 1/2 n
```

The command takes any number of files, or reads standard input. It exits with 0 if every target is
met, 1 if one is missed or can't be checked, 2 if a file can't be read or has a mistake, and 3 if a
report couldn't be written.

**If you grade by the exit code,** check the `target` and `library` lines yourself. They're in the
student's file, so deleting a target, or declaring a `sort` that costs 1, exits with 0. Set a time
limit yourself too, since the command has none.

## Where to look things up
- [LANGUAGE.md](LANGUAGE.md) describes the teaching language, and examples/ has more exercises.
- [COST-MODEL.txt](COST-MODEL.txt) says what counts as a step. `tmp/main --cost-model` prints it,
  with the cost of each standard library call.
- [BOUNDS.md](BOUNDS.md) says which loops and recursions get a bound, and how to read a derivation.
  It also lists the limits. A bound can be above the true worst case, so look there if a solution
  that's fast enough misses its target.

## What's proved, and what's tested
**That a bound never understates the steps is tested, and not proved.** Most of the algebra that it
rests on is proved, one operation at a time. Turning an exercise into that algebra is only tested.

### Proved
These hold at all sizes, whenever the algebra gives an answer. It may instead find that a formula is
too large, and the line is then unknown. That this is rare is only tested.

These are proved of the algebra:
- Adding, subtracting, multiplying, dividing and comparing fractions is exact.
- Adding, subtracting and scaling formulas is exact.
- The logarithm, the root or the exponential of a polynomial is rounded up, and never down.
- A formula that's raised so that it's never negative is at least 0, and at least what it was.
- What's concluded from a set of inequalities is true wherever they all are.

The next four are proved where no formula, limit or loop's end has a root in it, such as n^0.5. With
a root, count them as only tested.
- It's exact to multiply formulas, to raise one to a whole power, and to put one in place of a
  size's whole powers.
- The formula for a loop's sum equals its passes added up one at a time. That's for a loop that
  counts by 1 between whole numbers, and doesn't end before it starts. It rests on a check that's
  made on every call: the formula has to rise from one pass to the next by exactly what's being
  summed, or the command panics.
- A formula that's raised inside loops with whole-number ends is at least 0, and at least what it
  was, in each of their passes.
- Putting the most that a value can be in its place never lowers a formula.

These are proved of the results, before they're printed:
- A function's bound is the sum of its lines' bounds, and is unknown exactly when one of them is.
- O(...) holds only positive terms of the bound that no other outgrows, and none of them is within
  another. Every other positive term grows no faster than one of them.
- The lines that are named for a term are exactly those whose bounds have a positive share of it.
  Each term of O(...) has at least one.
- A target is called met exactly when each positive term of the bound is allowed by one of
  [the two rules](BOUNDS.md#meeting-a-target). A miss names only terms that neither allows.
- A function may also be analyzed in a simpler way, such as with nothing known about `min` and
  `max`. Of the two results, the one that's kept meets the target if the simpler one does. Working
  out both, and reporting the kept one, are only tested. So it isn't proved that knowing about `min`
  and `max` never costs a function its target.
- A file's exit code is 0 only if each function that was analyzed has no target, or has a bound that
  meets it. That every function, line and target in the file gets that far is only tested.
- Unless output is lost, the command tries as many files as it was given, and its code is no lower
  than any of theirs.

### Only tested
- It's only tested that the program follows the size of each value correctly, and charges each line
  for the right things, including what a library call declares.
- The proved algebra is put together for a nest of loops by code that's only tested. So are the last
  raising of a line's bound by what its loops say about the sizes, and the sums of logarithms, roots
  and exponentials.
- Everything about `while` loops is only tested. That includes the rule that one which could run
  forever gets no bound, finding a loop's form, counting its passes, summing over longer steps,
  halvings and sliding windows, and choosing a part of its test.
- What `min` and `max` return, and the choice of their arguments, are only tested. So is the rule
  that the chosen ends never count too few passes.
- Solving recursions is only tested, and so is limiting their results and their base cases. So is
  the rule that the order of a recursion's parameters never decides whether it meets its own target.
- Putting a call's arguments into its cost is only tested, whether or not that cost is written with
  a difference such as hi - lo.
- It's only tested that code outside the supported forms comes out as unknown.
- The proofs take logarithms, powers and exponentials to grow in that order. Tests check that this
  is the usual order, and that a bound which meets its target stays within a constant multiple of
  it.
- It isn't proved that a bound is close to the truth. The proofs of rounding would allow one that's
  far too high, so tests hold logarithms, roots and exponentials to the digit or the hundredth.
- Reading the exercise and printing the report are only tested.

### How it's tested
A separate interpreter runs exercises and counts each line's steps. Its counts are held against the
printed report, which the tests read with a parser of their own. They also check that the printed
lines add up, and that the right ones are marked.

The interpreter runs the tests' own exercises and 2,000 generated ones, with more for as long as
`stet test --for` runs. Of those, 400 are full of `while` loops, many of which never end, and 400
are full of `min` and `max`. It also runs some 400 textbook solutions with a slip or two in them.
Another 400 loops take their step from nested `if`s, and it runs those that get a bound.

Sizes go up to 2^58 for recursions, slices and library calls. A run stops after some 20,000
statements, so long loops are only run at sizes up to a few thousand. The formulas for sums and
recurrences are also compared with ones that are worked out a term at a time.

## The code
An exercise goes through these parts of src/:
1. `checker` parses and checks it.
2. `walk/` follows the size of each value, and lists what each line is charged for.
3. `analysis` totals those charges for each line. It has `tally` sum a charge over its loops, and
   `recursion/` over recursive calls.
4. `attempts` repeats steps 2 and 3 in several ways, and decides which result is reported. Its
   opening comment gives the order.
5. `verdict` compares the result with the target, and `report` prints it.

Claims give a formula its value through `meaning/`, and the longer lemmas are in `proofs/`. Neither
is part of the built program. The tests that make up exercises are in `generated/`.
