# Bounds and their limits

This page says which code `growth` can put a bound on, and how. If your function is unknown, or
misses a target that you think it should meet, look it up under [Limits](#limits). For a name in a
derivation that you didn't write, see [Reading a derivation](#reading-a-derivation).

## What gets a bound
Anything that isn't described here is reported as unknown, with the line and the reason.

### `for` loops and calls
A `for` loop gets a bound if its ends are made from sizes, outer counters, `+`, `-`, `*`, `%` and
division by a constant. That includes the length of a list that a loop has filled, or a count that
it has kept. A loop may start at an `int` that a test has shown not to be negative, as
`if k < 0: return` does.

A call gets a bound if it calls the library, or another function that has one.

### `while` loops
A comparison has a *gap*, which is at least 1 while it holds: b - a for `a < b`, b - a + 1 for `a <=
b`, and likewise for `>` and `>=`. `a != b` has one only if its sides can never pass each other. The
comparison may be the whole test or any part of an `and`. Either side may move, and may be a list's
length. "Each pass" means every path that comes back to the test, including by `continue`.

After `if big == i: break`, no path comes back with `big` still at `i`, as in a heap's sift-down. A
pass may take its progress from an inner loop, as a knockout does from a list of half the length,
and a bubble sort from its last swap.

| Form | What has to hold | Passes |
|-|-|-|
| Counting | Each pass takes at least a constant off the gap. | As for a `for` over the starting gap, by that step |
| Several gaps | Each pass narrows one of the gaps, and widens none, as in a merge. | Their sum |
| Halving | Each pass shrinks the gap to a fixed fraction. | log(gap) for a half or less, and otherwise a multiple of that |
| Doubling | Each pass multiplies a counter that starts at 1 or more by at least 2, towards a limit n that never rises. The factor may be a variable that's known to be at least 2. | log(n) |
| Squares | The test is `d * d <= n` or `d * d < n`, n never rises, and d starts at 1 or more and rises in each pass. | n^0.5 |
| Sliding window | Nothing in the outer loop moves an inner counting loop's counter back. | Counted once for all its runs, and one more in each run if it can `break` |

Work that depends on a counter with a fixed step is summed exactly, and work that shrinks or grows
with a halving or a doubling is summed as in a recursion. The test is charged once more than the
passes. Counts and lengths that a loop builds are known afterwards, so a merge of n and m items
returns at most n + m, and a merge sort meets O(n log(n)). If several parts of a test would each
bound the loop, the first is used, unless only another meets the function's target.

### `min` and `max`
| A loop that | Is counted as if it |
|-|-|
| ends at `min(a, b)` | ended at a, or at b |
| starts at `max(a, b)` | started at a, or at b |
| ends at `max(a, b)` | ended at a + b |
| starts at `min(a, b)` | started at 0, if it's known not to start below that |

The same goes for the limit in a `while` test, for the start of its counter, and for a value that's
first stored in a variable. Calls may be nested. A `while` loop that counts down is the other way
around, so it may start at a `min` and stop at a `max`. Each loop makes its own choice:
1. An argument with no limit, such as a list's item, is passed over.
2. If some choice gives a constant number of passes, the one with the fewest is taken. So
   `0..min(n, 10)` has 10, and `max(0, i - 2)..min(n, i + 3)` has 5. Next best is a choice that
   stays within a constant, as `i..min(n, 10)` does.
3. Otherwise the first arguments are taken, unless only another choice meets the function's target.

The table and the derivation read as if the chosen ends had been written, and each call still costs
its step. Where that could count too few steps, more are counted:
- An argument of `max` that may be negative is raised until it can't be. So `0..max(n - 5, m)` is
  counted up to n + m. `0..max(n - 5, 0)` needs no raising, since the 0 gives no passes.
- A counter that starts at a `max` and counts by 3 may be up to 2 above the values that are counted.

A value that's divided, merged by an `if` or passed to a call is limited by the arguments too. For
`i in 0..n by 8`, a block of `min(n - i, 8)` or `i..min(i + 8, n)` has a constant size, even if it's
squared, halved or multiplied by another. An exercise's own `min` or `max` is treated like any other
function or library.

### Recursion
A recursion gets a bound if it has a base case, and every call shrinks one size by a constant, or
every call shrinks it to a fixed fraction. The size can be a difference or a sum, such as `hi - lo`.

A base case that loops over, slices or searches `lo..hi` is charged for the most that its test
allows. A merge sort may return a new list, merge back into its own, or have a helper that gathers
the items between indexes that it's known to pass in order.

## Meeting a target
A bound meets its target if the target allows each of its positive terms, by either of two rules:
- The term grows no faster than one of the target's.
- The term has several sizes, and the first rule allows it with each of those in turn in place of
  all the others. So n m meets O(n^2 + m^2), and n log(m) meets O(n log n + m log m).

The second rule needs every one of those forms, so n m misses O(n^2 + m).

## Reading a derivation
A derivation starts from what a line costs each time that it runs, and sums that over the loops
around it, from the innermost out. An unknown line has no derivation.

An amount that has no exact formula gets a name, which a later step replaces with the most or the
least that it can be. So `n / 2` is written as `1/2 n - 1/2 remainder`, and then comes "as remainder
is at most 1".

| Name | What it stands for |
|-|-|
| `n#2` | The second amount to be called `n`, such as a new value of that variable, or the counter of another loop. Any name can get a number in this way. |
| `remainder` | What's left over when `/` rounds down, or the result of a `%`. |
| `g()`, `len(g())` | The number that a call of `g` returns, or the length of the list. |
| `argument(k)` | The size that a call gives its parameter `k`. |
| `len(slice)` | The length of a slice. |
| `item`, `quotient`, `product` | A list's item, a quotient by a variable, or a product that's too large to follow. |
| `below_zero(k)` | How far the `int` `k` is below 0, if it's negative. |
| `extra(c)` | How far `c` is above the least that it can be, as after an `if` that sets it. |
| `gain(c)`, `loss(c)` | How far a loop has taken `c` above or below its starting value. |
| `pass`, `pass(i)`, `index(x)` | The number of a loop's pass, counted from 0. |
| `end(i)` | Where the loop over `i` ends. |
| `gap` | The gap of a `while` loop that halves. |
| `root(d)` | The last value of a counter `d` whose square is tested. |
| `shortfall(min)`, `extra(max)` | How far the result of a `min` or a `max` is from the chosen argument. |
| `offset(i)` | How far a counter that starts at a `max` is from the values that are counted. |

## Limits
[LANGUAGE.md](LANGUAGE.md#limits-on-formulas) has the limits on what a target or a library may say.

### Code that's unknown
These get no bound, even if they always end.

Any loop:
- One up to a list's item.
- One up to the result of a call that has no declared size, such as `abs(n - m)`.

A `while` loop:
- One that ends by a flag, as `while swapped` does, or in which some pass only sets a flag. Use
  `break` or `return` there, and keep a comparison in the test.
- `while true`, even with `if i >= n: break` in it. Write `while i < n`.
- One whose test is an `or`, or whose gap only narrows if an inner loop runs.
- One with `!=` whose sides meet only because of their parity, or because of what an outer loop
  does.
- One that shortens its list by `xs = remove(xs, 0)`, since `remove` is declared to return as many
  items as it's given. Write `xs = xs[1..]`.
- One whose progress depends on more than 64 combinations of its `if`s, or a sift-down that picks
  among many children, such as eight.
- A knockout that adds an odd item back after its inner loop, or whose inner loop is a `while`. Use
  `for i in 0..len(xs) by 2` there.
- One that needs two inner loops together to narrow its gap, as a cocktail shaker sort does.

A loop with `min` or `max`:
- One up to a `min` of two items, or up to a `max` with an item in it.
- One from a `min` that may be far below 0.
- A `while` loop that moves on by a `min`, as in `i = min(i + 4, n)`. Write `i += 4`.
- A `while` loop whose limit is a `max` of a number that the loop changes.

A recursion:
- Quicksort, and functions that call each other.
- Euclid's algorithm, written as `gcd(b, a % b)`. As a loop, it has a bound.
- One that shrinks a sum such as r + c, if its base case is `r == 0 and c == 0` and each call has a
  test of its own. Write `r + c == 0`.
- One that only a `min` keeps from going below 0, as with `steps(n - j)` for
  `j in 1..min(n, 2) + 1`. Give it a base case for each small size, as in `if n < 2`.
- A merge sort whose base case builds its list by a loop over `lo..hi`. Return `xs[lo..hi]` there.

### Bounds that can be too high
A bound can be above the true worst case, so a solution that's fast enough can miss its target.

Anywhere:
- Both sides of an `if` are charged in every pass, and a loop with a `break` for all its passes.
- A test for a small input is ignored, so two nested loops up to n under `if n <= 16` are O(n^2).
- A slice is charged by its ends, even where its list's length is less. So `xs[k..] + xs[..k]` is
  O(n + k), and misses O(n).
- A row that starts as `[i]`, and is filled by `for j in 1..len(prev)`, is taken to be longer than
  the row before. So an edit distance that's written that way has an n^2, and misses O(n m). Write
  `1..m + 1`.

In a `while` loop:
- A loop may be faster than its form. Euclid's on two `nat`s is counted down by 1, so it's O(b), and
  so is one that halves in some passes and subtracts in others.
- A step that's a variable is counted at the least that it can be. So a sieve is O(n^1.5), and a
  bottom-up merge sort is O(n^2).
- An inner loop is counted in each run if its counter is set afresh, or may be moved back, as a
  stack's top is. So it's O(n^2) to skip over equal items by `j = i + 1`, an inner loop that raises
  `j`, and then `i = j`. Have the inner loop raise `i` itself.
- Work inside a sliding window is charged at its most in every pass.

With `min` and `max`:
- A running maximum, `best = max(best, i)`, is counted as `best += i`. If a loop goes up to it,
  write `if i > best: best = i`.
- If a loop's ends have more than 64 choices between them, only the first 64 are tried.
- A `while` test that divides both a `min` and its first argument may keep that argument, whatever
  the target. So `i < min(n / 2, m) / 2` misses O(m). Swap the arguments, or use a `for`.
- A call of a function that had a choice is charged the reported bound, whatever the caller's
  target. So give that function a target of its own.
- A slice that starts or ends at either is charged for its whole list. So `xs[i..min(i + 8, n)]`
  costs n, where `xs[i..i + 8]` costs 8.
- A `min` that may be far below 0 can still have a large square.

In a recursion:
- If two sizes shrink to a base case, as in `f(k - 1, n / 2)`, the bound follows the first, unless
  only another meets the function's own target. Callers are charged the bound that's reported.
- What a recursion returns is limited by its sizes, even if it's always short.
- A logarithm or an exponential in a branching recursion is charged at the first call's size. So two
  calls on halves, with log(n) steps in each, come to O(n log(n)) and not O(n). Likewise, sorting
  `lo..hi` in a base case is charged log(hi).
- A base case's work on `lo..hi` is charged for the whole list if the base case is tested by an
  `or`. If each part of that test limits `hi - lo`, give each an `if` of its own.
- A base case that loops `by 2`, or by any longer step, up to an `int` is charged for the whole list
  too. Make that end a `nat`.

Against a target:
- A term may miss a target that it never outgrows. n log(m) misses O(n^2 + m), because the second
  rule also tries m log(m).

### Exercises that take long to analyze
The command has no time limit, and forty nested loops take it some 15 s. Fifty nested windows, or
300 `while` loops that share a counter, take longer. So can a function with dozens of calls of `min`
and `max` that misses its target or has an unknown line.
