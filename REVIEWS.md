# Reviews

## 2027-01-08, at 74bd4a1

### What was tried
- Over 100,000 generated exercises, with each line's printed bound held against a throwaway
  interpreter. They mixed `for`, `while`, recursion, helpers, `min`, `max` and declared libraries.
  No bound was too low, and nothing panicked. The slowest took 12 s.
- Over 100 exercises written as a student would: sorts, searches, windows, tiles and number theory.
- 8,100 loops with `min` or `max`, each given the target that it meets with one argument written in
  the call's place. 57 missed it. Of those that I read, most follow from the rule that a constant
  choice comes first, and the rest divide a `min`, as bugs 1 and 3 do.
- 3,800 recursions with targets, in every order of their parameters. The order never mattered.
- Odd line ends and encodings, the same text twice, a report piped back in, odd targets, 5,000-digit
  numbers, 1,000 `elif`s and a chain of 5,000 calls.

### Bugs
Each tells a student that a fast enough solution misses its target, and exits with 1.

**1. A linear function is called O(n^3), when it works in blocks of `min(n - i, 8)`.**

    function pairs(k: nat):
        for a in 0..k:
            for b in 0..k:
                print(a)

    function blocks(n: nat):
        target O(n)
        for i in 0..n by 8:
            pairs(min(n - i, 8))

- Right answer: O(n), and the target is met. `k` is never above 8, and NOTES.md says that outside a
  loop's ends "a `min` is limited by a constant argument if it has one". `blocks(800)` takes 21,201
  steps, and `blocks(8000)` takes 212,001.
- It printed: `1/8 n^3 + 33/8 n^2 + 353/4 n + 533`, and "O(n) is NOT met". That's more than either
  argument could cost. With the careless `pairs(8)`, the target is met.

These go wrong in the same way, and the first three are loops that end at a `min`, as the ticket's do:
- After `k = min(n - i, 8)` in that loop, `for a in 0..k * k` gives O(n^3), not O(n).
- So does `for a in 0..k / 2` with `for b in 0..a` inside it.
- `for c in 0..min(8, h - y) * min(8, w - x)`, inside `for y in 0..h by 8` and `for x in 0..w by 8`,
  gives O(h^2 w^2), not O(h w).
- An insertion sort of `lo..hi`, called on `i` and `min(i + 32, n)` for `i in 0..n by 32`, gives
  O(n^3). On `i` and `i + 32` it meets O(n).

**2. A textbook merge sort is called O(n^2).**

    function combine(xs: list[n], lo: nat, mid: nat, hi: nat) -> list:
        tmp = []
        i = lo
        j = mid
        while i < mid and j < hi:
            if xs[i] <= xs[j]:
                tmp.append(xs[i])
                i += 1
            else:
                tmp.append(xs[j])
                j += 1
        while i < mid:
            tmp.append(xs[i])
            i += 1
        while j < hi:
            tmp.append(xs[j])
            j += 1
        for k in 0..len(tmp):
            xs[lo + k] = tmp[k]
        return xs

    function sort_range(xs: list[n], lo: nat, hi: nat) -> list:
        if hi - lo <= 1:
            return xs
        mid = (lo + hi) / 2
        xs = sort_range(xs, lo, mid)
        xs = sort_range(xs, mid, hi)
        return combine(xs, lo, mid, hi)

    function merge_sort(xs: list[n]) -> list:
        target O(n log n)
        return sort_range(xs, 0, n)

- Right answer: the target is met. README.md says that lengths which a loop builds are known
  afterwards, "and a merge sort meets O(n log(n))". None of its listed exceptions applies. Shuffled
  lists of 1,024 and 4,096 items took 75,471 and 351,175 steps.
- It printed: `12 n^2 + 9 n log(n) + 37 n + 3`, and "O(n log(n)) is NOT met". The target is met with
  `0..hi - lo` in place of `0..len(tmp)`. With the body of `combine` written in `sort_range`, that
  function is O(hi log(hi)) too.

**3. The order of a `min`'s arguments can decide whether a `while` loop meets its target.**

    function f(n: nat, m: nat):
        target O(m)
        i = 0
        while i < min(n / 2, m) / 2:
            i += 1

- Right answer: O(m), and the target is met. The first argument is taken "unless only another choice
  meets the function's target", and that goes for a `while` test too.
- It printed: `3/4 n + 3`, and "O(m) is NOT met". The target is met with `min(m, n / 2) / 2`, and by
  `for i in 0..min(n / 2, m) / 2`. Few students would write this one.

### For the owner to decide
README.md names these gaps. I saw each, and each could cost a student a pass, or mislead a grader.
- **A careful slice fails where a careless one passes.** `sum(xs[i..min(i + 8, n)])` for
  `i in 0..n by 8` is O(n^2) and misses O(n). `xs[i..i + 8]` meets it, though it can run off the end.
- **A running maximum fails where an `if` passes.** After `best = max(best, i)`, a loop up to `best`
  is O(n^2). With `if i > best: best = i` it's O(n).
- **`while i < n: i = min(i + 4, n)` is unknown,** though `i += 4` has a bound.
- **A helper keeps its first choice.** If `g` loops over `0..min(n, m)` and has no target, its caller
  misses O(m).
- **The exit code trusts the student's file.** With the target deleted, or with a `sort` that's
  declared to cost 1, it's 0.
- **There's no time limit.** A loop up to a sum of 50 `min`s, beside an unknown line, took 51 s.

It doesn't name these two:
- `return xs[k..] + xs[..k]` misses O(n), since it's charged 2 n + k + 1, though a slice is never
  longer than its list.
- `for j in 1..min(n, 2) + 1: t += steps(n - j)`, under `if n == 0: return 1`, is unknown because
  "this call may take n below 0, so a base case is missing". The `min` sees to it that it can't.

## 2027-01-08, second review, at 6f31251
The code is as it was for the first review, so its three bugs stand.

### What was tried
- Some 150 small exercises, mostly other textbook ways to write one algorithm, held against each form
  that README.md says it can bound. Some had odd targets or library declarations.
- 69,000 exercises made by editing those and the tests' own a little at a time, with each line's
  bound held against a throwaway interpreter. No bound was too low, and nothing panicked.
- 27,000 of those against the build from before the ticket (b71c858). Both of its "must hold" rules
  held.
- 567 rewrites that mean the same: functions in reverse order, comparisons turned round, and tests
  under `not not`. No O(...) or verdict changed.
- Links, folders, odd file names, `-` twice, 3,000 files, a file cut at every byte, and a full disk.
- Functions with up to 32 counters, guards, clamps or parts of a test. The slowest took 4 s.

### Bugs
Each fails a solution that's fast enough, and exits with 1.

**1. A merge sort is unknown if it merges back into its own list and has one `return`.**

    function merge_sort(xs: list[n]) -> list:
        target O(n log n)
        if n > 1:
            both = merge(merge_sort(xs[..n / 2]), merge_sort(xs[n / 2..]))
            for k in 0..n:
                xs[k] = both[k]
        return xs

- Right answer: the target is met. README.md says that "a merge sort meets O(n log(n))", and this one
  always returns n items. Lists of 1,024 and 4,096 items took 47,100 and 221,180 steps.
- It printed: "unknown", because "nothing limits the size of what `merge_sort` returns". So does the
  usual classroom version, with three `while` loops that write to `xs[k]`. The target is met with
  `return both` in place of the `for` loop.

**2. A base case that works on `lo..hi` is charged for the whole list, in every call.**

    function sorted_part(xs: list[n], lo: nat, hi: nat) -> list:
        if hi - lo <= 1:
            return xs[lo..hi]
        mid = (lo + hi) / 2
        return merge(sorted_part(xs, lo, mid), sorted_part(xs, mid, hi))

    function merge_sort(xs: list[n]) -> list:
        target O(n log n)
        return sorted_part(xs, 0, n)

- Right answer: the target is met, by the same sentence of README.md. The slice has at most one item.
  Lists of 1,024 and 4,096 items took 16,382 and 73,726 steps.
- It printed: `2 n^2 + n log(n) + 11 n + 3`, and "O(n log(n)) is NOT met". It blames
  `return xs[lo..hi]` for hi^2. With `return []` and `return [xs[lo]]` as base cases, it's met.
- Likewise, a sum by halves that ends in `for i in lo..hi` once `hi - lo <= 4` is O(hi^2), not O(hi).
  A binary search that ends in `x in xs[lo..hi]` under that test is O(hi), not O(log(hi)).

**3. Some `while` loops that fit README.md's table are unknown.** None of its exceptions applies.
Each printed "this `while` loop isn't known to get closer to its end in every pass".

    function digits(n: nat, base: nat) -> nat:
        target O(log n)
        if base < 2:
            return 0
        p = 1
        c = 0
        while p <= n:
            p *= base
            c += 1
        return c

    function winner(xs: list[n]) -> int:
        target O(n)
        while len(xs) > 1:
            ys = []
            for i in 0..len(xs) / 2:
                ys.append(max(xs[2 * i], xs[2 * i + 1]))
            xs = ys
        return xs[0]

    function sift_down(xs: list[n], i: nat) -> list:
        target O(log n)
        while 2 * i + 1 < n:
            big = i
            if xs[2 * i + 1] > xs[big]:
                big = 2 * i + 1
            if big == i:
                break
            i = big
        return xs

- `digits` should meet its target by Doubling, since each pass multiplies `p` "by at least 2". It does
  with `p *= 2`. The loop is also unknown inside `for base in 2..11`, though `n /= base` has a bound.
- `winner` should meet its target by Halving, since either side "may be a list's length". Its gap
  narrows whether or not the inner loop runs, and with that loop in a helper, such a target is met. A
  bubble sort that sets `last = 0`, then `last = i` in `for i in 1..end`, and then `end = last`, is
  unknown too, though it fits Counting.
- `sift_down` is a heap's, cut down to one child, and is unknown with two as well. It should meet its
  target by Doubling, since each pass that comes back has set `i = 2 * i + 1`.

**4. A recursion that shrinks a sum is unknown, if each call has a test of its own.**

    function paths(r: nat, c: nat) -> nat:
        target O(2^r 2^c)
        if r == 0 and c == 0:
            return 1
        total = 0
        if r > 0:
            total += paths(r - 1, c)
        if c > 0:
            total += paths(r, c - 1)
        return total

- Right answer: the target is met. Every call takes 1 off r + c, and README.md says that the size
  "can be a difference or a sum".
- It printed: "unknown", because "no size shrinks by a constant or a fixed fraction in every recursive
  call", which isn't so. With `if r + c == 0` as the base case, it's met.

### For the owner to decide
README.md allows a loose bound, and "unknown" for any other form. These could still cost a student a
pass. It names the first two.
- **Skipping over runs misses O(n).** `j = i + 1`, an inner `while` that raises `j`, and then `i = j`
  is O(n^2).
- **`while true:` with `if i >= n: break` is unknown,** though README.md tells a student whose loop
  ends by a flag to use `break`.
- **A row-by-row edit distance misses O(n m),** with an n^2, if each row starts as `[i]` and is filled
  by `for j in 1..len(prev)`. It's met with `1..m + 1`.
- **A test for a small input is ignored.** Two nested loops under `if n <= 16` make a function O(n^2).
- **Euclid's recursion, `gcd(b, a % b)`, is unknown,** though the ticket keeps O(b) for the loop.
- **`while len(xs) > 0: xs = remove(xs, 0)` is unknown,** since `remove` is declared to return up to
  n items. So is a loop up to `abs(n - m)`.

And two for whoever writes a target:
- **`O(n^1/2)` is read as O(n),** so a linear solution passes. The report does print "O(n) is met".
- **`O(n log(log(n)))`, a sieve's usual target, is refused** with "`log` needs a polynomial".
  LANGUAGE.md doesn't give that limit.
