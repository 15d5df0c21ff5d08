# Reviews

## 2027-01-08, at 74bd4a1

### What was tried
- Over 100,000 generated exercises, with each line's printed bound held against a throwaway
  interpreter. They mixed `for`, `while`, recursion, helpers, `min`, `max` and declared libraries.
  No bound was too low, and nothing panicked. The slowest took 12 s.
- Over 100 exercises written as a student would: sorts, searches, windows, tiles and number theory.
- 8,100 loops with `min` or `max`, each given the target that it meets with one argument written in
  the call's place. 57 missed it. Of those that I read, most follow from the rule that a constant
  choice comes first, and the rest divide a `min`, as bugs 1 and 3 do.
- 3,800 recursions with targets, in every order of their parameters. The order never mattered.
- Odd line ends and encodings, the same text twice, a report piped back in, odd targets, 5,000-digit
  numbers, 1,000 `elif`s and a chain of 5,000 calls.

### Bugs
Each tells a student that a fast enough solution misses its target, and exits with 1.

**1. A linear function is called O(n^3), when it works in blocks of `min(n - i, 8)`.**

    function pairs(k: nat):
        for a in 0..k:
            for b in 0..k:
                print(a)

    function blocks(n: nat):
        target O(n)
        for i in 0..n by 8:
            pairs(min(n - i, 8))

- Right answer: O(n), and the target is met. `k` is never above 8, and NOTES.md says that outside a
  loop's ends "a `min` is limited by a constant argument if it has one". `blocks(800)` takes 21,201
  steps, and `blocks(8000)` takes 212,001.
- It printed: `1/8 n^3 + 33/8 n^2 + 353/4 n + 533`, and "O(n) is NOT met". That's more than either
  argument could cost. With the careless `pairs(8)`, the target is met.

These go wrong in the same way, and the first three are loops that end at a `min`, as the ticket's do:
- After `k = min(n - i, 8)` in that loop, `for a in 0..k * k` gives O(n^3), not O(n).
- So does `for a in 0..k / 2` with `for b in 0..a` inside it.
- `for c in 0..min(8, h - y) * min(8, w - x)`, inside `for y in 0..h by 8` and `for x in 0..w by 8`,
  gives O(h^2 w^2), not O(h w).
- An insertion sort of `lo..hi`, called on `i` and `min(i + 32, n)` for `i in 0..n by 32`, gives
  O(n^3). On `i` and `i + 32` it meets O(n).

**2. A textbook merge sort is called O(n^2).**

    function combine(xs: list[n], lo: nat, mid: nat, hi: nat) -> list:
        tmp = []
        i = lo
        j = mid
        while i < mid and j < hi:
            if xs[i] <= xs[j]:
                tmp.append(xs[i])
                i += 1
            else:
                tmp.append(xs[j])
                j += 1
        while i < mid:
            tmp.append(xs[i])
            i += 1
        while j < hi:
            tmp.append(xs[j])
            j += 1
        for k in 0..len(tmp):
            xs[lo + k] = tmp[k]
        return xs

    function sort_range(xs: list[n], lo: nat, hi: nat) -> list:
        if hi - lo <= 1:
            return xs
        mid = (lo + hi) / 2
        xs = sort_range(xs, lo, mid)
        xs = sort_range(xs, mid, hi)
        return combine(xs, lo, mid, hi)

    function merge_sort(xs: list[n]) -> list:
        target O(n log n)
        return sort_range(xs, 0, n)

- Right answer: the target is met. README.md says that lengths which a loop builds are known
  afterwards, "and a merge sort meets O(n log(n))". None of its listed exceptions applies. Shuffled
  lists of 1,024 and 4,096 items took 75,471 and 351,175 steps.
- It printed: `12 n^2 + 9 n log(n) + 37 n + 3`, and "O(n log(n)) is NOT met". The target is met with
  `0..hi - lo` in place of `0..len(tmp)`. With the body of `combine` written in `sort_range`, that
  function is O(hi log(hi)) too.

**3. The order of a `min`'s arguments can decide whether a `while` loop meets its target.**

    function f(n: nat, m: nat):
        target O(m)
        i = 0
        while i < min(n / 2, m) / 2:
            i += 1

- Right answer: O(m), and the target is met. The first argument is taken "unless only another choice
  meets the function's target", and that goes for a `while` test too.
- It printed: `3/4 n + 3`, and "O(m) is NOT met". The target is met with `min(m, n / 2) / 2`, and by
  `for i in 0..min(n / 2, m) / 2`. Few students would write this one.

### For the owner to decide
README.md names these gaps. I saw each, and each could cost a student a pass, or mislead a grader.
- **A careful slice fails where a careless one passes.** `sum(xs[i..min(i + 8, n)])` for
  `i in 0..n by 8` is O(n^2) and misses O(n). `xs[i..i + 8]` meets it, though it can run off the end.
- **A running maximum fails where an `if` passes.** After `best = max(best, i)`, a loop up to `best`
  is O(n^2). With `if i > best: best = i` it's O(n).
- **`while i < n: i = min(i + 4, n)` is unknown,** though `i += 4` has a bound.
- **A helper keeps its first choice.** If `g` loops over `0..min(n, m)` and has no target, its caller
  misses O(m).
- **The exit code trusts the student's file.** With the target deleted, or with a `sort` that's
  declared to cost 1, it's 0.
- **There's no time limit.** A loop up to a sum of 50 `min`s, beside an unknown line, took 51 s.

It doesn't name these two:
- `return xs[k..] + xs[..k]` misses O(n), since it's charged 2 n + k + 1, though a slice is never
  longer than its list.
- `for j in 1..min(n, 2) + 1: t += steps(n - j)`, under `if n == 0: return 1`, is unknown because
  "this call may take n below 0, so a base case is missing". The `min` sees to it that it can't.
