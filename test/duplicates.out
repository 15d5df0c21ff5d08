function has_duplicate(xs: list[n]) -> bool
  Bound:     O(n^2)
  Steps:     at most n^2 + n + 3
  Dominant:  n^2, from lines 6 and 7
  Target:    O(n log(n)) is NOT met: this bound has n^2, which the target doesn't allow
  Note:      this is an upper bound, and the marked lines may take fewer steps

    Line  Steps, at most   Code
       5  n + 1            for i in 0..n:
 *     6  1/2 n^2 + 1/2 n      for j in i + 1..n:
 *     7  1/2 n^2 - 1/2 n          if xs[i] == xs[j]:
       8  1                            return true
       9  1                return false

  Derivation
    Line 5: for i in 0..n:
      starting the loop: 1
      each pass: 1
        summed over i in 0..n: n
      in all: n + 1
    Line 6: for j in i + 1..n:
      starting the loop: 1
        summed over i in 0..n: n
      each pass: 1
        summed over j in i + 1..n: n - i - 1
        summed over i in 0..n: 1/2 n^2 - 1/2 n
      in all: 1/2 n^2 + 1/2 n
    Line 7: if xs[i] == xs[j]:
      the test: 1
        summed over j in i + 1..n: n - i - 1
        summed over i in 0..n: 1/2 n^2 - 1/2 n
