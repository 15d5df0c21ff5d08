function rising(n: nat)
  Bound:     unknown
  Because:   at line 3, this `while` loop isn't known to get closer to its end in every pass

    Line  Steps, at most  Code
       2  1               p = 1
 ?     3  unknown         while p <= n:
 ?     4  unknown             p *= 2
 ?     5  unknown             n += 1

function rising_square(n: nat)
  Bound:     O(n)
  Steps:     at most 3/2 n + 7/2
  Dominant:  n, from lines 8, 9 and 10

    Line  Steps, at most  Code
       7  1               d = 1
 *     8  1/2 n + 3/2     while d * d <= n:
 *     9  1/2 n + 1/2         d += 1
 *    10  1/2 n + 1/2         n += 1

  Derivation
    Line 8: while d * d <= n:
      the gap starts at no more than n, and each pass takes at least 2 off it
      the first test: 1
      each later test: 1
        summed over the passes of line 8: 1/2 n + 1/2
      in all: 1/2 n + 3/2
    Line 9: d += 1
      the statement: 1
        summed over the passes of line 8: 1/2 n + 1/2
    Line 10: n += 1
      the statement: 1
        summed over the passes of line 8: 1/2 n + 1/2
