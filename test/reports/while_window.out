function window(xs: list[n], most: int)
  Bound:     O(n)
  Steps:     at most 6 n + 3
  Dominant:  n, from lines 5, 6, 7, 8 and 9
  Target:    O(n) is met

    Line  Steps, at most  Code
       3  1               left = 0
       4  1               total = 0
 *     5  n + 1           for right in 0..n:
 *     6  n                   total += xs[right]
 *     7  2 n                 while left <= right and total > most:
 *     8  n                       total -= xs[left]
 *     9  n                       left += 1

  Derivation
    Line 5: for right in 0..n:
      starting the loop: 1
      each pass: 1
        summed over right in 0..n: n
      in all: n + 1
    Line 6: total += xs[right]
      the statement: 1
        summed over right in 0..n: n
    Line 7: while left <= right and total > most:
      the counter is never moved back, so all the loop's runs have at most n passes between them
      the first test: 1
        summed over right in 0..n: n
      each later test: 1
        summed over the passes of line 7, in all its runs: n
      in all: 2 n
    Line 8: total -= xs[left]
      the statement: 1
        summed over the passes of line 7, in all its runs: n
    Line 9: left += 1
      the statement: 1
        summed over the passes of line 7, in all its runs: n
