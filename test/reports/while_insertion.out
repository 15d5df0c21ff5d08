function insertion(xs: list[n]) -> list
  Bound:     O(n^2)
  Steps:     at most 3/2 n^2 + 7/2 n + 2
  Dominant:  n^2, from lines 6, 7 and 8
  Target:    O(n^2) is met

    Line  Steps, at most   Code
       3  n + 1            for i in 1..n:
       4  n                    key = xs[i]
       5  n                    j = i - 1
 *     6  1/2 n^2 + 1/2 n      while j >= 0 and xs[j] > key:
 *     7  1/2 n^2 - 1/2 n          xs[j + 1] = xs[j]
 *     8  1/2 n^2 - 1/2 n          j -= 1
       9  n                    xs[j + 1] = key
      10  1                return xs

  Derivation
    Line 3: for i in 1..n:
      starting the loop: 1
      each pass: 1
        summed over i in 1..n: n - 1
        raised, so that it's never negative: n
      in all: n + 1
    Line 4: key = xs[i]
      the statement: 1
        summed over i in 1..n: n - 1
        raised, so that it's never negative: n
    Line 5: j = i - 1
      the statement: 1
        summed over i in 1..n: n - 1
        raised, so that it's never negative: n
    Line 6: while j >= 0 and xs[j] > key:
      the gap starts at no more than i, and each pass takes at least 1 off it
      the first test: 1
        summed over i in 1..n: n - 1
        raised, so that it's never negative: n
      each later test: 1
        summed over the passes of line 6: i
        summed over i in 1..n: 1/2 n^2 - 1/2 n
      in all: 1/2 n^2 + 1/2 n
    Line 7: xs[j + 1] = xs[j]
      the statement: 1
        summed over the passes of line 6: i
        summed over i in 1..n: 1/2 n^2 - 1/2 n
    Line 8: j -= 1
      the statement: 1
        summed over the passes of line 6: i
        summed over i in 1..n: 1/2 n^2 - 1/2 n
    Line 9: xs[j + 1] = key
      the statement: 1
        summed over i in 1..n: n - 1
        raised, so that it's never negative: n
