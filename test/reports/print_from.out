function print_from(xs: list[n], k: int)
  Bound:     O(n)
  Steps:     at most 3 n + 3
  Dominant:  n, from lines 5 and 6
  Target:    O(n) is met

    Line  Steps, at most  Code
       3  1               if k < 0:
       4  1                   return
 *     5  n + 1           for i in k..n:
 *     6  2 n                 print(xs[i])

  Derivation
    Line 5: for i in k..n:
      starting the loop: 1
      each pass: 1
        summed over i in k..n: n - k
        raised, so that it's never negative: n
      in all: n + 1
    Line 6: print(xs[i])
      the statement: 1
        summed over i in k..n: n - k
        raised, so that it's never negative: n
      calling `print`: 1
        summed over i in k..n: n - k
        raised, so that it's never negative: n
      in all: 2 n
