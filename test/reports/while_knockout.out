function winner(xs: list[n]) -> int
  Bound:     O(n)
  Steps:     at most 2 n + 5 log(n) + 2
  Dominant:  n, from lines 5 and 6
  Target:    O(n) is met

    Line  Steps, at most  Code
       3  log(n) + 1      while len(xs) > 1:
       4  log(n)              ys = []
 *     5  n + 3/2 log(n)      for i in 0..len(xs) / 2:
 *     6  n + 1/2 log(n)          ys.append(xs[2 * i])
       7  log(n)              xs = ys
       8  1               return xs[0]

  Derivation
    Line 3: while len(xs) > 1:
      the gap starts at no more than n - 1, and each pass shrinks it to at most 1/2 of itself
      the first test: 1
      each later test: 1
        summed over the passes of line 3: log(n)
      in all: log(n) + 1
    Line 4: ys = []
      the statement: 1
        summed over the passes of line 3: log(n)
    Line 5: for i in 0..len(xs) / 2:
      starting the loop: 1
        summed over the passes of line 3: log(n)
      each pass: 1
        summed over i in 0..1/2 gap - 1/2 remainder + 1/2: 1/2 gap - 1/2 remainder + 1/2
        as remainder is at least 0: 1/2 gap + 1/2
        summed over the passes of line 3: n + 1/2 log(n) - 1
        raised, so that it's never negative: n + 1/2 log(n)
      in all: n + 3/2 log(n)
    Line 6: ys.append(xs[2 * i])
      the statement: 1
        summed over i in 0..1/2 gap - 1/2 remainder + 1/2: 1/2 gap - 1/2 remainder + 1/2
        as remainder is at least 0: 1/2 gap + 1/2
        summed over the passes of line 3: n + 1/2 log(n) - 1
        raised, so that it's never negative: n + 1/2 log(n)
    Line 7: xs = ys
      the statement: 1
        summed over the passes of line 3: log(n)
