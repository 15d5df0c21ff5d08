function is_prime(n: nat) -> bool
  Bound:     O(n^0.5)
  Steps:     at most 3 n^0.5 + 4
  Dominant:  n^0.5, from lines 4, 5 and 7
  Target:    O(n^0.5) is met

    Line  Steps, at most  Code
       3  1               d = 2
 *     4  n^0.5 + 1       while d * d <= n:
 *     5  n^0.5               if n % d == 0:
       6  1                       return false
 *     7  n^0.5               d += 1
       8  1               return n > 1

  Derivation
    Line 4: while d * d <= n:
      the counter rises in each pass, and its square stays at most n
      the first test: 1
      each later test: 1
        summed over the passes of line 4: n^0.5
      in all: n^0.5 + 1
    Line 5: if n % d == 0:
      the test: 1
        summed over the passes of line 4: n^0.5
    Line 7: d += 1
      the statement: 1
        summed over the passes of line 4: n^0.5

function digits(n: nat) -> nat
  Bound:     O(log(n))
  Steps:     at most 3 log(n) + 3
  Dominant:  log(n), from lines 12, 13 and 14
  Target:    O(log(n)) is met

    Line  Steps, at most  Code
      11  1               places = 0
 *    12  log(n) + 1      while n != 0:
 *    13  log(n)              n /= 10
 *    14  log(n)              places += 1
      15  1               return places

  Derivation
    Line 12: while n != 0:
      the gap starts at no more than n, and each pass shrinks it to at most 1/10 of itself
      the first test: 1
      each later test: 1
        summed over the passes of line 12: log(n)
      in all: log(n) + 1
    Line 13: n /= 10
      the statement: 1
        summed over the passes of line 12: log(n)
    Line 14: places += 1
      the statement: 1
        summed over the passes of line 12: log(n)
