function digits(n: nat, base: nat) -> nat
  Bound:     O(log(n))
  Steps:     at most 3 log(n) + 6
  Dominant:  log(n), from lines 7, 8 and 9
  Target:    O(log(n)) is met

    Line  Steps, at most  Code
       3  1               if base < 2:
       4  1                   return 0
       5  1               p = 1
       6  1               c = 0
 *     7  log(n) + 1      while p <= n:
 *     8  log(n)              p *= base
 *     9  log(n)              c += 1
      10  1               return c

  Derivation
    Line 7: while p <= n:
      the counter is multiplied by at least 2 in each pass, and stays at most n
      the first test: 1
      each later test: 1
        summed over the passes of line 7: log(n)
      in all: log(n) + 1
    Line 8: p *= base
      the statement: 1
        summed over the passes of line 7: log(n)
    Line 9: c += 1
      the statement: 1
        summed over the passes of line 7: log(n)

function sift_down(xs: list[n], i: nat) -> list
  Bound:     O(log(n))
  Steps:     at most 6 log(n) + 3
  Dominant:  log(n), from lines 13, 14, 15, 16, 17 and 19
  Target:    O(log(n)) is met

    Line  Steps, at most  Code
 *    13  log(n) + 1      while 2 * i + 1 < n:
 *    14  log(n)              big = i
 *    15  log(n)              if xs[2 * i + 1] > xs[big]:
 *    16  log(n)                  big = 2 * i + 1
 *    17  log(n)              if big == i:
      18  1                       break
 *    19  log(n)              i = big
      20  1               return xs

  Derivation
    Line 13: while 2 * i + 1 < n:
      the counter is multiplied by at least 2 in each pass, and stays at most 1/2 n
      the first test: 1
      each later test: 1
        summed over the passes of line 13: log(n)
      in all: log(n) + 1
    Line 14: big = i
      the statement: 1
        summed over the passes of line 13: log(n)
    Line 15: if xs[2 * i + 1] > xs[big]:
      the test: 1
        summed over the passes of line 13: log(n)
    Line 16: big = 2 * i + 1
      the statement: 1
        summed over the passes of line 13: log(n)
    Line 17: if big == i:
      the test: 1
        summed over the passes of line 13: log(n)
    Line 19: i = big
      the statement: 1
        summed over the passes of line 13: log(n)
