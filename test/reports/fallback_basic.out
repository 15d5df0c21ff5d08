function powers(n: nat, m: nat, base: nat)
  Bound:     O(log(n))
  Steps:     at most 3 log(n) + 5
  Dominant:  log(n), from lines 7, 8 and 9
  Target:    O(log(n)) is met

    Line  Steps, at most  Code
       3  1               if base < 2:
       4  1                   return
       5  1               p = 1
       6  1               c = 0
 *     7  log(n) + 1      while p <= n and c < m:
 *     8  log(n)              p *= base
 *     9  log(n)              c += 1

  Derivation
    Line 7: while p <= n and c < m:
      the counter is multiplied by at least 2 in each pass, and stays at most n
      the first test: 1
      each later test: 1
        summed over the passes of line 7: log(n)
      in all: log(n) + 1
    Line 8: p *= base
      the statement: 1
        summed over the passes of line 7: log(n)
    Line 9: c += 1
      the statement: 1
        summed over the passes of line 7: log(n)

function few_powers(n: nat, m: nat)
  Bound:     O(m)
  Steps:     at most 3 m + 6
  Dominant:  m, from line 13
  Target:    O(m) is met

    Line  Steps, at most  Code
 *    13  3 m + 6         powers(n, m, 3)

  Derivation
    Line 13: powers(n, m, 3)
      the statement: 1
      calling `powers`: 3 m + 5
      in all: 3 m + 6
