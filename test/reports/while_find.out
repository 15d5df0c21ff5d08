function find(xs: list[n], x: int) -> int
  Bound:     O(n)
  Steps:     at most 3 n + 4
  Dominant:  n, from lines 4, 5 and 7
  Target:    O(n) is met

    Line  Steps, at most  Code
       3  1               i = 0
 *     4  n + 1           while i < n:
 *     5  n                   if xs[i] == x:
       6  1                       return i
 *     7  n                   i += 1
       8  1               return -1

  Derivation
    Line 4: while i < n:
      the gap starts at no more than n, and each pass takes at least 1 off it
      the first test: 1
      each later test: 1
        summed over the passes of line 4: n
      in all: n + 1
    Line 5: if xs[i] == x:
      the test: 1
        summed over the passes of line 4: n
    Line 7: i += 1
      the statement: 1
        summed over the passes of line 4: n

function prefix(a: list[n], b: list[m]) -> nat
  Bound:     O(m)
  Steps:     at most 2 m + 3
  Dominant:  m, from lines 12 and 13
  Target:    O(m) is met

    Line  Steps, at most  Code
      11  1               i = 0
 *    12  m + 1           while i < n and i < m and a[i] == b[i]:
 *    13  m                   i += 1
      14  1               return i

  Derivation
    Line 12: while i < n and i < m and a[i] == b[i]:
      the gap starts at no more than m, and each pass takes at least 1 off it
      the first test: 1
      each later test: 1
        summed over the passes of line 12: m
      in all: m + 1
    Line 13: i += 1
      the statement: 1
        summed over the passes of line 12: m
