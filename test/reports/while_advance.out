function advance(a: list[n], b: list[m]) -> nat
  Bound:     O(n + m)
  Steps:     at most 4 n + 4 m + 4
  Dominant:  n, from lines 5, 6, 7 and 9
  Dominant:  m, from lines 5, 6, 7 and 9
  Target:    O(n + m) is met

    Line  Steps, at most  Code
       3  1               i = 0
       4  1               j = 0
 *     5  n + m + 1       while i < n and j < m:
 *     6  n + m               if a[i] < b[j]:
 *     7  n + m                   i += 1
       8                      else:
 *     9  n + m                   j += 1
      10  1               return i

  Derivation
    Line 5: while i < n and j < m:
      the gaps together start at no more than n + m, and each pass takes at least 1 off them
      the first test: 1
      each later test: 1
        summed over the passes of line 5: n + m
      in all: n + m + 1
    Line 6: if a[i] < b[j]:
      the test: 1
        summed over the passes of line 5: n + m
    Line 7: i += 1
      the statement: 1
        summed over the passes of line 5: n + m
    Line 9: j += 1
      the statement: 1
        summed over the passes of line 5: n + m
