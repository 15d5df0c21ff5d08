function prefix(a: list[n], b: list[m]) -> nat
  Bound:     O(m)
  Steps:     at most 3 m + 4
  Dominant:  m, from lines 4 and 5
  Target:    O(m) is met

    Line  Steps, at most  Code
       3  1               i = 0
 *     4  2 m + 2         while i < min(n, m) and a[i] == b[i]:
 *     5  m                   i += 1
       6  1               return i

  Derivation
    Line 4: while i < min(n, m) and a[i] == b[i]:
      the gap starts at no more than m, and each pass takes at least 1 off it
      the first test: 1
      calling `min`: 1
      each later test: 1
        summed over the passes of line 4: m
      calling `min`: 1
        summed over the passes of line 4: m
      in all: 2 m + 2
    Line 5: i += 1
      the statement: 1
        summed over the passes of line 4: m
