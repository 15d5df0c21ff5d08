function add_digits(a: list[n], b: list[m]) -> list
  Bound:     O(n + m)
  Steps:     at most 7 n + 7 m + 5
  Dominant:  n, from lines 5, 6, 7, 8, 9, 10 and 11
  Dominant:  m, from lines 5, 6, 7, 8, 9, 10 and 11
  Target:    O(n + m) is met

    Line  Steps, at most  Code
       3  1               out = []
       4  2               size = max(n, m)
 *     5  n + m + 1       for i in 0..size:
 *     6  n + m               digit = 0
 *     7  n + m               if i < n:
 *     8  n + m                   digit += a[i]
 *     9  n + m               if i < m:
 *    10  n + m                   digit += b[i]
 *    11  n + m               out.append(digit)
      12  1               return out

  Derivation
    Line 4: size = max(n, m)
      the statement: 1
      calling `max`: 1
      in all: 2
    Line 5: for i in 0..size:
      starting the loop: 1
      each pass: 1
        summed over i in 0..n + m: n + m
      in all: n + m + 1
    Line 6: digit = 0
      the statement: 1
        summed over i in 0..n + m: n + m
    Line 7: if i < n:
      the test: 1
        summed over i in 0..n + m: n + m
    Line 8: digit += a[i]
      the statement: 1
        summed over i in 0..n + m: n + m
    Line 9: if i < m:
      the test: 1
        summed over i in 0..n + m: n + m
    Line 10: digit += b[i]
      the statement: 1
        summed over i in 0..n + m: n + m
    Line 11: out.append(digit)
      the statement: 1
        summed over i in 0..n + m: n + m
