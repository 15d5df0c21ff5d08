function common_prefix(a: list[n], b: list[m]) -> nat
  Bound:     O(n)
  Steps:     at most 2 n + 5
  Dominant:  n, from lines 3 and 4
  Target:    O(n) is met

    Line  Steps, at most  Code
 *     3  n + 2           for i in 0..min(n, m):
 *     4  n                   if a[i] != b[i]:
       5  1                       return i
       6  2               return min(n, m)

  Derivation
    Line 3: for i in 0..min(n, m):
      starting the loop: 1
      calling `min`: 1
      each pass: 1
        summed over i in 0..n: n
      in all: n + 2
    Line 4: if a[i] != b[i]:
      the test: 1
        summed over i in 0..n: n
    Line 6: return min(n, m)
      the statement: 1
      calling `min`: 1
      in all: 2

function dot(a: list[n], b: list[m]) -> int
  Bound:     O(m)
  Steps:     at most 2 m + 4
  Dominant:  m, from lines 10 and 11
  Target:    O(m) is met

    Line  Steps, at most  Code
       9  1               total = 0
 *    10  m + 2           for i in 0..min(n, m):
 *    11  m                   total += a[i] * b[i]
      12  1               return total

  Derivation
    Line 10: for i in 0..min(n, m):
      starting the loop: 1
      calling `min`: 1
      each pass: 1
        summed over i in 0..m: m
      in all: m + 2
    Line 11: total += a[i] * b[i]
      the statement: 1
        summed over i in 0..m: m
