function pairs(a: list[n], b: list[m]) -> nat
  Bound:     O(n^2)
  Steps:     at most 3/2 n^2 + 1/2 n + 5
  Dominant:  n^2, from lines 6, 7 and 8
  Target:    O(n + m) is NOT met: this bound has n^2, which the target doesn't allow
  Note:      this is an upper bound, and the marked lines may take fewer steps

    Line  Steps, at most   Code
       3  2                size = min(n, m)
       4  1                same = 0
       5  n + 1            for i in 0..size:
 *     6  1/2 n^2 + 1/2 n      for j in 0..i:
 *     7  1/2 n^2 - 1/2 n          if a[i] == b[j]:
 *     8  1/2 n^2 - 1/2 n              same += 1
       9  1                return same

  Derivation
    Line 3: size = min(n, m)
      the statement: 1
      calling `min`: 1
      in all: 2
    Line 5: for i in 0..size:
      starting the loop: 1
      each pass: 1
        summed over i in 0..n: n
      in all: n + 1
    Line 6: for j in 0..i:
      starting the loop: 1
        summed over i in 0..n: n
      each pass: 1
        summed over j in 0..i: i
        summed over i in 0..n: 1/2 n^2 - 1/2 n
      in all: 1/2 n^2 + 1/2 n
    Line 7: if a[i] == b[j]:
      the test: 1
        summed over j in 0..i: i
        summed over i in 0..n: 1/2 n^2 - 1/2 n
    Line 8: same += 1
      the statement: 1
        summed over j in 0..i: i
        summed over i in 0..n: 1/2 n^2 - 1/2 n
