function nearby_twin(xs: list[n], k: nat) -> bool
  Bound:     O(n k)
  Steps:     at most 2 n k + 3 n + 3
  Dominant:  n k, from lines 4 and 5
  Target:    O(n k) is met

    Line  Steps, at most  Code
       3  n + 1           for i in 0..n:
 *     4  n k + 2 n           for j in i + 1..min(n, i + k + 1):
 *     5  n k                     if xs[i] == xs[j]:
       6  1                           return true
       7  1               return false

  Derivation
    Line 3: for i in 0..n:
      starting the loop: 1
      each pass: 1
        summed over i in 0..n: n
      in all: n + 1
    Line 4: for j in i + 1..min(n, i + k + 1):
      starting the loop: 1
        summed over i in 0..n: n
      calling `min`: 1
        summed over i in 0..n: n
      each pass: 1
        summed over j in i + 1..k + i + 1: k
        summed over i in 0..n: n k
      in all: n k + 2 n
    Line 5: if xs[i] == xs[j]:
      the test: 1
        summed over j in i + 1..k + i + 1: k
        summed over i in 0..n: n k
