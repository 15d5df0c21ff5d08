function pairs(n: nat, m: nat)
  Bound:     O(n m)
  Steps:     at most 2 n m + 2 n + 1
  Dominant:  n m, from lines 4 and 5
  Target:    O(n^2 + m) is NOT met: this bound has n m, which the target doesn't allow
  Note:      this is an upper bound, and the marked lines may take fewer steps

    Line  Steps, at most  Code
       3  n + 1           for i in 0..n:
 *     4  n m + n             for j in 0..m:
 *     5  n m                     x = i * j

  Derivation
    Line 3: for i in 0..n:
      starting the loop: 1
      each pass: 1
        summed over i in 0..n: n
      in all: n + 1
    Line 4: for j in 0..m:
      starting the loop: 1
        summed over i in 0..n: n
      each pass: 1
        summed over j in 0..m: m
        summed over i in 0..n: n m
      in all: n m + n
    Line 5: x = i * j
      the statement: 1
        summed over j in 0..m: m
        summed over i in 0..n: n m
