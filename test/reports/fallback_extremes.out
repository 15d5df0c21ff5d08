function prefix(n: nat, m: nat, k: nat)
  Bound:     O(n)
  Steps:     at most 3 n + 3
  Dominant:  n, from lines 3 and 4

    Line  Steps, at most  Code
       2  1               i = 0
 *     3  2 n + 2         while i < min(n, m) and i < k:
 *     4  n                   i += 1

  Derivation
    Line 3: while i < min(n, m) and i < k:
      the gap starts at no more than n, and each pass takes at least 1 off it
      the first test: 1
      calling `min`: 1
      each later test: 1
        summed over the passes of line 3: n
      calling `min`: 1
        summed over the passes of line 3: n
      in all: 2 n + 2
    Line 4: i += 1
      the statement: 1
        summed over the passes of line 3: n

function short_prefix(n: nat, m: nat, k: nat)
  Bound:     O(k)
  Steps:     at most 3 k + 4
  Dominant:  k, from line 8
  Target:    O(k) is met

    Line  Steps, at most  Code
 *     8  3 k + 4         prefix(n, m, k)

  Derivation
    Line 8: prefix(n, m, k)
      the statement: 1
      calling `prefix`: 3 k + 3
      in all: 3 k + 4
