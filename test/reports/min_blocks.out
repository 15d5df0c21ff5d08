function pairs(k: nat)
  Bound:     O(k^2)
  Steps:     at most 3 k^2 + 2 k + 1
  Dominant:  k^2, from lines 3 and 4

    Line  Steps, at most  Code
       2  k + 1           for a in 0..k:
 *     3  k^2 + k             for b in 0..k:
 *     4  2 k^2                   print(a)

  Derivation
    Line 2: for a in 0..k:
      starting the loop: 1
      each pass: 1
        summed over a in 0..k: k
      in all: k + 1
    Line 3: for b in 0..k:
      starting the loop: 1
        summed over a in 0..k: k
      each pass: 1
        summed over b in 0..k: k
        summed over a in 0..k: k^2
      in all: k^2 + k
    Line 4: print(a)
      the statement: 1
        summed over b in 0..k: k
        summed over a in 0..k: k^2
      calling `print`: 1
        summed over b in 0..k: k
        summed over a in 0..k: k^2
      in all: 2 k^2

function blocks(n: nat)
  Bound:     O(n)
  Steps:     at most 53/2 n + 373/2
  Dominant:  n, from lines 7 and 8
  Target:    O(n) is met

    Line  Steps, at most    Code
 *     7  1/8 n + 15/8      for i in 0..n by 8:
 *     8  211/8 n + 1477/8      pairs(min(n - i, 8))

  Derivation
    Line 7: for i in 0..n by 8:
      starting the loop: 1
      each pass: 1
        summed over pass(i) in 0..1/8 n - 1/8 remainder + 7/8: 1/8 n - 1/8 remainder + 7/8
        as remainder is at least 0: 1/8 n + 7/8
      in all: 1/8 n + 15/8
    Line 8: pairs(min(n - i, 8))
      the statement: 1
        summed over pass(i) in 0..1/8 n - 1/8 remainder + 7/8: 1/8 n - 1/8 remainder + 7/8
        as remainder is at least 0: 1/8 n + 7/8
      calling `min`: 1
        summed over pass(i) in 0..1/8 n - 1/8 remainder + 7/8: 1/8 n - 1/8 remainder + 7/8
        as remainder is at least 0: 1/8 n + 7/8
      calling `pairs`, at 3 k^2 + 2 k + 1 in its own sizes: 209
        summed over pass(i) in 0..1/8 n - 1/8 remainder + 7/8: 209/8 n - 209/8 remainder + 1463/8
        as remainder is at least 0: 209/8 n + 1463/8
      in all: 211/8 n + 1477/8
