function neighbours(xs: list[n]) -> int
  Bound:     O(n)
  Steps:     at most 14 n + 3
  Dominant:  n, from lines 3, 4 and 5

    Line  Steps, at most  Code
       2  1               total = 0
 *     3  n + 1           for i in 0..n:
 *     4  8 n                 for j in max(0, i - 2)..min(n, i + 3):
 *     5  5 n                     total += xs[j]
       6  1               return total

  Derivation
    Line 3: for i in 0..n:
      starting the loop: 1
      each pass: 1
        summed over i in 0..n: n
      in all: n + 1
    Line 4: for j in max(0, i - 2)..min(n, i + 3):
      starting the loop: 1
        summed over i in 0..n: n
      calling `max`: 1
        summed over i in 0..n: n
      calling `min`: 1
        summed over i in 0..n: n
      each pass: 1
        summed over pass(j) in 0..5: 5
        summed over i in 0..n: 5 n
      in all: 8 n
    Line 5: total += xs[j]
      the statement: 1
        summed over pass(j) in 0..5: 5
        summed over i in 0..n: 5 n

function first_ten(xs: list[n])
  Bound:     O(1)
  Steps:     at most 32
  Target:    O(1) is met

    Line  Steps, at most  Code
       9  12              for i in 0..min(n, 10):
      10  20                  print(xs[i])

  Derivation
    Line 9: for i in 0..min(n, 10):
      starting the loop: 1
      calling `min`: 1
      each pass: 1
        summed over i in 0..10: 10
      in all: 12
    Line 10: print(xs[i])
      the statement: 1
        summed over i in 0..10: 10
      calling `print`: 1
        summed over i in 0..10: 10
      in all: 20
