function capped(xs: list[n])
  Bound:     O(n)
  Steps:     at most 3 n + 2
  Dominant:  n, from lines 3 and 4
  Target:    O(n) is met

    Line  Steps, at most  Code
 *     3  n + 2           for i in 0..min(xs[0], n):
 *     4  2 n                 print(i)

  Derivation
    Line 3: for i in 0..min(xs[0], n):
      starting the loop: 1
      calling `min`: 1
      each pass: 1
        summed over i in 0..n: n
      in all: n + 2
    Line 4: print(i)
      the statement: 1
        summed over i in 0..n: n
      calling `print`: 1
        summed over i in 0..n: n
      in all: 2 n

function two_items(xs: list[n])
  Bound:     unknown
  Because:   at line 6, nothing limits the size of what `min` returns

    Line  Steps, at most  Code
 ?     6  unknown         for i in 0..min(xs[0], xs[1]):
 ?     7  unknown             print(i)

function at_least(xs: list[n])
  Bound:     unknown
  Because:   at line 10, nothing limits the size of what `max` returns
  Target:    O(n) can't be checked without a bound

    Line  Steps, at most  Code
 ?    10  unknown         for i in 0..max(n, xs[0]):
 ?    11  unknown             print(i)
