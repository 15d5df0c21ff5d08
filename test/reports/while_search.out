function search(xs: list[n], x: int) -> int
  Bound:     O(log(n))
  Steps:     at most 6 log(n) + 5
  Dominant:  log(n), from lines 5, 6, 7, 9, 10 and 12
  Target:    O(log(n)) is met

    Line  Steps, at most  Code
       3  1               low = 0
       4  1               high = n - 1
 *     5  log(n) + 1      while low <= high:
 *     6  log(n)              mid = (low + high) / 2
 *     7  log(n)              if xs[mid] == x:
       8  1                       return mid
 *     9  log(n)              elif xs[mid] < x:
 *    10  log(n)                  low = mid + 1
      11                      else:
 *    12  log(n)                  high = mid - 1
      13  1               return -1

  Derivation
    Line 5: while low <= high:
      the gap starts at no more than n, and each pass shrinks it to at most 1/2 of itself
      the first test: 1
      each later test: 1
        summed over the passes of line 5: log(n)
      in all: log(n) + 1
    Line 6: mid = (low + high) / 2
      the statement: 1
        summed over the passes of line 5: log(n)
    Line 7: if xs[mid] == x:
      the test: 1
        summed over the passes of line 5: log(n)
    Line 9: elif xs[mid] < x:
      the test: 1
        summed over the passes of line 5: log(n)
    Line 10: low = mid + 1
      the statement: 1
        summed over the passes of line 5: log(n)
    Line 12: high = mid - 1
      the statement: 1
        summed over the passes of line 5: log(n)
