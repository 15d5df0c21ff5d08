function merge_sort(xs: list[n]) -> list
  Bound:     O(n log(n))
  Steps:     at most 4 n log(n) + 22 n + 2
  Dominant:  n log(n), from lines 4, 5 and 6
  Target:    O(n log(n)) is met

    Line  Steps, at most    Code
       3  4 n + 1           if n > 1:
 *     4  2 n log(n) + 8 n      both = merge(merge_sort(xs[..n / 2]), merge_sort(xs[n / 2..]))
 *     5  n log(n) + 4 n        for k in 0..n:
 *     6  n log(n) + 2 n            xs[k] = both[k]
       7  4 n + 1           return xs

  Derivation
    Only a call with n above 1 recurses, and it makes at most 2 more.
    A call on line 4 shrinks n to at most 1/2 n + 1/2.
    Line 3: if n > 1:
      the test: 1
        summed over the levels of calls, each dearer than the one above: 4 n + 1
    Line 4: both = merge(merge_sort(xs[..n / 2]), merge_sort(xs[n / 2..]))
      the statement: 1
        summed over the levels of calls, each dearer than the one above: 2 n
      copying a slice: 1/2 n - 1/2 remainder
        as remainder is at least 0: 1/2 n
        summed over the levels of calls, which cost the same: 1/2 n log(n) + n
      copying a slice: 1/2 n + 1/2 remainder#2
        as remainder#2 is at most 1: 1/2 n + 1/2
        summed over the levels of calls, which cost the same: 1/2 n log(n) + 2 n
      calling `merge`, at n + m in its own sizes: len(merge_sort()) + len(merge_sort())#2
        as len(merge_sort())#2 is at most 1/2 n + 1/2 remainder#2: 1/2 n + len(merge_sort()) + 1/2 remainder#2
        as remainder#2 is at most 1: 1/2 n + len(merge_sort()) + 1/2
        as len(merge_sort()) is at most 1/2 n - 1/2 remainder: n - 1/2 remainder + 1/2
        as remainder is at least 0: n + 1/2
        summed over the levels of calls, which cost the same: n log(n) + 3 n
      in all: 2 n log(n) + 8 n
    Line 5: for k in 0..n:
      starting the loop: 1
        summed over the levels of calls, each dearer than the one above: 2 n
      each pass: 1
        summed over k in 0..n: n
        summed over the levels of calls, which cost the same: n log(n) + 2 n
      in all: n log(n) + 4 n
    Line 6: xs[k] = both[k]
      the statement: 1
        summed over k in 0..n: n
        summed over the levels of calls, which cost the same: n log(n) + 2 n
    Line 7: return xs
      the statement: 1
        summed over the levels of calls, each dearer than the one above: 4 n + 1
