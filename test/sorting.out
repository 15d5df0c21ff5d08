function insertion_sort(xs: list[n]) -> list
  Bound:     O(n^2)
  Steps:     at most 5/2 n^2 + 1/2 n + 2
  Dominant:  n^2, from lines 6, 7, 9, 10 and 11
  Target:    O(n log(n)) is NOT met: this bound has n^2, which the target doesn't allow
  Note:      this is an upper bound, and the marked lines may take fewer steps

    Line  Steps, at most   Code
       5  n + 1            for i in 1..n:
 *     6  1/2 n^2 + 1/2 n      for j in reverse 0..i:
 *     7  1/2 n^2 - 1/2 n          if xs[j] <= xs[j + 1]:
       8  n                            break
 *     9  1/2 n^2 - 1/2 n          held = xs[j]
 *    10  1/2 n^2 - 1/2 n          xs[j] = xs[j + 1]
 *    11  1/2 n^2 - 1/2 n          xs[j + 1] = held
      12  1                return xs

  Derivation
    Line 5: for i in 1..n:
      starting the loop: 1
      each pass: 1
        summed over i in 1..n: n - 1
        raised, so that it's never negative: n
      in all: n + 1
    Line 6: for j in reverse 0..i:
      starting the loop: 1
        summed over i in 1..n: n - 1
        raised, so that it's never negative: n
      each pass: 1
        summed over j in 0..i: i
        summed over i in 1..n: 1/2 n^2 - 1/2 n
      in all: 1/2 n^2 + 1/2 n
    Line 7: if xs[j] <= xs[j + 1]:
      the test: 1
        summed over j in 0..i: i
        summed over i in 1..n: 1/2 n^2 - 1/2 n
    Line 8: break
      the statement, in its loop's last pass: 1
        summed over i in 1..n: n - 1
        raised, so that it's never negative: n
    Line 9: held = xs[j]
      the statement: 1
        summed over j in 0..i: i
        summed over i in 1..n: 1/2 n^2 - 1/2 n
    Line 10: xs[j] = xs[j + 1]
      the statement: 1
        summed over j in 0..i: i
        summed over i in 1..n: 1/2 n^2 - 1/2 n
    Line 11: xs[j + 1] = held
      the statement: 1
        summed over j in 0..i: i
        summed over i in 1..n: 1/2 n^2 - 1/2 n

function interleave(left: list[a], right: list[b]) -> list
  Bound:     O(a + b)
  Steps:     at most 5 a + 5 b + 4
  Dominant:  a, from lines 17, 18, 19, 20 and 22
  Dominant:  b, from lines 17, 18, 19, 20 and 22

    Line  Steps, at most  Code
      15  1               merged = []
      16  1               i = 0
 *    17  a + b + 1       for k in 0..a + b:
 *    18  a + b               if k - i >= b or (i < a and left[i] <= right[k - i]):
 *    19  a + b                   merged.append(left[i])
 *    20  a + b                   i += 1
      21                      else:
 *    22  a + b                   merged.append(right[k - i])
      23  1               return merged

  Derivation
    Line 17: for k in 0..a + b:
      starting the loop: 1
      each pass: 1
        summed over k in 0..a + b: a + b
      in all: a + b + 1
    Line 18: if k - i >= b or (i < a and left[i] <= right[k - i]):
      the test: 1
        summed over k in 0..a + b: a + b
    Line 19: merged.append(left[i])
      the statement: 1
        summed over k in 0..a + b: a + b
    Line 20: i += 1
      the statement: 1
        summed over k in 0..a + b: a + b
    Line 22: merged.append(right[k - i])
      the statement: 1
        summed over k in 0..a + b: a + b

function merge_sort(xs: list[n]) -> list
  Bound:     O(n log(n))
  Steps:     at most 6 n log(n) + 35 n + 2
  Dominant:  n log(n), from lines 30, 31 and 32
  Target:    O(n log(n)) is met

    Line  Steps, at most      Code
      27  4 n + 1             if n <= 1:
      28  2 n + 1                 return xs
      29  2 n                 middle = n / 2
 *    30  1/2 n log(n) + 3 n  left = merge_sort(xs[..middle])
 *    31  1/2 n log(n) + 4 n  right = merge_sort(xs[middle..])
 *    32  5 n log(n) + 20 n   return interleave(left, right)

  Derivation
    Only a call with n above 1 recurses, and it makes at most 2 more.
    A call on line 30 shrinks n to at most 1/2 n + 1/2.
    A call on line 31 shrinks n to at most 1/2 n + 1/2.
    Line 27: if n <= 1:
      the test: 1
        summed over the levels of calls, each dearer than the one above: 4 n + 1
    Line 28: return xs
      the statement: 1
        summed over the levels of calls, each dearer than the one above: 2 n + 1
    Line 29: middle = n / 2
      the statement: 1
        summed over the levels of calls, each dearer than the one above: 2 n
    Line 30: left = merge_sort(xs[..middle])
      the statement: 1
        summed over the levels of calls, each dearer than the one above: 2 n
      copying a slice: 1/2 n - 1/2 remainder
        as remainder is at least 0: 1/2 n
        summed over the levels of calls, which cost the same: 1/2 n log(n) + n
      in all: 1/2 n log(n) + 3 n
    Line 31: right = merge_sort(xs[middle..])
      the statement: 1
        summed over the levels of calls, each dearer than the one above: 2 n
      copying a slice: 1/2 n + 1/2 remainder
        as remainder is at most 1: 1/2 n + 1/2
        summed over the levels of calls, which cost the same: 1/2 n log(n) + 2 n
      in all: 1/2 n log(n) + 4 n
    Line 32: return interleave(left, right)
      the statement: 1
        summed over the levels of calls, each dearer than the one above: 2 n
      calling `interleave`, at 5 a + 5 b + 4 in its own sizes: 5 len(left) + 5 len(right) + 4
        as len(right) is at most 1/2 n + 1/2 remainder: 5/2 n + 5/2 remainder + 5 len(left) + 4
        as len(left) is at most 1/2 n - 1/2 remainder: 5 n + 4
        summed over the levels of calls, which cost the same: 5 n log(n) + 18 n
      in all: 5 n log(n) + 20 n
