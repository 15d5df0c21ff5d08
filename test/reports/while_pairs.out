function pairs(n: nat) -> nat
  Bound:     O(n^2)
  Steps:     at most 3/2 n^2 + 5/2 n + 4
  Dominant:  n^2, from lines 7, 8 and 9
  Target:    O(n log(n)) is NOT met: this bound has n^2, which the target doesn't allow
  Note:      this is an upper bound, and the marked lines may take fewer steps

    Line  Steps, at most   Code
       3  1                total = 0
       4  1                i = 0
       5  n + 1            while i < n:
       6  n                    j = i + 1
 *     7  1/2 n^2 + 1/2 n      while j < n:
 *     8  1/2 n^2 - 1/2 n          total += 1
 *     9  1/2 n^2 - 1/2 n          j += 1
      10  n                    i += 1
      11  1                return total

  Derivation
    Line 5: while i < n:
      the gap starts at no more than n, and each pass takes at least 1 off it
      the first test: 1
      each later test: 1
        summed over the passes of line 5: n
      in all: n + 1
    Line 6: j = i + 1
      the statement: 1
        summed over the passes of line 5: n
    Line 7: while j < n:
      the gap starts at no more than n - i - 1, and each pass takes at least 1 off it
      the first test: 1
        summed over the passes of line 5: n
      each later test: 1
        summed over the passes of line 7: n - i - 1
        summed over the passes of line 5: 1/2 n^2 - 1/2 n
      in all: 1/2 n^2 + 1/2 n
    Line 8: total += 1
      the statement: 1
        summed over the passes of line 7: n - i - 1
        summed over the passes of line 5: 1/2 n^2 - 1/2 n
    Line 9: j += 1
      the statement: 1
        summed over the passes of line 7: n - i - 1
        summed over the passes of line 5: 1/2 n^2 - 1/2 n
    Line 10: i += 1
      the statement: 1
        summed over the passes of line 5: n
