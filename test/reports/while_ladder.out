function ladder(n: nat, m: nat, k: int)
  Bound:     unknown
  Because:   at line 4, this `while` loop isn't known to get closer to its end in every pass
  Target:    O(n) can't be checked without a bound

    Line  Steps, at most  Code
       3  1               i = 0
 ?     4  unknown         while i < n:
 ?     5  unknown             if k > 0:
 ?     6  unknown                 if m > 5:
 ?     7  unknown                     d = 1
 ?     8  unknown                 elif m > 0:
 ?     9  unknown                     d = 2
      10                          else:
      11  1                           return
      12                      else:
 ?    13  unknown                 d = m
 ?    14  unknown             i += d
