function stuck(xs: list[n], x: int) -> int
  Bound:     unknown
  Because:   at line 5, this `while` loop isn't known to get closer to its end in every pass
  Target:    O(log(n)) can't be checked without a bound

    Line  Steps, at most  Code
       3  1               low = 0
       4  1               high = n
 ?     5  unknown         while low < high:
 ?     6  unknown             mid = (low + high) / 2
 ?     7  unknown             if xs[mid] < x:
 ?     8  unknown                 low = mid
       9                      else:
 ?    10  unknown                 high = mid
      11  1               return low

function skips(xs: list[n])
  Bound:     unknown
  Because:   at line 14, this `while` loop isn't known to get closer to its end in every pass

    Line  Steps, at most  Code
      13  1               i = 0
 ?    14  unknown         while i < n:
 ?    15  unknown             if xs[i] < 0:
 ?    16  unknown                 continue
 ?    17  unknown             i += 1

function doubles(p: nat, n: nat)
  Bound:     unknown
  Because:   at line 19, this `while` loop isn't known to get closer to its end in every pass

    Line  Steps, at most  Code
 ?    19  unknown         while p < n:
 ?    20  unknown             p *= 2

function digits(k: int)
  Bound:     unknown
  Because:   at line 22, this `while` loop isn't known to get closer to its end in every pass

    Line  Steps, at most  Code
 ?    22  unknown         while k != 0:
 ?    23  unknown             k /= 10
