function base_one(n: nat, base: nat)
  Bound:     unknown
  Because:   at line 6, this `while` loop isn't known to get closer to its end in every pass
  Target:    O(log(n)) can't be checked without a bound

    Line  Steps, at most  Code
       3  1               if base < 1:
       4  1                   return
       5  1               p = 1
 ?     6  unknown         while p <= n:
 ?     7  unknown             p *= base

function no_break(xs: list[n], i: nat)
  Bound:     unknown
  Because:   at line 9, this `while` loop isn't known to get closer to its end in every pass

    Line  Steps, at most  Code
 ?     9  unknown         while 2 * i + 1 < n:
 ?    10  unknown             big = i
 ?    11  unknown             if xs[2 * i + 1] > xs[big]:
 ?    12  unknown                 big = 2 * i + 1
 ?    13  unknown             i = big

function rounds_up(xs: list[n])
  Bound:     unknown
  Because:   at line 15, this `while` loop isn't known to get closer to its end in every pass

    Line  Steps, at most  Code
 ?    15  unknown         while len(xs) > 0:
 ?    16  unknown             ys = []
 ?    17  unknown             for i in 0..(len(xs) + 1) / 2:
 ?    18  unknown                 ys.append(xs[2 * i])
 ?    19  unknown             xs = ys

function last_swap(xs: list[n])
  Bound:     unknown
  Because:   at line 22, this `while` loop isn't known to get closer to its end in every pass

    Line  Steps, at most  Code
      21  1               end = n
 ?    22  unknown         while end > 1:
 ?    23  unknown             last = 0
 ?    24  unknown             for i in 1..end:
 ?    25  unknown                 if xs[i - 1] > xs[i]:
 ?    26  unknown                     last = i + 1
 ?    27  unknown             end = last
