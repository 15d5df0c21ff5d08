function find(xs: list[n], x: int, lo: nat, hi: nat) -> bool
  Bound:     O(log(hi))
  Steps:     at most 5 log(hi) + 10
  Dominant:  log(hi), from lines 3, 5, 6, 7 and 8
  Target:    O(log(hi)) is met

    Line  Steps, at most  Code
 *     3  log(hi) + 1     if hi - lo <= 4:
       4  9                   return x in xs[lo..hi]
 *     5  log(hi)         mid = (lo + hi) / 2
 *     6  log(hi)         if x < xs[mid]:
 *     7  log(hi)             return find(xs, x, lo, mid)
 *     8  log(hi)         return find(xs, x, mid, hi)

  Derivation
    Only a call with -lo + hi above 4 recurses, and it makes at most 1 more.
    A call on line 7 shrinks -lo + hi to at most -1/2 lo + 1/2 hi + 2.
    A call on line 8 shrinks -lo + hi to at most -1/2 lo + 1/2 hi + 2.
    Line 3: if hi - lo <= 4:
      the test: 1
        summed over the levels of calls, which cost the same: log(hi) + 1
    Line 4: return x in xs[lo..hi]
      the statement: 1
        summed over the levels of calls, which cost the same: 1
      copying a slice: -lo + hi
        summed over the levels of calls, which cost the same: 4
      searching a list: -lo + hi
        summed over the levels of calls, which cost the same: 4
      in all: 9
    Line 5: mid = (lo + hi) / 2
      the statement: 1
        summed over the levels of calls, which cost the same: log(hi)
    Line 6: if x < xs[mid]:
      the test: 1
        summed over the levels of calls, which cost the same: log(hi)
    Line 7: return find(xs, x, lo, mid)
      the statement: 1
        summed over the levels of calls, which cost the same: log(hi)
    Line 8: return find(xs, x, mid, hi)
      the statement: 1
        summed over the levels of calls, which cost the same: log(hi)
