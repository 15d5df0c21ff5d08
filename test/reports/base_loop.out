function total(xs: list[n], lo: nat, hi: nat) -> int
  Bound:     O(hi)
  Steps:     at most 30 hi + 12
  Dominant:  hi, from lines 3, 4, 5, 6, 7, 8 and 9
  Target:    O(hi) is met

    Line  Steps, at most  Code
 *     3  4 hi + 1        if hi - lo <= 4:
 *     4  2 hi + 1            t = 0
 *     5  10 hi + 5           for i in lo..hi:
 *     6  8 hi + 4                t += xs[i]
 *     7  2 hi + 1            return t
 *     8  2 hi            mid = (lo + hi) / 2
 *     9  2 hi            return total(xs, lo, mid) + total(xs, mid, hi)

  Derivation
    Only a call with -lo + hi above 4 recurses, and it makes at most 2 more.
    A call on line 9 shrinks -lo + hi to at most -1/2 lo + 1/2 hi + 2.
    Line 3: if hi - lo <= 4:
      the test: 1
        summed over the levels of calls, each dearer than the one above: 4 hi + 1
    Line 4: t = 0
      the statement: 1
        summed over the levels of calls, each dearer than the one above: 2 hi + 1
    Line 5: for i in lo..hi:
      starting the loop: 1
        summed over the levels of calls, each dearer than the one above: 2 hi + 1
      each pass: 1
        summed over i in lo..hi: -lo + hi
        summed over the levels of calls, each dearer than the one above: 8 hi + 4
      in all: 10 hi + 5
    Line 6: t += xs[i]
      the statement: 1
        summed over i in lo..hi: -lo + hi
        summed over the levels of calls, each dearer than the one above: 8 hi + 4
    Line 7: return t
      the statement: 1
        summed over the levels of calls, each dearer than the one above: 2 hi + 1
    Line 8: mid = (lo + hi) / 2
      the statement: 1
        summed over the levels of calls, each dearer than the one above: 2 hi
    Line 9: return total(xs, lo, mid) + total(xs, mid, hi)
      the statement: 1
        summed over the levels of calls, each dearer than the one above: 2 hi
