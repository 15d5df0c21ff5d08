function halve(k: nat, n: nat) -> nat
  Bound:     O(log(n))
  Steps:     at most 3 log(n) + 2
  Dominant:  log(n), from lines 3, 4 and 5
  Target:    O(log(n)) is met

    Line  Steps, at most  Code
 *     3  log(n) + 1      if k == 0 or n == 0:
 *     4  log(n) + 1          return 0
 *     5  log(n)          return 1 + halve(k - 1, n / 2)

  Derivation
    Only a call with n above 0 recurses, and it makes at most 1 more.
    A call on line 5 shrinks n to at most 1/2 n.
    Line 3: if k == 0 or n == 0:
      the test: 1
        summed over the levels of calls, which cost the same: log(n) + 1
    Line 4: return 0
      the statement: 1
        summed over the levels of calls, which cost the same: log(n) + 1
    Line 5: return 1 + halve(k - 1, n / 2)
      the statement: 1
        summed over the levels of calls, which cost the same: log(n)
