function halve(k: nat, n: nat) -> nat
  Bound:     O(k)
  Steps:     at most 2 k + 2
  Dominant:  k, from lines 3 and 5
  Target:    O(log(n)) is NOT met: this bound has k, which the target doesn't allow
  Note:      this is an upper bound, and the marked lines may take fewer steps

    Line  Steps, at most  Code
 *     3  k + 1           if k == 0:
       4  1                   return 0
 *     5  k               return 1 + halve(k - 1, n / 2)

  Derivation
    Only a call with k above 0 recurses, and it makes at most 1 more.
    A call on line 5 shrinks k to at most k - 1.
    Line 3: if k == 0:
      the test: 1
        summed over the chain of calls: k + 1
    Line 4: return 0
      the statement: 1
        summed over the chain of calls: 1
    Line 5: return 1 + halve(k - 1, n / 2)
      the statement: 1
        summed over the chain of calls: k
