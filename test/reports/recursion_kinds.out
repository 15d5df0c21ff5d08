function fib(n: nat) -> nat
  Bound:     O(1.62^n)
  Steps:     at most 8 * 1.62^n + 2
  Dominant:  1.62^n, from lines 3, 4 and 5
  Target:    O(n) is NOT met: this bound has 1.62^n, which the target doesn't allow
  Note:      this is an upper bound, and the marked lines may take fewer steps

    Line  Steps, at most  Code
 *     3  4 * 1.62^n + 1  if n < 2:
 *     4  2 * 1.62^n + 1      return n
 *     5  2 * 1.62^n      return fib(n - 1) + fib(n - 2)

  Derivation
    Only a call with n above 1 recurses, and it makes at most 2 more.
    A call on line 5 shrinks n to at most n - 1.
    A call on line 5 shrinks n to at most n - 2.
    Line 3: if n < 2:
      the test: 1
        summed over the tree of calls: 4 * 1.62^n + 1
    Line 4: return n
      the statement: 1
        summed over the tree of calls: 2 * 1.62^n + 1
    Line 5: return fib(n - 1) + fib(n - 2)
      the statement: 1
        summed over the tree of calls: 2 * 1.62^n

function is_even(n: nat) -> bool
  Bound:     unknown
  Because:   at line 8, `is_odd` leads back to this function

    Line  Steps, at most  Code
 ?     8  unknown         return n == 0 or is_odd(n - 1)

function is_odd(n: nat) -> bool
  Bound:     unknown
  Because:   at line 11, `is_even` leads back to this function

    Line  Steps, at most  Code
 ?    11  unknown         return n > 0 and is_even(n - 1)
