function halves(n: nat)
  Bound:     O(1.42^n)
  Steps:     at most 1.42^n + 1
  Dominant:  1.42^n, from line 6
  Target:    O(1.42^n) is met

    Line  Steps, at most  Code
 *     6  1.42^n + 1      subsets(n / 2)

  Derivation
    Line 6: subsets(n / 2)
      the statement: 1
      calling `subsets`, at 2^x in its own sizes: 1.42^n
      in all: 1.42^n + 1

function twice(n: nat)
  Bound:     O(n^0.5)
  Steps:     at most 71/50 n^0.5 + 1
  Dominant:  n^0.5, from line 8

    Line  Steps, at most   Code
 *     8  71/50 n^0.5 + 1  divisors(2 * n)

  Derivation
    Line 8: divisors(2 * n)
      the statement: 1
      calling `divisors`, at x^0.5 in its own sizes: 71/50 n^0.5
      in all: 71/50 n^0.5 + 1

function square(n: nat)
  Bound:     O(log(n))
  Steps:     at most 2 log(n) + 2
  Dominant:  log(n), from line 10

    Line  Steps, at most  Code
 *    10  2 log(n) + 2    bits(n * n + n)

  Derivation
    Line 10: bits(n * n + n)
      the statement: 1
      calling `bits`, at log(x) in its own sizes: 2 log(n) + 1
      in all: 2 log(n) + 2
