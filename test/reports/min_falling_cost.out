function visit(lo: nat, hi: nat)
  Bound:     O(hi)
  Steps:     at most 3 hi + 1
  Dominant:  hi, from lines 2 and 3

    Line  Steps, at most  Code
 *     2  hi + 1          for i in lo..hi:
 *     3  2 hi                print(i)

  Derivation
    Line 2: for i in lo..hi:
      starting the loop: 1
      each pass: 1
        summed over i in lo..hi: -lo + hi
        raised, so that it's never negative: hi
      in all: hi + 1
    Line 3: print(i)
      the statement: 1
        summed over i in lo..hi: -lo + hi
        raised, so that it's never negative: hi
      calling `print`: 1
        summed over i in lo..hi: -lo + hi
        raised, so that it's never negative: hi
      in all: 2 hi

function skip_header(n: nat)
  Bound:     O(1)
  Steps:     at most 63

    Line  Steps, at most  Code
       6  63              visit(min(n, 8), 20)

  Derivation
    Line 6: visit(min(n, 8), 20)
      the statement: 1
      calling `min`: 1
      calling `visit`: 1
      calling `visit`, at -3 lo + 3 hi in its own sizes: 3 shortfall(min) + 36
        as shortfall(min) is at most 8: 60
      in all: 63
