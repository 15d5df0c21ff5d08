function gather(xs: list, lo: nat, hi: nat) -> int
  Bound:     O(hi)
  Steps:     at most 3 hi + 3
  Dominant:  hi, from lines 3, 4 and 5

    Line  Steps, at most  Code
       2  1               tmp = []
 *     3  hi + 1          for i in lo..hi:
 *     4  hi                  tmp.append(xs[i])
 *     5  hi + 1          return sum(tmp)

  Derivation
    Line 3: for i in lo..hi:
      starting the loop: 1
      each pass: 1
        summed over i in lo..hi: -lo + hi
        raised, so that it's never negative: hi
      in all: hi + 1
    Line 4: tmp.append(xs[i])
      the statement: 1
        summed over i in lo..hi: -lo + hi
        raised, so that it's never negative: hi
    Line 5: return sum(tmp)
      the statement: 1
      calling `sum`, at n in its own sizes: len(tmp)#2
        as len(tmp)#2 is at most hi: hi
      in all: hi + 1

function windows(xs: list[n])
  Bound:     O(n)
  Steps:     at most 17 n + 1
  Dominant:  n, from lines 9 and 10
  Target:    O(n) is met

    Line  Steps, at most  Code
 *     9  n + 1           for i in 0..n - 3:
 *    10  16 n                total = gather(xs, i, i + 4)

  Derivation
    Line 9: for i in 0..n - 3:
      starting the loop: 1
      each pass: 1
        summed over i in 0..n - 3: n - 3
        raised, so that it's never negative: n
      in all: n + 1
    Line 10: total = gather(xs, i, i + 4)
      the statement: 1
        summed over i in 0..n - 3: n - 3
        raised, so that it's never negative: n
      calling `gather`, at 3 (hi - lo) + 3 in its own sizes: 15
        summed over i in 0..n - 3: 15 n - 45
        raised, so that it's never negative: 15 n
      in all: 16 n
