function f(ys: list[m])
  Bound:     O(m)
  Steps:     at most 2 m + 1
  Dominant:  m, from line 4
  Target:    O(m) is met

    Line  Steps, at most  Code
 *     4  2 m + 1         scan(ys)

  Derivation
    Line 4: scan(ys)
      the statement: 1
      calling `scan`, at 2 n in its own sizes: 2 m
      in all: 2 m + 1
