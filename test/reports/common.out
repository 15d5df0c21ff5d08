function common(a: list[n], b: list[m])
  Bound:     O(n log(m) + m log(m))
  Steps:     at most n log(m) + m log(m) + 2 n + 2
  Dominant:  n log(m), from line 5
  Dominant:  m log(m), from line 3
  Target:    O(n log(n) + m log(m)) is met

    Line  Steps, at most  Code
 *     3  m log(m) + 1    b = sort(b)
       4  n + 1           for x in a:
 *     5  n log(m) + n        at = lower_bound(b, x)

  Derivation
    Line 3: b = sort(b)
      the statement: 1
      calling `sort`, at n log(n) in its own sizes: m log(m)
      in all: m log(m) + 1
    Line 4: for x in a:
      starting the loop: 1
      each pass: 1
        summed over index(x) in 0..n: n
      in all: n + 1
    Line 5: at = lower_bound(b, x)
      the statement: 1
        summed over index(x) in 0..n: n
      calling `lower_bound`, at log(n) in its own sizes: log(len(b))
        summed over index(x) in 0..n: n log(len(b))
        as len(b) is at most m: n log(m)
      in all: n log(m) + n
