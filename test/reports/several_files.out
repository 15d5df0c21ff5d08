==> first.algo <==
function f(n: nat)
  Bound:     O(1)
  Steps:     at most 1
  Target:    O(1) is met

    Line  Steps, at most  Code
       3  1               return

==> last.algo <==
function h(n: nat)
  Bound:     O(1)
  Steps:     at most 2

    Line  Steps, at most  Code
       2  2               print(n)

  Derivation
    Line 2: print(n)
      the statement: 1
      calling `print`: 1
      in all: 2
