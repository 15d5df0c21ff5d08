import ./analysis
import ./checker
import ./checks { bound_of, rate_of }

test "a library call is charged what it declares" {
  expect bound_of("function f(xs: list[n]) -> list:\n return sort(xs)") == "n log(n) + 1"
  expect bound_of("function f(xs: list[n], k: nat) -> list:\n return merge(filled(k, 0), xs)")
    == "n + 2 k + 1"

  exercise = checker.load("""
    library solve(xs: list[a], depth: nat) -> nat[a] costs a^2 / 3 + 5 * 2^depth
    function f(xs: list[n], k: nat):
        for i in 0..solve(xs + xs, k):
            print(i)
    """)
  expect analysis.analyze(exercise)[0].total() is :at_most(steps)
    and steps.text(["n", "k"]) == "5 * 2^k + 4/3 n^2 + 8 n + 1"
}

test "a call in a loop is summed over its arguments" {
  expect rate_of("function f(xs: list[n]):\n for i in 0..n:\n  ys = sort(xs[..i])")
    == "O(n^2 log(n))"
  expect bound_of("""
    function count_to(k: nat):
        for i in 0..k:
            continue
    function f(n: nat):
        for i in 0..n:
            count_to(i)
    """)
    == "n^2 + 2 n + 1"
}

test "a helper over a window costs the window's width" {
  expect rate_of("""
    function window_sum(xs: list, low: nat, high: nat) -> int:
        total = 0
        for i in low..high:
            total += xs[i]
        return total
    function f(xs: list[n], k: nat):
        for i in 0..n - k:
            print(window_sum(xs, i, i + k))
    """)
    == "O(n k)"
}

test "the size of a result follows its function's returns" {
  expect bound_of("""
    function doubled(xs: list[n]) -> list:
        if n > 5:
            return xs + xs
        return []
    function f(xs: list[n]) -> bool:
        return 0 in doubled(doubled(xs))
    """)
    == "10 n + 7"
}

test "a function may be called above its declaration, and with a negative number" {
  analyses = analysis.analyze(
    checker.load("function f():\n g(-9)\nfunction g(k: int):\n for i in 0..k:\n  k = i")
  )
  expect analyses.map(function => function.signature.name) == ["f", "g"]
  expect analyses[0].total() == :at_most(formula.number(2))
}

test "what's unknown stays unknown in its callers" {
  expect bound_of("function g():\n while true:\n  print(1)\nfunction f():\n g()")
    == "unknown at line 5: `g` has no known bound"
  expect bound_of("function f(k: int):\n for i in 0..abs(k):\n  print(i)")
    == "unknown at line 2: nothing limits the size of what `abs` returns"
  expect bound_of("function g():\n f()\nfunction f():\n g()")
    == "unknown at line 4: `g` leads back to this function"
}
