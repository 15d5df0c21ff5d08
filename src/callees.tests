import ./attempts
import ./checker
import ./checks { bound_of, rate_of }
import ./machine
import ./shorthand

const merge_by_indexes: Str = embed "../test/textbook/merge_by_indexes.algo"

test "a library call is charged what it declares" {
  expect bound_of("function f(xs: list[n]) -> list:\n return sort(xs)") == "n log(n) + 1"
  expect bound_of("function f(xs: list[n], k: nat) -> list:\n return merge(filled(k, 0), xs)")
    == "n + 2 k + 1"

  exercise = checker.load("""
    library solve(xs: list[a], depth: nat) -> nat[a] costs a^2 / 3 + 5 * 2^depth
    function f(xs: list[n], k: nat):
        for i in 0..solve(xs + xs, k):
            print(i)
    """)
  expect attempts.analyze(exercise)[0].total() is :at_most(steps)
    and steps.text(["n", "k"]) == "5 * 2^k + 4/3 n^2 + 8 n + 1"
}

// What a statement takes beyond its own step, and then the length of the list `ys`.
fn cost_and_length(statement: Str, libraries: Str = "") -> Text {
  function = checks.checked(
    "{libraries}\nfunction f(xs: list[n], zs: list[m], k: nat):\n ys = []\n {statement}\n a = 0 in ys"
  )
  function.lines[1..]
    .map(cost => match cost.steps {
      :at_most(steps) => steps.plus(-1).text(["n", "m", "k"])
      :unknown(_) => "unknown"
    })
    .join("; ")
}

test "each standard call is charged just what it declares, and returns no more" {
  (statement, expected) = each(
    ("print(k)", "1; 0"),
    ("b = abs(k) + min(n, k) + max(n, k)", "3; 0"),
    ("b = sum(xs) + smallest(zs) + largest(zs)", "n + 2 m; 0"),
    ("b = equal(xs, zs)", "n; 0"),
    ("ys = filled(k, 9)", "k; k"),
    ("ys = filled(count(xs, 1), 9)", "2 n; n"),
    ("ys = filled(lower_bound(xs, 99), 9)", "n + log(n); n"),
    ("ys = reversed(xs)", "n; n"),
    ("ys = insert(xs, 0, k)", "n + 1; n + 1"),
    ("ys = remove(xs, 0)", "n; n"),
    ("ys = sort(xs)", "n log(n); n"),
    ("ys = merge(xs, zs)", "n + m; n + m"),
  )
  expect cost_and_length(statement) == expected
}

test "an exercise's own library is charged in place of a standard one" {
  own = "library sort(xs: list[a]) -> list[2 a] costs a^2 / 3"
  expect cost_and_length("ys = sort(zs)", own) == "1/3 m^2; 2 m"
}

test "a call in a loop is summed over its arguments" {
  expect rate_of("function f(xs: list[n]):\n for i in 0..n:\n  ys = sort(xs[..i])")
    == "O(n^2 log(n))"
  expect bound_of("""
    function count_to(k: nat):
        for i in 0..k:
            continue
    function f(n: nat):
        for i in 0..n:
            count_to(i)
    """)
    == "n^2 + 2 n + 1"
}

test "a helper over a window costs the window's width" {
  expect rate_of("""
    function window_sum(xs: list, low: nat, high: nat) -> int:
        total = 0
        for i in low..high:
            total += xs[i]
        return total
    function f(xs: list[n], k: nat):
        for i in 0..n - k:
            print(window_sum(xs, i, i + k))
    """)
    == "O(n k)"
}

test "the size of a result follows its function's returns" {
  expect bound_of("""
    function doubled(xs: list[n]) -> list:
        if n > 5:
            return xs + xs
        return []
    function f(xs: list[n]) -> bool:
        return 0 in doubled(doubled(xs))
    """)
    == "10 n + 7"
}

test "a function may be called above its declaration, and with a negative number" {
  analyses = attempts.analyze(
    checker.load("function f():\n g(-9)\nfunction g(k: int):\n for i in 0..k:\n  k = i")
  )
  expect analyses.map(function => function.signature.name) == ["f", "g"]
  expect analyses[0].total() == :at_most(formula.number(2))
}

test "what's unknown stays unknown in its callers" {
  expect bound_of("function g():\n while true:\n  print(1)\nfunction f():\n g()")
    == "unknown at line 5: `g` has no known bound"
  expect bound_of("function f(k: int):\n for i in 0..abs(k):\n  print(i)")
    == "unknown at line 2: nothing limits the size of what `abs` returns"
  expect bound_of("function g():\n f()\nfunction f():\n g()")
    == "unknown at line 4: `g` leads back to this function"
}

// A statement for each place where a call can be.
const calling_statements: List<Text> = [
  "later(n)",
  "a = later(n)",
  "xs[later(n)] = 1",
  "xs[0] = later(n)",
  "xs.append(later(n))",
  "return [later(n)]",
  "return xs[..later(n)]",
  "return xs[later(n)..]",
  "return [1, later(n)][1..]",
  "a = xs[later(n)]",
  "a = [later(n)][0]",
  "a = len([later(n)])",
  "a = later(n) + 1",
  "a = 1 + later(n)",
  "a = not later(n) > 0",
  "a = min(1, later(n))",
  "if later(n) > 0:; a = 1",
  "if n > 0:; later(n)",
  "if n == 0:; a = 1;elif later(n) > 0:; a = 1",
  "if n == 0:; a = 1;elif n > 0:; later(n)",
  "if n == 0:; a = 1;else:; later(n)",
  "for i in later(n)..1:; a = 1",
  "for i in 0..later(n):; a = 1",
  "for x in [later(n)]:; a = 1",
  "for i in 0..1:; later(n)",
  "while later(n) > 0:; a = 1",
  "while n > 0:; later(n)",
]

test "a function that's defined further down is charged, wherever it's called" {
  statement = each(calling_statements)
  caller = shorthand.function("f(xs: list[n]) -> list", statement)
  callee = "function later(k: nat) -> nat:\n for i in 0..k * k:\n  continue\n return 0\n"
  _ = checks.checked(caller + callee)
  expect rate_of(callee + caller)
    .starts_with(if statement.starts_with("while") { "unknown" } else { "O(n^2)" })
}

test "a cost can equal its bound, though the bound's roots aren't fractions" {
  source = "library roots(v: nat) costs sqrt(v)\nfunction f(a: nat, b: nat):\n roots(a * b)"
  program = machine.load(source)
  told = checks.report_on(attempts.analyze(program.exercise)[0], source)
  expect told.rows[0].text == "a^0.5 b^0.5 + 1"
  expect checks.understated_line(program, "f", told, [:number(2), :number(2)]) is none
}

test "a merge sort by indexes may copy back as many items as its helper has gathered" {
  expect rate_of(merge_by_indexes) == "O(n log(n))"
}
