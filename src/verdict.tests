import ./checks

fn verdict(target: Str, body: Str) -> Text {
  function =
    checks.checked("function f(n: nat, m: nat):\n target O({target})\n {body.replace(";", "\n ")}")
  match judge(function.total(), function.target else panic("it has a target")) {
    :met => "met"
    :missed(excess) => "missed by {growth.text(excess, ["n", "m"])}"
    :unknown => "unknown"
  }
}

const pairs = "for i in 0..n:; for j in 0..i:;  a = 1"

expect verdict("n^2", pairs) == "met"
expect verdict("n^2 / 1000", pairs) == "met"
expect verdict("2^n", pairs) == "met"
expect verdict("n^1.99 log(n)^5", pairs) == "missed by O(n^2)"
expect verdict("n m", pairs) == "missed by O(n^2)"
expect verdict("n^2", "{pairs};for i in 0..m:; a = 1") == "missed by O(m)"
expect verdict("1", "for i in 0..1000000:; a = 1") == "met"
expect verdict("2^n", "while n > 0:; n -= 1") == "unknown"

test "a line that takes from a term doesn't produce it" {
  n = formula.variable(0)
  bounds: List<Bound> = [:at_most(n), :at_most(n.mul(n).sub(n)), :at_most(formula.number(1))]
  lines = List.filled_by(3, at => LineCost { line: at + 1, steps: bounds[at] })
  expect lines_producing(term.of_symbol(0), lines) == [1]
}

test "a term with two sizes may need two terms of the target" {
  grid = "for i in 0..n:; for j in 0..m:;  a = 1"
  searches = "b = filled(m, 0);for i in 0..n:; a = lower_bound(b, i)"
  expect verdict("n^2 + m^2", grid) == "met"
  expect verdict("n log n + m log m", "a = sort(filled(n, 0) + filled(m, 0))") == "met"
  expect verdict("n^2 + m", grid) == "missed by O(n m)"
  expect verdict("n^2 + m", searches) == "missed by O(n log(m))"
  expect verdict("n^2 + m^2", "{grid};a = filled(n * n * n, 0)") == "missed by O(n^3)"
}
