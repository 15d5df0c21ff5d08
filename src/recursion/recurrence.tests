import /src/checks { bound_of, rate_of }
import /src/shorthand

const merge_slices: Str = embed "../../test/textbook/merge_slices.algo"

fn recursion(parameters: Str, body: Str) -> Text {
  shorthand.function("f({parameters}) -> int", body)
}

fn rate(parameters: Str, body: Str) -> Text { rate_of(recursion(parameters, body)) }

test "one call that subtracts a constant" {
  expect bound_of(recursion("n: nat", "if n == 0:; return 1;return n * f(n - 1)")) == "2 n + 2"
  expect rate("n: int", "if n < -5:; return 1;return f(n - 3)") == "O(n)"
  expect rate("xs: list[n]", "if n == 0:; return 0;return xs[0] + f(xs[1..])") == "O(n^2)"
  expect rate("xs: list[n], i: nat", "if i >= n:; return 0;return xs[i] + f(xs, i + 1)") == "O(n)"
  expect rate("i: nat, j: nat", "if i >= j:; return 1;return f(i + 1, j - 1)") == "O(j)"
  expect rate("i: nat", "if i < 100:; return f(i + 1);return 0") == "O(1)"
}

test "several calls that subtract a constant" {
  expect rate("n: nat", "if n == 0 or n == 1:; return n;return f(n - 1) + f(n - 2)") == "O(1.62^n)"
  expect rate("n: nat", "if n > 0:; return f(n - 1) + f(n - 1);return 1") == "O(2^n)"
  expect rate("n: nat", "if n < 3:; return 1;for k in 1..4:; a = f(n - k);return 0") == "O(3^n)"
  expect rate("n: nat, m: nat", "if n == 0 or m == 0:; return 1;return f(n - 1, m) + f(n, m - 1)")
    == "O(2^n * 2^m)"
}

test "calls in different branches aren't both made" {
  expect rate(
    "n: nat",
    "if n < 2:; return 1;if n % 2 == 0:; a = f(n - 1);else:; a = f(n - 2);return a",
  ) == "O(n)"
  expect rate("n: nat", "if n < 2:; return 1;if n % 2 == 0:; a = f(n - 1);return f(n - 1)")
    == "O(2^n)"
}

test "calls that divide" {
  expect rate("x: int, n: nat", "if n == 0:; return 1;half = f(x, n / 2);return half * half")
    == "O(log(n))"
  expect rate("x: int, n: nat", "if n == 0:; return 1;return f(x, n / 2) * f(x, n / 2)") == "O(n)"
  expect rate("xs: list[n]", "if n <= 1:; return 0;return f(xs[..n / 2]) + f(xs[n / 2..])")
    == "O(n log(n))"
  expect rate("n: nat", "if n < 2:; return 0;for i in 0..3:; a = f((n + 1) / 2);return 0")
    == "O(n^1.59)"
}

test "binary search, with or without its upper end" {
  search = "middle = (low + high) / 2;if xs[middle] < 5:; return f(xs, middle + 1, high);return f(xs, low, "
  expect rate("xs: list, low: nat, high: nat", "if low >= high:; return low;{search}middle)")
    == "O(log(high))"
  expect rate("xs: list, low: nat, high: int", "if low > high:; return low;{search}middle - 1)")
    == "O(log(high))"
}

test "work between two ends shrinks with them" {
  body = "if high - low < 2:; return 0;for i in low..high:; a = i;middle = (low + high) / 2"
  expect rate("low: nat, high: nat", "{body};return f(low, middle) + f(middle, high)")
    == "O(high log(high))"
}

test "other sizes may stay the same, or rise by a constant" {
  expect rate("n: nat, ys: list[m]", "if n == 0 or 1 in ys:; return 0;return f(n - 1, ys)")
    == "O(n m)"
  expect rate("n: nat, ys: list[m]", "if n == 0:; return 0;return f(n - 1, ys + [n])")
    == "O(n^2 + n m)"
  expect rate("n: nat, ys: list[m]", "if n == 0:; return 0;return f(n - 1, ys + ys)")
    == "unknown at line 4: the steps depend on m, which may grow from call to call"
}

test "a recursion that may never reach its base case is unknown" {
  below_zero = "this call may take n below 0, so a base case is missing"
  expect rate("n: nat", "return f(n - 1)") == "unknown at line 2: {below_zero}"
  expect rate("n: nat", "if n == 0:; return 0;return f(n - 2)") == "unknown at line 4: {below_zero}"
  expect rate("n: int", "if n == 0:; return 0;return f(n - 1)")
    == "unknown at line 4: no base case, such as one with `<=`, stops n from falling"

  stuck = "unknown at line 4: this call may not shrink n when it's small, so a base case is missing"
  expect rate("n: nat", "if n > 99:; return 0;return f(n / 2)") == stuck
  expect rate("n: nat", "if n <= 1:; return 0;return f(n / 2 + 1)") == stuck
}

test "other forms of recursion are unknown" {
  no_size =
    "unknown at line 4: no size shrinks by a constant or a fixed fraction in every recursive call"
  expect rate("n: nat", "if n == 0:; return 0;return f(n)") == no_size
  expect rate("a: nat, b: nat", "if b == 0:; return a;return f(b, a % b)") == no_size
  expect rate("n: nat", "if n == 0:; return 0;return f(f(n - 1))") == no_size
  expect rate("n: nat", "if n == 0:; return 0;return f(n - 1) + f(n / 2)")
    == "unknown at line 4: some calls subtract from n and others divide it"
  expect rate("n: nat", "for i in 0..n:; a = f(n - 1);return 0")
    == "unknown at line 3: a recursive call is in a loop whose count isn't a constant"
}

test "a first call that doesn't recurse is charged in full, though a size would have grown" {
  doubling = "function g(k: nat):\n if k > 0:\n  g(k - 1)\n  g(k - 1)\n"
  expect rate_of(
    doubling + recursion("n: nat, m: nat", "g(m);if n < 9:; return 0;return f(n - 1, m + 1)")
  ) == "O(n * 2^n * 2^m)"
}

test "a call in several loops is made in every pass of each" {
  call_in = "if n == 0:; return 0;for a in 0..3:; for b in 0..2:;  "
  expect rate("n: nat", "{call_in}c = f(n - 1);return 0") == "O(6^n)"
  expect rate("n: nat", "{call_in}for c in 1..6:;   d = f(n - 1);return 0") == "O(30^n)"
  expect rate("n: nat", "{call_in}c = f(n - 1); d = f(n - 1);return 0") == "O(9^n)"
  expect rate("n: nat", "{call_in}c = f(n / 2);return 0") == "O(n^2.59)"
}

test "a call is unknown if any loop around it has no constant count" {
  (outer, inner) = each(("0..n", "0..2"), ("0..2", "0..n"))
  body = "if n == 0:; return 0;for a in {outer}:; for b in {inner}:;  c = f(n - 1);return 0"
  expect rate("n: nat", body)
    == "unknown at line 6: a recursive call is in a loop whose count isn't a constant"
}

test "a recursion goes on down to the lowest base case of any call" {
  body = "if n > 9:; return f(n - 1);if n > 0:; return f(n - 1);return 0"
  expect bound_of(recursion("n: nat", body)) == "4 n + 3"
}

test "a size that grows while another is halved is unknown" {
  expect rate("n: nat, ys: list[m]", "if n == 0:; return 0;return f(n / 2, ys + [n])")
    == "unknown at line 4: the steps depend on m, which may grow from call to call"
}

test "Fibonacci may test for 1 before 0" {
  expect rate("n: nat", "if n == 1 or n == 0:; return n;return f(n - 1) + f(n - 2)") == "O(1.62^n)"
}

// Ways to go on to CALL only if A, B and C are all false.
const guards: List<Text> = [
  "if A or B or C:; return 0;CALL",
  "if A:; return 0;if B:; return 0;if C:; return 0;CALL",
  "if A:; return 0;elif B or C:; return 0;else:; CALL",
  "if not A and (not B and not C):; CALL;return 0",
  "if A:; return 0;if k > 0:; k = 0;for i in 0..1:; if B or C:;  break; CALL;return 0",
  "done = A or B or C or f(n - STEP, k) > 0;return 0",
]

test "a recursion is solved just when its base cases leave no gap, in whatever order" {
  cases: List<(Text, Int)> = [
    ("n == 0", 0),
    ("n < 1", 0),
    ("1 == n", 1),
    ("n == 2", 2),
    ("k == 1", -1),
  ]
  chosen = [each(cases), each(cases), each(cases)]
  for guard in guards {
    for step in 1..=3 {
      body = guard
        .replace("CALL", "return f(n - STEP, k)")
        .replace("STEP", "{step}")
        .replace("A", chosen[0].0)
        .replace("B", chosen[1].0)
        .replace("C", chosen[2].0)
      has_no_gap = List.filled_by(step, n => n).all(n => chosen.any(((_, stops)) => stops == n))
      expect rate("n: nat, k: nat", body).starts_with(if has_no_gap { "O(n)" } else { "unknown" })
    }
  }
}

test "a value that's only ruled out on some paths is no base case" {
  test_for_1 = each("if n == 1:; a = 0", "if n != 1:; a = 0", "a = n == 1 or n > 5")
  expect rate("n: nat", "{test_for_1};if n == 0:; return 0;return f(n - 2)").starts_with("unknown")
}

test "an index that's only tested with == is said to need a better base case" {
  expect rate("xs: list[n], i: nat", "if i == n:; return 0;return xs[i] + f(xs, i + 1)")
    == "unknown at line 4: no base case, such as one with `<=`, stops n - i from falling"
}

test "a recursion that's solved with >= is only faulted for its base case with ==" {
  (low, high, arguments) = each(
    ("a", "b", "a + 1, b"),
    ("a", "b", "a, b - 1"),
    ("a + 1", "b", "a + 2, b"),
    ("a", "b", "a + 3, b + 1"),
    ("a", "100", "a + 1, b"),
    ("a", "b", "(a + b) / 2 + 1, b"),
    ("a", "b", "a, (a + b) / 2"),
  )
  rest = ":; return 0;return f({arguments})"
  expect rate("a: nat, b: nat", "if {low} >= {high}{rest}").starts_with("O(")

  base_case = each("{low} == {high}", "{high} == {low}", "not {low} != {high}")
  reason = if arguments == "a, b - 1" {
    "this call may take b below 0, so a base case is missing"
  } else {
    "no base case, such as one with `<=`"
  }

  expect rate("a: nat, b: nat", "if {base_case}{rest}").starts_with("unknown at line 4: {reason}")
}

test "a call that's returned from a loop is made once" {
  body = "if n == 0:; return 0;for i in 0..3:; if n % 3 == i:;  return f(n - 1);return 0"
  expect rate("n: nat", body) == "O(n)"
}

test "a call in loops is counted as often as its line is charged" {
  ways_on: List<Text> = ["b = 0", "continue", "break", "return 0"]
  loops =
    "for i in 0..3:; for j in 0..2:;  if j <= i:;   a = CALL;   {each(ways_on)}; {each(ways_on)}"
  body = "if n == 0:; return 0;{loops};return 0"

  charged = checks.checked(recursion("n: nat", body.replace("CALL", "0"))).lines[5].steps
  :at_most(times) = charged else panic("the loops are counted")
  expected = if times.text([]) == "1" { "O(n)" } else { "O({times.text([])}^n)" }
  expect rate("n: nat", body.replace("CALL", "f(n - 1)")) == expected
}

test "a call in a loop's last pass adds to those before and after it" {
  (calls, expected) = each(
    ("for i in 0..3:; if i == 2:;  return f(n - 1); a = f(n - 1);return 0", "O(3^n)"),
    ("for i in 0..3:; if i < 2:;  a = f(n - 1);  continue; return f(n - 1);return 0", "O(3^n)"),
    ("for i in 0..n:; a = f(n - 1); break;return f(n - 1)", "O(2^n)"),
    ("while f(n - 1) > 0:; return 0;return f(n - 1)", "O(2^n)"),
    (
      "while f(n - 1) > 0:; a = 0;return f(n - 1)",
      "unknown at line 4: a recursive call is in a loop whose count isn't a constant",
    ),
  )
  expect rate("n: nat", "if n == 0:; return 0;{calls}") == expected
}

test "a merge sort's base case may return a slice" { expect rate_of(merge_slices) == "O(n log(n))" }

// Work on the items from LOW up to HIGH.
const work_on_range: List<Text> = [
  "for i in LOW..HIGH:;  a = i",
  "for i in reverse LOW..HIGH by 2:;  a = i",
  "for i in LOW..HIGH:;  for j in LOW..i:;   a = j",
  "for i in LOW..HIGH:;  a = xs[i] in xs",
  "i = LOW; while i < HIGH:;  i += 1",
  "a = xs[LOW..HIGH]",
  "a = 0 in xs[LOW..HIGH]",
  "a = sum(xs[LOW..HIGH])",
  "pair_up(xs[LOW..HIGH])",
]

// Returns the bound of the last line of a base case's work, with every size but the list's as n.
fn base_case_steps(parameters: Str, limit: Str, work: Str, call: Str) -> Text {
  source = recursion(parameters, "if {limit}:; {work}; return 0;return {call}")
  lines = checks.checked("library pair_up(xs: list[n]) costs n^2\n{source}").lines
  :at_most(steps) = lines[lines.size - 3].steps else return "unknown"
  steps.text(["m", "n", "n"])
}

test "a base case over lo..hi is charged as one over 0..n is" {
  (work, limit) = (each(work_on_range), each("<= 1", "<= 4", "< 9"))
  (between, below) = each(
    ("f(xs, lo, (lo + hi) / 2) + f(xs, (lo + hi) / 2, hi)", "f(xs, n / 2) + f(xs, n - n / 2)"),
    ("f(xs, (lo + hi) / 2, hi)", "f(xs, n - n / 2)"),
    ("f(xs, lo + 1, hi)", "f(xs, n - 1)"),
  )
  on_range = work.replace("LOW", "lo").replace("HIGH", "hi")
  from_zero = work.replace("LOW", "0").replace("HIGH", "n")
  expect base_case_steps("xs: list, lo: nat, hi: nat", "hi - lo {limit}", on_range, between)
    == base_case_steps("xs: list, n: nat", "n {limit}", from_zero, below)
}

test "a base case may include its upper end, which may be an int" {
  work = each(work_on_range.filter(code => not code.ends_with("in xs")))
  on_range = work.replace("LOW", "lo").replace("HIGH", "hi + 1")

  // Anywhere, a loop by 2 up to an int is counted from 0.
  kind = if work.contains(" by 2") { "nat" } else { each("nat", "int") }
  source = recursion(
    "xs: list, lo: nat, hi: {kind}",
    "if hi - lo < 3:; {on_range}; return 0;return f(xs, (lo + hi) / 2 + 1, hi)",
  )
  expect rate_of("library pair_up(xs: list[n]) costs n^2\n{source}") == "O(log(hi))"
}

test "a base case is charged in full for work that its test doesn't limit" {
  (work, expected) = each(
    ("0..hi", "O(hi)"),
    ("hi..lo", "O(lo + log(hi))"),
    ("0..(lo - hi) * (lo - hi)", "O(lo^2 + hi^2)"),
  )
  body = "if hi - lo <= 4:; for i in {work}:;  a = i; return 0;return f(lo, (lo + hi) / 2)"
  expect rate("lo: nat, hi: nat", body) == expected
}

test "a base case is limited by its test, whichever size bounds the recursion" {
  work = each(work_on_range.filter(code => not code.ends_with("in xs")))
  on_range = work.replace("LOW", "lo").replace("HIGH", "hi")
  source = recursion(
    "xs: list, lo: nat, hi: nat",
    "if hi - lo <= 4:; {on_range}; return 0;return f(xs, lo, hi - 1)",
  )
  expect rate_of("library pair_up(xs: list[n]) costs n^2\n{source}") == "O(hi)"
}
