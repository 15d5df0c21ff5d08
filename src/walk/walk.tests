import /src/checks { rate_of }
import /src/report
import /src/shorthand { function, nested }

fn with_k(kind: Str, body: Str) -> Text {
  function("f(xs: list[n], m: nat, k: {kind}, j: int)", body)
}

// The report, without its heading.
fn report_with(kind: Str, body: Str) -> Text {
  source = with_k(kind, body)
  report.write(checks.checked(source), source.lines()).lines()[1..].join("\n")
}

// Ways to reach USE only if k isn't negative. `; USE` is a level further in.
const guards: List<Text> = [
  "if k < 0:; return;USE",
  "if k >= 0:; USE",
  "if 0 > k:; print(0);else:; USE",
  "if k > n or k <= -1:; return;USE",
  "if not (k > 2 and k < n):; return;USE",
  "if k < m:; return;USE",
  "if k < -1 or k == -1:; return;USE",
  "if k >= j and j >= 0:; USE",
  "if k < 0:; return;elif k > n:; print(0);USE",
]

const uses_of_k: List<Text> = [
  "for i in k..n:; print(xs[i])",
  "for i in reverse k + 1..n by 2:; a = xs[k..i]",
  "for i in k / 2..n:; for h in k..i:;  a = filled(k, 0)",
  "for i in 0..n - k:; a = 1",
  "for i in -k..k * k:; a = 1",
  "for i in early..n:; a = 1",
  "a = filled(n - k, 0)",
  "if m > 3:; k += 1;for i in k..n:; a = 1",
  "for x in xs:; k += 1; for i in k..n:;  a = 1",
  "c = 0;for x in xs:; c += n - k;a = filled(c, 0)",
]

fn guarded(guard: Str, use: Str) -> Text {
  body = if guard.ends_with(" USE") { nested(use) } else { use }
  "early = k;{guard.replace("USE", body)}"
}

test "an int that can't be negative is bounded and derived as a nat is" {
  body = guarded(each(guards), each(uses_of_k))
  told = report_with("int", body)
  expect told == report_with("nat", body)
  expect not told.contains("unknown")
}

test "an int that may still be negative is unknown" {
  guard = each(
    "if k > 0:; return;USE",
    "if k < 0:; USE",
    "if k != 0:; USE",
    "if k < 0:; print(k);USE",
    "if k >= 0:; print(k);USE",
    "if j < 0:; return;USE",
    "if k < 0 and m > 3:; return;USE",
    "if k >= 0 or m > 3:; USE",
    "if m > 3:; print(0);elif k < 0:; return;USE",
    "for x in xs:; if k < 0:;  return;USE",
    "if k < 0:; return;k = j;early = j;USE",
  )
  for use in uses_of_k {
    expect rate_of(with_k("int", guarded(guard, use))).contains("may be far below 0")
  }
}

test "a loop may start at any number that's tested, wherever it came from" {
  origin = each(
    "k += 1",
    "k -= j",
    "k = xs[0]",
    "k = min(k, m)",
    "if m > 3:; k = j",
    "for x in xs:; k += 1",
  )
  expect rate_of(with_k("int", "{origin};if k < 0:; return;for i in k..n:; a = xs[..i]"))
    == "O(n^2)"
}

test "a loop from an int's opposite has a bound without its test" {
  expect rate_of(with_k("int", "k = -k;if k < 0:; return;for i in k..n:; a = xs[..i]"))
    == "O(n^2 + n k)"
}

test "an int that's replaced when it's negative can start a loop" {
  expect rate_of(with_k("int", "if k < 0:; k = 0;for i in k..n:; a = 1")) == "O(n)"
}

test "a recursion on an int that can't be negative grows as one on a nat does" {
  base_case = each("k < 0 or k >= n", "k >= n or k < 0", "k >= n:; return;a = xs[..];if k < 0")
  next = each("k + 1", "k - 1", "(k + n) / 2 + 1")
  body = "if {base_case}:; return;for i in k..n:; print(i);f(xs, m, {next}, j)"
  rate = rate_of(with_k("int", body))

  // Only an int can count down to -1.
  expect rate == if next == "k - 1" { "O(n k)" } else { rate_of(with_k("nat", body)) }
  expect rate.starts_with("O(")
}

test "a recursion is unknown if any of its calls may count up from far below 0" {
  body = "if k >= n:; return;if k >= 0:; f(xs, m, k + 2, j);else:; f(xs, m, k + 1, j)"
  expect rate_of(with_k("int", body)).contains("`k` may be far below 0")
}

test "a caller may pass any number to a function that tests it" {
  callee = with_k("int", "if k < 0:; return;for i in k..n:; a = 1")
  call = each(
    "f(ys, 0, a, 0)",
    "f(ys, 0, -5, 0)",
    "if a >= 0:\n  f(ys, 0, a, 0)",
    "if a >= b:\n  f(ys, 0, a - b, 0)",
    "if ys[0] > 0:\n  f(ys, 0, ys[0], 0)",
  )
  expect rate_of("{callee}function g(ys: list[p], a: int, b: int):\n {call}") == "O(p)"
}

test "an int keeps a bound that a nat wouldn't get" {
  (body, expected) = each(
    ("ys = xs[k..];for y in ys:; a = y in ys", "O(n^2)"),
    ("pair_up(xs[k..])", "O(n^2)"),
    ("for i in k - 2..k:; f(xs, m, i, j)", "O(2^k)"),
  )
  library = "library pair_up(xs: list[n]) costs n^2\n"
  expect rate_of(library + with_k("int", "if k < 2:; return;{body}")) == expected
}

test "a list's item that's tested may be subtracted" {
  expect rate_of(with_k("int", "for x in xs:; if x >= 0:;  a = filled(n - x, 0)")) == "O(n^2)"
}

test "a recursion that loops from a tested int may meet its target by either size" {
  target = each("n m", "n log(j)")
  body = "if k < 0 or m == 0 or j <= 0:; return;for i in k..n:; print(i);f(xs, m - 1, k, j / 2)"
  expect rate_of(with_k("int", "target O({target});{body}")) == "O({target})"
}
