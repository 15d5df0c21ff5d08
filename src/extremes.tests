// Exercises that call `min` and `max`.
import ./checks
import ./report
import ./shorthand { function, last_line, rate, sample }

// Returns the derivation of the last line, with `ends` in place of ENDS.
fn last_derivation(body: Str, ends: Str) -> Text {
  source = sample(body.replace("ENDS", ends))
  told = report.write(checks.checked(source), source.lines())
  told.cut_text("    Line {source.lines().size}: ").1 else panic("the last line has no derivation")
}

test "a `for` loop is derived as if the chosen ends had been written" {
  (written, chosen) = each(
    ("0..min(n, m)", "0..n"),
    ("0..min(m, n) - 1", "0..m - 1"),
    ("reverse 1..min(n, m) by 3", "reverse 1..n by 3"),
    ("0..m * min(n, i)", "0..m * n"),
    ("0..min(n / 2, m)", "0..n / 2"),
    ("0..min(k, n)", "0..k"),
    ("max(i, m)..n", "i..n"),
    ("0..n - max(i, m)", "0..n - i"),
    ("0..max(n, m)", "0..n + m"),
    ("0..max(n, n + 1)", "0..2 * n + 1"),
    ("0..max(max(n, 3), min(m, i))", "0..n + 3 + m"),
    ("0..max(0, n - m)", "0..n - m"),
    ("i..max(n - 1, i)", "i..n - 1 + i"),
    // An argument with no limit is passed over.
    ("0..min(xs[0], n)", "0..n"),
    ("0..min(abs(k), m)", "0..m"),
    ("max(xs[0], i)..n", "i..n"),
    ("max(k, 1)..n", "1..n"),
    ("max(0, x - 1)..min(n, x + 2)", "0..n"),
    // The fewest passes are taken, if they're a constant.
    ("0..min(min(n, 10), min(m, 4))", "0..4"),
    ("max(0, i - 2)..min(3, i + 3)", "0..3"),
    ("max(0, i - 2)..min(9, i + 3)", "i - 2..i + 3"),
    ("max(0, k - 2)..min(n, k + 3)", "k - 2..k + 3"),
    ("max(0, n - 3)..n", "n - 3..n"),
    ("i..min(n, 10)", "i..10"),
  )
  body = "x = xs[0];for i in 0..n:; for j in ENDS:;  a = filled(j, 0)"
  expect last_derivation(body, written) == last_derivation(body, chosen)
}

test "each loop makes its own choice for a stored value" {
  ends = "low = max(0, i - 2); high = min(n, i + 3)"
  (range, expected) =
    each(("low..high", "5 m"), ("0..high", "n m"), ("low..min(n, low + 2)", "2 m"))
  expect last_line("for i in 0..m:; {ends}; for j in {range}:;  a = 1") == expected
}

test "a variable that a loop changes is passed over only if it has no limit" {
  (change, expected) = each(("c += 2", "O(n^2)"), ("c += x", "O(n m)"))
  expect rate("c = 0;for x in xs:; {change}; for j in 0..min(c, m):;  a = 1") == expected
}

test "the first arguments are used, unless only others meet the target" {
  (target, expected) =
    each(("n", "O(n)"), ("m", "O(m)"), ("k", "O(k)"), ("m + n", "O(n)"), ("1", "O(n)"))
  end = each("min(min(n, m), k)", "min(n, min(m, k)) / 2")
  expect rate("target O({target});for i in 0..{end}:; a = 1") == expected
}

test "each of a function's loops may need its second argument" {
  either = ";for i in 0..min(n, m):; a = 1"
  expect rate("target O(m){either.repeat(8)}") == "O(m)"
  expect rate("target O(n + m^2){either}; for j in 0..min(n, m):;  a = 1") == "O(m^2)"
  expect rate("target O(n m);for i in 0..n:; for j in max(0, i - m)..min(n, i + m):;  a = 1")
    == "O(n m)"
}

test "an argument of `max` that may be negative takes nothing off the other" {
  (arguments, expected) = each(
    ("n - 5, m", "n + m"),
    ("n - 1, 1", "n + 1"),
    ("n - m, m - n", "n + m"),
    ("k, n", "n + k"),
    ("-3, m", "m"),
    ("n / 2 - 4, m", "1/2 n + m"),
  )
  expect last_line("for i in 0..max({arguments}):; a = 1") == expected
}

test "a loop from a `max` that counts by 3 may take numbers between those that are counted" {
  expect last_line("for i in max(0, m)..3 by 3:; a = filled(i, 0)") == "3"
}

test "a loop with a constant choice may hold a recursive call" {
  expect rate("if m == 0:; return;for i in 0..min(n, 2):; f(xs, m - 1, k)") == "O(2^m)"
}

test "a stored value keeps its limit through an `if` or a loop" {
  (storing, expected) = each(
    ("size = 0;if k > 0:; size = min(n, m)", "n"),
    ("size = 0;if k > 0:; size = min(n, 10)", "10"),
    ("size = min(m, n);if k > 0:; size = min(xs[0], m)", "m"),
    ("size = 0;if k > 0:; size = max(n - 5, m)", "n + m"),
    ("size = n;for x in xs:; size = min(size, x)", "n"),
    ("size = 0;for x in xs:; size = max(size, x % 4)", "3 n"),
    ("target O(m);size = 0;if k > 0:; size = min(n, m)", "m"),
    ("target O(n + k);size = 0;if k > 0:; size = min(min(m, k), m * m)", "k"),
  )
  expect last_line("{storing};for i in 0..size:; a = 1") == expected
}

test "a list may be filled as far as a loop goes" {
  expect rate("ys = filled(min(n, m), 0)") == "O(n)"
  expect rate("target O(m);ys = filled(min(n, m), 0)") == "O(m)"
  expect rate("ys = filled(max(n, m) + 1, 0)") == "O(n + m)"
}

test "a loop stays unknown if its end rests on an item" {
  (name, arguments) = each(
    ("min", "xs[0], xs[1]"),
    ("max", "xs[0], xs[1]"),
    ("max", "n, xs[0]"),
    ("max", "xs[0] + 1, n"),
    ("max", "abs(k), n"),
    ("min", "max(xs[0], 1), xs[1]"),
  )
  loop_to_size = each("for i in 0..size:; a = 1", "i = 0;while i < size:; i += 1")
  expect last_line("size = {name}({arguments});{loop_to_size}")
    == "unknown at line 2: nothing limits the size of what `{name}` returns"
}

test "a loop from a `min` is counted from 0, if that's where it's known to start" {
  storing = each("first = min(m, n)", "first = min(m, k);if first < 0:; return")
  expect last_line("{storing};for i in first..n:; for j in i..n:;  a = 1") == "1/2 n^2 + 1/2 n"
}

test "a loop from a `min` with an item in it stays unknown" {
  expect last_line("for i in min(m, xs[0])..n:; a = 1")
    == "unknown at line 2: nothing limits the size of what `min` returns"
}

test "an exercise's own `min` or `max` isn't taken for the standard one" {
  name = each("min", "max")
  looping = sample("for i in 0..{name}(n, m):; a = 1")
  expect checks.rate_of("library {name}(a: int, b: int) -> int costs 1\n{looping}")
    == "unknown at line 3: nothing limits the size of what `{name}` returns"
  expect checks.rate_of("function {name}(a: nat, b: nat) -> nat:\n return a * b\n{looping}")
    == "O(n m)"
}

test "a slice that ends at either is limited by its list's length" {
  slice = each("..min(m, n)", "..max(m, 1)", "min(m, 2)..", "..count(filled(min(m, n), 0), 0)")
  expect last_line("ys = xs[{slice}];a = 0 in ys") == "n + 1"
}

test "a slice of a list that's as long as a `min` keeps its exact size" {
  expect last_line("ys = filled(min(m, n), 0);ys = ys[1..];a = 0 in ys") == "m + 1"
  expect last_line("i = min(m, n);ys = xs[i..i + 2];a = 0 in ys") == "3"
}

// Returns the rate of each function, the last of which calls f and has this target.
fn rates_with_caller(body: Str, target: Str) -> List<Text> {
  caller = function("g(xs: list[n], m: nat, k: int)", "target O({target});f(xs, m, k)")
  checks.checked_all(sample(body) + caller).map(checks.rate_text)
}

test "a caller keeps the target that it meets with nothing known about `min`" {
  body = "i = 0;while i < min(n, m) and i < k:; i += 1"
  expect rates_with_caller(body, "k") == ["O(n)", "O(k)"]
  expect rates_with_caller(body, "n + k") == ["O(n)", "O(n)"]
  expect rates_with_caller("target O(k);{body}", "k") == ["O(k)", "O(k)"]
}

test "a function keeps a target that rests on the length of a slice" {
  capped = "function capped(a: nat, b: nat) -> nat:\n return min(a, b)"
  expect checks.rate_of("{capped}\n{sample("target O(n);ys = xs[..capped(m, n)]")}") == "O(n)"
}

test "a function keeps a bound that rests on a test of a `min`'s sign" {
  expect rate("k = min(m, xs[0]);if k < 0:; return;ys = filled(n - k, 0)") == "O(n)"
}

test "a `while` loop is derived as if the chosen limit had been written" {
  (written, chosen) = each(
    ("min(n, m)", "n"),
    ("min(n, 10)", "10"),
    ("min(n / 2, m)", "n / 2"),
    ("min(xs[0], m)", "m"),
    ("min(k, m) - 1", "k - 1"),
    ("max(n, m)", "n + m"),
  )
  looping = each(
    "i = 0;while i < ENDS:; i += 1",
    "size = ENDS;i = 0;while size >= i:; i += 2",
    "i = 0;while i < ENDS:; i += m + 1",
    "i = ENDS;while i > 0:; i -= 1",
    "i = ENDS;while i > 0:; i /= 2",
    "i = 1;while i < ENDS:; i *= 2",
    "i = 2;while i * i <= ENDS:; i += 1",
  )
  body = "{looping}; a = 1"
  expect last_derivation(body, written) == last_derivation(body, chosen)
}

test "a `while` loop's counter may start or stop at a `max`" {
  (looping, expected) = each(
    ("j = max(0, i - 2); while j < min(n, i + 3):;  j += 1", "5 m"),
    ("j = min(n, i + 3); while j > max(0, i - 2):;  j -= 1", "5 m"),
    ("j = max(xs[0], 0); while j < n:;  j += 1", "n m"),
    ("j = n; while j > max(xs[0], n - 4):;  j -= 1", "4 m"),
    ("j = max(k, 1); while j < n:;  j *= 2", "m log(n)"),
  )
  expect last_line("for i in 0..m:; {looping};  a = 1") == expected
}

test "work that depends on a counter from a `max` is summed as if it started at the argument" {
  work = each("i", "n - i")
  body = "i = ENDS;while i < n:; a = filled({work}, 0); i += 1; b = filled({work}, 0)"
  expect last_derivation(body, "max(1, m)") == last_derivation(body, "1")
}

test "a few passes from a `max` stay cheap, whatever moves in step with the counter" {
  looping = each(
    "i = max(0, m);c = 4;while i < 4:; i += 1; c -= 1",
    "i = max(0, m);while i < 3:; c = i; i += 3",
    "c = max(0, m);j = 4;while c < j:; c += 1; j -= 1",
  )
  expect rate("{looping}; a = filled(c, 0)") == "O(1)"
}

test "an argument in a `while` test may be one that the loop changes" {
  (target, limit, expected) =
    each(("n + m", "j, m", "O(n)"), ("m", "j, m", "O(m)"), ("n", "j, 10", "O(1)"))
  expect rate("target O({target});i = 0;j = n;while i < min({limit}):; i += 1; j -= 1") == expected
}

test "each of a merge's limits may need its second argument" {
  merging = "while i < min(n, k) and j < min(m, k):; if xs[i] > j:;  i += 1; else:;  j += 1"
  expect rate("i = 0;j = 0;{merging}") == "O(n + m)"
  expect rate("target O(k);i = 0;j = 0;{merging}") == "O(k)"
}

test "a window may stop at a `min`" {
  window = "j = 0;for i in 0..m:; while j < min(n, i + k):;  j += 1"
  expect last_line(window) == "n"
  expect last_line("target O(m + k);{window}") == "m + k"
}

test "`!=` has a gap if the counter starts below both arguments" {
  expect rate("i = 0;while i != min(n, m):; i += 1") == "O(n)"
  expect rate("i = min(n, m);while i != 0:; i -= 1") == "O(n)"
}

test "a loop that may never reach its `min` or `max` has no bound" {
  endless = each(
    "i = 1;while i != min(n + 1, m):; i += 1",
    "i = 0;while i != min(n, k):; i += 1",
    "i = 0;while i < max(n, i + 1):; i += 1",
    "i = 0;while i < n:; i = min(i + 1, m)",
    "i = 0;while min(i, m) < n:; i += 1",
    "i = min(1, m);while i < n:; i *= 2",
    "i = n;while i > max(k, -5):; i /= 2",
    "i = 0;while i < min(xs[0], xs[1]):; i += 1; xs[0] += 1; xs[1] += 1",
    "i = 0;x = xs[0];while i < max(n, x):; i += 1; x += 1",
  )
  expect rate(endless).ends_with("isn't known to get closer to its end in every pass")
}

test "another variable doesn't count the passes that a late counter skips" {
  expect rate("i = max(0, m);c = 0;while i < 9:; i += 1; c -= 1; a = filled(i + c, 0)") == "O(1)"
}

test "what's left before a `min` may halve, when what's left before its argument doesn't" {
  halving = "size = min(n, m);i = 0;while i < size:; i += (size - i + 1) / 2"
  expect rate(halving) == "O(log(n))"
  expect rate("{halving}; a = filled(n - i, 0)") == "O(n log(n))"
}

const helpers = """
  library pair_up(k: nat) costs k^2
  function pairs(k: nat):
   for a in 0..k:
    for b in 0..a:
     print(b)
  function insertion(xs: list, lo: nat, hi: nat):
   for i in lo + 1..hi:
    j = i
    while j > lo and xs[j - 1] > xs[j]:
     j -= 1
  """

// Loops over the start i of each block, with WORK in their bodies.
const block_loops: List<Text> = [
  "for i in 0..n by 8:; WORK",
  "for h in 0..n / 8 + 1:; i = 8 * h; WORK",
  "i = 0;while i < n:; WORK; i += 8",
]

test "work on a block that a `min` cuts short grows no faster than on a whole one" {
  set_time_limit(120s)
  work = each(
    "pairs(SIZE)",
    "pair_up(SIZE / 2 + 1)",
    "a = filled(SIZE * SIZE, 0)",
    "size = SIZE; for a in 0..size * size * size:;  b = 1",
    "size = SIZE; for a in 0..size / 2:;  for b in 0..a:;   c = 1",
    "for j in 0..m by 4:;  for a in 0..SIZE * min(4, m - j):;   b = 1",
    "insertion(xs, i, i + SIZE)",
  )
  body = each(block_loops).replace("WORK", work)
  (size, width) = each(
    ("min(n - i, 8)", "8"),
    ("min(8, n - i)", "8"),
    ("(min(i + 8, n) - i)", "8"),
    ("min(m, n - i)", "m"),
  )
  expect checks.rate_of("{helpers}\n{sample(body.replace("SIZE", size))}")
    == checks.rate_of("{helpers}\n{sample(body.replace("SIZE", width))}")
}

test "a `min` with a constant is passed to a quadratic function as that constant is" {
  looping = each(block_loops + ["for i in 0..m:; WORK"])
  body = looping.replace("WORK", "size = SIZE; {each("pairs", "pair_up")}(size)")
  [cut, whole] = ["min(n - i, 8)", "8"].map(size => {
    lines = checks.checked("{helpers}\n{sample(body.replace("SIZE", size))}").lines
    copy lines.max_by(cost => cost.derivations.any(each => each.opening.contains("`pair")))
  }) else panic("each has been analyzed")

  expect cut == whole
}

test "a call that costs more for a smaller size is charged for the least that a `min` can be" {
  visit = function("visit(lo: nat, hi: nat)", "for i in lo..hi:; print(i)")
  expect checks.bound_of(visit + sample("visit(min(n, 8), 20)")) == "63"
}

test "a `min` that may be far below 0 may have a large square" {
  body = each(
    "size = min(n - m, 8);a = filled(size * size, 0)",
    "size = 0;if m <= n:; size = min(n - m, 8);else:; size = min(n - m, 8);a = filled(size * size, 0)",
    "t = m <= n and min(n - m, 8) > 0 or 0 in filled(min(n - m, 8) * min(n - m, 8), 0)",
  )
  expect rate(body) == "O(m^2)"
}
