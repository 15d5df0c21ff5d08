import ./checks
import ./formula
import ./report
import ./shorthand { function, last_line, nested, rate, sample }

fn is_endless(body: Str) -> Bool {
  rate(body).ends_with("this `while` loop isn't known to get closer to its end in every pass")
}

test "a test that no pass comes back to is made once" {
  way_out = each("break", "return")
  lines = checks.checked(sample("while k in xs:; {way_out}")).lines
  expect lines[0].steps == :at_most(formula.variable(0).plus(1))
}

test "a loop that may run forever has no bound" {
  expect is_endless(
    each("while true:; m += 1", "while m > 0:; print(m)", "while k in xs:; if m > 0:;  break")
  )
}

test "a counting loop has as many passes as a `for` over its gap" {
  (counting, range) = each(
    ("i = 0;while i < n:; i += 1", "0..n"),
    ("i = 0;while i <= n:; i += 3", "0..n + 1 by 3"),
    ("i = 0;while not (i >= len(xs) or k > 0):; i += 2", "0..n by 2"),
    ("i = 0;while i < n / 2:; i += 1", "0..n / 2"),
    ("i = 0;while i < count(xs, 1):; i += 1", "0..count(xs, 1)"),
    ("while k > 0:; k -= 1", "0..k"),
    ("while m >= 5:; m -= 2", "4..m by 2"),
    ("i = 0;j = n;while i < j:; i += 1; j -= 1", "0..n by 2"),
    ("i = 0;while i < n:; if xs[i] > 0:;  i += 5;  continue; i += 2", "0..n by 2"),
    ("i = 0;while xs[i] > 0 and i < n:; i += m + 1", "0..n"),
    ("i = 0;d = 1;while i < n:; i += d; d += 1", "0..n"),
    ("while len(xs) > 0:; xs = xs[1..]", "0..n"),
    ("while len(xs) < m:; xs.append(0); for j in 0..2:;  xs.append(j)", "n..m"),
    ("if k < 0:; return;while k < n:; k += 1", "0..n"),
  )
  expect last_line("{counting}; a = 1") == last_line("for i in {range}:; a = 1")
}

test "a loop that some pass may not bring closer to its end has no bound" {
  expect is_endless(
    each(
      "i = 0;while i < n:; i += m",
      "i = 0;while i < n:; i += xs[0]",
      "i = 0;while i < n:; i += 1; n += 1",
      "i = 0;while i < len(xs):; i += 1; xs.append(0)",
      "i = 0;while i < n or k > 0:; i += 1",
      "i = 0;while not (i >= n and k > 0):; i += 1",
      "i = 0;while i < n:; if k > 0:;  continue; i += 1",
      "i = 0;while i < n:; i += 1; for j in 0..m:;  i -= 1",
      "i = 0;while i < n:; for j in 0..m:;  i += 1",
      "i = 0;d = 3;while i < n:; i += d; d -= 1",
      "i = 0;while i < xs[0]:; i += 1; xs[0] += 1",
      "while k * k > 0:; k -= 1",
    )
  )
}

test "a loop whose gap has no limit says why" {
  expect last_line("while k < n:; k += 1").starts_with("unknown at line 1: `k` may be far below 0")
  expect last_line("x = xs[0];while x > 0:; x -= 1")
    == "unknown at line 2: an item of a list can be any number"
}

test "a test is charged once more than the passes, at the values that it sees" {
  lines = checks.checked(sample("i = 0;while 0 not in xs[..i] and i < m:; i += 1")).lines

  // The slices have from 0 to m items, and each is copied and then searched.
  expect lines[1].steps is :at_most(steps) and steps.text(["n", "m"]) == "m^2 + 2 m + 1"
}

test "a line that leads out of a `while` loop runs in only one pass" {
  pairs = "i = 0;while i < n:; j = 0; i += 1; while j < m:;  j += 1;  if j == k:;   "
  expect last_line("{pairs}return") == "1"
  expect last_line("{pairs}break") == "n"
  expect last_line("{pairs}continue") == "n m"
}

test "work that depends on a counter with a fixed step is summed as in a `for`" {
  (start, condition, change, range) = each(
    ("i = 0", "i < n", "i += 1", "0..n"),
    ("i = 2", "i < n", "i += 3", "2..n by 3"),
    ("i = m", "n > i", "i += 1", "m..n"),
    ("i = n - 1", "i >= 0", "i -= 1", "reverse 0..n"),
    ("i = k - 1", "i >= 0", "i -= 1", "reverse 0..k"),
    ("i = 0;c = n", "c > 0", "i += 1; c -= 1", "0..n"),
    ("i = -2", "i < n", "i += 1", "-2..n"),
  )
  work = each("a = filled(i, 0)", "a = xs[i..]", "for j in 0..i:;  a = xs[j..i]")
  last = "; {work}; {change}"
  counted = checks.checked(sample("{start};while {condition}:{last}")).lines
  ranged = checks.checked(sample("for i in {range}:; {work}")).lines
  expect counted[counted.size - 1 - change.split(';').count()].steps
    == ranged[ranged.size - 1].steps
}

test "a logarithm of a counter is summed too" {
  expect rate("i = 2;while i < n:; a = sort(xs[..i]); i += {each(1, 3)}") == "O(n^2 log(n))"
}

test "a counter keeps its name in the derivation, whatever its step" {
  source = sample(
    each(
      "i = 0;while i < n:; a = filled(i, 0); i += 2",
      "i = n;while i > 0:; a = filled(i, 0); i -= 3",
      "i = k;while i > 0:; a = filled(i, 0); i -= 1",
    )
  )
  expect report.write(checks.checked(source), source.lines()).contains(
    "calling `filled`, at n in its own sizes: i\n        summed over the passes of line 3: "
  )
}

test "two counters that meet are both followed exactly" {
  expect last_line("i = 0;j = 2 * m;while i < j:; i += 1; j -= 1; for h in i..j:;  a = 1")
    .starts_with("m^2 ")
}

test "work that depends on a counter with no fixed step is limited by the test" {
  expect rate("i = 0;while i < n:; a = xs[..i]; i += xs[i] % m + 1") == "O(n^2)"
}

test "gaps that narrow in turn are added up, without those that don't help" {
  condition = each(
    "i < n and j < m",
    "k > 0 and i < n and xs[i] > 0 and j < m",
    "i < n and j < m and i < n * n and j - i < 9",
  )
  body = each(
    "if k > i:;  i += 1; else:;  j += 1",
    "if k > i:;  i += 1;  continue; elif k == i:;  i += 1;  j += 1; else:;  j += 2",
    "if k > i:;  i += 1; else:;  j += 1; if k > j:;  j += 1; for h in 0..0:;  j += 1",
  )
  expect last_line("i = 0;j = 0;while {condition}:; {body}; a = 1") == "n + m"
}

test "gaps that may all stay as they are, or widen in turn, give no bound" {
  body = each(
    "if k > i:;  i += 1; elif k < i:;  j += 1",
    "if k > i:;  i += 1;  j -= 1; else:;  j += 1;  i -= 1",
    "if k > i:;  i += 1; else:;  j += 1; if k > j:;  j -= 1",
  )
  expect is_endless("i = 0;j = 0;while i < n and j < m:; {body}")
}

test "a gap may narrow from either side" {
  expect last_line("i = 0;j = n;while i < j:; if k > i:;  i += 1; else:;  j -= 1; a = 1") == "n"
  expect rate(
    "i = 0;while i < len(xs):; if xs[i] > 0:;  i += 1; else:;  xs = xs[..i] + xs[i + 1..]"
  ) == "O(n^2)"
}

test "a pass with a great many paths is still bounded" {
  expect last_line("i = 0;while i < n:{"; if k > i:;  i += 1".repeat(40)}; i += 1") == "n"
  search = "i = 0;j = n;while i < j:; a = (i + j) / 2; if xs[a] < k:;  i = a + 1; else:;  j = a"
  expect last_line("{search}{"; if k > i:;  i += 1".repeat(10)}") == "log(n)"
}

test "`!=` counts where its sides can never pass each other" {
  (counting, passes) = each(
    ("i = 0;while i != n:; i += 1", "n"),
    ("i = 0;while not n / 2 == i:; i += 1", "1/2 n"),
    ("while m != 0:; m -= 1", "m"),
    ("while len(xs) != 0:; xs = xs[1..]", "n"),
    ("if m > n:; return;while m != n:; m += 1", "n"),
    ("i = 0;j = n;while i != j:; if k > i:;  i += 1; else:;  j -= 1", "n"),
    ("i = 0;j = 0;while i != n and j != m:; if k > i:;  i += 1; else:;  j += 1", "n + m"),
  )
  expect last_line("{counting}; a = 1") == passes
}

test "`!=` gives no bound where they may" {
  expect is_endless(
    each(
      "i = 0;while i != n:; i += 2",
      "i = 1;while i != n:; i += 1",
      "while m != n:; m += 1",
      "while k != 0:; k -= 1",
      "i = 0;j = n;while i != j:; i += 1; j -= 1",
      "i = 0;while i != count(xs, i):; i += 1",
      "i = 0;while i != n:; i += 1; if k > i:;  i += 1",
      "t = true;u = false;while t != u and m > 0:; m += k",
      "while m != n:; if m > n:;  m -= n; else:;  n -= m",
    )
  )
}

test "a gap that shrinks to a fixed fraction has logarithmic passes" {
  search = "a = (i + j) / 2; if xs[a] < k:;  "
  (halving, passes) = each(
    ("while m > 0:; m /= 2", "log(m)"),
    ("while k > 1:; k = (k + 1) / 2", "log(k)"),
    ("while m != 0:; m /= 10", "log(m)"),
    ("while m > 0:; m = (m + 1) / 3", "log(m)"),
    ("while m > 0:; m = 2 * m / 3", "2 log(m)"),
    ("if k < 2:; return;while m > 0:; m /= k", "log(m)"),
    ("if k < 0:; return;while k != 0:; k /= 10", "log(k)"),
    ("while len(xs) > 1:; xs = xs[len(xs) / 2..]", "log(n)"),
    ("i = 0;j = n;while i < j:; {search}i = a + 1; else:;  j = a", "log(n)"),
    ("i = 0;j = n;while i != j:; {search}i = a + 1;  continue; j = a", "log(n)"),
    ("i = 0;j = n;while j - i > 1:; {search}i = a; else:;  j = a", "log(n)"),
    ("while m > 0:; if m % 2 == 0:;  m /= 2; else:;  m -= 1", "m"),
  )
  expect last_line("{halving}; b = 1") == passes
}

test "a gap that may stop shrinking gives no bound" {
  search = "a = (i + j) / 2; if xs[a] < k:;  "
  expect is_endless(
    each(
      "while m >= 0:; m /= 2",
      "while m > 0:; m = (m + 1) / 2",
      "while m > 1:; m = m / 2 + 1",
      "while m > 0:; m /= n",
      "while k < 0:; k /= 2",
      "while len(xs) > 0:; xs = xs[len(xs) / 2..]",
      "i = 0;j = n;while i <= j:; {search}i = a + 1; else:;  j = a",
    )
  )
}

test "work that shrinks with the gap is summed as in a recursion" {
  expect last_line("while m > 0:; m /= 2; for j in 0..m:;  a = 1") == "m"
  expect rate("while len(xs) > 1:; xs = sort(xs[..len(xs) / 2])") == "O(n log(n))"
  search =
    "i = 0;j = n;while i < j:; a = (i + j) / 2; WORK; if xs[a] < k:;  i = a + 1; else:;  j = a"
  expect rate(search.replace("WORK", "b = xs[i..j]")) == "O(n)"
  expect rate(search.replace("WORK", "b = xs[{each("..i", "..j", "i..", "j..")}]")) == "O(n log(n))"
}

test "a logarithmic count can bound later work" {
  (work, expected) = each(
    ("for i in 0..c:; for j in 0..i:;  a = 1", "O(log(m)^2)"),
    ("a = sort(filled(c, 0))", "O(log(m)^2)"),
    ("d = 0;if k > 0:; d = -c;a = filled(d + 1, 0)", "O(log(m))"),
  )
  expect rate("c = 0;while m > 0:; m /= 2; c += 1;{work}") == expected
}

test "an inner loop may step by an outer counter that's at least 1" {
  expect rate("i = 2;while i < n:; j = i; while j < n:;  j += i; i += 1") == "O(n^2)"
  expect is_endless("i = 0;while i < n:; j = i; while j < n:;  j += i; i += 1")
}

test "a counter that's multiplied has logarithmic passes" {
  (doubling, passes) = each(
    ("p = 1;while p < n:; p *= 2", "log(n)"),
    ("p = 3;while 2 * p <= k:; p = 3 * p + 1", "log(k)"),
    ("p = 1;while p < m:; if k > p:;  p += p; else:;  p *= 5; m -= 1", "log(m)"),
    ("if m == 0:; return;while m < n:; m *= 2", "log(n)"),
    ("ys = [0];while len(ys) < m:; ys = ys + ys", "log(m)"),
    ("i = 0;while 2 * i + 1 < n:; i = 2 * i + 1; if k > i:;  i += 1", "log(n)"),
  )
  expect last_line("{doubling}; a = 1") == passes
}

test "a counter that may not climb, or whose limit may, gives no bound" {
  expect is_endless(
    each(
      "p = 0;while p < n:; p *= 2",
      "while k < n:; k *= 2",
      "p = 1;while p < n:; p *= m",
      "p = 1;while p < n:; p *= 2; n *= 2",
      "p = 1;while p < n:; if k > p:;  p *= 2",
      "p = 1;while p != n:; p *= 2",
      "d = 1;while d * d <= n:; d += m",
      "d = 1;while d * d <= n:; d += 1; n *= 4",
      "d = 1;while d * d <= n:; if n % d == 0:;  n /= d; else:;  d += 1",
    )
  )
}

test "work that grows with a doubling counter is summed as in a recursion" {
  expect last_line("p = 1;while p <= n:; p *= 2; for j in 0..p:;  a = 1") == "4 n"
  expect rate("p = 1;while p < n:; a = xs[p..]; p *= 2") == "O(n log(n))"
  expect rate("for i in 0..n:; p = 1; while p < i:;  p *= 2") == "O(n log(n))"
  expect rate("p = 1;while p < n:; p *= 2;while p > 0:; a = filled(p, 0); p /= 2") == "O(n)"
}

test "a counter whose square has a limit has its root as the passes" {
  (squaring, passes) = each(
    ("d = 1;while d * d < m:; d += 1", "m^0.5"),
    ("d = 3;while k >= d * d:; d += 2", "k^0.5"),
    ("d = 2;while d * d <= m:; if m % d == 0:;  m /= d; d += n + 1", "m^0.5"),
    ("d = 0;while (d + 1) * (d + 1) <= m:; d += 1", "m^0.5"),
    ("d = 0;while d * d <= m:; d += 1", "m^0.5 + 1"),
  )
  expect last_line("{squaring}; a = 1") == passes
}

test "work that depends on a root is bounded by it" {
  (work, expected) = each(
    ("; a = filled(d, 0)", "O(m)"),
    ("; j = d; while j > 0:;  j /= 2", "O(m^0.5 log(m))"),
    (";ys = sort(ys)", "O(m^0.5 log(m))"),
    (";for y in ys:; a = y in ys", "O(m)"),
  )
  expect rate("ys = [];d = 1;while d * d <= m:; ys.append(d); d += 1{work}") == expected
}

test "an inner counter that's never moved back is counted once for all the runs" {
  (window, passes) = each(
    ("j = 0;for x in xs:; while j < m and j < x:;  j += 1", "m"),
    ("j = m;for x in xs:; while j > 0 and j > x:;  j -= 2", "1/2 m + 1/2"),
    ("j = 0;for i in 0..n:; if j < i:;  j = i; while j < n and xs[j] > k:;  j += 1", "n"),
    ("j = 0;for i in 0..n:; for h in 0..m:;  while j < i:;   j += 1;  ", "n"),
    ("i = 0;while i < n:; i += 1; while i < n and xs[i] > k:;  i += 1", "n"),
    ("i = 0;j = n;while i < j:; i += 1; while i < j and xs[j - 1] > k:;  j -= 1", "n"),
    ("for i in 0..m:; while len(xs) > 0 and xs[0] > i:;  xs = xs[1..]", "n"),
    ("j = 0;while m > 0:; m /= 2; while j < n and xs[j] > m:;  j += 1", "n"),
  )
  indent = if window.ends_with(";  ") { " " } else { ";  " }
  expect last_line("{window}{indent}a = 1") == passes
}

test "an inner counter that may be moved back is counted in each run" {
  back = each("j = 0", "j -= 1", "j /= 2", "if x > k:;  j = 0", "for h in 0..2:;  j = h")
  expect rate("j = 0;for x in xs:; {back}; while j < n:;  j += 1") == "O(n^2)"
}

test "a window is counted for each pass of a loop that starts it again" {
  expect last_line("for h in 0..m:; j = 0; for x in xs:;  while j < n and xs[j] < x:;   j += 1")
    == "n m"
}

test "each run of a window may add a pass that breaks" {
  lines =
    checks.checked(sample("j = 0;for x in xs:; while j < m:;  if j > x:;   break;  j += 1")).lines
  expect lines[2..].map(cost => if cost.steps is :at_most(steps) {
    steps.text(["n", "m"])
  } else {
    ""
  }) == ["2 n + m", "n + m", "n", "n + m"]
}

test "a window inside another is counted once too" {
  expect rate(
    "i = 0;j = 0;for x in xs:; while i < n:;  while j < m and j < x:;   j += 1;  if i > x:;   break;  i += 1"
  ) == "O(n + m)"
}

const merging = "i = 0;j = 0;zs = [];while i < n and j < m:; if xs[i] <= ys[j]:;  zs.append(xs[i]);  i += 1; else:;  zs.append(ys[j]);  j += 1"

// Ways to copy what's left when one list has run out.
const leftovers: List<Text> = [
  "return zs + xs[i..] + ys[j..]",
  "while i < n:; zs.append(xs[i]); i += 1;while j < m:; zs.append(ys[j]); j += 1;return zs",
  "for h in i..n:; zs.append(xs[h]);for y in ys[j..]:; zs.append(y);return zs",
  "if i < n:; zs = zs + xs[i..];if j < m:; zs = zs + ys[j..];return zs",
  "if i < n:; zs = zs + xs[i..];else:; zs = zs + ys[j..];return zs",
  "if i < n:; return zs + xs[i..];return zs + ys[j..]",
]

fn merge_function(body: Str) -> Text { function("join(xs: list[n], ys: list[m]) -> list", body) }

test "a merge returns no more items than it was given" {
  body = each(
    leftovers.map(copying => "{merging};{copying}") + [
      "zs = [];while len(xs) > 0 and len(ys) > 0:; if xs[0] < ys[0]:;  zs.append(xs[0]);  xs = xs[1..]; else:;  zs.append(ys[0]);  ys = ys[1..];return zs + xs + ys",
      "j = 0;zs = [];for x in xs:; while j < m and ys[j] < x:;  zs.append(ys[j]);  j += 1; zs.append(x);return zs + ys[j..]",
      "{merging.replace("; else:", "; elif xs[i] == ys[j]:;  zs = zs + [0, 0];  i += 1;  j += 1; else:")};{leftovers[0]}",
    ]
  )
  caller = "function f(a: list[p], b: list[q]):\n for x in join(a, b):\n  y = x"
  expect checks.checked(merge_function(body) + caller).lines[1].steps is :at_most(steps)
    and steps.text(["p", "q"]) == "p + q"
}

test "a merge sort is O(n log n), with its merge called or written out" {
  body = "{merging};{each(leftovers)}"
  header = "f(all: list[s]) -> list"
  start = "if s <= 1:; return all;xs = f(all[..s / 2]);ys = f(all[s / 2..])"
  source = each(
    merge_function(body) + function(header, "{start};return join(xs, ys)"),
    function(header, "{start};n = len(xs);m = len(ys);{body}"),
  )
  expect checks.rate_of(source) == "O(s log(s))"
}

test "counts and positions from a `while` loop can bound later loops" {
  (counting, most) = each(
    ("while m > 0:; m -= 1; if m % 3 == 0:;  c += 2", "2 m"),
    ("while c < n and xs[c] > 0:; c += 1", "n"),
    ("i = 0;while i < n:; c += i; i += 1", "1/2 n^2 - 1/2 n"),
    ("i = 0;j = n;while i < j:; c += 1; if k > i:;  i += 1; else:;  j -= 1", "n"),
    ("for i in 0..n:; while c <= i and xs[c] > k:;  c += 1", "n"),
    ("j = 0;for x in xs:; while j < m and j < x:;  j += 1;  c += 3", "3 m"),
    ("j = 0;for x in xs:; while j < m and j < x:;  j += 2;  c += 1", "1/2 m + 1/2"),
  )
  expect last_line("c = 0;{counting};for h in 0..c:; a = 1") == most
}

test "what a window has built so far is no more than it builds in all" {
  expect rate(
    "j = 0;ys = [];for x in xs:; a = x in ys; while j < n and j < x:;  j += 1;  ys.append(j)"
  ) == "O(n^2)"
}

test "the first part of a test is used, unless only another meets the target" {
  (target, expected) =
    each(("n", "O(n)"), ("m", "O(m)"), ("n + m", "O(n)"), ("log m", "O(n)"), ("k", "O(k)"))
  expect rate("target O({target});i = 0;while i < n and i < m and i < k:; i += 1") == expected
}

test "a part whose gap has no limit is passed over" {
  first = each("i < x", "k < n")
  expect rate("x = xs[0];i = 0;while {first} and i < m:; i += 1; k += 1") == "O(m)"
}

test "the gaps that are added up are those that meet the target" {
  target = each("n + k", "m + k")
  merge = "while i < n and i < m and j < k:; if xs[i] > j:;  i += 1; else:;  j += 1"
  expect rate("target O({target});i = 0;j = 0;{merge}") == "O({target})"
}

test "each of a function's loops may need its second part" {
  either = ";i = 0;while i < n and i < m:; i += 1"
  expect rate("target O(m){either.repeat(8)}") == "O(m)"
  expect rate("target O(n + m^2){either}; j = 0; while j < n and j < m:;  j += 1") == "O(m^2)"
}

test "a `while` loop works in a recursion" {
  (calls, expected) = each(
    ("i = 0;while i < m:; i += 1;f(xs, m / 2, k);f(xs, m / 2, k)", "O(m log(m))"),
    ("i = m;while i > 0:; i /= 2;f(xs, m - 1, k)", "O(m log(m))"),
    ("i = 0;while i < n and i < 2:; i += 1; f(xs, m - 1, k)", "O(2^m)"),
    ("i = 0;while i < n:; i += 1; if i == k:;  f(xs, m - 1, k);  return", "O(n m)"),
  )
  expect rate("if m == 0:; return;{calls}") == expected
}

test "a recursive call in a test is made once more than the passes" {
  source = "function f(n: nat) -> nat:\n i = 0\n while n > 0 and f(n - 1) == 0 and i < 2:\n  i += 1\n return 0"
  expect checks.rate_of(source) == "O(3^n)"
}

test "what a loop has built so far is limited, whichever way and however fast it counts" {
  (start, change) = each(("i = 0;while i < m:", "i += 3"), ("i = m;while i > 0:", "i -= 3"))
  (building, expected) = each(
    ("c += i", "O(m^3)"),
    ("c += m - i", "O(m^3)"),
    ("j = i; while j > 0:;  j /= 2;  c += 1", "O(m^2 log(m))"),
  )
  expect rate("c = 0;{start}; a = filled(c, 0); {building}; {change}") == expected
}

test "a gap up to a quotient is added to another as it's written" {
  expect last_line("i = 0;j = 0;while i < n / 2 and j < m / 3:; if k > i:;  i += 1; else:;  j += 1")
    == "1/2 n + 1/3 m"
}

test "a counter that's tested as a whole is counted from 0" {
  counting = "i = k - xs[0];if i < 0:; return;while i < n:; a = xs[..i]; i += {each(1, 2)}"
  expect rate(counting) == "O(n^2)"
}

test "a test on one path says nothing about another" {
  ladder = "if m > 5:;   d = 1;  elif m > 0:;   d = 2;  else:;   return"
  expect is_endless("i = 0;while i < n:; if k > 0:;  {ladder}; else:;  d = m; i += d")
}

test "a number's digits may be counted in each of several bases" {
  expect rate("for base in 2..11:; p = 1; while p <= m:;  p *= base") == "O(log(m))"
}

test "a heap's sift-down may have two children" {
  left = "big = m; if xs[2 * m + 1] > xs[big]:;  big = 2 * m + 1"
  right = "if 2 * m + 2 < n and xs[2 * m + 2] > xs[big]:;  big = 2 * m + 2"
  expect rate("while 2 * m + 1 < n:; {left}; {right}; if big == m:;  break; m = big") == "O(log(n))"
}

test "a knockout is linear" {
  round = "ys = []; for i in 0..len(xs) / 2:;  ys.append(max(xs[2 * i], xs[2 * i + 1]))"
  expect rate("while len(xs) > 1:; {round}; xs = ys") == "O(n)"
}

test "a bubble sort may end each round at its last swap" {
  round = "last = 0; for i in 1..end:;  if xs[i - 1] > xs[i]:;   last = i"
  expect rate("end = n;while end > 1:; {round}; end = last") == "O(n^2)"
}

// Returns why the last `while` loop ends, and the bounds of its line and those after it.
fn reading(body: Str) -> List<Text> {
  analysis = checks.checked(sample(body))
  at = analysis.lines.find_last_where(cost => cost.ending is not none) else return ["unknown"]
  bounds = analysis.lines[at..].map(cost => checks.bound_text(cost.steps, analysis))
  [copy analysis.lines[at].ending else ""] + bounds
}

// Ways to reach LOOP with a base that's at least LEAST. `; LOOP` is a level further in.
const bases: List<Text> = [
  "base = m;if base < LEAST:; return;LOOP",
  "base = k;if base >= LEAST:; LOOP",
  "base = xs[0];if base >= m and m >= LEAST:; LOOP",
  "base = LEAST;if k > 0:; base = m + LEAST;LOOP",
  "for base in LEAST..11:; LOOP",
  "base = LEAST;while base <= 10:; LOOP; base += 1",
]

fn with_base(setting: Str, least: Int, looping: Str) -> Text {
  inner = if setting.contains("; LOOP") { nested(looping) } else { looping }
  setting.replace("LOOP", inner).replace("LEAST", "{least}")
}

test "multiplying by any number that's known to be at least 2 reads as doubling does" {
  looping = each(
    "p = 1;while p <= n:; p *= BY; a = 1",
    "p = base;while p < n:; a = filled(p, 0); p = BY * p",
    "p = 1;while p < n:; if xs[p] > 0:;  p *= BY; else:;  p *= 2",
  )
  body = with_base(each(bases), 2, looping)
  expect reading(body.replace("BY", "base")) == reading(body.replace("BY", "2"))
  expect not rate(body.replace("BY", "base")).starts_with("unknown")
}

test "a test may multiply the counter by that number too" {
  body = with_base(each(bases), 2, "p = 1;while p * base <= n:; p *= base")
  expect rate("target O(log n);{body}") == "O(log(n))"
}

test "multiplying by a number that may be 1, or from 0, gives no bound" {
  (least, start) = each((1, 1), (2, 0))
  looping = "p = {start};while {each("p", "p * base")} <= n:; p *= base"
  expect is_endless(with_base(each(bases), least, looping))
}

test "a counter may be multiplied by a number that rises from 2, but not one that falls" {
  expect rate("p = 1;b = 2;while p <= n:; p *= b; b += 1") == "O(log(n))"
  expect is_endless("p = 1;b = 9;while p <= n:; p *= b; b -= 1")
}

test "a loop that had a bound by a later part of its test keeps it, unless its target is missed" {
  looping = "if k < 2:; return;p = 1;c = 0;while p <= n and c < m:; p *= k; c += 1"
  expect rate(looping) == "O(m)"
  expect rate("target O(log n);{looping}") == "O(log(n))"
}

// Ways to go on from `at` to `next` only if they differ.
const unless_unmoved: List<Text> = [
  "if next == at:;  break; at = next",
  "if at != next:;  at = next; else:;  return",
  "if not next != at or k > 0:;  break; at = next",
  "if next - at == 0:;  break; if k > 0:;  xs[0] = 1; at = next",
]

test "a pass that stops if it hasn't moved reads as one that always moves" {
  (looping, moves) = each(
    ("at = m;while 2 * at + 1 < n:", ["2 * at + 1"]),
    ("at = 0;while at < n:", ["2 * at + 1", "2 * at + 2"]),
    ("at = 1;while at <= n:", ["3 * at", "3 * at + 1", "3 * at + 2"]),
    ("at = n;while at > 0:", ["(at - 1) / 2"]),
    ("at = 0;while at < n:", ["at + 2", "at + 3"]),
  )
  choosing = moves.map(move => "; if xs[at] > k:;  next = {move}").join("")
  stopping = "{looping}; next = at{choosing}; {each(unless_unmoved)}"
  expect reading(stopping)[..2] == reading("{looping}; at = {moves[0]}")[..2]
}

test "a pass that may come back without moving on gives no bound" {
  stopping = each(
    "if next == at:;  continue; at = next",
    "if next != at:;  break; at = next",
    "if next == at and k > 0:;  break; at = next",
    "if next == at + 1:;  break; at = next",
    "if next == at:;  break; if k > 0:;  next = at; at = next",
    "if k > 0:;  if next == at:;   break; at = next",
    "if k > 0:;  next = m; if next == at:;  break; at = next",
  )
  expect is_endless(
    "at = 0;while at < n:; next = at; if xs[at] > k:;  next = 2 * at + 1; {stopping}"
  )
}

test "a round that an inner `for` builds reads as one that's made at once" {
  (range, length) = each(
    ("0..len(xs) / 2", "len(xs) / 2"),
    ("0..len(xs) by 2", "(len(xs) + 1) / 2"),
    ("reverse 1..len(xs) by 3", "(len(xs) + 1) / 3"),
    ("1..len(xs)", "len(xs) - 1"),
  )
  building = each(
    "ys = []; for i in RANGE:;  ys.append(xs[i]); xs = ys",
    "ys = []; for i in RANGE:;  if xs[i] > k:;   ys = ys + [0];  elif xs[i] < 0:;   break; xs = ys",
    "ys = []; for x in filled(LENGTH, 0):;  ys.append(x); xs = ys",
    "c = 0; for i in RANGE:;  xs[c] = xs[i];  c += 1; xs = xs[..c]",
  )
  body = building.replace("RANGE", range).replace("LENGTH", length)
  expect reading("while len(xs) > 1:; {body}")[..2]
    == reading("while len(xs) > 1:; xs = filled({length}, 0)")[..2]
}

test "a round may end wherever an inner loop last made a note" {
  (looping, round) = each(
    ("end = n;while end > 0:", "last = 0; for i in 0..end - 1:;  SWAP last = i + 1; end = last"),
    ("end = n;while end != 0:", "last = 0; for i in 1..end:;  SWAP last = i; end = last"),
    ("end = n - 1;while end > 0:", "last = -1; for i in 0..end:;  SWAP last = i; end = last"),
    ("at = 0;while at < n:", "last = n; for i in reverse at + 1..n:;  SWAP last = i; at = last"),
    (
      "end = n;while end > 1:",
      "last = 0; i = 1; while i < end:;  SWAP last = i;  i += 1; end = last",
    ),
    ("end = n;while end > 1:", "old = end; end = 0; for i in 1..old:;  SWAP end = i"),
  )
  expect rate("{looping}; {round.replace("SWAP", "if xs[i] > k:;  ")}") == "O(n^2)"
}

test "an inner loop that may leave as much as there was gives no bound" {
  expect is_endless(
    each(
      "while len(xs) > 1:; ys = []; for x in xs:;  if x > k:;   ys.append(x); xs = ys",
      "while len(xs) > 1:; ys = [0]; for i in 0..len(xs) / 2:;  ys.append(i); xs = ys",
      "while len(xs) > 1:; ys = []; for i in 0..len(xs) / 2:;  ys = ys + [i, i]; xs = ys",
      "while len(xs) > 1:; ys = []; for i in 0..len(xs) / 2:;  ys = ys + xs; xs = ys",
      "while len(xs) > 1:; ys = []; for i in 1..len(xs):;  ys.append(i);  if i > k:;   ys.append(i);   break; xs = ys",
      "while len(xs) > 1:; ys = []; for i in 1..len(xs):;  for j in 0..m:;   ys.append(j); xs = ys",
      "while m > 1:; last = m; for i in 1..m:;  if i > k:;   last = i; m = last",
      "while m > 1:; last = 0; i = 1; while i < m:;  i += 1;  last = i; m = last",
      "while m >= 0:; last = 0; for i in 1..m:;  last = i; m = last",
      "while m > 0:; c = m; for i in 0..k:;  c -= 1; m = c",
    )
  )
}
