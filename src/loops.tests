import ./checks { bound_of, rate_of }
import ./formula
import ./shorthand { function, last_line }

test "bubble sort" {
  expect bound_of("""
    function bubble_sort(xs: list[n]) -> list:
        for i in 0..n - 1:
            for j in 0..n - 1 - i:
                if xs[j] > xs[j + 1]:
                    held = xs[j]
                    xs[j] = xs[j + 1]
                    xs[j + 1] = held
        return xs
    """)
    == "5/2 n^2 - 1/2 n + 2"
}

test "nested loops are counted exactly" {
  expect last_line("for i in 0..n:; for j in 0..m:;  a = 1") == "n m"
  expect last_line("for i in 1..n:; for j in reverse 0..i:;  a = 1") == "1/2 n^2 - 1/2 n"
  expect last_line("for i in 0..n:; for j in 0..i * i:;  a = 1") == "1/3 n^3 - 1/2 n^2 + 1/6 n"
  expect last_line("for i in 0..n:; for j in i - 2..i + 3:;  a = 1") == "5 n"
  expect last_line("for x in xs:; for y in xs + xs:;  a = 1") == "2 n^2"
  expect last_line("for a in 0..n:; for b in 0..m:;  for c in a..n:;   for d in b..m:;    e = 1")
    == "1/4 n^2 m^2 + 1/4 n^2 m + 1/4 n m^2 + 1/4 n m"
}

test "steps, halves and remainders" {
  expect last_line("for i in 0..n by 3:; a = 1") == "1/3 n + 2/3"
  expect last_line("for i in 0..n / 2:; a = 1") == "1/2 n"
  expect last_line("for i in n / 2..n:; a = 1") == "1/2 n + 1/2"
  expect last_line("for x in xs:; for i in 0..x % 10:;  a = 1") == "9 n"
}

test "ranges that may be empty or negative" {
  expect last_line("for i in 5..2:; a = 1") == "0"
  expect last_line("for i in m..n:; a = 1") == "n"
  expect last_line("for i in -n..n:; a = 1") == "2 n"
  expect last_line("for i in 0..k:; for j in i + 1..k:;  a = 1") == "1/2 k^2 - 1/2 k"
  expect last_line("for i in k..n:; a = 1")
    == "unknown at line 1: `k` may be far below 0. If it can't be, declare it a `nat`"
}

test "a search or a slice in a loop adds a factor" {
  expect rate_of("function f(xs: list, ys: list):\n for x in xs:\n  a = x in ys")
    == "O(len(xs) len(ys))"
  expect last_line("for i in 0..n:; a = xs[i..]") == "1/2 n^2 + 3/2 n"
}

test "a loop without a known count is unknown" {
  expect last_line("while m > 0:; m += 1")
    == "unknown at line 2: this `while` loop isn't known to get closer to its end in every pass"
  expect last_line("for x in xs:; for i in 0..x:;  a = 1")
    == "unknown at line 2: an item of a list can be any number"
  expect last_line("for i in 1..n:; for j in 0..n / i:;  a = 1")
    == "unknown at line 3: a divisor has to be a constant above 0"
  expect last_line("for x in xs:; m *= 2;for i in 0..m:; a = 1")
    .starts_with("unknown at line 2: `m`")
}

test "a list that a loop fills is no longer than the passes so far" {
  expect last_line("seen = [];for x in xs:; if x not in seen:;  seen.append(x);a = 0 in seen")
    == "n + 1"
  expect last_line("seen = [];for x in xs:; seen = seen + [x]") == "1/2 n^2 + 5/2 n"
  expect last_line("seen = [];for i in reverse 0..n:; seen.append(i); a = 0 in seen")
    == "1/2 n^2 + 3/2 n"
  expect last_line("ys = [];for i in 0..n:; for j in 0..i:;  ys.append(j);for y in ys:; a = 1")
    == "1/2 n^2 - 1/2 n"
}

test "a pass that leaves early still counts" {
  expect last_line("for i in 0..m:; if i % 2 == 0:;  xs = xs + [1, 2, 3];  continue;a = 0 in xs")
    == "n + 3 m + 1"
  expect last_line("for i in 0..m:; xs.append(i); break;a = 0 in xs") == "n + m + 1"
}

test "counts, totals and positions can bound later loops" {
  expect last_line("c = 0;for x in xs:; if x > 0:;  c += 1;for i in 0..c:; a = 1") == "n"
  expect last_line("c = 0;t = 0;for x in xs:; c += 2; t += c;for i in 0..t:; a = 1") == "n^2 + n"
  expect last_line("best = 0;for j in 0..n:; if xs[j] > 3:;  best = j;for i in 0..best:; a = 1")
    == "n"
  expect last_line("c = n;for x in xs:; c -= 2;for i in c..n:; a = 1") == "2 n"
}

test "a list that doubles has no polynomial length" {
  expect last_line("for i in 0..m:; xs = xs + xs")
    == "unknown at line 2: `xs` doesn't change by a known amount in each pass of this loop"
}

test "a line that leads out of a loop runs in only one pass" {
  pairs = "for i in 0..n:; for j in 0..m:;  if xs[i] == j:;   "
  expect last_line("{pairs}return") == "1"
  expect last_line("{pairs}break") == "n"
  expect last_line("{pairs}continue") == "n m"
  expect bound_of("function f(n: nat):\n for i in 0..n:\n  for j in 0..i:\n   a = 1\n  return")
    == "3 n + 3"
}

test "a line isn't the last in its loop if a `continue` can follow it" {
  analysis = checks.checked("""
    function f(xs: list[n]):
        for x in xs:
            if x > 0:
                continue
            return
    """)
  expect analysis.lines.map(cost => cost.steps == :at_most(formula.variable(0)))
    == [false, true, true, false]
}

test "what a list holds so far depends on which way the loop runs" {
  filling = "0..n:; a = 0 in ys; ys = ys + xs[..i]; a = 0 in ys"
  expect last_line("ys = [];for i in {filling}") == "1/6 n^3 + 5/6 n"
  expect last_line("ys = [];for i in reverse {filling}") == "1/3 n^3 + 2/3 n"
}

test "a list that grows anywhere in a loop is longer after it" {
  growing = each(
    "if i < 0:;  a = 1; elif i >= 0:;  xs.append(i)",
    "if i < 0:;  a = 1; else:;  xs = xs + [i]",
    "for j in 0..1:;  xs.append(i)",
    "for x in [i]:;  if x == i:;   xs.append(i)",
  )
  expect last_line("for i in 0..m:; {growing};a = 0 in xs") == "n + m + 1"
}

test "a pass that doesn't reach an inner loop takes away no steps" {
  late = "for i in 0..9:; if i > 5:;  "
  expect last_line("{late}for j in i - 6..i:;   a = filled(j, 0)") == "270"
  expect last_line("{late}for j in 0..m % (i - 5):;   a = 1") == "36"
}

test "a number that's one of two may be the smaller" {
  expect last_line("if k > 0:; c = n / 2;else:; c = n;for i in c..n:; a = 1") == "n + 1"
}

test "a list may be read above the line that fills it" {
  filling = "seen = [];pairs = [];for x in xs:; for y in seen:;  pairs.append(y); seen.append(x)"
  expect last_line("{filling};for pair in pairs:; a = 1") == "1/2 n^2 - 1/2 n"
}

test "variables that feed each other grow as fast in any order" {
  (start, changes) = each(
    ("a = 0;b = 0;c = 0", ["a += 1", "b += a", "c += b"]),
    ("a = 0;b = 0;c = 0", ["a -= 1", "b += a", "c -= b"]),
    ("a = [];b = [];c = 0", ["a.append(i)", "b = b + a", "c += len(b)"]),
    ("a = 0;b = 0;c = 0", ["a += i", "if a > b:;  b = a", "for j in 0..b:;  c += 1"]),
  )
  order = each([0, 1, 2], [0, 2, 1], [1, 0, 2], [1, 2, 0], [2, 0, 1], [2, 1, 0])
  body = order.map(at => "; {changes[at]}").join("")
  source = "{start};for i in {each("", "reverse ")}0..n:{body};d = filled(c, 0)"
  expect rate_of(function("f(n: nat)", source)) == "O(n^3)"
}

test "the variable that's blamed is one that outgrows every polynomial" {
  (changes, blamed) = each(
    ("a += a + b; b += 1", "a"),
    ("b += 1; a += a + b", "a"),
    ("b += a; a += a", "a"),
    ("b += a; a += b", "a"),
  )
  expect last_line("a = 1;b = 1;for x in xs:; {changes};d = filled(a + b, 0)")
    == "unknown at line 4: `{blamed}` doesn't change by a known amount in each pass of this loop"
}

test "replacing each item by slicing is quadratic" {
  expect rate_of("function f(xs: list[n]):\n for i in 0..n:\n  xs = xs[..i] + [0] + xs[i + 1..]")
    == "O(n^2)"
}

test "a list that's rebuilt at the same length costs what an unchanged one does" {
  rebuilt = each(
    "xs[..]",
    "xs[1..] + [xs[0]]",
    "[0] + xs[..len(xs) - 1]",
    "xs[i..] + xs[..i]",
    "xs[..i] + [0] + xs[i + 1..]",
    "xs[..half] + sort(xs[half..])",
    "xs[..place] + xs[place..]",
    "xs[1..][1..] + xs[..2]",
  )
  start = "for i in 0..m:; half = len(xs) / 2; place = lower_bound(xs, i)"
  expect last_line("{start}; xs = {rebuilt}") == last_line("{start}; ys = {rebuilt}")
  expect last_line("{start}; xs = {rebuilt};a = 0 in xs") == "n + 1"
}

test "a slice with an unknown end is at most a growing list's length" {
  slice = each("ys[..x]", "ys[x..]", "ys[abs(x)..]", "ys[..abs(x)]", "ys[..len(ys) - abs(x)]")
  expect rate_of("""
    library pair_up(xs: list[n]) costs n^2
    function f(xs: list[n]):
        ys = []
        for x in xs:
            ys.append(x)
            pair_up({slice})
    """)
    == "O(n^3)"
}

test "a list that's only ever sliced gets no longer" {
  slice =
    each("1..", "len(xs) / 2..", "..len(xs) / 2", "len(xs) / 3..", "m / 5..", "m - 1..", "k..")
  expect last_line("for i in 0..m:; xs = xs[{slice}];a = 0 in xs") == "n + 1"
}
