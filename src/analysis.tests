import ./checks { bound_of, report_on, understated_line }
import ./machine
import ./items
import ./shorthand { function, nested }
import ./verdict

test "making and searching lists is charged by the item" {
  expect bound_of("""
    function f(xs: list[n], ys: list[m]) -> bool:
        both = xs + ys
        both.append(1)
        return 0 in both[2..] or 1 in [1, 2, 3]
    """)
    == "3 n + 3 m + 9"
}

test "both branches are charged, and a size after them is the larger one" {
  expect bound_of("""
    function f(xs: list[n], ys: list[m]) -> bool:
        if n > m:
            chosen = xs
        elif n == m:
            return false
        else:
            chosen = xs[..n / 2]
        return 0 in chosen
    """)
    == "3/2 n + 6"
}

test "a slice between unknown ends is at most the whole list" {
  expect bound_of("function f(xs: list[n]) -> list:\n return xs[xs[0]..xs[1]]") == "n + 1"
}

test "a number too large to follow only matters if it's used as a size" {
  expect bound_of("function f(x: nat) -> nat:\n{" x *= x\n".repeat(40)} return x") == "41"
}

test "the interpreter catches a bound that's too low" {
  source = "function f(xs: list[n]) -> bool:\n return 0 in xs"
  program = machine.load(source)
  arguments: List<machine.Datum> = [:list(items.of([1, 2]))]
  var analysis = copy analyze(program.exercise)[0]
  expect understated_line(program, "f", report_on(analysis, source), arguments) is none
  analysis.lines[0].steps = :at_most(formula.variable(0))
  expect understated_line(program, "f", report_on(analysis, source), arguments)
    == "line 2 took 3 steps, over n"
}

test "a caller keeps its target, though a closer look has its callee meet its own by other sizes" {
  either = "for h in 0..min(n, m):; a = 1"
  (own, callers, body) = each(
    ("log n", "m", "if k < 2:; return;p = 1;c = 0;while p <= n and c < m:; p *= k; c += 1"),
    ("n m^2", "n^3", "for i in 0..n:; size = min(n - i, m); a = filled(size * size, 0)"),
    ("m", "n + k^2", "{either};pair_up(min(n - k, 8))"),
    ("m", "n + k", "{either};gather(k, k + 3)"),
    (
      "m + log k",
      "n log k + k",
      "if k - j <= 1:; zs = filled(k - j, 0); {nested(either)}; return;f(n, m, (j + k) / 2, k)",
    ),
  )
  helpers = """
    library pair_up(k: nat) costs k^2
    function gather(lo: nat, hi: nat):
     ys = []
     for i in lo..hi:
      ys.append(i)
     a = 0 in ys
    """
  parameters = "n: nat, m: nat, j: nat, k: nat"
  callee = function("f({parameters})", "target O({own});{body}")
  caller = function("g({parameters})", "target O({callers});f(n, m, j, k)")
  expect checks.checked_all("{helpers}\n{callee}{caller}").all(verdict.passes)
}
