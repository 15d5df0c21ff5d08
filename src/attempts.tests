import ./checks
import ./shorthand { function, nested }

test "a caller keeps its target, though the full method has its callee meet its own by other sizes" {
  either = "for h in 0..min(n, m):; a = 1"
  (own, callers, body) = each(
    ("log n", "m", "if k < 2:; return;p = 1;c = 0;while p <= n and c < m:; p *= k; c += 1"),
    ("n m^2", "n^3", "for i in 0..n:; size = min(n - i, m); a = filled(size * size, 0)"),
    ("m", "n + k^2", "{either};pair_up(min(n - k, 8))"),
    ("m", "n + k", "{either};gather(k, k + 3)"),
    (
      "m + log k",
      "n log k + k",
      "if k - j <= 1:; zs = filled(k - j, 0); {nested(either)}; return;f(n, m, (j + k) / 2, k)",
    ),
  )
  helpers = """
    library pair_up(k: nat) costs k^2
    function gather(lo: nat, hi: nat):
     ys = []
     for i in lo..hi:
      ys.append(i)
     a = 0 in ys
    """
  parameters = "n: nat, m: nat, j: nat, k: nat"
  callee = function("f({parameters})", "target O({own});{body}")
  caller = function("g({parameters})", "target O({callers});f(n, m, j, k)")
  expect checks.checked_all("{helpers}\n{callee}{caller}").all(verdict.passes)
}
