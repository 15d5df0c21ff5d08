import random
import /src/checks { bound_of, rate_of }
import /src/shorthand { function }
import /src/verdict

test "two sizes that fall together each bound the recursion" {
  target = each("n", "m")
  body = "if n == 0 or m == 0:; return;f(n - 1, m - 1)"
  expect rate_of(function("f(n: nat, m: nat)", "target O({target});{body}")) == "O({target})"
}

const sizes: List<Text> = ["a", "b", "c"]
const orders = [[0, 1, 2], [0, 2, 1], [1, 0, 2], [1, 2, 0], [2, 0, 1], [2, 1, 0]]

// Whether a recursion on `sizes` meets its target, which has to be the same in each order of its
// parameters. CALL in the body stands for a call with these arguments.
fn meets(target: Str, body: Str, arguments: [Text]) -> Bool {
  verdicts = orders.map(order => {
    header = "f({order.map(at => "{sizes[at]}: nat").join(", ")}) -> list"
    call = "f({order.map(at => "{arguments[at]}").join(", ")})"
    source = function(header, "target O({target});{body.replace("CALL", call)}")
    verdict.passes(checks.checked_all(source, runs: 4)[0])
  })

  if Set.of(verdicts).size > 1 {
    panic("the order decides O({target}) for {body}, with {arguments}")
  }

  verdicts[0]
}

test "a recursion meets a target in any size that shrinks to a base case, and in no other" {
  moves: List<Text> = ["+ 1", "- 1", "/ 2"]
  chosen = [each(moves), each(moves), each(moves)]
  stopped = sizes[..each(2, 3)]
  body = "if {stopped.map(size => "{size} == 0").join(" or ")}:; return [];return CALL"
  arguments = List.filled_by(3, at => "{sizes[at]} {chosen[at]}")
  expect meets("c", body, arguments) == (stopped.size == 3 and chosen[2] != "+ 1")
  expect meets("log c", body, arguments) == (stopped.size == 3 and chosen[2] == "/ 2")
}

const either_is_zero = "if a == 0 or b == 0:; return []"

test "a recursion's result may be limited by either size" {
  target = each("a^2", "b^2", "a b")
  expect meets(target, "{either_is_zero};return CALL + [1]", ["a - 1", "b - 1", "c"])
}

test "a sum shrinks by the larger of its sizes' fractions" {
  expect meets("log(a + b)", "if a + b == 0:; return [];return CALL", ["a / 2", "b / 3", "c"])
}

test "work may shrink with either of two sizes that are subtracted" {
  body = "if a <= b + c:; return [];xs = filled(a - b, 0);return CALL"
  expect meets("a + c log a", body, ["a", "(a + b - c + 1) / 2", "c"])
}

test "a size that leaves a line unknown doesn't hide one that meets the target" {
  expect meets("b^2 + b c", "{either_is_zero};xs = filled(c, 0);return CALL", [
    "a / 2", "b - 1", "c + 1",
  ])
  expect meets("2^b", "{either_is_zero};xs = CALL;return CALL", ["999 * a / 1000", "b - 1", "c"])
}

test "the first size is kept unless only another meets the target" {
  body = "if k == 0 or n == 0:; return;f(k - 1, n / 2)"
  target = each("k", "k + n", "1", "log k")
  source = function("f(k: nat, n: nat)", "target O({target});{body}")
  expect rate_of(source) == "O(k)"
  expect rate_of(source.replace("target", "#")) == "O(k)"
}

test "a caller is charged the bound that's reported, whatever its own target" {
  (target, expected) = each(("k", "3 a + 3"), ("log n", "3 log(b) + 3"))
  body = "if k == 0 or n == 0:; return;f(k - 1, n / 2)"
  callee = function("f(k: nat, n: nat)", "target O({target});{body}")
  caller = function("g(a: nat, b: nat)", "target O({each("a", "log b")});f(a, b)")
  expect bound_of(callee + caller) == expected
}

const base_cases: List<Text> = [
  "a == 0 or b == 0",
  "a < 2 or b < 2 or c < 2",
  "a + b == 0",
  "a <= c or b <= c",
  "a <= b + c",
]

const bodies: List<Text> = [
  "return CALL",
  "return CALL + [1]",
  "xs = CALL;return CALL",
  "xs = filled(c, 0);return CALL",
  "for i in c..a:; print(i);return sort(CALL)",
]

const target_terms: List<Text> = ["1", "log x", "x", "x log x", "x^2", "x^2", "x^3", "2^x"]

fn pick(edit rng: random.Rng, choices: [Text]) -> Text {
  rng.choice(choices) else panic("there's a choice")
}

test "no drawn recursion's verdict depends on the order of its parameters" (seed: u32) {
  set_time_limit(120s)
  var rng = random.new(seed)
  target = sizes.map(size => pick(edit rng, target_terms).replace("x", size)).join(" + ")
  body = "if {pick(edit rng, base_cases)}:; return [];{pick(edit rng, bodies)}"
  moves: List<Text> = ["", " + 1", " - 1", " - 1", " / 2", " / 3"]
  _ = meets(target, body, sizes.map(size => "{size}{pick(edit rng, moves)}"))
}
