import random
import ./checks
import ./notation
import ./samples { names }
import ./shorthand
import ./tokens { Line }

fn verdict(target: Str, body: Str) -> Text {
  function = checks.checked(shorthand.function("f(n: nat, m: nat)", "target O({target});{body}"))
  match judge(function.total(), function.target else panic("it has a target")) {
    :met => "met"
    :missed(excess) => "missed by {growth.text(excess, ["n", "m"])}"
    :unknown => "unknown"
  }
}

const pairs = "for i in 0..n:; for j in 0..i:;  a = 1"

expect verdict("n^2", pairs) == "met"
expect verdict("n^2 / 1000", pairs) == "met"
expect verdict("2^n", pairs) == "met"
expect verdict("n^1.99 log(n)^5", pairs) == "missed by O(n^2)"
expect verdict("n m", pairs) == "missed by O(n^2)"
expect verdict("n^2", "{pairs};for i in 0..m:; a = 1") == "missed by O(m)"
expect verdict("1", "for i in 0..1000000:; a = 1") == "met"
expect verdict("2^n", "while n > 0:; n += 1") == "unknown"

test "a line that takes from a term doesn't produce it" {
  n = formula.variable(0)
  bounds: List<Bound> = [:at_most(n), :at_most(n.mul(n).sub(n)), :at_most(formula.number(1))]
  lines = List.filled_by(3, at => LineCost { line: at + 1, steps: bounds[at] })
  expect lines_producing(term.of_symbol(0), lines) == [1]
}

test "a term with two sizes may need two terms of the target" {
  grid = "for i in 0..n:; for j in 0..m:;  a = 1"
  searches = "b = filled(m, 0);for i in 0..n:; a = lower_bound(b, i)"
  expect verdict("n^2 + m^2", grid) == "met"
  expect verdict("n log n + m log m", "a = sort(filled(n, 0) + filled(m, 0))") == "met"
  expect verdict("n^2 + m", grid) == "missed by O(n m)"
  expect verdict("n^2 + m", searches) == "missed by O(n log(m))"
  expect verdict("n^2 + m^2", "{grid};a = filled(n * n * n, 0)") == "missed by O(n^3)"
}

table Rate     | text: Str {
  constant     | "1"
  logarithmic  | "log(x)"
  root         | "sqrt(x)"
  linear       | "x"
  linearithmic | "x log(x)"
  quadratic    | "x^2"
  doubling     | "2^x"
  quadrupling  | "4^x"
}

// Writes a product of rates, each in its own size.
fn product_text(rates: [Rate], sizes: [Text]) -> Text {
  List.filled_by(rates.size, at => rates[at].text.replace("x", sizes[at])).join(" * ")
}

fn parsed(text: Str) -> Formula {
  var line = Line(1, text)
  notation.read(edit line, samples.symbols_of(names))
}

fn meets(bound: Str, target: Str) -> Bool { judge(:at_most(parsed(bound)), parsed(target)) == :met }

test "a term meets the sum of its forms in each one of its sizes, and needs them all" {
  rates = [each(Rate.all[1..]), each(Rate.all[1..]), each(Rate.all)]
  sizes = names[..if rates[2] == :constant { 2 } else { 3 }]
  bound = product_text(rates, names)
  forms = sizes.map(size => product_text(rates, [size, size, size]))
  expect meets(bound, forms.join(" + "))
  expect not meets("{bound} * log(n)", forms.join(" + "))
  for missing in forms {
    expect not meets(bound, forms.filter(form => form != missing).join(" + "))
  }
}

// The natural logarithm of a / b, where each size is e to the power of its `scale`.
fn log_of_ratio(a: Term, b: Term, scales: [F64]) -> F64 {
  var exponentials = 0.0, others = 0.0  // The first would swallow the second before it cancels.
  for symbol, scale in scales {
    (top, bottom) = (a.factor(symbol), b.factor(symbol))
    bases = top.base.div(bottom.base)
    base = bases.top.divide_to_float(bases.bottom) else panic("it's finite")
    exponentials += base.ln() * scale.exp()
    others += F64(top.degree() - bottom.degree()) / 100.0 * scale
    others += F64(top.logs - bottom.logs) * scale.ln()
  }

  exponentials + others
}

test "a bound that meets its target is no larger than it, however large each size is" (seed: u32) {
  var rng = random.new(seed), met = 0
  for _ in 0..200 {
    products = List.filled_by(5, _ => {
      rates = names.map(_ => if rng.chance(0.5) { Rate.constant } else { Rate.all[rng.below(8)] })
      product_text(rates, names)
    })

    (bound, target) = (parsed(products[0]), parsed(products[1..].join(" + ")))
    if judge(:at_most(bound), target) != :met { continue }
    met += 1
    for choice in 0..27 {
      scales = [1, 3, 9].map(place => [20.0, 120.0, 700.0][choice / place % 3])
      expect target.terms.any(
        (allowed, _) => log_of_ratio(bound.terms.keys()[0], allowed, scales) < 1e-9
      )
    }
  }

  expect met > 0
}
