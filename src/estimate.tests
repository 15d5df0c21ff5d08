import ./formula { variable }
import ./samples { Curve, Sample, Small, evaluate, names, polynomial }

type Tiny = Int where 0 <= it <= 3

test "replacing a symbol with its limit never lowers a value" (
  curve: Curve,
  multiplier: Sample,
  limit: Sample,
  m: Tiny,
  i: Tiny,
  slack: Small,
) {
  subject = curve.of(0).mul(polynomial(multiplier))
  highest = polynomial(limit).substitute(0, number(1))
  n = (evaluate(highest, [0, m, i]).floor().to_int() else panic("it's small")) - slack
  if n < 0 { return }

  bound = replace_with_limit(subject, 0, highest) catch TooLarge(_) {
    expect curve == :exponential
    return
  }

  expect not bound.mentions(0)
  expect not evaluate(bound, [0, m, i], rounds_up: true).is_below(evaluate(subject, [n, m, i]))
}

test "a root's bound can equal it, though neither is a fraction" {
  bound = replace_with_limit(Curve.root.of(0), 0, variable(2).pow(2))
  expect bound.text(names) == "i^1.18"
  expect not evaluate(bound, [0, 0, 2], rounds_up: true).is_below(evaluate(Curve.root.of(0), [4]))
}

test "applying a formula to arguments never lowers its value" (
  curve: Curve,
  multiplier: Sample,
  n: Small,
  m: Small,
) {
  subject = curve.of(0).mul(polynomial(multiplier))
  applied = apply(subject, [variable(0).add(variable(1)).plus(1), variable(0), number(2)])
  actual = evaluate(subject, [n + m + 1, n, 2])
  expect not evaluate(applied, [n, m], rounds_up: true).is_below(actual)
  if curve == :plain { expect evaluate(applied, [n, m]) == actual }
}

test "curves keep their rate of growth" {
  n = variable(0)
  expect apply(Curve.log.of(0), [n]).text(names) == "log(n)"
  expect apply(Curve.log.of(0), [n.mul(n).add(variable(1))]).text(names) == "2 log(n) + log(m) + 1"
  expect apply(Curve.root.of(0), [n.mul(n)]).text(names) == "n^1.18"
  expect apply(Curve.exponential.of(0), [n.add(n).plus(1)]).text(names) == "3/2 * 2.25^n"
}

expect power_at_most(whole(2), ratio(3, 2), 100) == ratio(284, 100)
expect power_at_most(ratio(1, 4), ratio(1, 2), 1000) == ratio(1, 2)
expect power_at_most(whole(2), whole(1_000_000), 100) fails TooLarge {}
