import ./formula { variable }
import ./samples { Curve, Sample, Small, evaluate, names, polynomial }

type Tiny = Int where 0 <= it <= 3

test "replacing a symbol with its limit never lowers a value" (
  curve: Curve,
  multiplier: Sample,
  limit: Sample,
  m: Tiny,
  i: Tiny,
  slack: Small,
) {
  subject = curve.of(0).mul(polynomial(multiplier))
  highest = polynomial(limit).substitute(0, number(1))
  n = (evaluate(highest, [0, m, i]).floor().to_int() else panic("it's small")) - slack
  if n < 0 { return }

  bound = replace_with_limit(subject, 0, highest) catch TooLarge(_) {
    expect curve == :exponential
    return
  }

  expect not bound.mentions(0)
  expect not evaluate(bound, [0, m, i], rounds_up: true).is_below(evaluate(subject, [n, m, i]))
}

test "a root's bound can equal it, though neither is a fraction" {
  bound = replace_with_limit(Curve.root.of(0), 0, variable(2).pow(2))
  expect bound.text(names) == "i^1.18"
  expect not evaluate(bound, [0, 0, 2], rounds_up: true).is_below(evaluate(Curve.root.of(0), [4]))
}

test "applying a formula to arguments never lowers its value" (
  curve: Curve,
  multiplier: Sample,
  n: Small,
  m: Small,
) {
  subject = curve.of(0).mul(polynomial(multiplier))
  applied = apply(subject, [variable(0).add(variable(1)).plus(1), variable(0), number(2)])
  actual = evaluate(subject, [n + m + 1, n, 2])
  expect not evaluate(applied, [n, m], rounds_up: true).is_below(actual)
  if curve == :plain { expect evaluate(applied, [n, m]) == actual }
}

test "curves keep their rate of growth" {
  n = variable(0)
  expect apply(Curve.log.of(0), [n]).text(names) == "log(n)"
  expect apply(Curve.log.of(0), [n.mul(n).add(variable(1))]).text(names) == "2 log(n) + log(m) + 1"
  expect apply(Curve.root.of(0), [n.mul(n)]).text(names) == "n^1.18"
  expect apply(Curve.exponential.of(0), [n.add(n).plus(1)]).text(names) == "3/2 * 2.25^n"
}

expect power_at_most(whole(2), ratio(3, 2), 100) == ratio(284, 100)
expect power_at_most(ratio(1, 4), ratio(1, 2), 1000) == ratio(1, 2)
expect power_at_most(whole(2), whole(1_000_000), 100) fails TooLarge {}

// The claims only keep rounding from going down. The tests below keep it from going too far up.

const multiples: List<(Int, Int)> = [(1, 7), (1, 3), (1, 2), (1, 1), (3, 2), (2, 1), (9, 4), (7, 1)]

// The least number of hundredths that's at least base^(hundredths / 100), found by counting up.
fn nearest_root(base: Fraction, hundredths: Int) -> Fraction {
  float = base.top.divide_to_float(base.bottom) else panic("it's finite")
  root = float.pow(F64(hundredths) / 100.0)
  var steps = 0
  while F64(steps) / 100.0 < root - 1e-9 { steps += 1 }
  ratio(steps, 100)
}

test "a root has exact powers, and coefficients that are rounded to the next hundredth" {
  (top, bottom) = each(multiples + [(100, 1), (1001, 1)])
  multiple = ratio(top, bottom)
  (n, m) = (variable(0), variable(1))
  argument = n.mul(m.pow(2)).add(m).plus(1).scale(multiple)
  for hundredths in [1, 25, 50, 59, 99] {
    root_of = [0, 1].map(symbol => formula.of_factor(Factor { symbol, hundredths }))
    roots = root_of[0].mul(root_of[1].pow(2)).add(root_of[1]).plus(1)
    expect apply(root_of[0], [argument]) == roots.scale(nearest_root(multiple, hundredths))
  }
}

test "an exponential's whole powers are exact, and the rest is rounded to the next hundredth" {
  base = ratio(each(101, 150, 200, 400, 1000), 100)
  exponential = formula.of_factor(Factor { symbol: 0, base })
  for (top, bottom) in multiples {
    hundredths = (100 * top).ceil_div(bottom)
    raised = base.pow(hundredths / 100).mul(nearest_root(base, hundredths % 100))
    to_the = [0, 1].map(symbol => formula.of_factor(Factor { symbol, base: raised }))
    argument = variable(0).add(variable(1)).plus(1).scale(ratio(top, bottom))
    expect apply(exponential, [argument]) == to_the[0].mul(to_the[1]).scale(raised)
  }
}

// The least k for which 2^k is at least the number.
fn doublings(number: Fraction) -> Int {
  var count = 0
  while whole(2).pow(count).is_below(number) { count += 1 }
  count
}

test "a logarithm has each size's highest power, and just the digits that its numbers need" {
  (first, second) = (each(0..=3), each(0..=3))
  (n, m) = (variable(0), variable(1))
  for (top, bottom) in multiples {
    for added in [0, 1, 3, 4, 1000] {
      multiple = ratio(top, bottom)
      argument = n.pow(first).mul(m.pow(2)).scale(multiple).add(n.pow(second).mul(m)).plus(added)
      digits = Curve.log.of(0)
        .scale(whole(max(first, second)))
        .add(Curve.log.of(1).scale(whole(2)))
        .plus(doublings(multiple.add(whole(1))) + samples.binary_digits(added))
      expect apply(Curve.log.of(0), [argument]) == digits
      expect apply(Curve.log_squared.of(0), [argument]) == digits.pow(2)
    }
  }
}

test "putting one size in place of another rounds nothing" {
  (curve, other, power) = (each(Curve.all), each(Curve.all), each(0..=2))
  in_size = [0, 1].map(symbol => {
    curve.of(symbol).mul(other.of(symbol)).mul(variable(symbol).pow(power)).scale(ratio(1, 3))
  })

  expect apply(in_size[0], [variable(1)]) == in_size[1]
  expect replace_with_limit(in_size[0], 0, variable(1)) == in_size[1]
}

test "a logarithm adds no digit for a constant, or for an average" {
  for value in 0..=20 {
    expect apply(Curve.log.of(0), [number(value)]) == number(samples.binary_digits(value))
  }

  average = variable(0).add(variable(1)).scale(ratio(1, 2))
  expect apply(Curve.log.of(0), [average]).text(names) == "log(n) + log(m)"
}

test "what's subtracted is kept in whole powers, and never raises a curve" {
  curve = each(Curve.all)
  subject = curve.of(0).mul(variable(0))
  argument = variable(1).sub(variable(2)).plus(-1)
  expect apply(subject, [argument]) == curve.of(1).mul(argument)
  expect replace_with_limit(subject, 0, argument) == curve.of(1).mul(argument)
}
