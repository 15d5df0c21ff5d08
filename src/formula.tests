import ./samples { Sample, Small, evaluate, names, polynomial }

test "formulas add and multiply as their values do" (a: Sample, b: Sample, at: [Small; 3]) {
  point = at.map(value => Int(value))
  left = polynomial(a)
  right = polynomial(b)
  expect evaluate(left.sub(right), point) == evaluate(left, point).sub(evaluate(right, point))
  expect evaluate(left.mul(right), point) == evaluate(left, point).mul(evaluate(right, point))
  expect left.mul(right) == right.mul(left)
}

test "a substitution keeps the value" (sample: Sample, n: Small, m: Small, i: Small) {
  substituted = polynomial(sample).substitute(2, variable(0).add(variable(2)).plus(1))
  expect evaluate(substituted, [n, m, i]) == evaluate(polynomial(sample), [n, m, n + i + 1])
}

test "the fastest terms are written first" {
  n = variable(0)
  expect n.plus(-1).mul(n).scale(fraction.ratio(1, 2)).text(names) == "1/2 n^2 - 1/2 n"
  expect n.sub(variable(1)).pow(2).neg().text(names) == "-n^2 + 2 n m - m^2"
  expect n.sub(n).text(names) == "0"

  root = of_factor(Factor { symbol: 0, hundredths: 79 })
  others = of_factor(Factor { symbol: 1, power: 1, logs: 2, base: fraction.ratio(3, 2) })
  expect root.pow(2).add(others).plus(3).text(names) == "m log(m)^2 * 1.5^m + n^1.58 + 3"
}

test "a formula can't grow without limit" {
  expect variable(0).pow(101) fails TooLarge {}
  expect number(4).pow(3000) fails TooLarge {}
  expect variable(0).add(variable(1)).add(variable(2)).pow(50) fails TooLarge {}
}
