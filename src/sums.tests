import ./samples { Sample, Small, evaluate, names, polynomial }

fn sum_of_powers(power: Size) -> Text {
  sum_over(variable(2).pow(power), 2, formula.zero(), variable(0)).text(names)
}

expect sum_of_powers(0) == "n"
expect sum_of_powers(1) == "1/2 n^2 - 1/2 n"
expect sum_of_powers(2) == "1/3 n^3 - 1/2 n^2 + 1/6 n"
expect sum_of_powers(12).ends_with("- 691/2730 n")

test "a closed form equals the sum, added up a term at a time" (
  sample: Sample,
  from: Small,
  count: Small,
) {
  summand = polynomial(sample)
  var expected = whole(0)
  for i in from..from + count {
    expected = expected.add(evaluate(summand, [from + count, from, i]))
  }

  closed = sum_over(summand, 2, variable(1), variable(0))
  expect not closed.mentions(2)
  expect evaluate(closed, [from + count, from]) == expected
}

test "lifting lowers no value, and leaves none negative" (sample: Sample, at: [Small; 3]) {
  point = at.map(value => Int(value))
  lifted = evaluate(never_negative(polynomial(sample)), point)
  expect lifted.sign() >= 0 and not lifted.is_below(evaluate(polynomial(sample), point))
}

test "lifting keeps a count of pairs exact" {
  pairs = variable(0).mul(variable(0).plus(-1))
  expect never_negative(pairs) == pairs
  expect never_negative(variable(0).plus(-1)) == variable(0)
}
