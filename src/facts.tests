import ./formula { variable }
import ./samples { Coefficient, Small, evaluate }

test "a chain of inequalities is followed" {
  n = variable(0)
  i = variable(1)
  j = variable(2)
  known = [n.sub(j).plus(-1), j.sub(i).plus(-1)]
  expect lowest(n, known) == whole(2)
  expect lowest(n.sub(i).scale(fraction.ratio(1, 4)), known) == fraction.ratio(1, 2)
  expect lowest(i.sub(n), known) is none
  expect imply(known, n.sub(i).plus(-2)) and not imply(known, n.sub(i).plus(-3))
}

fn linear(coefficients: [Coefficient; 4]) -> Formula {
  var total = formula.number(coefficients[3])
  for symbol in 0..3 {
    total.increase(variable(symbol).scale(whole(coefficients[symbol])))
  }

  total
}

type Candidates = List<[Coefficient; 4]> where it.size <= 8

test "true facts lead to no false conclusion" (
  goal: [Coefficient; 4],
  candidates: Candidates,
  at: [Small; 3],
) {
  point = at.map(value => Int(value))
  known = candidates.map(linear).filter(fact => evaluate(fact, point).sign() >= 0)
  if lowest(linear(goal), known) is some(least) {
    expect not evaluate(linear(goal), point).is_below(least)
  }
}
