import /src/growth
import /src/samples { Curve, Power, evaluate, names }

// Calls that are all made, one after another.
fn in_a_row(count: Int) -> Calls {
  var route = Paths(), waypoint = paths.start
  for call in 0..count { waypoint = route.add_call(waypoint, call) }
  Calls { paths: route, repeats: List.filled(count, whole(1)) }
}

fn total(tree: Tree, power: Size) -> Formula { tree.sum(variable(1).pow(power), 1, 0) }

fn rate(tree: Tree, power: Size) -> Text { growth.text(growth.rate(total(tree, power)), names) }

fn splitting(count: Int, divisor: Int) -> Tree {
  dividing(in_a_row(count), List.filled(count, ratio(1, divisor)))
}

test "the master theorem's three cases" {
  expect rate(splitting(1, 2), 0) == "O(log(n))"
  expect rate(splitting(1, 2), 1) == "O(n)"
  expect rate(splitting(2, 2), 0) == "O(n)"
  expect rate(splitting(2, 2), 1) == "O(n log(n))"
  expect rate(splitting(3, 2), 1) == "O(n^1.59)"
  expect rate(splitting(7, 2), 2) == "O(n^2.81)"
  expect rate(splitting(2, 4), 0) == "O(n^0.5)"
  expect rate(dividing(in_a_row(2), [ratio(1, 5), ratio(7, 10)]), 1) == "O(n)"
  expect rate(dividing(in_a_row(2), [ratio(1, 3), ratio(2, 3)]), 1) == "O(n log(n))"
}

test "subtraction gives a polynomial for one call, and an exponential for more" {
  expect total(subtracting(in_a_row(1), [whole(1)]), 1).text(names) == "1/2 n^2 + 1/2 n"
  expect total(subtracting(in_a_row(2), [whole(1), whole(1)]), 0).text(names) == "2^n"
  expect rate(subtracting(in_a_row(2), [whole(1), whole(2)]), 1) == "O(1.62^n)"
}

type Amount = Int where 1 <= it <= 5
type Amounts = List<Amount> where 1 <= it.size <= 3

test "no tree does more work than its bound" (amounts: Amounts, power: Power, subtracts: Bool) {
  calls = in_a_row(amounts.size)
  bound = if subtracts {
    total(subtracting(calls, amounts.map(whole)), power)
  } else {
    total(dividing(calls, amounts.map(sixths => ratio(sixths, 6))), power)
  }

  var sums: List<Fraction> = [whole(0)]
  for size in 1..=40 {
    var sum = whole(size).pow(power)
    for amount in amounts {
      sum = sum.add(sums[if subtracts { max(size - amount, 0) } else { size * amount / 6 }])
    }

    expect not evaluate(bound, [size]).is_below(sum)
    sums.push(sum)
  }
}

test "logarithms, roots and exponentials are summed over a tree" {
  work = each(Curve.all).of(1).mul(variable(1).pow(each(0..=1)))
  amounts: List<Int> = each([1], [3], [1, 1], [1, 2], [3, 3], [2, 4], [3, 3, 3])
  subtracts = each(true, false)
  calls = in_a_row(amounts.size)
  tree = if subtracts {
    subtracting(calls, amounts.map(whole))
  } else {
    dividing(calls, amounts.map(sixths => ratio(sixths, 6)))
  }

  bound = tree.sum(work, 1, 0)
  var sums: List<Fraction> = [whole(0)]
  for size in 1..=40 {
    var sum = evaluate(work, [0, size])
    for amount in amounts {
      sum = sum.add(sums[if subtracts { max(size - amount, 0) } else { size * amount / 6 }])
    }

    expect not evaluate(bound, [size], rounds_up: true).is_below(sum)
    sums.push(sum)
  }
}

test "three calls on a ninth take the square root" { expect rate(splitting(3, 9), 0) == "O(n^0.5)" }

test "an exponent with two decimal places is exact, whatever the divisor" {
  root = each(2..=12)
  (top, bottom) = each((1, 2), (3, 2), (1, 4), (3, 4), (2, 5), (6, 5))
  calls = Calls { ..in_a_row(1), repeats: [whole(root).pow(top)] }
  tree = dividing(calls, [ratio(1, root).pow(bottom)])
  power = "n^{ratio(top, bottom).decimal_text()}"
  expect rate(tree, 0) == "O({power})"

  // With that much work in each call, every level costs the same.
  balanced = tree.sum(power_of(1, 100 * top / bottom), 1, 0)
  expect growth.text(growth.rate(balanced), names) == "O({power} log(n))"
}
