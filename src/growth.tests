import ./formula { variable }
import ./fraction { ratio, whole }
import ./samples { names }

test "the usual rates are in the usual order" {
  ladder: List<Factor> = [
    Factor { symbol: 0 },
    Factor { symbol: 0, logs: 1 },
    Factor { symbol: 0, logs: 9 },
    Factor { symbol: 0, hundredths: 50 },
    Factor { symbol: 0, power: 1 },
    Factor { symbol: 0, power: 1, logs: 1 },
    Factor { symbol: 0, power: 1, hundredths: 59 },
    Factor { symbol: 0, power: 2 },
    Factor { symbol: 0, power: 99 },
    Factor { symbol: 0, base: ratio(101, 100) },
    Factor { symbol: 0, base: whole(2) },
    Factor { symbol: 0, base: whole(2), power: 1 },
    Factor { symbol: 0, base: whole(3) },
  ]

  for low, slow in ladder {
    for high, fast in ladder {
      expect is_within(term.of(slow), term.of(fast)) == (low <= high)
    }
  }
}

test "a rate keeps each term that no other outgrows" {
  n = variable(0)
  m = variable(1)
  expect text(rate(n.plus(3).mul(n.add(m))), names) == "O(n^2 + n m)"
  expect text(rate(n.mul(m).add(n).add(m)), names) == "O(n m)"
  expect text(rate(formula.number(7)), names) == "O(1)"
  expect text(rate(formula.zero()), names) == "O(1)"
}

test "a size that the target leaves out is beyond it" {
  n = variable(0)
  m = variable(1)
  expect text(beyond(rate(n.add(m)), rate(n.mul(n))), names) == "O(m)"
  expect beyond(rate(n.add(m)), rate(n.mul(m))).is_empty()
}
