import ./formula { number }
import ./samples { Coefficient, Curve, Small, evaluate }

// The sizes are n and m, and the counters are i, j and k.
fn counters() -> Symbols {
  var symbols = Symbols(["n", "m"])
  for name in ["i", "j", "k"] { _ = symbols.add(name, :at_most(variable(0))) }
  symbols
}

fn nest(ranges: [(Formula, Formula)]) -> List<Loop> {
  List.filled_by(ranges.size, at => Loop { counter: at + 2, from: ranges[at].0, to: ranges[at].1 })
}

fn bound(steps: Formula, ranges: [(Formula, Formula)]) -> Formula {
  var working = List<Text>()
  total(Work { steps }, nest(ranges), counters(), edit working).bound()
}

fn passes(ranges: [(Formula, Formula)]) -> Text { counters().text(bound(number(1), ranges)) }

test "nested loops are summed exactly, and the stages are shown" {
  n = variable(0)
  loops = nest([(number(0), n), (variable(2).plus(1), n), (variable(3).plus(1), n)])
  var working = List<Text>()
  _ = total(Work { steps: number(1) }, loops, counters(), edit working)
  expect working == [
    "summed over k in j + 1..n: n - j - 1",
    "summed over j in i + 1..n: 1/2 n^2 - n i + 1/2 i^2 - 3/2 n + 3/2 i + 1",
    "summed over i in 0..n: 1/6 n^3 - 1/2 n^2 + 1/3 n",
  ]
}

test "a loop whose range may run backward takes away no steps" {
  n = variable(0)
  m = variable(1)
  i = variable(2)
  expect passes([(number(1), n)]) == "n"
  expect passes([(number(0), n), (i.plus(5), n)]) == "1/2 n^2 - 1/2 n"
  expect passes([(number(0), n), (i, m)]) == "n m"
  expect passes([(m, n), (i, n)]) == "1/2 n^2 + 1/2 n"
}

test "logarithms and exponentials of a counter are summed" {
  range = [(number(0), variable(0))]
  logarithm = formula.of_factor(term.Factor { symbol: 2, power: 1, logs: 1 })
  expect counters().text(bound(logarithm, range)) == "1/2 n^2 log(n) - 1/2 n log(n)"
  doubling = formula.of_factor(term.Factor { symbol: 2, base: whole(2) })
  expect counters().text(bound(doubling, range)) == "2 * 2^n"
}

// One of n, m and the outer counters, plus a constant.
data End { symbol: Small, offset: Coefficient }

fn End.formula(self, depth: Int) -> Formula { variable(@symbol % (depth + 2)).plus(@offset) }

fn End.value(self, outer: [Int]) -> Int { outer[@symbol % outer.size] + @offset }

fn count_passes(ends: [(End, End)], outer: [Int]) -> Int {
  (from, to) = ends.first() else return 1
  var count = 0
  for value in from.value(outer)..to.value(outer) {
    count += count_passes(ends[1..], outer + [value])
  }

  count
}

test "no nest runs more often than its bound" (drawn: [(End, End); 3], n: Small, m: Small) {
  ends = drawn.map(((from, to)) => (End { ..from, offset: from.offset.abs() % 3 }, to))
  ranges = List.filled_by(3, depth => (ends[depth].0.formula(depth), ends[depth].1.formula(depth)))
  expect not evaluate(bound(number(1), ranges), [n, m]).is_below(whole(count_passes(ends, [n, m])))
}

test "no sum of a curve is above its bound" {
  steps = each(Curve.all).of(2).mul(variable(2).pow(each(0..=2)))
  summed = bound(steps, [(variable(1), variable(0))])
  for from in 0..4 {
    var actual = whole(0)
    for to in from..30 {
      expect not evaluate(summed, [to, from], rounds_up: true).is_below(actual)
      actual = actual.add(evaluate(steps, [0, 0, to]))
    }
  }
}

test "what's given about the sizes is true whenever a nest runs" {
  ends = [(End { symbol: 1, offset: 0 }, End { symbol: 0, offset: each(-1..=1) })]
  var working = List<Text>()
  loops = nest(ends.map(((from, to)) => (from.formula(0), to.formula(0)))[..])
  given = total(Work { steps: number(1) }, loops, counters(), edit working).given
  for n in 0..5 {
    for m in 0..5 {
      expect given.all(fact => evaluate(fact, [n, m]).sign() >= 0)
        == (count_passes(ends, [n, m]) > 0)
    }
  }
}
