// Lemmas about sums and falling powers.
part of sums

// Whether each step of the running total is the summand.
spec fn rises_by(
  running_total: Formula,
  summand: Formula,
  counter: Symbol,
  at: Point,
  i: Int,
) -> Bool {
  here = at.with_size(counter, rational.whole(i))
  next = at.with_size(counter, rational.whole(i + 1))
  running_total.value(next) == running_total.value(here).add(summand.value(here))
}

proof fn one_step(
  running_total: Formula,
  shifted: Formula,
  summand: Formula,
  counter: Symbol,
  at: Point,
  i: Int,
) {
  require is_antidifference(running_total, shifted, summand, counter)
  claim rises_by(running_total, summand, counter, at, i)

  here = at.with_size(counter, rational.whole(i))
  next = at.with_size(counter, rational.whole(i + 1))
  formula.same_readings(
    running_total,
    counter,
    here.with_size(counter, rational.whole(i + 1)),
    next,
  )
  rational.sub_undoes_add(shifted.value(here), running_total.value(here))
  rational.sub_undoes_add(shifted.value(here).sub(running_total.value(here)), summand.value(here))
}

// What `sum_over` checks. `shifted` is the running total one pass later.
spec fn is_antidifference(
  running_total: Formula,
  shifted: Formula,
  summand: Formula,
  counter: Symbol,
) -> Bool {
  every at: Point {
    x = at.reading(counter)
    x.is_falling
      or (shifted.value(at)
          == running_total.value(at.with_size(counter, x.size.add(rational.whole(1))))
        and shifted.value(at).sub(running_total.value(at)).sub(summand.value(at))
          == rational.whole(0))
  }
}

proof fn telescopes(
  running_total: Formula,
  shifted: Formula,
  summand: Formula,
  counter: Symbol,
  from: Int,
  to: Int,
  at: Point,
) {
  require is_antidifference(running_total, shifted, summand, counter), from <= to
  decreases to - from
  claim running_total.value(at.with_size(counter, rational.whole(to)))
    == running_total.value(at.with_size(counter, rational.whole(from)))
      .add(added_up(summand, counter, from, to, at))

  if from < to {
    telescopes(running_total, shifted, summand, counter, from, to - 1, at)
    one_step(running_total, shifted, summand, counter, at, to - 1)
    rational.add_regroups(
      running_total.value(at.with_size(counter, rational.whole(from))),
      added_up(summand, counter, from, to - 1, at),
      summand.value(at.with_size(counter, rational.whole(to - 1))),
    )
  }
}

// The same point, with the powers of symbols[from..to] read as falling ones.
spec fn falling_in(symbols: [Symbol], from: Int, to: Int, at: Point) -> Point {
  require 0 <= from <= to <= symbols.size
  decreases to - from
  claim every symbol: Size {
    result.reading(symbol)
      == if any i in from..to { symbols[i] == symbol } {
        Reading { ..at.reading(symbol), is_falling: true }
      } else {
        at.reading(symbol)
      }
  }

  if from == to { return at }
  last = symbols[to - 1]
  :moved(falling_in(symbols, from, to - 1, at), last, Reading {
    ..at.reading(last),
    is_falling: true,
  })
}

// A Stirling number of the second kind.
spec fn stirling(degree: Int, k: Int) -> Int {
  decreases max(degree, 0)
  claim if k < 0 or k > max(degree, 0) { result == 0 }

  if degree <= 0 {
    return if k == 0 { 1 } else { 0 }
  }

  stirling(degree - 1, k) * k + stirling(degree - 1, k - 1)
}

// The first `count` falling powers of x, each times its Stirling number.
spec fn stirling_sum(x: Rational, degree: Int, count: Int) -> Rational {
  if count <= 0 { return rational.whole(0) }
  last = rational.whole(stirling(degree, count - 1)).mul(falling(x, count - 1))
  stirling_sum(x, degree, count - 1).add(last)
}

proof fn power_in_falling_powers(x: Rational, degree: Int) {
  require degree >= 0
  claim stirling_sum(x, degree, degree + 1) == x.power(degree)

  if degree > 0 {
    power_in_falling_powers(x, degree - 1)
    one_degree_up(x, degree - 1, degree + 1)
  }
}

proof fn one_degree_up(x: Rational, degree: Int, count: Int) {
  require degree >= 0, count >= 0
  decreases count
  claim stirling_sum(x, degree, count).mul(x) == stirling_sum(x, degree + 1, count)
    .add(rational.whole(stirling(degree, count - 1)).mul(falling(x, count)))

  if count > 0 {
    k = count - 1
    one_degree_up(x, degree, k)
    here = rational.whole(stirling(degree, k))
    below = rational.whole(stirling(degree, k - 1))
    power = falling(x, k)

    // x times the kth falling power is k of those, plus the next one.
    rational.whole_arithmetic(k, -1)
    rational.sub_undoes_add(x, rational.whole(k))
    rational.mul_distributes(rational.whole(k), x.add(rational.whole(-k)), power)
    prove power.mul(x) == rational.whole(k).mul(power).add(falling(x, count))
    rational.mul_regroups(here, power, x)
    rational.mul_distributes(rational.whole(k).mul(power), falling(x, count), here)
    stays = here.mul(rational.whole(k)).mul(power)

    rational.whole_arithmetic(stirling(degree, k), k)
    rational.mul_distributes(here.mul(rational.whole(k)), below, power)
    earlier = stirling_sum(x, degree + 1, k)
    rational.add_regroups(earlier, below.mul(power), stays)
    rational.add_regroups(earlier.add(below.mul(power)), stays, here.mul(falling(x, count)))
    rational.mul_distributes(stirling_sum(x, degree, k), here.mul(power), x)
  }
}
