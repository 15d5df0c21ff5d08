// Lemmas about sums and falling powers.
part of sums

// Whether each step of the running total is the summand.
spec fn rises_by(
  running_total: Formula,
  summand: Formula,
  counter: Symbol,
  at: Point,
  i: Int,
) -> Bool {
  here = at.with_size(counter, rational.whole(i))
  next = at.with_size(counter, rational.whole(i + 1))
  running_total.value(next) == running_total.value(here).add(summand.value(here))
}

proof fn one_step(
  running_total: Formula,
  shifted: Formula,
  summand: Formula,
  counter: Symbol,
  at: Point,
  i: Int,
) {
  require is_antidifference(running_total, shifted, summand, counter)
  claim rises_by(running_total, summand, counter, at, i)

  here = at.with_size(counter, rational.whole(i))
  next = at.with_size(counter, rational.whole(i + 1))
  rational.whole_arithmetic(i, 1)
  prove shifted.value(here) == running_total.value(here.with_size(counter, rational.whole(i + 1)))
  formula.same_readings(
    running_total,
    counter,
    here.with_size(counter, rational.whole(i + 1)),
    next,
  )
  rational.sub_undoes_add(shifted.value(here), running_total.value(here))
  rational.sub_undoes_add(shifted.value(here).sub(running_total.value(here)), summand.value(here))
}

// What `sum_over` checks. `shifted` is the running total one pass later.
spec fn is_antidifference(
  running_total: Formula,
  shifted: Formula,
  summand: Formula,
  counter: Symbol,
) -> Bool {
  every at: Point {
    x = at.reading(counter)
    x.is_falling
      or (shifted.value(at)
          == running_total.value(at.with_size(counter, x.size.add(rational.whole(1))))
        and shifted.value(at).sub(running_total.value(at)).sub(summand.value(at))
          == rational.whole(0))
  }
}

proof fn telescopes(
  running_total: Formula,
  shifted: Formula,
  summand: Formula,
  counter: Symbol,
  from: Int,
  to: Int,
  at: Point,
) {
  require is_antidifference(running_total, shifted, summand, counter), from <= to
  decreases to - from
  claim running_total.value(at.with_size(counter, rational.whole(to)))
    == running_total.value(at.with_size(counter, rational.whole(from)))
      .add(added_up(summand, counter, from, to, at))

  if from < to {
    telescopes(running_total, shifted, summand, counter, from, to - 1, at)
    one_step(running_total, shifted, summand, counter, at, to - 1)
    rational.add_regroups(
      running_total.value(at.with_size(counter, rational.whole(from))),
      added_up(summand, counter, from, to - 1, at),
      summand.value(at.with_size(counter, rational.whole(to - 1))),
    )
  }
}
