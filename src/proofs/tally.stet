// Lemmas about writing a formula in terms of gaps.
part of tally

// Whether each fact is a whole number that's at least 0, and has no root.
spec fn are_counts(known: [Formula], at: Point) -> Bool {
  every fact in known { is_count(fact, at) }
}

spec fn is_count(fact: Formula, at: Point) -> Bool {
  fact.is_plain(:origin) and fact.value(at).bottom == 1 and fact.value(at).top >= 0
}

// The point at which an entered formula has the value that it had at `at`.
spec fn Gap.moved(self, at: Point) -> Point {
  at.with_size(@symbol, at.reading(@symbol).size.sub(@floor.value(at)))
}

spec fn moved_by(gaps: [Gap], at: Point) -> Point {
  claim if at.has_plain_powers() { result.has_plain_powers() }

  last = gaps.last() else return at
  last.moved(moved_by(gaps[..gaps.size - 1], at))
}

// Putting the floor back gives the point that it started from.
proof fn moves_back(gap: Gap, subject: Formula, at: Point) {
  require at.has_plain_powers(), gap.floor.has_no_power_of(gap.symbol)

  spec there = gap.moved(at)
  claim subject.value(
    there.with_size(gap.symbol, there.reading(gap.symbol).size.add(gap.floor.value(there)))
  ) == subject.value(at)

  formula.ignores_powers(gap.floor, gap.symbol, at, there)
  rational.sub_undoes_add(at.reading(gap.symbol).size, gap.floor.value(at))
  formula.same_readings(
    subject,
    gap.symbol,
    there.with_size(gap.symbol, at.reading(gap.symbol).size),
    at,
  )
}
