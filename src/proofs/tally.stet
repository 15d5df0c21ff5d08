// Lemmas about writing a formula in terms of how far its symbols are above their floors.
part of tally

// Whether each fact is a whole number that's at least 0, and has no root.
spec fn are_counts(known: [Formula], at: Point) -> Bool {
  every fact in known { is_count(fact, at) }
}

spec fn is_count(fact: Formula, at: Point) -> Bool {
  fact.is_plain(:origin) and fact.value(at).bottom == 1 and fact.value(at).top >= 0
}

// The point at which an entered formula has the value that it had at `at`.
spec fn Minimum.moved(self, at: Point) -> Point {
  at.with_size(@symbol, at.reading(@symbol).size.sub(@floor.value(at)))
}

spec fn moved_by(minimums: [Minimum], at: Point) -> Point {
  claim if at.has_plain_powers() { result.has_plain_powers() }

  last = minimums.last() else return at
  last.moved(moved_by(minimums[..minimums.size - 1], at))
}

// Putting the floor back gives the point that it started from.
proof fn moves_back(minimum: Minimum, subject: Formula, at: Point) {
  require at.has_plain_powers(), minimum.floor.has_no_power_of(minimum.symbol)

  spec there = minimum.moved(at)
  claim subject.value(
    there.with_size(
      minimum.symbol,
      there.reading(minimum.symbol).size.add(minimum.floor.value(there)),
    )
  ) == subject.value(at)

  formula.ignores_powers(minimum.floor, minimum.symbol, at, there)
  rational.sub_undoes_add(at.reading(minimum.symbol).size, minimum.floor.value(at))
  formula.same_readings(
    subject,
    minimum.symbol,
    there.with_size(minimum.symbol, at.reading(minimum.symbol).size),
    at,
  )
}
