// Draws conclusions from inequalities, by Fourier-Motzkin elimination.
//
// A fact is a formula that's known to be at least 0. Each distinct term counts as a separate
// unknown that's at least 0, so this can miss a conclusion, but doesn't draw a wrong one.
import ./formula { Formula }
import ./fraction { Fraction, whole }
import ./meaning/point { Point }
import ./meaning/rational { Rational }
import ./term { Term }

// Says that rest + weight * goal >= 0.
data Row { rest: Formula, weight: Fraction }

pub spec fn all_hold(facts: [Formula], at: Point) -> Bool {
  every fact in facts { fact.value(at).top >= 0 }
}

// How far above 0 the row is, where the goal has this value.
spec fn Row.slack(self, goal: Rational, at: Point) -> Rational {
  @rest.value(at).add(@weight.value().mul(goal))
}

spec fn rows_hold(rows: [Row], goal: Rational, at: Point) -> Bool {
  every row in rows { row.slack(goal, at).top >= 0 }
}

// Elimination can square the number of rows. Forgetting some only weakens the conclusion.
const max_rows = 100

// Returns a number that `goal` is never below where the facts hold, if it finds one.
pub fn lowest(goal: Formula, facts: [Formula]) -> Fraction? {
  claim if result is some(least) {
    every at: Point {
      if at.is_natural() and all_hold(facts, at) { least.value().at_most(goal.value(at)) }
    }
  }

  if goal.as_constant() is some(value) { return value }

  var rows: List<Row> = [Row { rest: goal.neg(), weight: whole(1) }]
  prove every at: Point { rows_hold(rows, goal.value(at), at) } by {
    rational.sub_undoes_add(goal.value(at), goal.value(at))
  }

  for fact in relevant(goal, facts) { rows.push(Row { rest: fact, weight: whole(0) }) }

  while easiest_unknown(rows) is some(unknown) {
    invariant every at: Point {
      if at.is_natural() and all_hold(facts, at) { rows_hold(rows, goal.value(at), at) }
    }

    rows = eliminate(unknown, rows)
  }

  var best: Fraction? = none
  for row in rows {
    invariant if best is some(least) {
      every at: Point {
        if at.is_natural() and all_hold(facts, at) { least.value().at_most(goal.value(at)) }
      }
    }

    if row.weight.sign() <= 0 { continue }
    rest = row.rest.constant_part()
    found = rest.neg().div(row.weight)
    prove every at: Point {
      if at.is_natural() and all_hold(facts, at) { found.value().at_most(goal.value(at)) }
    } by {
      formula.constant_value(row.rest, rest.value(), at)
      rational.mul_regroups(rest.value(), rational.whole(-1), rational.whole(-1))
      rational.whole_arithmetic(-1, -1)
      rational.order_by_difference(
        found.value().mul(row.weight.value()),
        goal.value(at).mul(row.weight.value()),
      )
      rational.factor_cancels(found.value(), goal.value(at), row.weight.value())
    }

    best = if best is some(earlier) { fraction.larger(earlier, found) } else { found }
  }

  best
}

// Whether the facts show that `goal` is at least 0.
pub fn imply(facts: [Formula], goal: Formula) -> Bool {
  claim every at: Point {
    if result and at.is_natural() and all_hold(facts, at) { goal.value(at).top >= 0 }
  } by {
    formula.no_minus_is_never_negative(goal, at)
  }

  goal.has_no_minus() or (lowest(goal, facts) is some(least) and least.sign() >= 0)
}

// Returns the facts that are linked to the goal by a chain of shared terms, nearest first.
fn relevant(goal: Formula, facts: [Formula]) -> List<Formula> {
  claim every at: Point {
    if all_hold(facts, at) { all_hold(result, at) }
  }

  var linked = Set.of(goal.terms.keys()), chosen = List<Formula>()
  var is_chosen = List.filled(facts.size, false)
  loop {
    invariant every point: Point {
      if all_hold(facts, point) { all_hold(chosen, point) }
    }

    found = chosen.size
    for at, fact in reverse facts {
      if is_chosen[at] or chosen.size == max_rows { continue }
      if fact.terms.any((unknown, _) => not unknown.is_one() and linked.has(unknown)) {
        is_chosen[at] = true
        chosen.push(fact)
      }
    }

    if chosen.size == found { return chosen }
    for fact in chosen[found..] { linked.extend(fact.terms.keys()) }
  }
}

// Returns the unknown whose elimination makes the fewest rows.
fn easiest_unknown(rows: [Row]) -> Term? {
  claim if result is none {
    every row in rows {
      every unknown, _ in row.rest.terms { unknown.factors.is_empty() }
    }
  }

  var signs = Map<Term, (Int, Int)>()
  for done, row in rows {
    invariant signs.size > 0 or every earlier in rows[..done] {
      every unknown, _ in earlier.rest.terms { unknown.factors.is_empty() }
    }

    spec had_any = signs.size > 0
    for unknown, coefficient in row.rest.terms {
      invariant signs.size > 0
        or (not had_any
          and every each, _ in row.rest.terms { _rest.has(each) or each.factors.is_empty() })

      if unknown.is_one() { continue }
      edit seen = signs.get_or_insert(unknown, (1, 0))
      if coefficient.sign() > 0 { seen.0 += 1 } else { seen.1 += 1 }
    }
  }

  (try signs.entry_list().min_by(entry => entry.value.0 * entry.value.1)).key
}

fn eliminate(unknown: Term, take rows: List<Row>) -> List<Row> {
  claim every at: Point {
    every goal: Rational {
      if at.is_natural() and rows_hold(old rows, goal, at) { rows_hold(result, goal, at) }
    }
  }

  var floors: List<Row> = [Row { rest: formula.of_term(unknown), weight: whole(0) }]
  var ceilings = List<Row>(), kept = List<Row>()
  for row in take rows {
    invariant every at: Point {
      every goal: Rational {
        if at.is_natural() and rows_hold(old rows, goal, at) {
          rows_hold(floors, goal, at)
            and rows_hold(ceilings, goal, at)
            and rows_hold(kept, goal, at)
        }
      }
    }

    coefficient = row.rest.coefficient(unknown)
    if coefficient.sign() > 0 {
      floors.push(row.divided_by(coefficient))
    } else if coefficient.sign() < 0 {
      ceilings.push(row.divided_by(coefficient.neg()))
    } else {
      kept.push(row)
    }
  }

  for ceiling in ceilings {
    invariant every at: Point {
      every goal: Rational {
        if at.is_natural() and rows_hold(old rows, goal, at) { rows_hold(kept, goal, at) }
      }
    }

    for floor in floors { kept.push(floor.add(ceiling)) }
  }

  // A row that says nothing about the goal is no use if it always holds, or has no unknown left.
  kept.retain(
    row => row.weight.sign() > 0
      or not (row.rest.has_no_minus() or row.rest.as_constant() is not none)
  )
  kept.sort_by(row => (-row.weight.sign(), row.rest.terms.size))
  kept.truncate(max_rows)
  kept
}

fn Row.add(self, other: Row) -> Row {
  claim every at: Point {
    every goal: Rational {
      result.slack(goal, at) == @slack(goal, at).add(other.slack(goal, at))
    }
  } by {
    rational.mul_distributes(@weight.value(), other.weight.value(), goal)
    rational.add_pairs(
      @rest.value(at),
      other.rest.value(at),
      @weight.value().mul(goal),
      other.weight.value().mul(goal),
    )
  }

  Row { rest: @rest.add(other.rest), weight: @weight.add(other.weight) }
}

fn Row.divided_by(self, divisor: Fraction) -> Row {
  claim every at: Point {
    every goal: Rational {
      if @slack(goal, at).top >= 0 { result.slack(goal, at).top >= 0 }
    }
  }

  share = whole(1).div(divisor)
  row = Row { rest: @rest.scale(share), weight: @weight.mul(share) }
  prove every at: Point {
    every goal: Rational { row.slack(goal, at) == @slack(goal, at).mul(share.value()) }
  } by {
    rational.mul_regroups(goal, @weight.value(), share.value())
    rational.mul_distributes(@rest.value(at), @weight.value().mul(goal), share.value())
  }

  row
}
