// Draws conclusions from inequalities, by Fourier-Motzkin elimination.
//
// A fact is a formula that's known to be at least 0. Each distinct term counts as a separate
// unknown that's at least 0, so this can miss a conclusion, but doesn't draw a wrong one.
import ./formula { Formula }
import ./fraction { Fraction, whole }
import ./term { Term }

// Says that rest + weight * goal >= 0.
data Row { rest: Formula, weight: Fraction }

// Elimination can square the number of rows. Forgetting some only weakens the conclusion.
const max_rows = 100

// Returns a number that `goal` is never below where the facts hold, if it finds one.
pub fn lowest(goal: Formula, facts: [Formula]) -> Fraction? {
  if goal.as_constant() is some(value) { return value }

  var rows: List<Row> = [Row { rest: goal.neg(), weight: whole(1) }]
  for fact in relevant(goal, facts) { rows.push(Row { rest: fact, weight: whole(0) }) }
  while easiest_unknown(rows) is some(unknown) { rows = eliminate(unknown, rows) }

  var best: Fraction? = none
  for row in rows {
    if row.weight.sign() <= 0 { continue }
    found = row.rest.constant_part().neg().div(row.weight)
    best = if best is some(earlier) { fraction.larger(earlier, found) } else { found }
  }

  best
}

// Whether the facts show that `goal` is at least 0.
pub fn imply(facts: [Formula], goal: Formula) -> Bool {
  goal.has_no_minus() or (lowest(goal, facts) is some(least) and least.sign() >= 0)
}

// Returns the facts that are linked to the goal by a chain of shared terms, nearest first.
fn relevant(goal: Formula, facts: [Formula]) -> List<Formula> {
  var linked = Set.of(goal.terms.keys()), chosen = List<Formula>()
  var is_chosen = List.filled(facts.size, false)
  loop {
    found = chosen.size
    for at, fact in reverse facts {
      if is_chosen[at] or chosen.size == max_rows { continue }
      if fact.terms.any((unknown, _) => not unknown.is_one() and linked.has(unknown)) {
        is_chosen[at] = true
        chosen.push(fact)
      }
    }

    if chosen.size == found { return chosen }
    for fact in chosen[found..] { linked.extend(fact.terms.keys()) }
  }
}

// Returns the unknown whose elimination makes the fewest rows.
fn easiest_unknown(rows: [Row]) -> Term? {
  var signs = Map<Term, (Int, Int)>()
  for row in rows {
    for unknown, coefficient in row.rest.terms {
      if unknown.is_one() { continue }
      edit seen = signs.get_or_insert(unknown, (1, 0))
      if coefficient.sign() > 0 { seen.0 += 1 } else { seen.1 += 1 }
    }
  }

  (try signs.entry_list().min_by(entry => entry.value.0 * entry.value.1)).key
}

fn eliminate(unknown: Term, take rows: List<Row>) -> List<Row> {
  var floors: List<Row> = [Row { rest: formula.of_term(unknown), weight: whole(0) }]
  var ceilings = List<Row>(), kept = List<Row>()
  for row in take rows {
    coefficient = row.rest.coefficient(unknown)
    if coefficient.sign() > 0 {
      floors.push(row.divided_by(coefficient))
    } else if coefficient.sign() < 0 {
      ceilings.push(row.divided_by(coefficient.neg()))
    } else {
      kept.push(row)
    }
  }

  for ceiling in ceilings {
    for floor in floors {
      kept.push(Row {
        rest: floor.rest.add(ceiling.rest),
        weight: floor.weight.add(ceiling.weight),
      })
    }
  }

  // A row that says nothing about the goal is no use if it always holds, or has no unknown left.
  kept.retain(
    row => row.weight.sign() > 0
      or not (row.rest.has_no_minus() or row.rest.as_constant() is not none)
  )
  kept.sort_by(row => (-row.weight.sign(), row.rest.terms.size))
  kept.truncate(max_rows)
  kept
}

fn Row.divided_by(self, divisor: Fraction) -> Row {
  Row { rest: @rest.scale(whole(1).div(divisor)), weight: @weight.div(divisor) }
}
