// Finds a bound for each line of each function, and keeps how it was derived.
import ./callees { Callee, Cost }
import ./formula { Formula, TooLarge }
import ./symbols { Bound, Symbols, Unknown, too_large }
import ./syntax { Exercise, Function, Signature }
import ./tally { Work }
import ./walk/walk { Charge }

pub data Analysis { signature: Signature, target: Formula?, lines: List<LineCost> }

// All the steps that a line takes, in one call of its function.
pub data LineCost { line: Int, steps: Bound, derivations: List<Derivation> = [] }

// How one of a line's charges was totaled. `opening` says what it's for, and what it takes each
// time.
pub data Derivation { opening: Text, working: List<Text> }

// Returns the functions in the order that they were written.
pub fn analyze(exercise: Exercise) -> List<Analysis> {
  var known =
    Map.of(exercise.libraries, library => (library.signature.name, callees.of_library(library)))
  var analyses = List<Analysis>()
  for group in callees.in_order(exercise.functions) {
    for at in group {
      signature = exercise.functions[at].signature
      known[signature.name] = callees.in_progress(signature)
    }

    for (analysis, callee) in group.map(at => analyze_function(exercise.functions[at], known)) {
      analyses.push(analysis)
      known[callee.signature.name] = callee
    }
  }

  analyses.sort_by(analysis => analysis.signature.line)
  analyses
}

fn analyze_function(function: Function, known: Map<Text, Callee>) -> (Analysis, Callee) {
  findings = walk.walk(function, known)
  var lines = Map<Int, LineCost>(), works = List<(Work, Formula)>()
  for charge in findings.charges {
    var derivation = Derivation { opening: opening(charge, findings.symbols), working: [] }
    steps = total_charge(charge, findings.symbols, edit derivation.working, edit works)
    edit cost = lines.get_or_insert(charge.line, LineCost {
      line: charge.line,
      steps: :at_most(formula.zero()),
    })

    cost.steps = add(cost.steps, steps)
    cost.derivations.push(derivation)
  }

  signature = function.signature
  analysis = Analysis { signature, target: function.target, lines: lines.values() }
  cost: Cost = if analysis.total() is :at_most(_) {
    :sum_of(callees.condense(works))
  } else {
    :unknown
  }

  (analysis, Callee { signature, cost, result: findings.result })
}

fn opening(charge: Charge, symbols: Symbols) -> Text {
  steps = if charge.steps is :at_most(each_time) { symbols.text(each_time) } else { "unknown" }
  "{charge.cause}{if charge.ends_loop { ", in its loop's last pass" } else { "" }}: {steps}"
}

// Returns the charge's bound, and adds the work behind it to `works`.
fn total_charge(
  charge: Charge,
  symbols: Symbols,
  edit working: List<Text>,
  edit works: List<(Work, Formula)>,
) -> Bound {
  :at_most(each_time) = charge.steps else return charge.steps
  {
    work = tally.total(
      Work { steps: each_time, given: charge.given },
      charge.loops,
      symbols,
      edit working,
    )
    bound = work.bound()
    if bound != work.steps {
      working.push("raised, so that it's never negative: {symbols.text(bound)}")
    }

    works.push((work, bound))
    :at_most(bound)
  } catch e {
    :unknown(match e {
      Unknown(why) => why
      TooLarge(_) => too_large(charge.line)
    })
  }
}

fn add(take sum: Bound, more: Bound) -> Bound {
  claim (result is :unknown(_)) == (old sum is :unknown(_) or more is :unknown(_))

  :at_most(earlier) = sum else return sum
  if more is :at_most(steps) { :at_most(earlier.add(steps)) } else { more }
}

// The function's bound.
pub fn Analysis.total(self) -> Bound {
  // One line without a bound leaves the function without one.
  claim (result is :unknown(_)) == any cost in @lines { cost.steps is :unknown(_) }

  var sum = Bound.at_most(formula.zero())
  for cost in @lines { sum = add(sum, cost.steps) }
  sum
}
