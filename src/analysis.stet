// Finds a bound for each line of each function, and keeps how it was derived.
import ./formula { Formula, TooLarge }
import ./symbols { Bound, Symbols, Unknown, too_large }
import ./syntax { Exercise, Function, Signature }
import ./tally { Work }
import ./walk/walk { Charge }

pub data Analysis { signature: Signature, target: Formula?, lines: List<LineCost> }

// All the steps that a line takes, in one call of its function.
pub data LineCost { line: Int, steps: Bound, derivations: List<Derivation> = [] }

// How one of a line's charges was totaled. `opening` says what it's for, and what it takes each
// time.
pub data Derivation { opening: Text, working: List<Text> }

pub fn analyze(exercise: Exercise) -> List<Analysis> { exercise.functions.map(analyze_function) }

fn analyze_function(function: Function) -> Analysis {
  findings = walk.walk(function)
  var lines = Map<Int, LineCost>()
  for charge in findings.charges {
    var derivation = Derivation { opening: opening(charge, findings.symbols), working: [] }
    steps = total_charge(charge, findings.symbols, edit derivation.working)
    edit cost = lines.get_or_insert(charge.line, LineCost {
      line: charge.line,
      steps: :at_most(formula.zero()),
    })

    cost.steps = add(cost.steps, steps)
    cost.derivations.push(derivation)
  }

  Analysis { signature: function.signature, target: function.target, lines: lines.values() }
}

fn opening(charge: Charge, symbols: Symbols) -> Text {
  steps = if charge.steps is :at_most(each_time) { symbols.text(each_time) } else { "unknown" }
  "{charge.cause}{if charge.ends_loop { ", in its loop's last pass" } else { "" }}: {steps}"
}

fn total_charge(charge: Charge, symbols: Symbols, edit working: List<Text>) -> Bound {
  :at_most(each_time) = charge.steps else return charge.steps
  {
    work = tally.total(Work { steps: each_time }, charge.loops, symbols, edit working)
    bound = work.bound()
    if bound != work.steps {
      working.push("raised, so that it's never negative: {symbols.text(bound)}")
    }

    :at_most(bound)
  } catch e {
    :unknown(match e {
      Unknown(why) => why
      TooLarge(_) => too_large(charge.line)
    })
  }
}

fn add(take sum: Bound, more: Bound) -> Bound {
  claim (result is :unknown(_)) == (old sum is :unknown(_) or more is :unknown(_))

  :at_most(earlier) = sum else return sum
  if more is :at_most(steps) { :at_most(earlier.add(steps)) } else { more }
}

// The function's bound.
pub fn Analysis.total(self) -> Bound {
  // One line without a bound leaves the function without one.
  claim (result is :unknown(_)) == any cost in @lines { cost.steps is :unknown(_) }

  var sum = Bound.at_most(formula.zero())
  for cost in @lines { sum = add(sum, cost.steps) }
  sum
}
