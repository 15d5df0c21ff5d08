// Totals a walk's charges into a bound for each line of a function, and keeps how it was derived.
import ./callees { Callee, Cost }
import ./formula { Formula }
import ./meaning/point { Point }
import ./meaning/rational { Rational }
import ./recursion/recurrence { Recurrence }
import ./symbols { Bound, Symbols, Unknown, at_line }
import ./syntax { Function, Signature }
import ./tally { Work }
import ./term { Term }
import ./walk/walk { Charge, Findings, Picks, Place }

// `recursion` explains how the function calls itself, if it does and that was solved.
pub data Analysis {
  signature: Signature,
  target: Formula?,
  lines: List<LineCost>,
  recursion: List<Text>,
}

// All the steps that a line takes, in one call of its function. For a `while` loop, `ending` says
// why it ends.
pub data LineCost {
  line: Int,
  steps: Bound,
  ending: Text? = none,
  derivations: List<Derivation> = [],
}

// How one of a line's charges was totaled. `opening` says what it's for, and what it takes each
// time.
pub data Derivation { opening: Text, working: List<Text> }

// What one walk of a function comes to: its analysis, and what its callers are told. It took these
// `picks`, and `ways` counts the ways to bound each place that has several.
pub data Attempt { analysis: Analysis, callee: Callee, picks: Picks, ways: Map<Place, Size> }

pub type Recursion = absent | solved(Recurrence) | unsolved(Unknown)

pub fn total_lines(function: Function, findings: Findings, recursion: Recursion) -> Attempt {
  claim result.analysis.target == function.target

  var lines = Map<Int, LineCost>(), works = List<(Work, Formula)>()
  for charge in findings.charges {
    var derivation = Derivation { opening: opening(charge, findings.symbols), working: [] }
    var steps = Bound.at_most(formula.zero())
    parts = at_line(
      charge.line,
      () => total_charge(charge, findings.symbols, recursion, edit derivation.working),
    ) catch why {
      steps = :unknown(why)
      []
    }

    for (_, bound) in parts { steps = add(steps, :at_most(bound)) }
    works.append(parts)
    edit cost = lines.get_or_insert(charge.line, LineCost {
      line: charge.line,
      steps: :at_most(formula.zero()),
      ending: findings.endings.get(charge.line),
    })

    cost.steps = add(cost.steps, steps)
    cost.derivations.push(derivation)
  }

  signature = function.signature
  analysis = Analysis {
    signature,
    target: function.target,
    lines: lines.values(),
    recursion: if recursion is :solved(solved) { solved.explanation() } else { [] },
  }

  cost: Cost = if analysis.total() is :at_most(_) {
    :sum_of(callees.condense(works))
  } else {
    :unknown
  }

  callee = Callee { signature, cost, result: findings.result }
  Attempt { analysis, callee, picks: findings.approach.picks, ways: findings.ways }
}

fn opening(charge: Charge, symbols: Symbols) -> Text {
  steps = if charge.steps is :at_most(each_time) { symbols.text(each_time) } else { "unknown" }
  "{charge.cause}{if charge.ends_loop { ", in its loop's last pass" } else { "" }}: {steps}"
}

// Returns the parts of the charge's total, each with its bound.
fn total_charge(
  charge: Charge,
  symbols: Symbols,
  recursion: Recursion,
  edit working: List<Text>,
) -> List<(Work, Formula)> {
  each_time = match charge.steps {
    :at_most(steps) => Work { steps, given: charge.given }
    :unknown(why) => fail why
  }

  work = tally.total(each_time, charge.loops, symbols, edit working)
  match recursion {
    :absent => {
      bound = work.bound()
      if bound != work.steps {
        working.push("raised, so that it's never negative: {symbols.text(bound)}")
      }

      [(work, bound)]
    }
    :solved(solved) => {
      spread = solved.spread(work, charge)
      parts = spread.parts.map(part => (part, part.bound()))
      var total = formula.zero()
      for (_, bound) in parts { total.increase(bound) }
      working.push("summed over {spread.method}: {symbols.text(total)}")
      parts
    }
    :unsolved(why) => fail why
  }
}

fn add(take sum: Bound, more: Bound) -> Bound {
  claim (result is :unknown(_)) == (old sum is :unknown(_) or more is :unknown(_))
  claim if result is :at_most(both) and old sum is :at_most(first) and more is :at_most(second) {
    (every each: Term {
      both.weight(each) == first.weight(each).add(second.weight(each))
    }) and every at: Point { both.value(at) == first.value(at).add(second.value(at)) }
  }

  :at_most(earlier) = sum else return sum
  if more is :at_most(steps) { :at_most(earlier.add(steps)) } else { more }
}

// A term's coefficient in the line's bound.
pub spec fn LineCost.weight(self, product: Term) -> Rational {
  if @steps is :at_most(steps) { steps.weight(product) } else { rational.whole(0) }
}

pub spec fn total_weight(lines: [LineCost], product: Term) -> Rational {
  claim if result.top > 0 {
    any cost in lines { cost.weight(product).top > 0 }
  }

  last = lines.last() else return rational.whole(0)
  total_weight(lines[..lines.size - 1], product).add(last.weight(product))
}

pub spec fn total_value(lines: [LineCost], at: Point) -> Rational {
  last = lines.last() else return rational.whole(0)
  earlier = total_value(lines[..lines.size - 1], at)
  if last.steps is :at_most(steps) { earlier.add(steps.value(at)) } else { earlier }
}

// The function's bound.
pub fn Analysis.total(self) -> Bound {
  // One line without a bound leaves the function without one.
  claim (result is :unknown(_)) == any cost in @lines { cost.steps is :unknown(_) }

  // Otherwise it's the sum of the lines' bounds, in each coefficient and at any sizes.
  claim if result is :at_most(steps) {
    (every each: Term { steps.weight(each) == total_weight(@lines, each) })
      and every at: Point { steps.value(at) == total_value(@lines, at) }
  }

  var sum = Bound.at_most(formula.zero())
  for done, cost in @lines {
    invariant if sum is :at_most(steps) {
      (every each: Term { steps.weight(each) == total_weight(@lines[..done], each) })
        and every at: Point { steps.value(at) == total_value(@lines[..done], at) }
    }

    sum = add(sum, cost.steps)
  }

  sum
}
