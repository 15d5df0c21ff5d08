// Finds a bound for each line of each function, and keeps how it was derived.
import ./callees { Callee, Cost }
import ./formula { Formula }
import ./meaning/point { Point }
import ./meaning/rational { Rational }
import ./picks
import ./recursion/recurrence { Recurrence }
import ./recursion/results
import ./symbols { Bound, Symbols, Unknown, at_line }
import ./syntax { Exercise, Function, Signature }
import ./tally { Work }
import ./term { Term }
import ./verdict
import ./walk/walk { Approach, Charge, Findings, Picks, Place }

// `recursion` explains how the function calls itself, if it does and that was solved. `ways` counts
// the ways to bound each place that has several.
pub data Analysis {
  signature: Signature,
  target: Formula?,
  lines: List<LineCost>,
  recursion: List<Text>,
  ways: Map<Place, Size> = Map(),
}

// All the steps that a line takes, in one call of its function. For a `while` loop, `ending` says
// why it ends.
pub data LineCost {
  line: Int,
  steps: Bound,
  ending: Text? = none,
  derivations: List<Derivation> = [],
}

// How one of a line's charges was totaled. `opening` says what it's for, and what it takes each
// time.
pub data Derivation { opening: Text, working: List<Text> }

// Each function's analysis, and what its callers are told.
type Results = Map<Text, (Analysis, Callee)>

// Returns the functions in the order that they were written.
pub fn analyze(exercise: Exercise) -> List<Analysis> {
  functions = exercise.functions
  libraries = exercise.libraries.map(callees.of_library)

  // A limit on `min` or `max` can change which sizes a bound is in, and so cost a function or its
  // callers their targets. So the exercise is also analyzed with them as plain library calls.
  var plain = Results()
  if callees.calls_extremum(functions, libraries) {
    plain = analyze_all(functions, libraries.map(each => Callee { ..each, extremum: none }), Map())
  }

  var analyses = analyze_all(functions, libraries, plain).map((_, found) => found.0)
  analyses.sort_by(analysis => analysis.signature.line)
  analyses
}

fn analyze_all(functions: [Function], libraries: [Callee], plain: Results) -> Results {
  var known = Map.of(libraries, library => (library.signature.name, library)), all = Results()
  for group in callees.in_order(functions) {
    for at in group {
      signature = functions[at].signature
      known[signature.name] = callees.in_progress(signature)
    }

    for found in group.map(at => analyze_function(functions[at], known)) {
      name = found.1.signature.name
      kept = if plain.get(name) is some(other) { no_worse_than(other, found) } else { found }
      known[name] = kept.1
      all[name] = kept
    }
  }

  all
}

// Returns `found`, unless only the plain analysis meets the target, or only it has a bound.
fn no_worse_than(plain: (Analysis, Callee), found: (Analysis, Callee)) -> (Analysis, Callee) {
  claim result == plain or result == found
  claim if verdict.passes(plain.0) { verdict.passes(result.0) }

  if verdict.passes(plain.0) and not verdict.passes(found.0) { return plain }
  if plain.0.total() is :at_most(_) and found.0.total() is :unknown(_) { plain } else { found }
}

type Recursion = absent | solved(Recurrence) | unsolved(Unknown)

fn solve_recursion(findings: Findings) -> Recursion {
  if findings.indirect is some(why) { return :unsolved(why) }
  first = findings.sites.first() else return :absent
  solved = at_line(first.line, () => recurrence.solve(findings)) catch why { return :unsolved(why) }
  :solved(solved)
}

fn analyze_function(function: Function, known: Map<Text, Callee>) -> (Analysis, Callee) {
  // A function is judged by the target that it was written with.
  claim result.0.target == function.target

  picks.best(picked => analyze_with(picked, function, known))
}

fn analyze_with(picked: Picks, function: Function, known: Map<Text, Callee>) -> (Analysis, Callee) {
  claim result.0.target == function.target

  // An int is only read as a nat if need be, since that can also loosen a bound. A quadratic call
  // on xs[k..] is charged n^2 for an int, but n^2 + k^2 for a nat.
  var findings =
    results.walk_with_limit(function, known, Approach { uses_signs: false, picks: picked })
  var first = total_lines(function, findings, solve_recursion(findings))
  if blames_a_sign(first.0.lines, findings) {
    findings =
      results.walk_with_limit(function, known, Approach { uses_signs: true, picks: picked })
    first = total_lines(function, findings, solve_recursion(findings))
  }

  if findings.sites.is_empty() or findings.indirect is not none or verdict.passes(first.0) {
    return first
  }

  meeting_target(function, known, picked, has_ints: not findings.below_zero.is_empty()) else first
}

// Whether a line is unknown because an int may be far below 0.
fn blames_a_sign(lines: [LineCost], findings: Findings) -> Bool {
  lines.any(
    cost => cost.steps is :unknown(_)
      and findings.below_zero.any(symbol => findings.symbols.limit(symbol) == cost.steps)
  )
}

// Several sizes may each bound a recursion, or limit its result. This tries them all.
fn meeting_target(
  function: Function,
  known: Map<Text, Callee>,
  picked: Picks,
  has_ints: Bool,
) -> (Analysis, Callee)? {
  claim if result is some((analysis, _)) { analysis.target == function.target }

  for uses_signs in [false, true] {
    if uses_signs and not has_ints { break }
    for findings in results.walk_with_each_limit(function, known, Approach {
      uses_signs,
      picks: copy picked,
    }) {
      for solved in recurrence.solve_all(findings) {
        totaled = total_lines(function, findings, :solved(solved))
        if verdict.passes(totaled.0) { return totaled }
      }
    }
  }

  none
}

fn total_lines(function: Function, findings: Findings, recursion: Recursion) -> (Analysis, Callee) {
  claim result.0.target == function.target

  var lines = Map<Int, LineCost>(), works = List<(Work, Formula)>()
  for charge in findings.charges {
    var derivation = Derivation { opening: opening(charge, findings.symbols), working: [] }
    var steps = Bound.at_most(formula.zero())
    parts = at_line(
      charge.line,
      () => total_charge(charge, findings.symbols, recursion, edit derivation.working),
    ) catch why {
      steps = :unknown(why)
      []
    }

    for (_, bound) in parts { steps = add(steps, :at_most(bound)) }
    works.append(parts)
    edit cost = lines.get_or_insert(charge.line, LineCost {
      line: charge.line,
      steps: :at_most(formula.zero()),
      ending: findings.endings.get(charge.line),
    })

    cost.steps = add(cost.steps, steps)
    cost.derivations.push(derivation)
  }

  signature = function.signature
  analysis = Analysis {
    signature,
    target: function.target,
    lines: lines.values(),
    recursion: if recursion is :solved(solved) { solved.explanation() } else { [] },
    ways: findings.ways,
  }

  cost: Cost = if analysis.total() is :at_most(_) {
    :sum_of(callees.condense(works))
  } else {
    :unknown
  }

  (analysis, Callee { signature, cost, result: findings.result })
}

fn opening(charge: Charge, symbols: Symbols) -> Text {
  steps = if charge.steps is :at_most(each_time) { symbols.text(each_time) } else { "unknown" }
  "{charge.cause}{if charge.ends_loop { ", in its loop's last pass" } else { "" }}: {steps}"
}

// Returns the parts of the charge's total, each with its bound.
fn total_charge(
  charge: Charge,
  symbols: Symbols,
  recursion: Recursion,
  edit working: List<Text>,
) -> List<(Work, Formula)> {
  each_time = match charge.steps {
    :at_most(steps) => Work { steps, given: charge.given }
    :unknown(why) => fail why
  }

  work = tally.total(each_time, charge.loops, symbols, edit working)
  match recursion {
    :absent => {
      bound = work.bound()
      if bound != work.steps {
        working.push("raised, so that it's never negative: {symbols.text(bound)}")
      }

      [(work, bound)]
    }
    :solved(solved) => {
      spread = solved.spread(work, charge.facts, charge.line)
      parts = spread.parts.map(part => (part, part.bound()))
      var total = formula.zero()
      for (_, bound) in parts { total.increase(bound) }
      working.push("summed over {spread.method}: {symbols.text(total)}")
      parts
    }
    :unsolved(why) => fail why
  }
}

fn add(take sum: Bound, more: Bound) -> Bound {
  claim (result is :unknown(_)) == (old sum is :unknown(_) or more is :unknown(_))
  claim if result is :at_most(both) and old sum is :at_most(first) and more is :at_most(second) {
    (every each: Term {
      both.weight(each) == first.weight(each).add(second.weight(each))
    }) and every at: Point { both.value(at) == first.value(at).add(second.value(at)) }
  }

  :at_most(earlier) = sum else return sum
  if more is :at_most(steps) { :at_most(earlier.add(steps)) } else { more }
}

// A term's coefficient in the line's bound.
pub spec fn LineCost.weight(self, product: Term) -> Rational {
  if @steps is :at_most(steps) { steps.weight(product) } else { rational.whole(0) }
}

pub spec fn total_weight(lines: [LineCost], product: Term) -> Rational {
  claim if result.top > 0 {
    any cost in lines { cost.weight(product).top > 0 }
  }

  last = lines.last() else return rational.whole(0)
  total_weight(lines[..lines.size - 1], product).add(last.weight(product))
}

pub spec fn total_value(lines: [LineCost], at: Point) -> Rational {
  last = lines.last() else return rational.whole(0)
  earlier = total_value(lines[..lines.size - 1], at)
  if last.steps is :at_most(steps) { earlier.add(steps.value(at)) } else { earlier }
}

// The function's bound.
pub fn Analysis.total(self) -> Bound {
  // One line without a bound leaves the function without one.
  claim (result is :unknown(_)) == any cost in @lines { cost.steps is :unknown(_) }

  // Otherwise it's the sum of the lines' bounds, in each coefficient and at any sizes.
  claim if result is :at_most(steps) {
    (every each: Term { steps.weight(each) == total_weight(@lines, each) })
      and every at: Point { steps.value(at) == total_value(@lines, at) }
  }

  var sum = Bound.at_most(formula.zero())
  for done, cost in @lines {
    invariant if sum is :at_most(steps) {
      (every each: Term { steps.weight(each) == total_weight(@lines[..done], each) })
        and every at: Point { steps.value(at) == total_value(@lines[..done], at) }
    }

    sum = add(sum, cost.steps)
  }

  sum
}
