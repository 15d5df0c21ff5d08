// Finds a bound for each line of each function, and keeps how it was derived.
import ./callees { Callee, Cost, Ordered }
import ./formula { Formula }
import ./growth
import ./meaning/point { Point }
import ./meaning/rational { Rational }
import ./picks
import ./ranges
import ./recursion/recurrence { Recurrence }
import ./recursion/results
import ./symbols { Bound, Symbols, Unknown, at_line }
import ./syntax { Exercise, Function, Signature }
import ./tally { Work }
import ./term { Term }
import ./verdict
import ./walk/walk { Approach, Charge, Findings, Place }

// `recursion` explains how the function calls itself, if it does and that was solved. `ways` counts
// the ways to bound each place that has several.
pub data Analysis {
  signature: Signature,
  target: Formula?,
  lines: List<LineCost>,
  recursion: List<Text>,
  ways: Map<Place, Size> = Map(),
}

// All the steps that a line takes, in one call of its function. For a `while` loop, `ending` says
// why it ends.
pub data LineCost {
  line: Int,
  steps: Bound,
  ending: Text? = none,
  derivations: List<Derivation> = [],
}

// How one of a line's charges was totaled. `opening` says what it's for, and what it takes each
// time.
pub data Derivation { opening: Text, working: List<Text> }

// Each function's analysis, and what its callers are told.
type Results = Map<Text, (Analysis, Callee)>

// Returns the functions in the order that they were written.
pub fn analyze(exercise: Exercise) -> List<Analysis> {
  var all = analyze_exercise(exercise, is_coarse: false)

  // A closer look can let a function meet its target by other sizes, and so cost its callers
  // theirs.
  called = callees.called_by(exercise.functions)
  if all.any((_, found) => not verdict.passes(found.0))
      and all.any((name, found) => called.has(name) and found.0.target is not none) {
    for name, coarse in analyze_exercise(exercise, is_coarse: true) {
      edit found = all.get(name) else panic("both have each function")
      found = no_worse_than(coarse, found)
    }
  }

  all.map((_, found) => found.0).sorted_by(analysis => analysis.signature.line)
}

fn analyze_exercise(exercise: Exercise, is_coarse: Bool) -> Results {
  functions = exercise.functions
  libraries = exercise.libraries.map(callees.of_library)

  // A limit on `min` or `max` can change which sizes a bound is in, and so cost a function or its
  // callers their targets. So the exercise is also analyzed with them as plain library calls.
  var plain = Results()
  if callees.calls_extremum(functions, libraries) {
    unlimited = libraries.map(each => Callee { ..each, extremum: none })
    plain = analyze_all(functions, unlimited, Map(), is_coarse)
  }

  analyze_all(functions, libraries, plain, is_coarse)
}

fn analyze_all(
  functions: [Function],
  libraries: [Callee],
  plain: Results,
  is_coarse: Bool,
) -> Results {
  var known = Map.of(libraries, library => (library.signature.name, library)), all = Results()
  called = callees.called_by(functions)
  for group in callees.callees_first(functions) {
    for at in group {
      signature = functions[at].signature
      known[signature.name] = callees.in_progress(signature)
    }

    for (at, found) in group.map(at => (at, analyze_function(functions[at], known, is_coarse))) {
      name = found.1.signature.name
      var kept = if plain.get(name) is some(other) { no_worse_than(other, found) } else { found }
      if called.has(name) and kept.0.recursion.is_empty() and not is_coarse {
        kept.1.ordered = analyze_in_widths(functions[at], kept.1, known)
      }

      known[name] = kept.1
      all[name] = kept
    }
  }

  all
}

// Returns `found`, unless only the plain analysis meets the target, or only it has a bound.
fn no_worse_than(plain: (Analysis, Callee), found: (Analysis, Callee)) -> (Analysis, Callee) {
  claim result == plain or result == found
  claim if verdict.passes(plain.0) { verdict.passes(result.0) }

  if verdict.passes(plain.0) and not verdict.passes(found.0) { return plain }
  if plain.0.total() is :at_most(_) and found.0.total() is :unknown(_) { plain } else { found }
}

type Recursion = absent | solved(Recurrence) | unsolved(Unknown)

fn solve_recursion(findings: Findings) -> Recursion {
  if findings.indirect is some(why) { return :unsolved(why) }
  first = findings.sites.first() else return :absent
  solved = at_line(first.line, () => recurrence.solve(findings)) catch why { return :unsolved(why) }
  :solved(solved)
}

fn analyze_function(
  function: Function,
  known: Map<Text, Callee>,
  is_coarse: Bool,
) -> (Analysis, Callee) {
  // A function is judged by the target that it was written with.
  claim result.0.target == function.target

  picks.best(picked => analyze_with(Approach { picks: copy picked, is_coarse }, function, known))
}

// Analyzes it a second time, for the calls whose arguments are in order. It mustn't recurse.
fn analyze_in_widths(function: Function, callee: Callee, known: Map<Text, Callee>) -> Ordered? {
  bases = try ranges.find(callee)
  untargeted = Function { ..function, target: none }
  (_, found) = picks.best(picked => {
    analyze_with(Approach { picks: copy picked, keeps_widths: true, bases }, untargeted, known)
  })

  signature = ranges.with_widths(function.signature, bases)
  Ordered { bases, signature, cost: found.cost, result: found.result }
}

fn analyze_with(
  take approach: Approach,
  function: Function,
  known: Map<Text, Callee>,
) -> (Analysis, Callee) {
  claim result.0.target == function.target

  // An int is only read as a nat if need be, since that can also loosen a bound. A quadratic call
  // on xs[k..] is charged n^2 for an int, but n^2 + k^2 for a nat.
  var findings = results.walk_with_limit(function, known, approach)
  var first = total_lines(function, findings, solve_recursion(findings))
  if blames_a_sign(first.0.lines, findings) {
    approach.uses_signs = true
    findings = results.walk_with_limit(function, known, approach)
    first = total_lines(function, findings, solve_recursion(findings))
  }

  // So can keeping a width, since the square of hi - lo is charged hi^2 + lo^2.
  if findings.has_widths and not approach.keeps_widths {
    approach.keeps_widths = true
    with_widths = results.walk_with_limit(function, known, approach)
    other = total_lines(function, with_widths, solve_recursion(with_widths))
    if other.0.is_cheaper_than(first.0) { first = other }
  }

  if findings.sites.is_empty() or findings.indirect is not none or verdict.passes(first.0) {
    return first
  }

  meeting_target(function, known, approaches(approach, findings)) else first
}

// Whether its bound grows more slowly, or it's the only one with a bound.
fn Analysis.is_cheaper_than(self, other: Analysis) -> Bool {
  :at_most(steps) = @total() else return false
  :at_most(usual) = other.total() else return true
  growth.is_cheaper(steps, usual)
}

// Whether a line is unknown because an int may be far below 0.
fn blames_a_sign(lines: [LineCost], findings: Findings) -> Bool {
  lines.any(
    cost => cost.steps is :unknown(_)
      and findings.below_zero.any(symbol => findings.symbols.limit(symbol) == cost.steps)
  )
}

// Returns each way to walk the function that could make a difference.
fn approaches(tried: Approach, findings: Findings) -> List<Approach> {
  var all: List<Approach> = [Approach { ..tried, uses_signs: false, keeps_widths: false }]
  if not findings.below_zero.is_empty() { all.push(Approach { ..all[0], uses_signs: true }) }
  if findings.has_widths {
    all.append(all.map(each => Approach { ..each, keeps_widths: true }))
  }

  all
}

// Several sizes may each bound a recursion, or limit its result. This tries them all.
fn meeting_target(
  function: Function,
  known: Map<Text, Callee>,
  ways: [Approach],
) -> (Analysis, Callee)? {
  claim if result is some((analysis, _)) { analysis.target == function.target }

  for approach in ways {
    for findings in results.walk_with_each_limit(function, known, approach) {
      for solved in recurrence.solve_all(findings) {
        totaled = total_lines(function, findings, :solved(solved))
        if verdict.passes(totaled.0) { return totaled }
      }
    }
  }

  none
}

fn total_lines(function: Function, findings: Findings, recursion: Recursion) -> (Analysis, Callee) {
  claim result.0.target == function.target

  var lines = Map<Int, LineCost>(), works = List<(Work, Formula)>()
  for charge in findings.charges {
    var derivation = Derivation { opening: opening(charge, findings.symbols), working: [] }
    var steps = Bound.at_most(formula.zero())
    parts = at_line(
      charge.line,
      () => total_charge(charge, findings.symbols, recursion, edit derivation.working),
    ) catch why {
      steps = :unknown(why)
      []
    }

    for (_, bound) in parts { steps = add(steps, :at_most(bound)) }
    works.append(parts)
    edit cost = lines.get_or_insert(charge.line, LineCost {
      line: charge.line,
      steps: :at_most(formula.zero()),
      ending: findings.endings.get(charge.line),
    })

    cost.steps = add(cost.steps, steps)
    cost.derivations.push(derivation)
  }

  signature = function.signature
  analysis = Analysis {
    signature,
    target: function.target,
    lines: lines.values(),
    recursion: if recursion is :solved(solved) { solved.explanation() } else { [] },
    ways: findings.ways,
  }

  cost: Cost = if analysis.total() is :at_most(_) {
    :sum_of(callees.condense(works))
  } else {
    :unknown
  }

  (analysis, Callee { signature, cost, result: findings.result })
}

fn opening(charge: Charge, symbols: Symbols) -> Text {
  steps = if charge.steps is :at_most(each_time) { symbols.text(each_time) } else { "unknown" }
  "{charge.cause}{if charge.ends_loop { ", in its loop's last pass" } else { "" }}: {steps}"
}

// Returns the parts of the charge's total, each with its bound.
fn total_charge(
  charge: Charge,
  symbols: Symbols,
  recursion: Recursion,
  edit working: List<Text>,
) -> List<(Work, Formula)> {
  each_time = match charge.steps {
    :at_most(steps) => Work { steps, given: charge.given }
    :unknown(why) => fail why
  }

  work = tally.total(each_time, charge.loops, symbols, edit working)
  match recursion {
    :absent => {
      bound = work.bound()
      if bound != work.steps {
        working.push("raised, so that it's never negative: {symbols.text(bound)}")
      }

      [(work, bound)]
    }
    :solved(solved) => {
      spread = solved.spread(work, charge)
      parts = spread.parts.map(part => (part, part.bound()))
      var total = formula.zero()
      for (_, bound) in parts { total.increase(bound) }
      working.push("summed over {spread.method}: {symbols.text(total)}")
      parts
    }
    :unsolved(why) => fail why
  }
}

fn add(take sum: Bound, more: Bound) -> Bound {
  claim (result is :unknown(_)) == (old sum is :unknown(_) or more is :unknown(_))
  claim if result is :at_most(both) and old sum is :at_most(first) and more is :at_most(second) {
    (every each: Term {
      both.weight(each) == first.weight(each).add(second.weight(each))
    }) and every at: Point { both.value(at) == first.value(at).add(second.value(at)) }
  }

  :at_most(earlier) = sum else return sum
  if more is :at_most(steps) { :at_most(earlier.add(steps)) } else { more }
}

// A term's coefficient in the line's bound.
pub spec fn LineCost.weight(self, product: Term) -> Rational {
  if @steps is :at_most(steps) { steps.weight(product) } else { rational.whole(0) }
}

pub spec fn total_weight(lines: [LineCost], product: Term) -> Rational {
  claim if result.top > 0 {
    any cost in lines { cost.weight(product).top > 0 }
  }

  last = lines.last() else return rational.whole(0)
  total_weight(lines[..lines.size - 1], product).add(last.weight(product))
}

pub spec fn total_value(lines: [LineCost], at: Point) -> Rational {
  last = lines.last() else return rational.whole(0)
  earlier = total_value(lines[..lines.size - 1], at)
  if last.steps is :at_most(steps) { earlier.add(steps.value(at)) } else { earlier }
}

// The function's bound.
pub fn Analysis.total(self) -> Bound {
  // One line without a bound leaves the function without one.
  claim (result is :unknown(_)) == any cost in @lines { cost.steps is :unknown(_) }

  // Otherwise it's the sum of the lines' bounds, in each coefficient and at any sizes.
  claim if result is :at_most(steps) {
    (every each: Term { steps.weight(each) == total_weight(@lines, each) })
      and every at: Point { steps.value(at) == total_value(@lines, at) }
  }

  var sum = Bound.at_most(formula.zero())
  for done, cost in @lines {
    invariant if sum is :at_most(steps) {
      (every each: Term { steps.weight(each) == total_weight(@lines[..done], each) })
        and every at: Point { steps.value(at) == total_value(@lines[..done], at) }
    }

    sum = add(sum, cost.steps)
  }

  sum
}
