// Analyzes each function of an exercise in several ways, and decides which attempt is reported.
import ./analysis { Analysis, Attempt, LineCost, Recursion, total_lines }
import ./callees { Callee, Ordered }
import ./growth
import ./picks
import ./ranges
import ./recursion/recurrence
import ./recursion/results
import ./symbols { at_line }
import ./syntax { Exercise, Function }
import ./verdict
import ./walk/walk { Approach, Findings }

// The attempt that's kept for each function, by its name.
type Attempts = Map<Text, Attempt>

// Returns the functions in the order that they were written.
pub fn analyze(exercise: Exercise) -> List<Analysis> {
  var all = analyze_exercise(exercise, is_coarse: false)

  // A closer look can let a function meet its target by other sizes, and so cost its callers
  // theirs.
  called = callees.called_by(exercise.functions)
  if all.any((_, found) => not verdict.passes(found.analysis))
      and all.any((name, found) => called.has(name) and found.analysis.target is not none) {
    for name, coarse in analyze_exercise(exercise, is_coarse: true) {
      edit found = all.get(name) else panic("both have each function")
      found = no_worse_than(coarse, found)
    }
  }

  all.map((_, found) => found.analysis).sorted_by(each => each.signature.line)
}

fn analyze_exercise(exercise: Exercise, is_coarse: Bool) -> Attempts {
  functions = exercise.functions
  libraries = exercise.libraries.map(callees.of_library)

  // A limit on `min` or `max` can change which sizes a bound is in, and so cost a function or its
  // callers their targets. So the exercise is also analyzed with them as plain library calls.
  var plain = Attempts()
  if callees.calls_extremum(functions, libraries) {
    unlimited = libraries.map(each => Callee { ..each, extremum: none })
    plain = analyze_all(functions, unlimited, Map(), is_coarse)
  }

  analyze_all(functions, libraries, plain, is_coarse)
}

fn analyze_all(
  functions: [Function],
  libraries: [Callee],
  plain: Attempts,
  is_coarse: Bool,
) -> Attempts {
  var known = Map.of(libraries, library => (library.signature.name, library)), all = Attempts()
  called = callees.called_by(functions)
  approach = Approach { is_coarse }
  for group in callees.callees_first(functions) {
    for at in group {
      signature = functions[at].signature
      known[signature.name] = callees.in_progress(signature)
    }

    for (at, found) in group.map(at => (at, with_best_picks(functions[at], known, approach))) {
      name = functions[at].signature.name
      var kept = if plain.get(name) is some(other) { no_worse_than(other, found) } else { found }
      if called.has(name) and kept.analysis.recursion.is_empty() and not is_coarse {
        kept.callee.ordered = analyze_in_widths(functions[at], kept.callee, known)
      }

      known[name] = kept.callee
      all[name] = kept
    }
  }

  all
}

// Returns `found`, unless only the plain analysis meets the target, or only it has a bound.
fn no_worse_than(plain: Attempt, found: Attempt) -> Attempt {
  claim result == plain or result == found
  claim if verdict.passes(plain.analysis) { verdict.passes(result.analysis) }

  if verdict.passes(plain.analysis) and not verdict.passes(found.analysis) { return plain }
  if plain.analysis.total() is :at_most(_) and found.analysis.total() is :unknown(_) {
    plain
  } else {
    found
  }
}

// Analyzes it a second time, for the calls whose arguments are in order. It mustn't recurse.
fn analyze_in_widths(function: Function, callee: Callee, known: Map<Text, Callee>) -> Ordered? {
  bases = try ranges.find(callee)
  untargeted = Function { ..function, target: none }
  found = with_best_picks(untargeted, known, Approach { keeps_widths: true, bases }).callee
  signature = ranges.with_widths(function.signature, bases)
  Ordered { bases, signature, cost: found.cost, result: found.result }
}

fn with_best_picks(function: Function, known: Map<Text, Callee>, approach: Approach) -> Attempt {
  // A function is judged by the target that it was written with.
  claim result.analysis.target == function.target

  picks.best(picked => with_best_reading(function, known, Approach { ..approach, picks: picked }))
}

// Reads ints as nats, and keeps widths, only where that helps.
fn with_best_reading(
  function: Function,
  known: Map<Text, Callee>,
  take approach: Approach,
) -> Attempt {
  claim result.analysis.target == function.target

  var findings = results.walk_with_limit(function, known, approach)
  var best = total_lines(function, findings, solve_recursion(findings))

  // Reading an int as a nat can also loosen a bound. A quadratic call on xs[k..] is charged n^2 for
  // an int, but n^2 + k^2 for a nat.
  if blames_a_sign(best.analysis.lines, findings) {
    approach.uses_signs = true
    findings = results.walk_with_limit(function, known, approach)
    best = total_lines(function, findings, solve_recursion(findings))
  }

  // So can keeping a width, since the square of hi - lo is charged hi^2 + lo^2.
  if findings.has_widths and not approach.keeps_widths {
    approach.keeps_widths = true
    with_widths = results.walk_with_limit(function, known, approach)
    other = total_lines(function, with_widths, solve_recursion(with_widths))
    if is_cheaper(other.analysis, best.analysis) { best = other }
  }

  is_recursion = not findings.sites.is_empty() and findings.indirect is none
  if not is_recursion or verdict.passes(best.analysis) { return best }
  with_other_measure(function, known, readings(findings)) else best
}

// Solves it by the first measure that fits.
fn solve_recursion(findings: Findings) -> Recursion {
  if findings.indirect is some(why) { return :unsolved(why) }
  first = findings.sites.first() else return :absent
  solved = at_line(first.line, () => recurrence.solve(findings)) catch why { return :unsolved(why) }
  :solved(solved)
}

// Whether a line is unknown because an int may be far below 0.
fn blames_a_sign(lines: [LineCost], findings: Findings) -> Bool {
  lines.any(
    cost => cost.steps is :unknown(_)
      and findings.below_zero.any(symbol => findings.symbols.limit(symbol) == cost.steps)
  )
}

// Whether a's bound grows more slowly, or it's the only one with a bound.
fn is_cheaper(a: Analysis, b: Analysis) -> Bool {
  :at_most(steps) = a.total() else return false
  :at_most(usual) = b.total() else return true
  growth.is_cheaper(steps, usual)
}

// Returns each way to read the function's ints and widths that could make a difference.
fn readings(findings: Findings) -> List<Approach> {
  var all: List<Approach> = [
    Approach { ..findings.approach, uses_signs: false, keeps_widths: false },
  ]
  if not findings.below_zero.is_empty() { all.push(Approach { ..all[0], uses_signs: true }) }
  if findings.has_widths {
    all.append(all.map(each => Approach { ..each, keeps_widths: true }))
  }

  all
}

// Several sizes may each bound a recursion, or limit its result. Returns the first attempt by any
// of them that meets the target.
fn with_other_measure(
  function: Function,
  known: Map<Text, Callee>,
  approaches: [Approach],
) -> Attempt? {
  claim if result is some(found) { found.analysis.target == function.target }

  for approach in approaches {
    for findings in results.walk_with_each_limit(function, known, approach) {
      for solved in recurrence.solve_all(findings) {
        attempt = total_lines(function, findings, :solved(solved))
        if verdict.passes(attempt.analysis) { return attempt }
      }
    }
  }

  none
}
