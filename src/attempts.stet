// Analyzes each function of an exercise in several ways, and decides which attempt is reported.
//
// Each step keeps the attempt that it starts with, unless another does better. From the outside in:
// 1. `analyze` takes the full method, and falls back on the basic one.
// 2. `analyze_by` takes a method, and falls back on the same one without `min` and `max`.
// 3. `with_best_picks` takes the first part of each `while` test, and the first argument of each
//    `min` and `max`. It tries others for a line that's unknown, or a target that's missed.
// 4. `with_best_reading` reads ints as nats if a line needs it, and keeps widths if that's cheaper.
// 5. `with_other_measure` solves a recursion by its other sizes, if the first misses the target.
import ./analysis { Analysis, Attempt, LineCost, Recursion, total_lines }
import ./callees { Callee, Ordered }
import ./growth
import ./methods { Method }
import ./picks
import ./ranges
import ./recursion/recurrence
import ./recursion/results
import ./symbols { at_line }
import ./syntax { Exercise, Function }
import ./verdict
import ./walk/walk { Approach, Findings }

// The attempt that's kept for each function, by its name.
type Attempts = Map<Text, Attempt>

// Returns the functions in the order that they were written.
pub fn analyze(exercise: Exercise) -> List<Analysis> {
  var all = analyze_by(methods.full, exercise)
  if may_have_cost_a_target(all, exercise) {
    // Every caller has been charged by now, so this fallback only changes a function's own report.
    simpler = analyze_by(methods.basic, exercise)
    for _, edit attempt in all { attempt = with_fallback(attempt, simpler) }
  }

  all.map((_, attempt) => attempt.analysis).sorted_by(each => each.signature.line)
}

// The full method can let a function meet its target by other sizes, and so cost a caller its own.
fn may_have_cost_a_target(all: Attempts, exercise: Exercise) -> Bool {
  called = callees.called_by(exercise.functions)
  all.any((_, attempt) => not verdict.passes(attempt.analysis))
    and all.any((name, attempt) => called.has(name) and attempt.analysis.target is not none)
}

fn analyze_by(method: Method, exercise: Exercise) -> Attempts {
  functions = exercise.functions
  libraries = exercise.libraries.map(callees.of_library)
  called = callees.called_by(functions)
  has_extremes =
    libraries.any(each => each.extremum is not none and called.has(each.signature.name))
  simpler = if method.limits_extremes and has_extremes {
    analyze_by(method.without_extremes(), exercise)
  } else {
    Attempts()
  }

  var known = Map.of(libraries, library => (library.signature.name, library)), all = Attempts()
  for group in callees.callees_first(functions) {
    for at in group {
      signature = functions[at].signature
      known[signature.name] = callees.in_progress(signature)
    }

    first_attempts =
      group.map(at => (at, with_best_picks(functions[at], known, Approach { method })))
    for (at, first) in take first_attempts {
      // This fallback comes before the function's callers, so they're charged what it keeps.
      var kept = with_fallback(first, simpler)
      name = functions[at].signature.name
      if method.finds_widths and called.has(name) and kept.analysis.recursion.is_empty() {
        kept.callee.ordered = analyze_in_widths(functions[at], kept.callee, known, method)
      }

      known[name] = kept.callee
      all[name] = kept
    }
  }

  all
}

// `simpler` has each function's attempt by a simpler method, or is empty if none was needed.
fn with_fallback(take found: Attempt, simpler: Attempts) -> Attempt {
  fallback = simpler.get(found.analysis.signature.name) else return found
  no_worse_than(fallback, found)
}

// Returns `found`, unless only the fallback meets the target, or only it has a bound.
fn no_worse_than(fallback: Attempt, found: Attempt) -> Attempt {
  claim result == fallback or result == found
  claim if verdict.passes(fallback.analysis) { verdict.passes(result.analysis) }

  if verdict.passes(fallback.analysis) and not verdict.passes(found.analysis) { return fallback }
  if fallback.analysis.total() is :at_most(_) and found.analysis.total() is :unknown(_) {
    fallback
  } else {
    found
  }
}

// Analyzes it a second time, for the calls whose arguments are in order. It mustn't recurse.
fn analyze_in_widths(
  function: Function,
  callee: Callee,
  known: Map<Text, Callee>,
  method: Method,
) -> Ordered? {
  bases = try ranges.find(callee)
  untargeted = Function { ..function, target: none }
  found = with_best_picks(untargeted, known, Approach { method, keeps_widths: true, bases }).callee
  signature = ranges.with_widths(function.signature, bases)
  Ordered { bases, signature, cost: found.cost, result: found.result }
}

fn with_best_picks(function: Function, known: Map<Text, Callee>, approach: Approach) -> Attempt {
  // A function is judged by the target that it was written with.
  claim result.analysis.target == function.target

  picks.best(picked => with_best_reading(function, known, Approach { ..approach, picks: picked }))
}

// Reads ints as nats, and keeps widths, only where that helps.
fn with_best_reading(
  function: Function,
  known: Map<Text, Callee>,
  take approach: Approach,
) -> Attempt {
  claim result.analysis.target == function.target

  var findings = results.walk_with_limit(function, known, approach)
  var best = total_lines(function, findings, solve_recursion(findings))

  // Reading an int as a nat can also loosen a bound. A quadratic call on xs[k..] is charged n^2 for
  // an int, but n^2 + k^2 for a nat.
  if blames_a_sign(best.analysis.lines, findings) {
    approach.uses_signs = true
    findings = results.walk_with_limit(function, known, approach)
    best = total_lines(function, findings, solve_recursion(findings))
  }

  // So can keeping a width, since the square of hi - lo is charged hi^2 + lo^2.
  if findings.has_widths and not approach.keeps_widths {
    approach.keeps_widths = true
    with_widths = results.walk_with_limit(function, known, approach)
    other = total_lines(function, with_widths, solve_recursion(with_widths))
    if is_cheaper(other.analysis, best.analysis) { best = other }
  }

  is_recursion = not findings.sites.is_empty() and findings.indirect is none
  if not is_recursion or verdict.passes(best.analysis) { return best }
  with_other_measure(function, known, readings(findings)) else best
}

// Solves it by the first measure that fits.
fn solve_recursion(findings: Findings) -> Recursion {
  if findings.indirect is some(why) { return :unsolved(why) }
  first = findings.sites.first() else return :absent
  solved = at_line(first.line, () => recurrence.solve(findings)) catch why { return :unsolved(why) }
  :solved(solved)
}

// Whether a line is unknown because an int may be far below 0.
fn blames_a_sign(lines: [LineCost], findings: Findings) -> Bool {
  lines.any(
    cost => cost.steps is :unknown(_)
      and findings.below_zero.any(symbol => findings.symbols.limit(symbol) == cost.steps)
  )
}

// Whether a's bound grows more slowly, or it's the only one with a bound.
fn is_cheaper(a: Analysis, b: Analysis) -> Bool {
  :at_most(steps) = a.total() else return false
  :at_most(usual) = b.total() else return true
  growth.is_cheaper(steps, usual)
}

// Returns each way to read the function's ints and widths that could make a difference.
fn readings(findings: Findings) -> List<Approach> {
  var all: List<Approach> = [
    Approach { ..findings.approach, uses_signs: false, keeps_widths: false },
  ]
  if not findings.below_zero.is_empty() { all.push(Approach { ..all[0], uses_signs: true }) }
  if findings.has_widths {
    all.append(all.map(each => Approach { ..each, keeps_widths: true }))
  }

  all
}

// Several sizes may each bound a recursion, or limit its result. Returns the first attempt by any
// of them that meets the target.
fn with_other_measure(
  function: Function,
  known: Map<Text, Callee>,
  approaches: [Approach],
) -> Attempt? {
  claim if result is some(found) { found.analysis.target == function.target }

  for approach in approaches {
    for findings in results.walk_with_each_limit(function, known, approach) {
      for solved in recurrence.solve_all(findings) {
        attempt = total_lines(function, findings, :solved(solved))
        if verdict.passes(attempt.analysis) { return attempt }
      }
    }
  }

  none
}
