// Limits the size of what a recursive function returns, which merge sort's cost depends on.
//
// It guesses a limit, and checks it by induction: supposing that each recursive call keeps to the
// limit, does every `return`?
import /src/callees { Callee }
import /src/formula { Formula, variable }
import /src/symbols { Span }
import /src/syntax { Function }
import /src/walk/walk { Approach, Findings }
import ./measure

// Walks the function with the first limit that holds, or else with none.
pub fn walk_with_limit(
  function: Function,
  callees: Map<Text, Callee>,
  approach: Approach,
) -> Findings {
  plain = walk.walk(function, callees, approach)
  for guess in guesses(plain, function.signature.name) {
    if walk_within(guess, function, callees, approach) is some(findings) { return findings }
  }

  plain
}

// Walks it with each limit that holds, but for those that only add to an earlier one.
pub fn walk_with_each_limit(
  function: Function,
  callees: Map<Text, Callee>,
  approach: Approach,
) -> List<Findings> {
  plain = walk.walk(function, callees, approach)
  var limits = List<Formula>(), walks = List<Findings>()
  for guess in guesses(plain, function.signature.name) {
    if limits.any(limit => guess.sub(limit).has_no_minus()) { continue }
    walks.push(walk_within(guess, function, callees, approach) else continue)
    limits.push(guess)
  }

  if walks.is_empty() { [plain] } else { walks }
}

// Returns none if the limit isn't shown to hold.
fn walk_within(
  limit: Formula,
  function: Function,
  callees: Map<Text, Callee>,
  approach: Approach,
) -> Findings? {
  findings = walk.walk(function, callees, approach, promise: limit)
  if not keeps_to(limit, findings) { return none }
  Findings { ..findings, result: Span { low: none, high: :at_most(limit.positive_part()) } }
}

// There are none unless it recurses, and its result or a line's steps have no limit without one.
fn guesses(findings: Findings, name: Str) -> List<Formula> {
  if findings.sites.is_empty() { return [] }

  var shapes = measure.candidates(findings)
  for second in 0..findings.symbols.size_count {
    for first in 0..second { shapes.push_unique(variable(first).add(variable(second))) }
  }

  shapes.append(shapes.map(shape => shape.plus(1)))
  :at_most(most) = findings.result.high else return shapes
  if not uses_result_of(name, findings) { return [] }

  // The `return`s have a limit of their own. A difference may improve on it, as hi - lo does on hi.
  shapes.filter(shape => not shape.has_no_minus() and most.sub(shape).has_no_minus()) + [most]
}

// Whether some steps are unknown for want of a limit on what the function returns.
fn uses_result_of(name: Str, findings: Findings) -> Bool {
  symbols = findings.symbols
  findings.charges.any(charge => {
    var amounts = charge.loops.map(each => each.to)
    if charge.steps is :at_most(steps) { amounts.push(steps) }
    amounts.any(
      amount => symbols.highest(amount, symbols.size_count, charge.line) is :unknown(why)
        and why.unlimited_result == name
    )
  })
}

// A limit that's negative, as high - low can be, counts as 0.
fn keeps_to(limit: Formula, findings: Findings) -> Bool {
  findings.returns.all(returned => {
    returned.size.is_zero() or findings.symbols.shows(limit.sub(returned.size), returned.facts)
  })
}
