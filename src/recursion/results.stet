// Limits the size of what a recursive function returns, which merge sort's cost depends on.
//
// It guesses a limit, and checks it by induction: supposing that each recursive call keeps to the
// limit, does every `return`?
import /src/callees { Callee }
import /src/formula { Formula, variable }
import /src/symbols { Span }
import /src/syntax { Function }
import /src/walk/walk { Approach, Findings }
import ./measure

// Walks the function with the first limit that holds, or else with none.
pub fn walk_with_limit(
  function: Function,
  callees: Map<Text, Callee>,
  approach: Approach,
) -> Findings {
  plain = walk.walk(function, callees, approach)
  for guess in guesses(plain) {
    if walk_within(guess, function, callees, approach) is some(findings) { return findings }
  }

  plain
}

// Walks it with each limit that holds, but for those that only add to an earlier one.
pub fn walk_with_each_limit(
  function: Function,
  callees: Map<Text, Callee>,
  approach: Approach,
) -> List<Findings> {
  plain = walk.walk(function, callees, approach)
  var limits = List<Formula>(), walks = List<Findings>()
  for guess in guesses(plain) {
    if limits.any(limit => guess.sub(limit).has_no_minus()) { continue }
    walks.push(walk_within(guess, function, callees, approach) else continue)
    limits.push(guess)
  }

  if walks.is_empty() { [plain] } else { walks }
}

// Returns none if the limit isn't shown to hold.
fn walk_within(
  limit: Formula,
  function: Function,
  callees: Map<Text, Callee>,
  approach: Approach,
) -> Findings? {
  findings = walk.walk(function, callees, approach, promise: limit)
  if not keeps_to(limit, findings) { return none }
  Findings { ..findings, result: Span { low: none, high: :at_most(limit.positive_part()) } }
}

// There are none unless it recurses, and its result has no limit without one.
fn guesses(findings: Findings) -> List<Formula> {
  if findings.sites.is_empty() or findings.result.high is :at_most(_) { return [] }

  var shapes = measure.candidates(findings)
  for second in 0..findings.symbols.size_count {
    for first in 0..second { shapes.push_unique(variable(first).add(variable(second))) }
  }

  shapes + shapes.map(shape => shape.plus(1))
}

// A limit that's negative, as high - low can be, counts as 0.
fn keeps_to(limit: Formula, findings: Findings) -> Bool {
  findings.returns.all(returned => {
    returned.size.is_zero() or findings.symbols.shows(limit.sub(returned.size), returned.facts)
  })
}
