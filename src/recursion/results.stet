// Limits the size of what a recursive function returns, which merge sort's cost depends on.
//
// It guesses a limit, and checks it by induction: supposing that each recursive call keeps to the
// limit, does every `return`?
import /src/callees { Callee }
import /src/formula { Formula, variable }
import /src/symbols { Span }
import /src/syntax { Function }
import /src/walk/walk { Findings }
import ./measure

// Walks the function with the first limit that holds, or else with none.
pub fn walk_with_limit(function: Function, callees: Map<Text, Callee>) -> Findings {
  plain = walk.walk(function, callees)
  if plain.sites.is_empty() or plain.result.high is :at_most(_) { return plain }

  for guess in guesses(plain) {
    findings = walk.walk(function, callees, promise: guess)
    if keeps_to(guess, findings) {
      return Findings {
        ..findings,
        result: Span { low: none, high: :at_most(guess.positive_part()) },
      }
    }
  }

  plain
}

fn guesses(findings: Findings) -> List<Formula> {
  var shapes = measure.candidates(findings)
  for second in 0..findings.symbols.size_count {
    for first in 0..second { shapes.push_unique(variable(first).add(variable(second))) }
  }

  shapes + shapes.map(shape => shape.plus(1))
}

// A limit that's negative, as high - low can be, counts as 0.
fn keeps_to(limit: Formula, findings: Findings) -> Bool {
  findings.returns.all(returned => {
    returned.size.is_zero() or findings.symbols.shows(limit.sub(returned.size), returned.facts)
  })
}
