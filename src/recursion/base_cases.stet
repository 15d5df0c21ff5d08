// Limits work between two ends, such as low and high, by the base case that it's in.
import /src/estimate
import /src/formula { Formula, constant, variable }
import /src/fraction { Fraction, whole }
import /src/walk/walk { Findings }
import ./measure

// Returns a limit on one call's steps, if they depend on a width that's too narrow there to
// recurse. What's `known` holds if it takes any steps.
pub fn limit(steps: Formula, known: [Formula], findings: Findings) -> Formula? {
  if steps.has_no_minus() or not findings.approach.method.limits_base_cases { return none }

  excess = findings.symbols.size_count  // The steps mention only sizes, so this symbol is free.
  with_steps = known + [steps]
  for width in measure.candidates(findings) {
    low = measure.subtracted_sizes(width).first_where(symbol => steps.mentions(symbol))
      else continue
    most = constant(widest(width, known, findings) else continue)
    narrowest = findings.symbols.lowest(width, with_steps) else continue
    least = constant(fraction.smallest([narrowest.ceil(), whole(0)]))

    // The width is `least` plus an excess that's at least 0.
    by_excess = steps.substitute(low, width.add(variable(low)).sub(least).sub(variable(excess)))
    return estimate.replace_with_limit(by_excess, excess, most.sub(least)).positive_part()
  }

  none
}

// The most that the width can be, if it's known to be narrower than at any recursive call.
fn widest(width: Formula, known: [Formula], findings: Findings) -> Fraction? {
  // A negative int has a size of 0. That leaves the width at most 0, unless it adds another size
  // too.
  adds_one_size = width.positive_part().symbols().size <= 1
  value = if adds_one_size { measure.value_of(width, findings) } else { width }

  var at_calls = List<Fraction>()
  for site in findings.sites {
    at_calls.push(try findings.symbols.lowest(value, site.facts))
  }

  floor = fraction.smallest(at_calls).ceil().sub(whole(1))
  if not findings.symbols.shows(constant(floor).sub(value), known) { return none }
  fraction.larger(floor, whole(0))
}
