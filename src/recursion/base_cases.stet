// Limits work between two ends, such as low and high, by the base case that it's in.
import /src/estimate
import /src/formula { Formula, constant, variable }
import /src/fraction { Fraction, whole }
import /src/walk/walk { Findings }
import ./measure

// Returns a limit on one call's steps, if they depend on a gap that's too narrow there to recurse.
// What's `known` holds if it takes any steps.
pub fn limit(steps: Formula, known: [Formula], findings: Findings) -> Formula? {
  if steps.has_no_minus() or findings.is_coarse { return none }

  width = findings.symbols.size_count  // The steps mention only sizes, so this symbol is free.
  with_steps = known + [steps]
  for gap in measure.candidates(findings) {
    low = measure.subtracted_sizes(gap).first_where(symbol => steps.mentions(symbol)) else continue
    most = constant(widest(gap, known, findings) else continue)
    narrowest = findings.symbols.lowest(gap, with_steps) else continue
    least = constant(fraction.smallest([narrowest.ceil(), whole(0)]))

    // The gap is `least` plus a width that's at least 0.
    by_width = steps.substitute(low, gap.add(variable(low)).sub(least).sub(variable(width)))
    return estimate.replace_with_limit(by_width, width, most.sub(least)).positive_part()
  }

  none
}

// The most that the gap can be, if it's known to be narrower than at any recursive call.
fn widest(gap: Formula, known: [Formula], findings: Findings) -> Fraction? {
  // A negative int has a size of 0. That leaves the gap at most 0, unless it adds another size too.
  adds_one_size = gap.positive_part().symbols().size <= 1
  value = if adds_one_size { measure.value_of(gap, findings) } else { gap }

  var at_calls = List<Fraction>()
  for site in findings.sites {
    at_calls.push(try findings.symbols.lowest(value, site.facts))
  }

  floor = fraction.smallest(at_calls).ceil().sub(whole(1))
  if not findings.symbols.shows(constant(floor).sub(value), known) { return none }
  fraction.larger(floor, whole(0))
}
