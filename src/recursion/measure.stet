// Finds the size that a recursion shrinks, and how it shrinks it.
import /src/estimate
import /src/formula { Formula, variable }
import /src/fraction { Fraction, signed_ratio, whole }
import /src/symbols { Unknown }
import /src/term { Symbol }
import /src/walk/walk { Findings, Site }

// `formula` is a sum or a difference of sizes, such as n or high - low, and `value` equals it in
// the current call. Only a call whose measure is above `floor` makes further calls. Work that
// depends on the `subtracted` size, such as low, can be written with the measure in its place.
pub data Measure {
  formula: Formula,
  value: Formula,
  floor: Fraction,
  shrinking: Shrinking,
  subtracted: Symbol?,
}

// Each has an item for each recursive call. A ratio applies to the measure less its floor.
pub type Shrinking = by_steps(List<Fraction>) | by_ratios(List<Fraction>)

// A measure may shrink and still be no use. That says more than one that doesn't shrink.
type Unfit = no_shrinking(line: Int) | unusable(Unknown)

// Returns the first measure that fits.
pub fn find(findings: Findings) -> Measure {
  var stubborn_line = findings.sites[0].line
  var objection: Unknown? = none
  for candidate in all_candidates(findings) {
    return fit(candidate, candidate.symbols()[0], findings) catch Unfit(unfit) {
      match unfit {
        :no_shrinking(line) => stubborn_line = max(stubborn_line, line)
        :unusable(why) => if objection is none { objection = why }
      }

      continue
    }
  }

  fail objection else Unknown {
    line: stubborn_line,
    reason: "no size shrinks by a constant or a fixed fraction in every recursive call",
  }
}

// Returns every measure that fits, and so each that `find` would in some order of the parameters.
pub fn find_all(findings: Findings) -> List<Measure> {
  var all = List<Measure>()
  for candidate in all_candidates(findings) {
    for leading in candidate.symbols() {
      found = fit(candidate, leading, findings) catch _ { continue }
      all.push_unique(found)
      for subtracted in subtracted_sizes(candidate) {
        all.push_unique(Measure { ..found, subtracted })
      }

      if found.shrinking is :by_steps(_) { break }  // Only a ratio depends on the leading size.
    }
  }

  all
}

// What `==` compares is tried too. It may well shrink, and only lack a better base case.
fn all_candidates(findings: Findings) -> List<Formula> {
  unequal = findings.sites[0].nonzero.flat_map(size => [size, size.neg()])
  candidates(findings) + sizes_in(unequal, findings)
}

pub fn subtracted_sizes(sizes: Formula) -> List<Symbol> {
  sizes.symbols().filter(symbol => sizes.coefficient(term.of_symbol(symbol)) == whole(-1))
}

// Tries each size, then what the base cases compare, such as high - low, and then sums of those.
pub fn candidates(findings: Findings) -> List<Formula> {
  guarded = sizes_in(findings.sites[0].facts, findings)
  var found = List.filled_by(findings.symbols.size_count, symbol => variable(symbol))
  var all = formula.zero()
  for sizes in guarded { found.push_unique(sizes) }
  for at, sizes in guarded {
    for earlier in guarded[..at] { found.push_unique(sizes.add(earlier)) }
    all.increase(sizes)
  }

  found.push_unique(all)
  found.filter(sizes => not sizes.is_zero())
}

// Returns the sum or difference of sizes in each linear formula, such as n - i in n - i - 1.
fn sizes_in(formulas: [Formula], findings: Findings) -> List<Formula> {
  size_count = findings.symbols.size_count
  var found = List<Formula>()
  for each in formulas {
    is_linear = each.terms.all((product, _) => {
      product.is_one() or (product.as_symbol() is some(symbol) and symbol < findings.first_local)
    })

    sizes = each.filter((product, _) => product.as_symbol() is some(symbol) and symbol < size_count)
    if is_linear and sizes.has_whole_coefficients() and not sizes.is_zero() {
      found.push_unique(sizes)
    }
  }

  found
}

fn unusable(line: Int, reason: Str) -> Unfit { :unusable(Unknown { line, reason }) }

// If the candidate is divided, its ratio is taken to be that of its `leading` size.
fn fit(candidate: Formula, leading: Symbol, findings: Findings) -> Measure {
  symbols = findings.symbols
  name = symbols.text(candidate)
  value = value_of(candidate, findings)
  var steps = List<Fraction>(), ratios = List<Fraction>()
  for site in findings.sites {
    next = estimate.apply(candidate, site.arguments)
    if constant_step(value.sub(next).without(site.zeros), site, findings) is some(step) {
      steps.push(step)
    } else {
      share = ratio_of(candidate, leading, next, site, findings)
      ratios.push(share else fail Unfit.no_shrinking(site.line))
    }
  }

  first_line = findings.sites[0].line
  if not steps.is_empty() and not ratios.is_empty() {
    fail unusable(first_line, "some calls subtract from {name} and others divide it")
  }

  if symbols.highest(value, symbols.size_count, first_line) is :unknown(why) {
    fail Unfit.unusable(why)
  }

  floor = floor_of(candidate, value, findings)
  for at, share in ratios {
    // With n / 2 + 1, for example, the base case has to include 2.
    site = findings.sites[at]
    excess = value.sub(formula.constant(floor))
    next_excess = estimate.apply(candidate, site.arguments).sub(formula.constant(floor))
    if not (symbols.lowest(excess.scale(share).sub(next_excess), site.facts) is some(spare)
        and spare.sign() >= 0) {
      fail unusable(
        site.line,
        "this call may not shrink {name} when it's small, so a base case is missing",
      )
    }
  }

  Measure {
    formula: candidate,
    value,
    floor,
    shrinking: if ratios.is_empty() { :by_steps(steps) } else { :by_ratios(ratios) },
    subtracted: subtracted_sizes(candidate).first(),
  }
}

// An int that's subtracted counts as its size, if no call is made while it's negative.
pub fn value_of(candidate: Formula, findings: Findings) -> Formula {
  value = estimate.apply(candidate, findings.parameters)
  added = value.positive_part().symbols()
  value.without(added.filter(symbol => findings.sites.all(site => site.zeros.has(symbol))))
}

// Returns the least that `decrease` can be, if it's between 1 and a constant.
fn constant_step(decrease: Formula, site: Site, findings: Findings) -> Fraction? {
  :at_most(most) =
    findings.symbols.highest(decrease, findings.symbols.size_count, site.line) else return none
  _ = try most.as_constant()
  least = (try findings.symbols.lowest(decrease, site.facts)).ceil()
  if least.sign() > 0 { least } else { none }
}

// Returns r, if `next` is at most r times the measure plus a constant, and 0 < r < 1.
fn ratio_of(
  candidate: Formula,
  leading: Symbol,
  next: Formula,
  site: Site,
  findings: Findings,
) -> Fraction? {
  :at_most(most) = findings.symbols.highest(next, findings.first_local, site.line) else return none
  size = term.of_symbol(leading)
  share = signed_ratio(most.coefficient(size), candidate.coefficient(size))
  if share.sign() <= 0 or not share.is_below(whole(1)) { return none }
  _ = try findings.symbols.lowest(
    estimate.apply(candidate, findings.parameters).scale(share).sub(next),
    site.facts,
  )
  share
}

// Returns the largest value of the measure at which the function is known to make no calls.
fn floor_of(candidate: Formula, value: Formula, findings: Findings) -> Fraction {
  symbols = findings.symbols
  var lowest = List<Fraction>()
  for site in findings.sites {
    least = symbols.lowest(value, site.facts) else fail unusable(
      site.line,
      "no base case, such as one with `<=`, stops {symbols.text(candidate)} from falling",
    )
    lowest.push(least.ceil())

    // Running out of list, or making a nat negative, would end the recursion, but with an error.
    for symbol in candidate.positive_part().symbols() {
      is_signed = findings.parameters[symbol] != variable(symbol)
      if not is_signed and not symbols.shows(site.arguments[symbol], site.facts) {
        fail unusable(
          site.line,
          "this call may take {symbols.names[symbol]} below 0, so a base case is missing",
        )
      }
    }
  }

  fraction.smallest(lowest).sub(whole(1))
}
