// Turns the work that a line does in one call into its work in the whole recursion.
import /src/estimate
import /src/formula { Formula, TooLarge, constant, variable }
import /src/fraction { Fraction, whole }
import /src/growth
import /src/symbols { Unknown }
import /src/tally { Work }
import /src/term { Symbol }
import /src/walk/walk { Charge, Findings, Site }
import ./base_cases
import ./measure { Measure }
import ./trees { Calls, Tree }

// A call's size in the tree is its measure less the floor.
pub type Recurrence { findings: read Findings, measure: Measure, most_calls: Fraction, tree: Tree }

// Fails with why, if the recursion isn't of a form that can be solved.
pub fn solve(findings: Findings) -> Recurrence {
  require not findings.sites.is_empty()

  calls = count_calls(findings)
  solve_by(measure.find(findings), calls, findings)
}

// Solves it by each measure that can be used.
pub fn solve_all(findings: Findings) -> List<Recurrence> {
  require not findings.sites.is_empty()

  calls = count_calls(findings) catch _ { return [] }
  var all = List<Recurrence>()
  for found in measure.find_all(findings) {
    all.push(solve_by(found, calls, findings) catch TooLarge(_) { continue })
  }

  all
}

fn count_calls(findings: Findings) -> Calls {
  Calls { paths: findings.paths, repeats: findings.sites.map(site => repeats(site, findings)) }
}

fn solve_by(take found: Measure, calls: Calls, findings: Findings) -> Recurrence {
  from findings

  tree = match found.shrinking {
    :by_steps(steps) => trees.subtracting(calls, steps)
    :by_ratios(ratios) => trees.dividing(calls, ratios)
  }

  Recurrence { findings, measure: found, most_calls: calls.most(), tree }
}

// The most times that one run of the body makes this call.
fn repeats(site: Site, findings: Findings) -> Fraction {
  symbols = findings.symbols
  var product = whole(1)
  for each in site.loops {
    passes = symbols.highest(each.most_passes(), symbols.size_count, site.line)
    count = (if passes is :at_most(most) { most.as_constant() } else { none }) else fail Unknown {
      line: site.line,
      reason: "a recursive call is in a loop whose count isn't a constant",
    }

    product = product.mul(fraction.larger(count.floor(), whole(0)))
  }

  product
}

// Work mentions only sizes, so the next two symbols are free for a call's size and the first
// call's.
fn Recurrence.size(self) -> Symbol { @findings.symbols.size_count }

fn Recurrence.first(self) -> Symbol { @size() + 1 }

// Work in all the calls, and how it was summed.
pub data Spread { parts: List<Work>, method: Text }

// `work` is the charge's total in one call.
pub fn Recurrence.spread(self, work: Work, charge: Charge) -> Spread {
  known = charge.facts + work.given
  reach = @reach(known)
  each_call = @in_one_call(work.steps, reach, known, charge.sizes)

  // The tree leaves out the leaves. There's one of those, and each call that branches adds more.
  each_leaf = if reach.has_leaves { @at_floor(each_call) } else { formula.zero() }
  more_leaves = fraction.larger(@most_calls.sub(whole(1)), whole(0))
  var in_tree = if reach.has_inner_calls { each_call } else { formula.zero() }
  in_tree.increase(each_leaf.scale(more_leaves))
  total = each_leaf.add(@tree.sum(in_tree, @size(), @first()))

  always = total.filter((product, _) => not product.mentions(@first()))
  rest = @with_growth(total, charge.line).sub(always)
  parts: List<Work> = [Work { steps: always }, @if_recursing(rest)]
  Spread { parts, method: @tree.describe(in_tree, @size()) }
}

// The calls in which a line may run. An inner call is above the floor, and a leaf isn't.
data Reach { has_inner_calls: Bool, has_leaves: Bool }

fn Recurrence.reach(self, known: [Formula]) -> Reach {
  excess = @excess()
  Reach {
    has_inner_calls: not @findings.symbols.shows(excess.neg(), known),
    has_leaves: not @findings.symbols.shows(excess.plus(-1), known),
  }
}

// How far the current call's measure is above the floor.
fn Recurrence.excess(self) -> Formula { @measure.value.sub(constant(@measure.floor)) }

// A leaf's size in the tree is 0.
fn Recurrence.at_floor(self, steps: Formula) -> Formula {
  estimate.replace_with_limit(steps, @size(), formula.zero())
}

// Bounds a line's steps in any one call that it runs in. `sizes` are the charge's.
fn Recurrence.in_one_call(
  self,
  steps: Formula,
  reach: Reach,
  known: [Formula],
  sizes: [Formula],
) -> Formula {
  // A base case is limited by the measure, which is at its floor there.
  var by_measure = @in_terms_of_size(steps, known).positive_part()
  if not reach.has_inner_calls { by_measure = @at_floor(by_measure) }

  // Its test may limit a width that isn't the measure, or that can't be put in the steps exactly.
  by_test = base_cases.limit(steps, known + sizes, @findings) else return by_measure
  if growth.is_cheaper(by_test, by_measure) { by_test } else { by_measure }
}

// Raises each size that grows from call to call to the most that it can reach.
fn Recurrence.with_growth(self, take total: Formula, line: Int) -> Formula {
  for symbol in total.symbols().filter(symbol => symbol < @size()) {
    rise = @rise(symbol, line)
    if rise.sign() <= 0 { continue }
    most = variable(@first()).scale(rise).add(variable(symbol))
    total = estimate.replace_with_limit(total, symbol, most)
  }

  total
}

// Rewrites one call's steps with its size in the tree, or 0 if that's negative, where it can.
fn Recurrence.in_terms_of_size(self, steps: Formula, known: [Formula]) -> Formula {
  sizes = @measure.formula
  if sizes.symbols() is [only] and sizes == variable(only) {
    limit = variable(@size()).add(constant(fraction.larger(@measure.floor, whole(0))))
    return estimate.replace_with_limit(steps, only, limit)
  }

  // For high - low, put high - size in place of low. That's exact if none of them is negative.
  symbols = @findings.symbols
  low = @measure.subtracted else return steps
  is_exact = symbols.shows(@excess(), known)
    and sizes.symbols().all(symbol => symbols.shows(@findings.parameters[symbol], known))
  if not is_exact { return steps }
  steps.substitute(
    low,
    sizes.add(variable(low)).sub(constant(@measure.floor)).sub(variable(@size())),
  )
}

// The most that a size rises from one call to the next. A chain of calls is no longer than the
// first call's size, but that would be far too much for one that divides.
fn Recurrence.rise(self, symbol: Symbol, line: Int) -> Fraction {
  name = @findings.symbols.names[symbol]
  why = Unknown { line, reason: "the steps depend on {name}, which may grow from call to call" }
  var most = whole(0)
  for site in @findings.sites {
    fall = @findings.symbols.lowest(variable(symbol).sub(site.arguments[symbol]), site.facts)
      else fail why
    most = fraction.larger(most, fall.neg().floor())
  }

  if most.sign() > 0 and @measure.shrinking is :by_ratios(_) { fail why }
  most
}

// Writes in the function's own sizes the steps that are only taken if the first call recurses.
fn Recurrence.if_recursing(self, steps: Formula) -> Work {
  first_size = @measure.formula.sub(constant(@measure.floor))
  values = List.filled_by(@first(), symbol => variable(symbol)) + [first_size]
  Work { steps: estimate.apply(steps, values), given: [first_size.plus(-1)] }
}

// Explains the recursion, a sentence at a time.
pub fn Recurrence.explanation(self) -> List<Text> {
  name = @findings.symbols.text(@measure.formula)
  var sentences: List<Text> = [
    "Only a call with {name} above {@measure.floor} recurses, and it makes at most {@most_calls} more.",
  ]
  for at, site in @findings.sites {
    next = match @measure.shrinking {
      :by_steps(steps) => @measure.formula.sub(constant(steps[at]))
      :by_ratios(ratios) => @measure.formula.scale(ratios[at])
        .add(constant(@measure.floor.mul(whole(1).sub(ratios[at]))))
    }

    sentences.push(
      "A call on line {site.line} shrinks {name} to at most {@findings.symbols.text(next)}."
    )
  }

  sentences.dedup()
  sentences
}
