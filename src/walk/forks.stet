// What each path through an `if` did, for a loop that needs to know.
//
// Once paths have merged, each variable has a range of its own. That loses what ties them together,
// such as that either i or j has risen. So a question about a pass is put to each path in turn.
part of walk

// Where paths merged. A branch gives each symbol that was made there a value. The `first` of those
// names the fork.
data Fork { first: Symbol, branches: List<Branch> }

// `forks` names those that its path went through.
data Branch { values: Map<Symbol, Formula> = Map(), facts: List<Formula>, forks: List<Symbol> }

// What a size equals on some paths, what's known on those, and the forks that they went through.
// Those in `nonzero` aren't 0 there.
data Case { size: Formula, facts: List<Formula>, forks: List<Symbol>, nonzero: List<Formula> = [] }

// Each `if` can double the cases. Leaving the earliest merged only weakens the conclusions.
const max_cases = 64

// `symbol` is the first of those that were made for the variable's merged size.
fn Fork.tie(edit self, symbol: Symbol, merged: Formula, sizes: [Formula]) {
  rest = merged.sub(variable(symbol))
  for at, size in sizes { @branches[at].values[symbol] = size.sub(rest) }
}

// How many of the variables that were merged here the size depends on.
fn Fork.variables_in(self, size: Formula) -> Int {
  @branches[0].values.count((symbol, _) => size.mentions(symbol))
}

fn Fork.split(self, whole_case: Case) -> List<Case> {
  if not whole_case.forks.has(@first) { return [whole_case] }

  parts = @branches.map(branch => {
    var part = whole_case
    part.facts.extend(branch.facts)
    part.forks.extend(branch.forks)
    for symbol, value in branch.values {
      part.size = part.size.substitute(symbol, value)
      for edit amount in part.nonzero { amount = amount.substitute(symbol, value) }
      part.facts.append([value.sub(variable(symbol)), variable(symbol).sub(value)])
    }

    part
  })

  // After `if big == i: break`, a path on which big is still i can't be taken.
  possible = parts.filter(part => not part.nonzero.any(amount => amount.is_zero()))
  if possible.is_empty() { parts } else { possible }
}

fn Walker.add_fork(edit self, take fork: Fork, edit known: Known) {
  if fork.branches[0].values.is_empty() { return }
  known.forks.push(fork.first)
  @notes.forks.push(fork)
}

// Returns cases that cover every path between them.
fn Walker.cases(self, size: Formula, known: Known) -> List<Case> {
  nonzero = @known_nonzero(known)
  var cases: List<Case> = [Case { size, facts: known.facts, forks: known.forks, nonzero }]
  for fork in reverse @notes.forks {
    if cases.size >= max_cases { break }

    // Little is lost by merging one variable, so the last cases are kept for those that go
    // together.
    fewest = if cases.size < max_cases / 4 { 1 } else { 2 }
    if cases.all(each => fork.variables_in(each.size) < fewest) { continue }
    cases = cases.flat_map(each => fork.split(each)) catch TooLarge(_) { break }
  }

  for edit each in cases {
    each.size = each.size.without(known.zeros)
    each.facts.append(@product_facts(each, known.zeros) catch TooLarge(_) { [] })
  }

  cases
}

// Whether a whole number is known to be at least 0.
fn Walker.holds(self, goal: Formula, known: Known) -> Bool {
  goal.without(known.zeros).has_no_minus()
    or @cases(goal, known).all(each => @symbols.shows(each.size, each.facts))
}

// Returns a number that a whole number is never below.
fn Walker.least(self, goal: Formula, known: Known) -> Fraction? {
  var lowest = List<Fraction>()
  for each in @cases(goal, known) { lowest.push(try @symbols.lowest(each.size, each.facts)) }
  fraction.smallest(lowest).ceil()
}
