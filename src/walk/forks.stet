// What each path through an `if` did, for a loop that needs to know.
//
// Once paths have merged, each variable has a range of its own. That loses what ties them together,
// such as that either i or j has risen. So a question about a pass is put to each path in turn.
part of walk

// Where paths merged. A branch gives each symbol that was made there a value.
data Fork { branches: List<Branch> }

data Branch { values: Map<Symbol, Formula> = Map(), facts: List<Formula> }

// What a size equals on some paths, and what's known on those.
data Case { size: Formula, facts: List<Formula> }

// Each `if` can double the cases. Leaving the earliest merged only weakens the conclusions.
const max_cases = 64

// `symbol` is the first of those that were made for the variable's merged size.
fn Fork.tie(edit self, symbol: Symbol, merged: Formula, sizes: [Formula]) {
  rest = merged.sub(variable(symbol))
  for at, size in sizes { @branches[at].values[symbol] = size.sub(rest) }
}

// How many of the variables that were merged here the size depends on.
fn Fork.variables_in(self, size: Formula) -> Int {
  @branches[0].values.count((symbol, _) => size.mentions(symbol))
}

fn Fork.split(self, whole_case: Case) -> List<Case> {
  @branches.map(branch => {
    var part = Case { size: whole_case.size, facts: whole_case.facts + branch.facts }
    for symbol, value in branch.values {
      part.size = part.size.substitute(symbol, value)
      part.facts.append([value.sub(variable(symbol)), variable(symbol).sub(value)])
    }

    part
  })
}

// Returns cases that cover every path between them.
fn Walker.cases(self, size: Formula, known: Known) -> List<Case> {
  var cases: List<Case> = [Case { size, facts: known.facts }]
  for fork in reverse @forks {
    if cases.size >= max_cases { break }

    // Little is lost by merging one variable, so the last cases are kept for those that go
    // together.
    fewest = if cases.size < max_cases / 4 { 1 } else { 2 }
    if cases.all(each => fork.variables_in(each.size) < fewest) { continue }
    cases = cases.flat_map(each => fork.split(each)) catch TooLarge(_) { break }
  }

  for edit each in cases { each.size = each.size.without(known.zeros) }
  cases
}

// Whether a whole number is known to be at least 0.
fn Walker.holds(self, goal: Formula, known: Known) -> Bool {
  goal.without(known.zeros).has_no_minus()
    or @cases(goal, known).all(each => @symbols.shows(each.size, each.facts))
}

// Returns a number that a whole number is never below.
fn Walker.least(self, goal: Formula, known: Known) -> Fraction? {
  var lowest = List<Fraction>()
  for each in @cases(goal, known) { lowest.push(try @symbols.lowest(each.size, each.facts)) }
  fraction.smallest(lowest).ceil()
}
