// What only a second scout works out, since it takes longer. It can find that a loop ends by:
// - a counter that's multiplied by a variable, as in `p *= base`
// - a pass that stops if it hasn't moved, as a heap's sift-down does
// - how far an inner loop can take a variable, as in a knockout
//
// Any walk may call the functions here that test the mode, and they do nothing in the other modes.
part of walk

fn Walker.note_product(edit self, left: Formula, right: Formula) {
  if @mode == :second_scout and left.as_constant() is none and right.as_constant() is none {
    @notes.products.push([left, right])
  }
}

// If p is at least 1 and base at least 2, then (p - 1) (base - 2) is at least 0. A product whose
// symbols the size doesn't mention may be from another path, and is left out.
fn Walker.product_facts(self, each: Case, zeros: [Symbol]) -> List<Formula> {
  @notes.products.filter_map(sides => {
    var fact = formula.number(1)
    for side in sides.map(written => written.without(zeros)) {
      if not side.symbols().all(symbol => each.size.mentions(symbol)) { return none }
      least = try @symbols.lowest(side, each.facts)
      fact = fact.mul(side.sub(formula.constant(least.ceil())))
    }

    fact
  })
}

// A test of p * base is read as one of 2 p, if base is at least 2. That only widens the gap, since
// a counter that doubles isn't negative.
fn Walker.with_least_weight(self, take gap: Gap, symbol: Symbol, trial: Trial) -> Gap {
  if @mode != :second_scout { return gap }
  rest = gap.shape.without([symbol])
  weight = rest.sub(gap.shape.substitute(symbol, formula.number(1)))
  is_fixed = weight.symbols().all(each => not gap.names.has(each))
    and rest.sub(weight.mul(variable(symbol))) == gap.shape
  if is_fixed and @symbols.lowest(weight, trial.start.known.facts) is some(least) {
    gap.shape = rest.sub(variable(symbol).scale(least.floor()))
  }

  gap
}

// Returns the amounts that rule out any path on which they'd be 0.
fn Walker.known_nonzero(self, known: Known) -> List<Formula> {
  if @mode != :second_scout { return [] }

  // A fact is at least 0, so one more than it isn't 0.
  known.nonzero + known.facts.map(fact => fact.plus(1))
}

// An inner loop's passes are never summed, and `reach` needs its end as it's written.
fn Walker.needs_exact_ends(self) -> Bool { @mode == :second_scout }

// Limits how far a variable has `moved` after an inner loop, whose trial carried it as `inner`.
fn Walker.limit_by_reach(
  edit self,
  moved: Carried,
  inner: Carried,
  trial: Trial,
  first_assignment: Size,
  edit known: Known,
) {
  if @mode != :second_scout { return }
  for at, symbol in inner.symbols() {
    if not inner.can_grow(symbol, trial.trend(inner.name).at_exit) { continue }
    most = @reach(inner, symbol, trial, first_assignment) else continue
    limits = [inner.distance(symbol, inner.start.size), most]
    @limit_by_either(moved.symbols()[at], limits, edit known)
  }
}

// How far a loop can take a variable's gain or loss, if it moves it at all. That's the most that's
// assigned to it, or else a constant for each pass of a `for`.
fn Walker.reach(
  self,
  carried: Carried,
  symbol: Symbol,
  trial: Trial,
  first_assignment: Size,
) -> Formula? {
  first_own = trial.counted?.counter else trial.carried[0].gain
  distances = @assigned_distances(carried, symbol, first_assignment)

  // A gap is at least 1 at the top of a pass. So adding the rest of it turns i into its limit.
  slacks = trial.gaps.map(gap => gap.at(trial.top).plus(-1)) catch TooLarge(_) { [] }
  for slack in [formula.zero()] + slacks {
    raised = distances.map(distance => distance.add(slack))
    if @highest_of(raised, first_own) is :at_most(most) { return most }
  }

  counted = try trial.counted
  before = carried.distance(symbol, trial.top.value(carried.name).size)
  moves = (trial.onward + trial.breaks).map(end => {
    carried.distance(symbol, end.value(carried.name).size).sub(before).without(end.known.zeros)
  })

  :at_most(move) = @highest_of(moves, counted.counter) else return none
  per_pass = fraction.larger((try move.as_constant()).floor(), whole(0))
  counted.most_passes().scale(per_pass).add(carried.distance(symbol, carried.start.size))
}

// Has a symbol be at most one of the limits, as if each were a path. That says more than a formula
// that's above them all.
fn Walker.limit_by_either(edit self, symbol: Symbol, limits: [Formula], edit known: Known) {
  branches = limits.map(limit => {
    size = if limit.is_zero() { formula.zero() } else { @symbols.add("reach", :at_most(limit)) }
    Branch { values: Map.of_pairs([(symbol, size)]), facts: [], forks: [] }
  })

  @add_fork(Fork { first: symbol, branches }, edit known)
}
