// A counter that climbs towards a limit which never rises, by doubling or as a square root.
part of walk

// The counter is the variable plus `shift`. The gap is `limit`, less `weight` times a power of it.
data Climb { name: Text, shift: Fraction, weight: Fraction, limit: Gap }

fn Climb.counter(self, state: State) -> Formula {
  state.value(@name).size.add(formula.constant(@shift))
}

// The most that the counter's power can be while the test holds.
fn Climb.ceiling(self, start: State) -> Formula {
  @limit.at(start).plus(-1).scale(whole(1).div(@weight))
}

fn Walker.find_climb(self, gap: Gap, trial: Trial) -> Ending? {
  for symbol in gap.shape.symbols() {
    if not gap.names.has(symbol) { continue }
    if (@doubling(gap, symbol, trial) else @squaring(gap, symbol, trial)) is some(ending) {
      return ending
    }
  }

  none
}

fn Walker.doubling(self, gap: Gap, symbol: Symbol, trial: Trial) -> Ending? {
  alone = Gap { shape: variable(symbol), names: gap.names }
  var factors = @multipliers(alone, trial).filter(factor => not factor.is_below(whole(2)))

  // A product gives no guess, but may double it too.
  if factors.is_empty() and @notes.products.is_empty() { return none }
  factors = factors.reversed()
  factors.push_unique(whole(2))
  widened = @with_least_weight(gap, symbol, trial)

  // Going down a heap, i = 2 * i + 1 starts at 0, but doubles i + 1.
  for shift in [whole(0), whole(1)] {
    climb = @climb(widened, symbol, 1, shift, trial) else continue
    if not @holds(climb.counter(trial.start).plus(-1), trial.start.known) { continue }
    before = climb.counter(trial.top)
    for factor in factors {
      share = whole(1).div(factor)
      if trial.onward.all(end => @is_within(before, share, climb.counter(end), end.known)) {
        return :doubling(climb, factor)
      }
    }
  }

  none
}

fn Walker.squaring(self, gap: Gap, symbol: Symbol, trial: Trial) -> Ending? {
  square = gap.shape.coefficient(power_term(symbol, 2))
  if square.sign() >= 0 { return none }
  shift = signed_ratio(gap.shape.coefficient(power_term(symbol, 1)), square.mul(whole(2)))
  if not shift.is_whole() { return none }

  climb = try @climb(gap, symbol, 2, shift, trial)
  before = climb.counter(trial.top)
  is_rising = trial.onward.all(end => @holds(climb.counter(end).sub(before).plus(-1), end.known))
  if is_rising and @holds(climb.counter(trial.start), trial.start.known) {
    :squaring(climb)
  } else {
    none
  }
}

fn power_term(symbol: Symbol, power: Size) -> term.Term { term.of(term.Factor { symbol, power }) }

// Takes this power of the counter out of the gap. What's left has to be a limit that never rises.
fn Walker.climb(
  self,
  gap: Gap,
  symbol: Symbol,
  power: Size,
  shift: Fraction,
  trial: Trial,
) -> Climb? {
  weight = gap.shape.coefficient(power_term(symbol, power)).neg()
  rest = variable(symbol).add(formula.constant(shift)).pow(power).scale(weight).add(gap.shape)
  if weight.sign() <= 0 or rest.mentions(symbol) { return none }

  limit = Gap { shape: rest, names: gap.names }
  first = limit.at(trial.start)
  for end in trial.onward {
    var known = end.known
    known.facts.push(first.sub(limit.at(trial.top)))
    if not @holds(first.sub(limit.at(end)), known) { return none }
  }

  Climb { name: try gap.names.get(symbol), shift, weight, limit }
}

fn Walker.open_doubling(edit self, climb: Climb, factor: Fraction, state: State) -> Passes {
  last = @quotient(climb.limit.at(state).plus(-1), climb.weight)
  var passes = @open_climb(climb, 1, last, state)
  passes.counted.pace = :geometric(whole(1).div(factor))
  passes
}

fn Walker.open_squaring(edit self, climb: Climb, state: State) -> Passes {
  root = term.Factor { symbol: 0, hundredths: 50 }
  last =
    @symbols.add("root({climb.name})", :at_most(estimate.curve_at_most(root, climb.ceiling(state))))
  first = if @holds(climb.counter(state).plus(-1), state.known) { 1 } else { 0 }
  @open_climb(climb, first, last, state)
}

fn Walker.open_climb(edit self, climb: Climb, first: Int, last: Formula, state: State) -> Passes {
  name = size_name(state.value(climb.name).kind, climb.name)
  shifted = variable(0).add(formula.constant(climb.shift)).text([name])
  label = if climb.shift.sign() == 0 { name } else { "({shifted})" }
  counted = @count_passes(label, formula.number(first), @known_end(label, last).plus(1))
  size = variable(counted.counter).sub(formula.constant(climb.shift))
  Passes { counted, state, exact: Map.of_pairs([(climb.name, size)]) }
}
