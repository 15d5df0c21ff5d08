// Counts and lengths that keep pace with a `while` loop's counters.
//
// A merge's output is no longer than i + j. That says more than n + m does, since the leftovers add
// n - i and m - j to it.
part of walk

// How far some counters have got between them, each in the direction that it's known to move.
data Advance { counters: List<Carried>, step: Fraction }

fn Advance.at(self, state: State) -> Formula {
  var total = formula.zero()
  for each in @counters {
    moved = state.value(each.name).size.sub(each.start.size)
    total.increase(if each.trend?.at_exit.may_fall == true { moved.neg() } else { moved })
  }

  total
}

// Returns the advance of the loop's own counters, of its inner loops', and of both.
fn advances(own: Sweep?, inner: [Sweep], carried: [Carried]) -> List<Advance> {
  outer: List<Sweep> = if own is some(sweep) { [sweep] } else { [] }
  var found = List<Advance>()
  for sweeps in [outer, inner, outer + inner] {
    names = Set.of(sweeps.flat_map(sweep => sweep.gap.movers()))
    counters = carried.filter(each => {
      names.has(each.name) and each.trend is some(trend) and trend.at_exit != Leeway {}
    })

    if counters.is_empty() { continue }
    found.push_unique(Advance {
      counters,
      step: fraction.smallest(sweeps.map(sweep => sweep.step)),
    })
  }

  found
}

// Returns the symbol's limit after the loop, in terms of an advance if that's no worse than
// `plain`. `after` has the counters' values there.
fn Walker.tie(
  edit self,
  carried: Carried,
  symbol: Symbol,
  take plain: Bound,
  effects: Effects,
  after: State,
) -> Bound {
  initial = carried.distance(symbol, carried.start.size)
  if plain == :at_most(initial) { return plain }

  first = @innermost().first_symbol()
  var best = plain
  for advance in effects.advances {
    for rate in @rates(carried, symbol, advance, effects) {
      rest = @drift_beyond(carried, symbol, advance, rate, effects) catch TooLarge(_) { continue }
      (:at_most(so_far), :at_most(in_all)) = (rest.at_top, rest.at_exit) else continue
      tied = advance.at(after).scale(rate).add(in_all)
      if not @is_no_worse(tied, best, first) { continue }
      best = :at_most(tied)
      at_top = advance.at(effects.top).scale(rate).add(so_far)
      if @symbols.highest(at_top, @innermost().counter + 1, @line) is :at_most(most)
          and @is_no_worse(most, @symbols.limit(symbol), first) {
        @symbols.set_limit(symbol, :at_most(most))
      }
    }
  }

  best
}

// Guesses how far the variable moves for each unit of the advance. Any guess gives a true limit.
fn Walker.rates(
  self,
  carried: Carried,
  symbol: Symbol,
  advance: Advance,
  effects: Effects,
) -> List<Fraction> {
  var total = whole(0)
  for move in @notes.moves[effects.marks.moves..] {
    if move.name != carried.name { continue }
    amount = move.change.as_constant() else continue
    total = total.add(
      fraction.larger(if symbol == carried.gain { amount } else { amount.neg() }, whole(0))
    )
  }

  var rates: List<Fraction> = [whole(1)]
  if total.sign() > 0 { rates.push_unique(total.div(advance.step)) }
  rates
}

// Limits the variable's distance, less `rate` times the advance.
fn Walker.drift_beyond(
  self,
  carried: Carried,
  symbol: Symbol,
  advance: Advance,
  rate: Fraction,
  effects: Effects,
) -> Drift {
  before = carried.distance(symbol, effects.top.value(carried.name).size)
    .sub(advance.at(effects.top).scale(rate))
  var moves = List<Formula>()
  for end in effects.ends {
    after = carried.distance(symbol, end.value(carried.name).size).sub(advance.at(end).scale(rate))
    moves.append(@cases(after.sub(before), end.known).map(each => each.size))
  }

  largest = @highest_of(moves, @innermost().counter + 1)
  :at_most(move) = largest else return unchanging(largest)
  @add_up(carried.distance(symbol, carried.start.size), tally.lift(move, @loops), effects)
}

// Compares two true limits, with the symbols from `first_removed` on at their highest.
fn Walker.is_no_worse(self, other: Formula, plain: Bound, first_removed: Symbol) -> Bool {
  :at_most(most) = @symbols.highest(other, first_removed, @line) else return false
  :at_most(usual) = plain else return true
  :at_most(usual_most) = @symbols.highest(usual, first_removed, @line) else return true
  usual_most.sub(most).has_no_minus() or growth.is_cheaper(most, usual_most)
}

// Returns a formula that's at least both.
fn Walker.larger(self, a: Formula, b: Formula) -> Formula {
  if @stops.is_empty() { a.max(b) } else { @keeping_leftovers(a, b.sub(a), a.max(b)) }
}

// `plain` is at least `base` plus the larger of `excess` and 0. This looks for another such
// formula, in which what a `while` loop has left of a gap, such as n - i, isn't raised to n.
fn Walker.keeping_leftovers(self, base: Formula, excess: Formula, take plain: Formula) -> Formula {
  stops = excess.symbols().filter(symbol => @stops.has(symbol))
  first = stops.first() else return plain
  var rest = excess, kept = base
  for symbol in reverse stops {
    :at_most(limit) = @symbols.limit(symbol) else continue
    weight = rest.coefficient(term.of_symbol(symbol))
    leftover = limit.sub(variable(symbol)).scale(weight)
    rest.increase(leftover)
    if weight.sign() < 0 { kept = kept.sub(leftover) }
  }

  other = kept.add(rest.positive_part())
  if @is_no_worse(other, :at_most(plain), first) { other } else { plain }
}
