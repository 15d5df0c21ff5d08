// Variables that a loop changes, such as a list that it appends to.
//
// The body is walked with symbols for how far each one has moved. Only afterward is it known what a
// pass does to it, so that's when the symbols get their limits.
part of walk

// At the top of a pass, a list's length is `gain`. A number is `gain` above its starting value, or
// `loss` below it. A survey may have found its `trend`, or even its `exact` size there.
data Carried {
  name: Text,
  start: Value,
  gain: Symbol,
  loss: Symbol?,
  trend: Trend? = none,
  exact: Formula? = none,
}

// What a walk of the body found: the state at the top of a pass and at each way out of one, and the
// counters that other variables may keep pace with.
data Effects {
  known_before: List<Formula>,
  top: State,
  ends: List<State>,
  marks: Marks,
  is_reversed: Bool,
  advances: List<Advance>,
}

// The most that a gain or a loss can be.
data Drift { at_top: Bound, at_exit: Bound }

fn Walker.carry(edit self, name: Str, take start: Value) -> Carried {
  why = @unknown("`{name}` doesn't change by a known amount in each pass of this loop")
  gain = @symbols.next()
  @origins.unsettled.add(gain)
  if start.kind == :list {
    _ = @symbols.add("len({name})", why)
    return Carried { name, start, gain, loss: none }
  }

  _ = @symbols.add("gain({name})", why)
  _ = @symbols.add("loss({name})", why)
  @origins.unsettled.add(gain + 1)
  Carried { name, start, gain, loss: gain + 1 }
}

// Limits its symbols by what the survey found, before the body is walked.
fn Walker.follow(edit self, trend: Trend, passes: Passes, edit carried: Carried) {
  carried.trend = trend
  carried.exact = passes.exact.get(carried.name)
  for symbol in carried.symbols() {
    if not carried.can_grow(symbol, trend.at_top) {
      @symbols.set_limit(symbol, :at_most(carried.distance(symbol, carried.start.size)))
    }
  }
}

fn Carried.symbols(self) -> List<Symbol> {
  if @loss is some(loss) { [@gain, loss] } else { [@gain] }
}

fn Carried.can_grow(self, symbol: Symbol, leeway: Leeway) -> Bool {
  if symbol == @gain { leeway.may_rise } else { leeway.may_fall }
}

fn Carried.value(self) -> Value {
  if @exact is some(size) { return Value { kind: @start.kind, size } }
  loss = @loss else return Value { kind: :list, size: variable(@gain) }
  size = @start.size.add(variable(@gain)).sub(variable(loss))
  trend = @trend else return number(size)
  number(size.without(@symbols().filter(each => not @can_grow(each, trend.at_top))))
}

// The gain or the loss that it has, if its size is `size`. A negative one counts as 0.
fn Carried.distance(self, symbol: Symbol, size: Formula) -> Formula {
  if @loss is none {
    size
  } else if symbol == @gain {
    size.sub(@start.size)
  } else {
    @start.size.sub(size)
  }
}

// Gives each variable its value after the innermost loop. Counters come first, so that the limits
// of the others can mention them.
fn Walker.settle(
  edit self,
  carried: [Carried],
  take at_exit: Map<Symbol, Bound>,
  effects: Effects,
  edit state: State,
) {
  first_exit = @symbols.next()
  counters = Set.of(effects.advances.flat_map(advance => advance.counters.map(each => each.name)))
  for each in carried {
    if counters.has(each.name) { state.values[each.name] = @value_after(each, at_exit) }
  }

  for symbol in first_exit..@symbols.next() { @stops.add(symbol) }
  for each in carried {
    if counters.has(each.name) { continue }
    for symbol in each.symbols() {
      edit limit = at_exit.get(symbol) else panic("each carried symbol has been limited")
      limit = @tie(each, symbol, limit, effects, state)
    }

    state.values[each.name] = @value_after(each, at_exit)
  }
}

fn Walker.value_after(edit self, carried: Carried, at_exit: Map<Symbol, Bound>) -> Value {
  gain = @after_loop(carried.gain, at_exit)
  loss = carried.loss else return Value { kind: :list, size: gain }
  number(carried.start.size.add(gain).sub(@after_loop(loss, at_exit)))
}

// Sets each symbol's limit at the top of a pass, and returns its limit after the loop.
//
// One variable may move by the value of another, so those with no limit are tried again while any
// gets one. Only the last round gives up on them, when its reasons are the real ones.
fn Walker.limit_symbols(edit self, carried: [Carried], effects: Effects) -> Map<Symbol, Bound> {
  var at_exit = Map<Symbol, Bound>(), is_last_round = false
  loop {
    limited_before = at_exit.size
    for each in carried {
      for symbol in each.symbols() {
        if at_exit.has(symbol) { continue }
        drift = @drift(each, symbol, effects) catch TooLarge(_) {
          unchanging(:unknown(too_large(@line)))
        }

        if drift.at_exit is :unknown(_) and not is_last_round { continue }
        if @symbols.is_unknown(symbol) {
          // allow(slow-guard): it only reads the limit once
          @symbols.set_limit(symbol, drift.at_top)
        }

        at_exit[symbol] = drift.at_exit
      }
    }

    if is_last_round { return at_exit }
    is_last_round = at_exit.size == limited_before
  }
}

// Returns what takes the symbol's place after the loop.
fn Walker.after_loop(edit self, symbol: Symbol, at_exit: Map<Symbol, Bound>) -> Formula {
  limit = at_exit.get(symbol) else panic("each carried symbol has been limited")
  if limit == :at_most(formula.zero()) { return formula.zero() }
  name: Text = @symbols.names[symbol].cut('#').0
  @symbols.add(name, limit)
}

fn unchanging(limit: Bound) -> Drift { Drift { at_top: limit, at_exit: limit } }

fn Walker.drift(self, carried: Carried, symbol: Symbol, effects: Effects) -> Drift {
  current = @innermost()
  initial = carried.distance(symbol, carried.start.size)
  if carried.trend is some(trend) and not carried.can_grow(symbol, trend.at_exit) {
    return unchanging(:at_most(initial))
  }

  // If all that's assigned to it has a bound, as in `best = i`, it's at most the largest of those.
  distances = @assigned_distances(carried, symbol, effects.marks.assignments)
  if @highest_of(distances, current.counter) is :at_most(most) {
    is_above = carried.trend is not none
      and @symbols.lowest(most.sub(initial), effects.known_before) is some(least)
      and least.sign() >= 0
    return unchanging(:at_most(if is_above { most } else { @larger(initial, most) }))
  }

  // Otherwise, add up the most that each pass can move it.
  at_top = if carried.exact is some(size) {
    carried.distance(symbol, size)
  } else {
    variable(symbol)
  }

  moves = effects.ends.map(
    end => carried.distance(symbol, end.value(carried.name).size)
      .without(end.known.zeros)
      .sub(at_top.without(end.known.zeros))
  )
  largest_move = @highest_of(moves, current.counter + 1)
  :at_most(move) = largest_move else return unchanging(largest_move)

  // Sizes are whole, so one that moves by at most 1/2 gets no further.
  var per_pass = tally.lift(move, @loops)
  if per_pass.as_constant() is some(most) { per_pass = formula.constant(most.floor()) }

  @add_up(initial, per_pass, effects)
}

// The gain or the loss that each assignment from the `first` on has given it.
fn Walker.assigned_distances(self, carried: Carried, symbol: Symbol, first: Size) -> List<Formula> {
  assigned = @assignments[first..].filter(((name, _)) => name == carried.name)
  assigned.map(((_, size)) => carried.distance(symbol, size))
}

// Limits what starts at `initial`, and rises in each pass by at most `per_pass`, which is lifted.
fn Walker.add_up(self, initial: Formula, per_pass: Formula, effects: Effects) -> Drift {
  current = @innermost()
  so_far = tally.sum_so_far(per_pass, current, effects.is_reversed)
  in_all = tally.sum(per_pass, [current])
  is_kept = @approach.keeps_widths and @is_width(in_all, effects.known_before)
  lifted = if is_kept { copy in_all } else { tally.lift(in_all, @loops[..@loops.size - 1]) }
  Drift {
    at_top: :at_most(initial.add(so_far)),
    at_exit: :at_most(@keeping_leftovers(initial, in_all, initial.add(lifted))),
  }
}

// A width is a count that has a size taken off it, as hi - lo has, and is known not to be negative.
fn Walker.is_width(self, count: Formula, known: [Formula]) -> Bool {
  subtracted_symbols(count).any(symbol => symbol < @symbols.size_count)
    and @symbols.lowest(count, known) is some(least)
    and least.sign() >= 0
}

// Returns the numbers and lists from before a loop whose size its body may change.
fn changed_names(body: [Statement], before: State) -> List<Text> {
  var names = Set<Text>()
  collect_changes(body, edit names)
  names.keys().filter(name => before.values.get(name) is some(value) and value.kind != :bool)
}

fn collect_changes(block: [Statement], edit names: Set<Text>) {
  for statement in block {
    match statement.action {
      :assign(name, _) | :append(name, _) => names.add(name)
      :choose(arms, otherwise) => {
        for arm in arms { collect_changes(arm.body, edit names) }
        collect_changes(otherwise, edit names)
      }
      :repeat(_, body) => collect_changes(body, edit names)
      :set_item(_, _, _) | :evaluate(_) | :finish(_) | :exit_loop | :next_pass => {}
    }
  }
}
