// `while` loops: their tests, and the passes that they're charged for.
part of walk

const no_progress = "this `while` loop isn't known to get closer to its end in every pass"

fn Walker.open_while(edit self, survey: Survey, state: State) -> Passes {
  first_own = @symbols.next()
  place = Place { line: @line }
  ways = survey.endings.flat_map(ending => {
    @ways_to_count(ending, state) catch TooLarge(_) { [Way { ending }] }
  })

  var passes = if @pick(place, ways) is some(way) {
    @open_way(way, survey, state) catch TooLarge(_) {
      _ = @found.ways.swap_remove(place)  // The other ways aren't tried.
      @open_unknown(:unknown(too_large(@line)), state)
    }
  } else {
    @open_unknown(@unknown(no_progress), state)
  }

  passes.counted.origin = tally.While { line: @line, first_own }
  passes
}

fn Walker.open_unknown(edit self, take why: Bound, state: State) -> Passes {
  count = @symbols.add("passes", why)
  Passes { counted: @count_passes("pass", formula.zero(), count), state }
}

fn Walker.open_by(edit self, ending: Ending, survey: Survey, state: State) -> Passes {
  (passes, start) = match ending {
    :at_once => {
      once = formula.number(1)
      (Passes { counted: @count_passes("pass", formula.zero(), once), state }, once)
    }
    :counting(gaps, step) => {
      start = @starting_gap(sum_of(gaps), state)
      (@open_counting(gaps, start, step, survey, state), start)
    }
    :halving(gap, share) => {
      start = @starting_gap(gap, state)
      (@open_halving(gap, start, share, state), start)
    }
    :doubling(climb, factor) => (@open_doubling(climb, factor, state), climb.ceiling(state))
    :squaring(climb) => (@open_squaring(climb, state), climb.ceiling(state))
  }

  first_local = if @loops.last() is some(outer) { outer.counter + 1 } else { @symbols.size_count }
  @found.reasons[@line] = :each_run(ending, start, first_local)
  passes
}

// If all that's known of a counter is that it starts at 0 or above, it's counted from 0.
fn Walker.starting_gap(self, gap: Gap, take state: State) -> Formula {
  for symbol, name in gap.names {
    first = state.value(name).size
    if gap.slope(symbol)?.sign() == -1
        and @looks_negative(first)
        and @looks_negative(gap.at(state).neg())
        and @symbols.shows(first, state.known.facts) {
      state.values[name] = number(formula.zero())
    }
  }

  gap.at(state)
}

// Each variable that moves by a fixed step is written in terms of the loop's counter. That's one of
// them where it can be, so that the derivation uses the student's own names.
fn Walker.open_counting(
  edit self,
  gaps: [Gap],
  start: Formula,
  step: Fraction,
  survey: Survey,
  state: State,
) -> Passes {
  exact_count = @quotient(start.add(formula.constant(step)).plus(-1), step)
  count = @known_end("pass", exact_count)
  movers = sum_of(gaps).movers()
  for name in movers + survey.trends.keys() {
    stride = survey.trends.get(name)?.step else continue
    first = state.value(name)
    (from, to) = @range_of(first.size, stride, count, count, state)
      else @range_of(first.size, stride, exact_count, count, state)
      else continue
    var counted = @count_passes(size_name(first.kind, name), from, to)
    length = fraction.larger(stride, stride.neg())
    if length != whole(1) { counted.pace = :spaced(length) }
    pass = variable(counted.counter).sub(first.size).scale(signed_ratio(whole(1), stride))
    exact = fixed_sizes(pass, survey, state)
    return Passes { counted, is_reversed: stride.sign() < 0, state, exact, gaps, step }
  }

  counted = @count_passes("pass", formula.zero(), count)
  var exact = fixed_sizes(variable(counted.counter), survey, state)

  // Where an outer loop has moved a counter's start, the gap limits it better than the count does.
  exact.retain((name, size) => not movers.has(name) or not @is_adrift(size))
  Passes { counted, state, exact, gaps, step }
}

// Returns a range for a variable that takes `passes` strides from `first`, if it can be a counter.
// An end that isn't known may be moved out, if the range then has `count` numbers in it.
fn Walker.range_of(
  self,
  first: Formula,
  stride: Fraction,
  passes: Formula,
  count: Formula,
  state: State,
) -> (Formula, Formula)? {
  if stride.sign() == 0 { return none }
  last = passes.plus(-1).scale(stride).add(first)
  from = if stride.sign() > 0 { first } else { last }
  to = (if stride.sign() > 0 { last } else { first }).plus(1)
  low = @symbols.without_unknown_losses(from.neg()).neg()
  high = @symbols.without_unknown_losses(to)
  is_usable = (low == from and high == to)
    or (stride.pow(2) == whole(1)
      and high.sub(low) == count
      and low.has_whole_coefficients()
      and high.has_whole_coefficients())
  if is_usable and @symbols.shows(low, state.known.facts) { (low, high) } else { none }
}

// The size of each variable that has a fixed step, after this many passes.
fn fixed_sizes(passes: Formula, survey: Survey, state: State) -> Map<Text, Formula> {
  var sizes = Map<Text, Formula>()
  for name, trend in survey.trends {
    if trend.step is some(step) { sizes[name] = passes.scale(step).add(state.value(name).size) }
  }

  sizes
}

// Whether it has a part with no limit yet, other than how far an int is below 0.
fn Walker.is_adrift(self, size: Formula) -> Bool {
  size.symbols().any(symbol => @symbols.is_unknown(symbol) and not @origins.ints.has(symbol))
}

// The counter is the gap itself, so that work which shrinks with it can be summed.
fn Walker.open_halving(
  edit self,
  gap: Gap,
  start: Formula,
  share: Fraction,
  state: State,
) -> Passes {
  var name = "gap"
  for symbol, mover in gap.names {
    if gap.shape == variable(symbol) { name = size_name(state.value(mover).kind, mover) }
  }

  var counted = @count_passes(name, formula.number(1), @known_end(name, start).plus(1))
  counted.pace = :geometric(share)
  Passes { counted, state, gaps: [gap], counts_gap: true }
}

// Adds what the gaps and the survey say about the top of a pass.
fn Walker.fit_top(edit self, passes: Passes, edit carried: List<Carried>, edit top: State) {
  counter = passes.counted.counter
  least = if passes.counts_gap { variable(counter) } else { formula.number(1) }
  for gap in passes.gaps {
    slack = gap.at(top).sub(least)
    @limit_by_slack(slack, counter)
    if passes.counts_gap { solve_for_one(gap, slack, edit carried, edit top) }
    top.known.facts.push_unique(gap.at(top).plus(-1))  // A test with `!=` doesn't say so itself.
  }

  for each in carried {
    (some(size), some(trend)) = (each.exact, each.trend) else continue
    if not trend.at_top.may_fall { top.known.facts.push(size.sub(each.start.size)) }
    if not trend.at_top.may_rise { top.known.facts.push(each.start.size.sub(size)) }
  }
}

// The slack is 0, which gives one of the gap's variables in terms of the others.
fn solve_for_one(gap: Gap, slack: Formula, edit carried: List<Carried>, edit top: State) {
  for symbol in reverse gap.shape.symbols() {
    (some(name), some(slope)) = (gap.names.get(symbol), gap.slope(symbol)) else continue
    edit solved = carried.first_where(each => each.name == name) else panic("the loop changes it")
    solved.exact = top.value(name).size.sub(slack.scale(signed_ratio(whole(1), slope)))
    top.values[name] = solved.value()
    return
  }
}

// Limits how far the variables can have moved at the top of a pass, where `slack` is at least 0.
fn Walker.limit_by_slack(edit self, slack: Formula, counter: Symbol) {
  for symbol in slack.symbols().filter(symbol => symbol > counter) {
    weight = slack.coefficient(term.of_symbol(symbol)).neg()
    if weight.sign() <= 0 or not @symbols.is_unknown(symbol) { continue }
    room = slack.scale(whole(1).div(weight)).add(variable(symbol))
    if @symbols.highest(room, symbol, @line) is :at_most(most) {
      @symbols.set_limit(symbol, :at_most(most))
    }
  }
}

// Returns what's known if the test holds, and charges nothing for it.
fn Walker.suppose(edit self, condition: Expression, take state: State) -> Known {
  (charges, sites) = (@found.charges.size, @found.sites.size)
  paths_before = replace(edit @found.paths, Paths())
  outcome = @test(condition, edit state)
  @found.charges.truncate(charges)
  @found.sites.truncate(sites)
  @found.paths = paths_before
  outcome.if_true
}

// Charges the test that follows a pass, at the values that the pass has left. Returns the waypoint
// that it reaches. The pass began at `top`, when `first_local` was the next symbol.
fn Walker.test_again(
  edit self,
  condition: Expression,
  take ends: List<State>,
  top: State,
  first_local: Symbol,
) -> Waypoint? {
  var state = try @merge(ends, top.known, first_local)
  @move_to(@line, state)
  @charge_step("each later test")
  _ = @test(condition, edit state)
  state.waypoint
}
