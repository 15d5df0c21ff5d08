// Loops. The body is walked once, for a pass that could be any of them.
part of walk

// A loop's passes, whether they go from last to first, and the state at the top of one. There,
// the variables in `exact` have those sizes, and each of the `gaps` is at least 1.
data Passes {
  counted: Loop,
  is_reversed: Bool = false,
  state: State,
  exact: Map<Text, Formula> = Map(),
  gaps: List<Gap> = [],
  counts_gap: Bool = false,  // Whether the counter equals the only gap.
  step: Fraction? = none,    // What each pass takes off the gaps, if the loop counts.
}

// How many of each there were when a loop's body began.
data Marks { charges: Size, sites: Size, assignments: Size, moves: Size, sweeps: Size }

// The pass that was walked, from its `top` to each of its `jumps`. The loop can go on to another
// pass from each waypoint in `onward`.
data Pass {
  marks: Marks,
  carried: List<Carried>,
  top: State,
  jumps: List<Jump>,
  onward: List<Waypoint>,
}

fn Walker.walk_loop(edit self, repetition: Repetition, body: [Statement], edit state: State) {
  if repetition is :as_long_as(condition) {
    @charge_step("the first test")
    _ = @test(condition, edit state)
  } else {
    @charge_step("starting the loop")
  }

  is_surveyed = repetition is :as_long_as(_) or body.any(statement => has_while(statement.action))
  survey = if is_surveyed { @survey(repetition, body, state) } else { Survey {} }
  passes = @open_loop(repetition, survey, edit state)

  outer_mode = @mode
  if is_surveyed { @mode = :surveyed }
  @loops.push(passes.counted)
  pass = @walk_pass(repetition, body, survey, passes, state)
  @join_passes(pass, edit state)
  @settle_loop(passes, pass, edit state)
  _ = @loops.pop()
  @mode = outer_mode
  if outer_mode == :plain { @notes = Notes {} }
}

// Charges one pass of the innermost loop, and any test that follows it. `before` is the state at
// the loop's start.
fn Walker.walk_pass(
  edit self,
  repetition: Repetition,
  body: [Statement],
  survey: Survey,
  passes: Passes,
  before: State,
) -> Pass {
  marks = @marks()
  var top = passes.state, carried = List<Carried>()
  for name in changed_names(body, before) {
    var changing = @carry(name, before.value(name))
    if survey.trends.get(name) is some(trend) { @follow(trend, passes, edit changing) }
    top.values[name] = changing.value()
    carried.push(changing)
  }

  if repetition is :as_long_as(condition) {
    @fit_top(passes, edit carried, edit top) catch TooLarge(_) {}  // It only tightens bounds.
    top.known = @suppose(condition, top)
  } else {
    @charge_step("each pass")
  }

  first_local = @symbols.next()
  jumps = @walk_body(body, top)
  ends = jumps.filter(jump => not jump.is_break).map(jump => jump.state)
  var onward = ends.map(end => end.waypoint)
  if repetition is :as_long_as(condition)
      and @test_again(condition, ends, top, first_local) is some(waypoint) {
    onward.push(waypoint)
  }

  Pass { marks, carried, top, jumps, onward }
}

fn Walker.marks(self) -> Marks {
  Marks {
    charges: @found.charges.size,
    sites: @found.sites.size,
    assignments: @assignments.size,
    moves: @notes.moves.size,
    sweeps: @notes.sweeps.size,
  }
}

// Takes the paths through the recursive calls on past the innermost loop.
fn Walker.join_passes(edit self, pass: Pass, edit state: State) {
  // If no pass can recurse and then go on to another, only the last pass recurses.
  if pass.onward.all(waypoint => waypoint == state.waypoint) {
    counter = @innermost().counter
    for edit site in @found.sites[pass.marks.sites..] {
      site.loops.retain(each => each.counter != counter)
    }
  }

  ends = pass.jumps.map(jump => jump.state.waypoint)
  state.waypoint = @found.paths.join(ends + pass.onward + [state.waypoint])
}

// Limits the variables that the innermost loop changes, now that it's known what a pass does, and
// gives them their values after it.
fn Walker.settle_loop(edit self, passes: Passes, take pass: Pass, edit state: State) {
  Pass { marks, carried, top, jumps, .. } = take pass
  sweep = passes.step.map(step => Sweep {
    line: @line,
    counter: passes.counted.counter,
    gap: sum_of(passes.gaps),
    step,
    may_break: jumps.any(jump => jump.is_break),
  })

  effects = Effects {
    known_before: state.known.facts,
    top,
    ends: jumps.map(jump => jump.state),
    marks,
    is_reversed: passes.is_reversed,
    advances: advances(sweep, @notes.sweeps[marks.sweeps..], carried),
  }

  if not carried.is_empty() and @is_width(passes.counted.most_passes(), effects.known_before) {
    @found.has_widths = true
  }

  at_exit = @limit_symbols(carried, effects)
  @share_windows(marks, state)
  @settle(carried, at_exit, effects, edit state)
  if sweep is some(counted) { @notes.sweeps.push(counted) }
}

fn Walker.innermost(self) -> read Loop { @loops[@loops.size - 1] }

// Returns each way out of a pass, but for a `return`. The walk is then back at the loop's line.
fn Walker.walk_body(edit self, body: [Statement], take top: State) -> List<Jump> {
  header = @line
  outer_jumps = replace(edit @jumps, [])
  if @walk_block(body, top) is some(end) { @jumps.push(Jump { state: end, is_break: false }) }
  @line = header
  replace(edit @jumps, outer_jumps)
}

// How many charges and jumps there were when a statement began.
data Progress { charges: Size, jumps: Size }

// Takes the statements of a block that never reaches its end. One that can only be followed by a
// `return` runs in just one pass of every loop, and with a `break`, in one pass of the innermost.
fn Walker.charge_once(edit self, statements: [Progress]) {
  innermost = (@loops.last() else return).counter
  var end = Progress { charges: @found.charges.size, jumps: @jumps.size }, may_break = false
  for start in statements.reversed() {
    jumps = @jumps[start.jumps..end.jumps]
    if jumps.any(jump => not jump.is_break) { return }
    may_break = may_break or not jumps.is_empty()
    for edit charge in @found.charges[start.charges..end.charges] {
      before = charge.loops.size
      charge.loops.retain(each => if may_break {
        each.counter != innermost
      } else {
        each.counter > innermost
      })

      if charge.loops.size < before { charge.ends_loop = true }
    }

    end = start
  }
}

fn Walker.open_loop(
  edit self,
  repetition: Repetition,
  survey: Survey,
  edit state: State,
) -> Passes {
  match repetition {
    :count(range) => {
      first = @evaluate(range.from, edit state).size
      end = @evaluate(range.to, edit state).size
      (from, to) = @choose_range(first, end, state.known)
      (counted, value) = @open_range(range, from, to, starts_later: from != first, state: state)
      var inner = state
      inner.known = @with_facts([value.sub(from), to.sub(value).plus(-1)], state.known)
      inner.values[range.counter] = number(value)
      Passes { counted, is_reversed: range.is_reversed, state: inner }
    }
    :visit(name, source) => {
      length = @evaluate(source, edit state).size
      counted = @count_passes("index({name})", formula.zero(), length)
      var inner = state
      inner.values[name] = @list_item(name)
      Passes { counted, state: inner }
    }
    :as_long_as(_) => @open_while(survey, state)
  }
}

// Returns the loop, and the value of its variable. That's the loop's counter where it can be, so
// that the derivation uses the student's own names. Otherwise the counter numbers the passes. If
// it `starts_later`, its first value may be above `from`.
fn Walker.open_range(
  edit self,
  range: Range,
  from: Formula,
  to: Formula,
  starts_later: Bool,
  state: State,
) -> (Loop, Formula) {
  is_known =
    not @looks_negative(from) and from.symbols().all(symbol => not @symbols.is_unknown(symbol))
  if range.step == whole(1) and is_known and @symbols.shows(from, state.known.facts) {
    counted = @count_passes(range.counter, from, to)
    return (counted, variable(counted.counter))
  }

  // If all that's known is that it starts at 0 or above, its passes are among those from 0.
  if @looks_negative(from)
      and @looks_negative(from.sub(to))
      and @symbols.shows(from, state.known.facts) {
    counted = @count_passes(range.counter, formula.zero(), to)
    return (counted, variable(counted.counter))
  }

  count = @quotient(to.sub(from).add(formula.constant(range.step)).plus(-1), range.step)
  counted = @count_passes("pass({range.counter})", formula.zero(), count)
  value = variable(counted.counter).scale(range.step).add(from)
  (counted, if starts_later { value.add(@offset(range.counter, range.step)) } else { value })
}

// Makes a counter that runs at least as far as `to`.
fn Walker.count_passes(edit self, name: Str, from: Formula, to: Formula) -> Loop {
  end = @known_end(name, to)
  counter = @symbols.next()
  _ = @symbols.add(name, :at_most(end.plus(-1)))
  Loop { counter, from, to: end }
}

// Returns a whole number that's at least `to`, and that no unknown amount takes away from.
fn Walker.known_end(edit self, name: Str, to: Formula) -> Formula {
  if @needs_exact_ends() { return to }
  end = @symbols.without_unknown_losses(to)
  if end == to or end.has_whole_coefficients() { return end }
  @symbols.add("end({name})", :at_most(end.positive_part()))
}
