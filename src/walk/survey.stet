// Finds out what a pass does, before a `while` loop or a loop around one is charged for.
//
// A scout walks the body with each variable free to be anything. It then supposes that none has
// risen or fallen from its start, and gives up each hunch that a pass may break. Those that are
// left hold in every pass, by induction. A scout's charges and symbols are thrown away.
//
// If that leaves a `while` test's gap with no use, a second scout works out more.
part of walk

// Which ways a variable may have moved from its value before the loop.
data Leeway { may_rise: Bool = true, may_fall: Bool = true }

// If a variable has a `step`, each pass that comes back adds exactly that.
data Trend { at_top: Leeway = Leeway {}, at_exit: Leeway = Leeway {}, step: Fraction? = none }

// `endings` has each reason that was found for a `while` loop to end, the preferred one first.
data Survey {
  trends: Map<Text, Trend> = Map(),
  endings: List<Ending> = [],
  has_idle_gap: Bool = false,  // Whether some part of its test could still give another.
}

// One pass that could be any, from its `top` to each end that comes back to the test. What's known
// at those ends includes the hunches that held. A `for` loop has its passes `counted`.
data Trial {
  start: State,
  top: State,
  first_local: Symbol,  // The symbols from here on were made during the pass.
  onward: List<State>,
  breaks: List<State>,
  counted: Loop?,
  carried: List<Carried>,
  gaps: List<Gap>,
  trends: Map<Text, Trend> = Map(),
}

type Hunch = never_rises(Carried) | never_falls(Carried) | never_passes(gap: Gap, at_top: Formula)

fn has_while(action: Action) -> Bool {
  match action {
    :repeat(:as_long_as(_), _) => true
    :repeat(_, body) => body.any(statement => has_while(statement.action))
    :choose(arms, otherwise) => arms.any(
      arm => arm.body.any(statement => has_while(statement.action))
    ) or otherwise.any(statement => has_while(statement.action))
    else => false
  }
}

fn Walker.survey(self, repetition: Repetition, body: [Statement], state: State) -> Survey {
  var survey = @scout(:first_scout, repetition, body, state)
  if repetition is not :as_long_as(_)
      or not survey.has_idle_gap
      or not @approach.method.scouts_twice {
    return survey
  }

  // The first scout's endings stay in front, since a caller's target may rest on one.
  second = @scout(:second_scout, repetition, body, state)
  more = second.endings.filter(ending => not survey.endings.has(ending))
  if not more.is_empty() { survey.trends = second.trends }
  survey.endings.append(more)
  survey
}

fn Walker.scout(
  self,
  mode: Mode,
  repetition: Repetition,
  body: [Statement],
  take state: State,
) -> Survey {
  // A scout takes the first way at each place, and keeps no widths.
  approach = Approach { method: @approach.method, uses_signs: @approach.uses_signs }
  var scout = Walker {
    subject: @subject,
    approach,
    mode,
    symbols: @symbols,
    origins: @origins,
    line: @line,
  }

  trial = scout.try_pass(repetition, body, edit state)
  endings = scout.find_endings(trial) catch TooLarge(_) { [] }
  has_idle_gap =
    endings.is_empty() or trial.gaps.any(gap => endings.all(ending => not ending.rests_on(gap)))
  Survey { trends: trial.trends, endings, has_idle_gap }
}

// A scout only needs to know which ways an inner loop moves each variable. So it walks that loop's
// body once, and a nest of loops isn't walked exponentially often.
fn Walker.pass_over(edit self, repetition: Repetition, body: [Statement], edit state: State) {
  first_assignment = @assignments.size
  trial = @try_pass(repetition, body, edit state)
  for inner in trial.carried {
    name = inner.name
    trend = trial.trend(name)
    moved = @carry(name, state.value(name))
    state.values[name] = moved.value()
    @limit_by_reach(moved, inner, trial, first_assignment, edit state.known)
    if not trend.at_exit.may_rise { Hunch.never_rises(moved).assume(edit state.known) }
    if not trend.at_exit.may_fall { Hunch.never_falls(moved).assume(edit state.known) }
    state.values[name] = state.value(name)
  }
}

// Walks one pass with each variable free to be anything, and finds which hunches it keeps.
fn Walker.try_pass(
  edit self,
  repetition: Repetition,
  body: [Statement],
  edit state: State,
) -> Trial {
  changed = changed_names(body, state)
  passes: Passes? = if repetition is :as_long_as(_) {
    none
  } else {
    @open_loop(repetition, Survey {}, edit state)
  }

  var top = passes?.state else state
  carried = changed.map(name => @carry(name, state.value(name)))
  for each in carried { top.values[each.name] = each.value() }

  var gaps = List<Gap>()
  if repetition is :as_long_as(condition) {
    gaps = @find_gaps(condition, changed, state) catch TooLarge(_) { [] }
    top.known = @suppose(condition, top)
  }

  guesses = @first_hunches(carried, gaps, state, top)
  first_local = @symbols.next()
  jumps = @walk_body(body, top)
  ends = jumps.filter(jump => not jump.is_break).map(jump => jump.state)
  hunches = @surviving(guesses, ends)
  var trial = Trial {
    start: state,
    top: assuming(hunches, top),
    first_local,
    onward: ends.map(end => assuming(hunches, end)),
    breaks: jumps.filter(jump => jump.is_break).map(jump => assuming(hunches, jump.state)),
    counted: passes?.counted,
    carried,
    gaps: gaps.filter(gap => is_usable(gap, hunches)),
  }

  trial.trends = @find_trends(trial, hunches)
  trial
}

// Supposes that no variable moves, and that the sides of a `!=` never pass each other if they start
// in order.
fn Walker.first_hunches(
  self,
  carried: [Carried],
  gaps: [Gap],
  start: State,
  top: State,
) -> List<Hunch> {
  var hunches = List<Hunch>()
  for each in carried { hunches.append([:never_rises(each), :never_falls(each)]) }
  for gap in gaps {
    if gap.guard is none or not @stays_a_gap(gap, start) { continue }
    hunches.push(:never_passes(gap, gap.at(top) catch TooLarge(_) { continue }))
  }

  hunches
}

// Gives up hunches until those that are left hold at each end, if they all held at the top.
fn Walker.surviving(self, take hunches: List<Hunch>, ends: [State]) -> List<Hunch> {
  loop {
    supposed = ends.map(end => assuming(hunches, end))
    kept = hunches.filter(hunch => supposed.all(end => @keeps(hunch, end)))
    if kept.size == hunches.size { return hunches }
    hunches = kept
  }
}

// The gap of a `!=` only counts if its sides never pass each other.
fn is_usable(gap: Gap, hunches: [Hunch]) -> Bool {
  gap.guard is none or hunches.any(hunch => hunch is :never_passes(kept, _) and kept == gap)
}

// The hunches hold at the top of every pass. Those that each `break` keeps hold after the loop.
fn Walker.find_trends(self, trial: Trial, hunches: [Hunch]) -> Map<Text, Trend> {
  lasting = hunches.filter(hunch => trial.breaks.all(end => @keeps(hunch, end)))
  var trends = Map<Text, Trend>()
  for each in trial.carried {
    trends[each.name] = Trend {
      at_top: leeway(each.name, hunches),
      at_exit: leeway(each.name, lasting),
      step: trial.fixed_step(each.name),
    }
  }

  trends
}

fn Hunch.assume(self, edit known: Known) {
  match self {
    :never_rises(carried) if carried.loss is not none => known.add_zero(carried.gain)
    :never_falls(Carried { loss: some(loss), .. }) => known.add_zero(loss)
    :never_rises(list) => known.facts.push(list.start.size.sub(variable(list.gain)))
    :never_falls(list) => known.facts.push(variable(list.gain).sub(list.start.size))
    :never_passes(_, at_top) => known.facts.push(at_top.plus(-1))
  }
}

fn assuming(hunches: [Hunch], take state: State) -> State {
  for hunch in hunches { hunch.assume(edit state.known) }
  state
}

fn Walker.keeps(self, hunch: Hunch, end: State) -> Bool {
  margin = match hunch {
    :never_rises(carried) => carried.start.size.sub(end.value(carried.name).size)
    :never_falls(carried) => end.value(carried.name).size.sub(carried.start.size)
    :never_passes(gap, _) => return @stays_a_gap(gap, end)
  }

  @holds(margin, end.known)
}

fn Walker.stays_a_gap(self, gap: Gap, state: State) -> Bool {
  @holds(gap.margin(state), state.known) catch TooLarge(_) { false }
}

fn leeway(name: Str, hunches: [Hunch]) -> Leeway {
  Leeway {
    may_rise: not hunches.any(hunch => hunch is :never_rises(carried) and carried.name == name),
    may_fall: not hunches.any(hunch => hunch is :never_falls(carried) and carried.name == name),
  }
}

fn Trial.trend(self, name: Str) -> read Trend {
  @trends.get(name) else panic("each variable that's carried has a trend")
}

fn Trial.fixed_step(self, name: Str) -> Fraction? {
  before = @top.value(name).size
  steps = @onward.map(end => end.value(name).size.sub(before).without(end.known.zeros))
  first = try steps.first()
  if steps.all(step => step == first) { first.as_constant() } else { none }
}
