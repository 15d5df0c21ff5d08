// Loops. The body is walked once, for a pass that could be any of them.
part of walk

// A loop's passes, whether they go from last to first, and the state at the top of one.
data Passes { counted: Loop, is_reversed: Bool = false, state: State }

fn Walker.walk_loop(edit self, repetition: Repetition, body: [Statement], edit state: State) {
  header = @line
  if repetition is not :as_long_as(_) { @charge_step("starting the loop") }
  passes = @open_loop(repetition, edit state)
  var inner = passes.state
  @loops.push(passes.counted)
  changed = changed_names(body, state)
  for name in changed {
    inner.values[name] = @changing_value(name, state.value(name))
  }

  if repetition is :as_long_as(condition) {
    @charge_step("each test")
    outcome = @test(condition, edit inner)
    inner.facts.append(outcome.if_true)
  } else {
    @charge_step("each pass")
  }

  _ = @walk_block(body, inner)
  @line = header
  for name in changed {
    value = @changing_value(name, state.value(name))
    state.values[name] = value
  }

  _ = @loops.pop()
}

fn Walker.changing_value(edit self, name: Str, before: Value) -> Value {
  @unknown_value(before.kind, name, @unknown("`{name}` changes in this loop"))
}

fn Walker.open_loop(edit self, repetition: Repetition, edit state: State) -> Passes {
  match repetition {
    :count(range) => {
      from = @evaluate(range.from, edit state).size
      to = @evaluate(range.to, edit state).size
      (counted, value) = @open_range(range, from, to, state)
      var inner = State { ..state, facts: state.facts + [value.sub(from), to.sub(value).plus(-1)] }
      inner.values[range.counter] = number(value)
      Passes { counted, is_reversed: range.is_reversed, state: inner }
    }
    :visit(name, source) => {
      length = @evaluate(source, edit state).size
      counted = @count_passes("index({name})", formula.zero(), length)
      var inner = state
      inner.values[name] = @list_item(name)
      Passes { counted, state: inner }
    }
    :as_long_as(_) => {
      tests = @symbols.add("tests", @unknown("a `while` loop has no count of its passes"))
      Passes { counted: @count_passes("test", formula.zero(), tests), state }
    }
  }
}

// Returns the loop, and the value of its variable. That's the loop's counter where it can be, so
// that the derivation uses the student's own names. Otherwise the counter numbers the passes.
fn Walker.open_range(
  edit self,
  range: Range,
  from: Formula,
  to: Formula,
  state: State,
) -> (Loop, Formula) {
  is_known = from.symbols().all(symbol => not @symbols.is_unknown(symbol))
  if range.step == whole(1) and is_known and @symbols.shows(from, state.facts) {
    counted = @count_passes(range.counter, from, to)
    return (counted, variable(counted.counter))
  }

  count = @quotient(to.sub(from).add(formula.constant(range.step)).plus(-1), range.step)
  counted = @count_passes("pass({range.counter})", formula.zero(), count)
  (counted, variable(counted.counter).scale(range.step).add(from))
}

// Makes a counter that runs at least as far as `to`.
fn Walker.count_passes(edit self, name: Str, from: Formula, to: Formula) -> Loop {
  var end = @symbols.without_unknown_losses(to)
  if end != to and not end.has_whole_coefficients() {
    end = @symbols.add("end({name})", :at_most(end.positive_part()))
  }

  counter = @symbols.next()
  _ = @symbols.add(name, :at_most(end.plus(-1)))
  Loop { counter, from, to: end }
}

// Returns the numbers and lists from before a loop whose size its body may change.
fn changed_names(body: [Statement], before: State) -> List<Text> {
  var names = Set<Text>()
  collect_changes(body, edit names)
  names.keys().filter(name => before.values.get(name) is some(value) and value.kind != :bool)
}

fn collect_changes(block: [Statement], edit names: Set<Text>) {
  for statement in block {
    match statement.action {
      :assign(name, _) | :append(name, _) => names.add(name)
      :choose(arms, otherwise) => {
        for arm in arms { collect_changes(arm.body, edit names) }
        collect_changes(otherwise, edit names)
      }
      :repeat(_, body) => collect_changes(body, edit names)
      :set_item(_, _, _) | :evaluate(_) | :finish(_) | :exit_loop | :next_pass => {}
    }
  }
}
