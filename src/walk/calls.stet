// Calls of libraries and of other functions.
part of walk

fn Walker.call(edit self, name: Str, arguments: [Expression], edit state: State) -> Value {
  known = @subject.callees
  callee = known.get(name) else panic("a callee is analyzed before its callers")
  values = arguments.map(argument => @evaluate(argument, edit state).size)
  if callee.ordered is some(ordered) and @in_widths(values, ordered.bases, state) is some(widths) {
    @found.has_widths = true
    if @approach.keeps_widths {
      Ordered { signature, cost, result, .. } = ordered
      return @call_with(Callee { signature, cost, result }, widths, edit state)
    }
  }

  @call_with(callee, values, edit state)
}

// Measures each argument from its base, if they're all known to be in order.
fn Walker.in_widths(self, values: [Formula], bases: Bases, state: State) -> List<Formula>? {
  var widths = copy values
  for high, low in bases {
    widths[high] = values[high].sub(values[low])
    if not [widths[high], values[low]].all(each => @symbols.shows(each, state.known.facts)) {
      return none
    }
  }

  widths
}

fn Walker.call_with(edit self, callee: Callee, values: [Formula], edit state: State) -> Value {
  name = callee.signature.name
  var sizes = List<Formula>()
  for at, parameter in callee.signature.parameters {
    sizes.push(@size_as(parameter, values[at], state))
  }

  if name == @subject.name {
    state.waypoint = @found.paths.add_call(state.waypoint, @found.sites.size)
    Known { facts, nonzero, zeros, .. } = state.known
    @found.sites.push(Site { line: @line, arguments: values, facts, nonzero, zeros, loops: @loops })
  } else {
    @charge_call(callee, sizes) catch TooLarge(_) {
      @charge("calling `{name}`", :unknown(too_large(@line)))
    }
  }

  if @approach.method.limits_extremes
      and callee.extremum is some(extremum)
      and @call_extreme(extremum, values) is some(size) {
    return number(size)
  }

  kind = callee.signature.returns else return truth()
  span = @result_span(callee, sizes, state) catch TooLarge(_) {
    Span { low: none, high: :unknown(too_large(@line)) }
  }

  @value_within(span, kind, "{name}()")
}

// Returns what the parameter's size is, if it's given this argument and the call goes ahead.
fn Walker.size_as(edit self, parameter: Parameter, argument: Formula, state: State) -> Formula {
  label = "argument({parameter.name})"
  if parameter.kind == :int
      and (@looks_negative(argument) or not @symbols.shows(argument, state.known.facts)) {
    return @symbols.add(label, :at_most(argument.positive_part()))
  }

  most = @symbols.without_unknown_losses(argument)
  if most != argument and @symbols.is_bounded(most) {
    @symbols.add(label, :at_most(most))
  } else {
    argument
  }
}

fn Walker.charge_call(edit self, callee: Callee, sizes: [Formula]) {
  name = callee.signature.name
  if callee.cost is :in_progress {
    @found.indirect = Unknown { line: @line, reason: "`{name}` leads back to this function" }
    return
  }

  :sum_of(parts) =
    callee.cost else return @charge("calling `{name}`", @unknown("`{name}` has no known bound"))
  for part in parts {
    cost = part.steps.text(callee.signature.size_names())
    steps = @apply_cost(part.steps, sizes)
    cause = if cost == @symbols.text(steps) {
      "calling `{name}`"
    } else {
      "calling `{name}`, at {cost} in its own sizes"
    }

    @charge(cause, :at_most(steps), part.given.map(fact => estimate.apply(fact, sizes)), sizes)
  }
}

fn Walker.result_span(self, callee: Callee, sizes: [Formula], state: State) -> Span {
  if callee.signature.name == @subject.name and @subject.promise is some(limit) {
    most = estimate.apply(limit, sizes)
    return Span {
      low: none,
      high: :at_most(
        if @symbols.shows(most, state.known.facts) { most } else { most.positive_part() }
      ),
    }
  }

  high: Bound = match callee.result.high {
    :at_most(most) => :at_most(estimate.apply(most, sizes))
    :unknown(_) => :unknown(no_limit_on(callee.signature.name, @line))
  }

  Span { low: callee.result.low.map(least => estimate.apply(least, sizes)), high }
}
