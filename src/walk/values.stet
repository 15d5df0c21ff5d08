// The sizes of expressions, and what conditions say about them.
part of walk

// All that's known if a condition is true, and if it's false.
data Outcome { if_true: Known, if_false: Known }

fn number(take size: Formula) -> Value { Value { kind: :int, size } }

fn truth() -> Value { Value { kind: :bool, size: formula.zero() } }

fn size_name(kind: Type, name: Str) -> Text {
  if kind == :list { "len({name})" } else { name }
}

// Returns a span that holds each of the sizes, and has no symbol from `first_removed` on.
fn Walker.span_of(self, sizes: [Formula], first_removed: Symbol) -> Span {
  opposites = sizes.map(size => size.neg())

  // A value is built on the low end, so that has to be a polynomial.
  low: Formula? = match @highest_of(opposites, first_removed) {
    :at_most(most) => estimate.polynomial_above(most).neg() catch TooLarge(_) { none }
    :unknown(_) => none
  }

  Span { low, high: @highest_of(sizes, first_removed) }
}

fn Walker.highest_of(self, sizes: [Formula], first_removed: Symbol) -> Bound {
  var highest: Formula? = none
  for size in sizes {
    bound = @symbols.highest(size, first_removed, @line)
    :at_most(most) = bound else return bound
    highest = if highest is some(earlier) { @larger(earlier, most) } else { most }
  }

  :at_most(highest else formula.zero())
}

// Makes a value that stands for anything in the span.
fn Walker.value_within(edit self, span: Span, kind: Type, name: Str) -> Value {
  if kind == :bool { return truth() }
  stored_kind: Type = if kind == :list { :list } else { :int }
  if span.low is some(low) and span.high == :at_most(low) {
    return Value { kind: stored_kind, size: low }
  }

  // Symbols are whole numbers, so what one is added to has to be whole too.
  var base = span.low.map(low => low.map_coefficients(coefficient => coefficient.floor()))
  if kind != :int and not (base is some(low) and low.has_no_minus()) { base = formula.zero() }

  label = size_name(kind, name)
  if base is some(low) {
    room: Bound = if span.high is :at_most(high) { :at_most(high.sub(low)) } else { span.high }
    extra = @symbols.add(if low.is_zero() { label } else { "extra({name})" }, room)
    return Value { kind: stored_kind, size: low.add(extra) }
  }

  above = @symbols.add(
    label,
    if span.high is :at_most(high) { :at_most(high.positive_part()) } else { span.high },
  )
  why = if span.high is :unknown(_) { span.high } else { @unknown("`{name}` may be far below 0") }
  @new_int(above, name, why)
}

fn Walker.unknown_value(edit self, kind: Type, name: Str, take why: Bound) -> Value {
  @value_within(Span { low: none, high: why }, kind, name)
}

fn Walker.evaluate(edit self, expression: Expression, edit state: State) -> Value {
  match expression {
    :number(value) => number(formula.constant(value))
    :variable(name) => state.value(name)
    :items(items) => {
      for item in items { _ = @evaluate(item, edit state) }
      @new_list("making a list", formula.number(items.size))
    }
    :binary(operator, left, right) if operator.is_arithmetic() => {
      first = @evaluate(left, edit state)
      second = @evaluate(right, edit state)
      @calculate(operator, first, second.size)
    }
    :truth(_) => truth()
    :opposite(_) | :binary(_, _, _) => {
      _ = @test(expression, edit state)
      truth()
    }
    :length(source) => number(@evaluate(source, edit state).size)
    :item(source, index) => {
      _ = @evaluate(source, edit state)
      _ = @evaluate(index, edit state)
      @list_item("item")
    }
    :slice(source, from, to) => {
      length = @evaluate(source, edit state).size
      start = if from is some(index) { @evaluate(index, edit state).size } else { formula.zero() }
      end = if to is some(index) { @evaluate(index, edit state).size } else { length }
      size = @slice_size(end.sub(start), length)
      @new_list("copying a slice", size)
    }
    :call(name, arguments) => @call(name, arguments, edit state)
  }
}

// If a slice's exact size has no bound, the list's length limits it. A list that a loop changes has
// no bound until the loop is settled, so its length alone is no reason to give up the exact size.
// The length also limits a slice to a `min` or a `max`, whose own limit may be far above it.
fn Walker.slice_size(edit self, take exact: Formula, length: Formula) -> Formula {
  if @mode.is_scout { return exact }
  if @has_own_extreme(exact, length) { return @symbols.add("len(slice)", :at_most(length)) }
  if @symbols.is_bounded(exact) { return exact }
  follows_length = @symbols.unknowns_behind(length).has_all(@symbols.unknowns_behind(exact))
    and @symbols.shows(length.sub(exact), [])
  if follows_length { exact } else { @symbols.add("len(slice)", :at_most(length)) }
}

fn Walker.list_item(edit self, name: Str) -> Value {
  @unknown_value(:int, name, @unknown("an item of a list can be any number"))
}

fn Walker.new_list(edit self, cause: Str, take size: Formula) -> Value {
  if not size.is_zero() { @charge(cause, :at_most(size)) }
  Value { kind: :list, size }
}

fn Walker.calculate(edit self, operator: Operator, left: Value, right: Formula) -> Value {
  match operator {
    :add if left.kind == :list => @new_list("joining lists", left.size.add(right))
    :add => number(left.size.add(right))
    :subtract => number(left.size.sub(right))
    :multiply => {
      @note_product(left.size, right)
      number(left.size.mul(right)) catch TooLarge(_) {
        @unknown_value(:int, "product", :unknown(too_large(@line)))
      }
    }
    :divide => {
      if right.as_constant() is some(divisor) and divisor.sign() > 0 {
        return number(@quotient(left.size, divisor))
      }

      if @mode.is_scout {
        return @value_within(@quotient_span(left.size, right), :int, "quotient")
      }

      @unknown_value(:int, "quotient", @unknown("a divisor has to be a constant above 0"))
    }
    :remainder => number(@symbols.add("remainder", :at_most(right.plus(-1))))
    else => panic("this operator isn't arithmetic")
  }
}

// A scout can use the fact that dividing never raises a number above itself, or above 0.
fn Walker.quotient_span(self, dividend: Formula, divisor: Formula) -> Span {
  if not @symbols.shows(dividend, @facts) { return Span { low: none, high: :at_most(dividend) } }
  least = fraction.larger(@symbols.lowest(divisor, @facts)?.ceil() else whole(1), whole(1))
  Span { low: formula.zero(), high: :at_most(dividend.scale(whole(1).div(least))) }
}

fn Walker.quotient(edit self, dividend: Formula, divisor: Fraction) -> Formula {
  if dividend.as_constant() is some(value) { return formula.constant(value.div(divisor).floor()) }
  if divisor == whole(1) { return dividend }
  remainder = @symbols.add("remainder", :at_most(formula.constant(divisor).plus(-1)))
  dividend.sub(remainder).scale(whole(1).div(divisor))
}

fn Walker.test(edit self, condition: Expression, edit state: State) -> Outcome {
  match condition {
    :opposite(inner) => @test(inner, edit state).reversed()
    :binary(:both, left, right) => {
      first = @test(left, edit state)
      second = @test_given(first.if_true, right, edit state)
      Outcome { if_true: second.if_true, if_false: state.known }
    }
    :binary(:either, left, right) => {
      first = @test(left, edit state)
      second = @test_given(first.if_false, right, edit state)
      Outcome { if_true: state.known, if_false: second.if_false }
    }
    :binary(operator, left, right) => {
      first = @evaluate(left, edit state)
      second = @evaluate(right, edit state)
      if operator == :is_in { @charge("searching a list", :at_most(second.size)) }
      if second.kind == :int {
        @compare(operator, second.size.sub(first.size), state.known)
      } else {
        either_way(state.known)
      }
    }
    else => {
      _ = @evaluate(condition, edit state)
      either_way(state.known)
    }
  }
}

fn Walker.test_given(
  edit self,
  take known: Known,
  condition: Expression,
  edit state: State,
) -> Outcome {
  earlier = replace(edit state.known, known)
  outcome = @test(condition, edit state)
  state.known = earlier
  outcome
}

// `difference` is the right side minus the left.
fn Walker.compare(self, operator: Operator, difference: Formula, known: Known) -> Outcome {
  match operator {
    :below => @is_positive(difference, known)
    :above => @is_positive(difference.neg(), known)
    :at_least => @is_positive(difference, known).reversed()
    :at_most => @is_positive(difference.neg(), known).reversed()
    :equal => @is_zero(difference, known)
    :unequal => @is_zero(difference, known).reversed()
    else => panic("this operator isn't a comparison")
  }
}

fn Walker.is_positive(self, size: Formula, known: Known) -> Outcome {
  Outcome {
    if_true: @with_facts([size.plus(-1)], known),
    if_false: @with_facts([size.neg()], known),
  }
}

fn Walker.is_zero(self, size: Formula, known: Known) -> Outcome {
  Outcome { if_true: @with_facts([size, size.neg()], known), if_false: @with_nonzero(size, known) }
}

// A new fact may give the sign of a number that was only known not to be 0.
fn Walker.with_facts(self, facts: [Formula], take known: Known) -> Known {
  var more = Known { facts: known.facts + facts, zeros: known.zeros, forks: known.forks }
  if @approach.uses_signs { @learn_signs(facts, edit more) }
  for size in known.nonzero { more = @with_nonzero(size, more) }
  more
}

// Each new fact is tried on all of them. Forgetting the oldest only weakens the conclusions.
const max_nonzero = 5

// If n >= 0, then n != 0 means n >= 1.
fn Walker.with_nonzero(self, size: Formula, take known: Known) -> Known {
  for side in [size, size.neg()] {
    if @symbols.shows(side, known.facts) { return @with_facts([side.plus(-1)], known) }
  }

  if known.nonzero.size == max_nonzero { _ = known.nonzero.remove(0) }
  known.nonzero.push(size)
  known
}

fn either_way(known: Known) -> Outcome { Outcome { if_true: known, if_false: known } }

fn Outcome.reversed(take self) -> Outcome { Outcome { if_true: @if_false, if_false: @if_true } }
