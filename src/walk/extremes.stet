// What `min` and `max` return.
//
// min(a, b) is a, less a symbol for how far b is below a. Likewise max(a, b) is a, plus a symbol.
// Either argument would do as the base, so that's a choice.
part of walk

// One call. `usable` has those of its arguments that may have a limit.
data Extreme {
  kind: Extremum,
  line: Int,
  arguments: List<Formula>,
  usable: List<Formula>,
  base: Formula,
}

fn Extreme.value(self, symbol: Symbol) -> Formula {
  variable(symbol).scale(whole(@kind.direction)).add(@base)
}

fn Walker.extreme(self, symbol: Symbol) -> read Extreme {
  @extremes.get(symbol) else panic("the symbol was made for a call")
}

// Returns none if neither argument has a limit.
fn Walker.call_extreme(edit self, kind: Extremum, arguments: [Formula]) -> Formula? {
  // A `while` test is evaluated several times, and a limit that's the same each time is one value.
  // That's no use for a `max` with no limit.
  on_line = @extremes.keys().filter(symbol => @extreme(symbol).line == @line)
  for symbol in on_line {
    earlier = @extreme(symbol)
    if earlier.kind != kind or earlier.arguments != arguments { continue }
    if kind == :min or not @symbols.is_unknown(symbol) { return earlier.value(symbol) }
  }

  usable = arguments.filter(
    each => @may_have_limit(each) or (kind == :max and @may_have_limit(each.neg()))
  )
  place = Place { line: @line, call: on_line.size + 1 }
  var bases = copy usable
  bases.sort_with(is_smaller_constant)
  base = try @pick(place, bases)

  direction = whole(kind.direction)
  other = arguments[0].add(arguments[1]).sub(base)
  limit: Bound = if arguments.all(each => @may_have_limit(each.scale(direction))) {
    :at_most(other.sub(base).scale(direction).positive_part())
  } else {
    @unknown(callees.no_limit(kind.name))
  }

  symbol = @symbols.next()
  _ = @symbols.add("{kind.symbol_name}({kind.name})", limit)
  extreme = Extreme { kind, line: @line, arguments, usable, base }
  @extremes[symbol] = extreme
  extreme.value(symbol)
}

// Orders the constants by their values, and before all else.
fn is_smaller_constant(a: Formula, b: Formula) -> Bool {
  first = a.as_constant() else return false
  second = b.as_constant() else return true
  first.is_below(second)
}

// Whether it has a limit, or would if the variables that the loops around it change have theirs.
fn Walker.may_have_limit(self, take size: Formula) -> Bool {
  while size.symbols().last() is some(last) and last >= @symbols.size_count {
    size = if @unsettled.has(last) and @symbols.is_unknown(last) {
      size.without([last])
    } else {
      @symbols.remove(size, last) catch _ { return false }
    }
  }

  true
}

// Whether a size depends on a `min` or a `max` that another doesn't.
fn Walker.has_own_extreme(self, size: Formula, other: Formula) -> Bool {
  not @extremes.is_empty()
    and @symbols.behind(size).difference(@symbols.behind(other)).any(each => @extremes.has(each))
}
