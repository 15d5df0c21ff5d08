// What `min` and `max` return.
//
// min(a, b) is a, less a symbol for how far b is below a. Likewise max(a, b) is a, plus a symbol.
// Either argument would do as the base, so that's a choice.
part of walk

// One call. `usable` has those of its arguments that may have a limit.
data Extreme {
  kind: Extremum,
  line: Int,
  arguments: List<Formula>,
  usable: List<Formula>,
  base: Formula,
}

fn Extreme.value(self, symbol: Symbol) -> Formula {
  variable(symbol).scale(whole(@kind.direction)).add(@base)
}

fn Walker.extreme(self, symbol: Symbol) -> read Extreme {
  @origins.extremes.get(symbol) else panic("the symbol was made for a call")
}

// Returns none if neither argument has a limit.
fn Walker.call_extreme(edit self, kind: Extremum, arguments: [Formula]) -> Formula? {
  // A `while` test is evaluated several times, and a limit that's the same each time is one value.
  // That's no use for a `max` with no limit.
  on_line = @origins.extremes.keys().filter(symbol => @extreme(symbol).line == @line)
  for symbol in on_line {
    earlier = @extreme(symbol)
    if earlier.kind != kind or earlier.arguments != arguments { continue }
    if kind == :min or not @symbols.is_unknown(symbol) { return earlier.value(symbol) }
  }

  usable = arguments.filter(
    each => @may_have_limit(each) or (kind == :max and @may_have_limit(each.neg()))
  )
  place = Place { line: @line, call: on_line.size + 1 }
  var bases = copy usable
  bases.sort_with(is_smaller_constant)
  base = try @pick(place, bases)

  direction = whole(kind.direction)
  other = arguments[0].add(arguments[1]).sub(base)
  limit: Bound = if arguments.all(each => @may_have_limit(each.scale(direction))) {
    excess = other.sub(base).scale(direction)
    :at_most(if kind == :min { @most_shortfall(excess) } else { excess.positive_part() })
  } else {
    :unknown(no_limit_on(kind.name, @line))
  }

  symbol = @symbols.next()
  _ = @symbols.add("{kind.symbol_name}({kind.name})", limit)
  extreme = Extreme { kind, line: @line, arguments, usable, base }
  @origins.extremes[symbol] = extreme
  extreme.value(symbol)
}

// Returns a limit that's at least `excess`, and at least 0. In min(n - i, 8), that's 8 + i - n, and
// i can be left out with n wherever it's known to be no larger.
fn Walker.most_shortfall(self, excess: Formula) -> Formula {
  var most = excess.positive_part()
  if most == excess or not @approach.method.tightens_min { return most }
  for product, _ in excess.positive_part().terms {
    if product.is_one() { continue }
    fewer = most.filter((each, _) => each != product)
    if @symbols.lowest(fewer.sub(excess), @facts) is some(spare) and spare.sign() >= 0 {
      most = fewer
    }
  }

  most
}

// Returns a call's cost as if each size that a `min` holds to a constant were that constant, if
// that's never cheaper. Otherwise the square of 8 - shortfall would add the shortfall's own.
fn Walker.apply_cost(self, cost: Formula, sizes: [Formula]) -> Formula {
  exact = estimate.apply(cost, sizes)
  if not @approach.method.tightens_min
      or not exact.positive_part().symbols().any(symbol => @origins.extremes.has(symbol)) {
    return exact
  }

  var highest = copy sizes
  for symbol, edit size in highest {
    most = size.constant_part().floor()
    if @subtracts_extreme(size)
        and size.positive_part().as_constant() is not none
        and never_falls(cost, symbol) {
      size = formula.constant(most)
    }
  }

  estimate.apply(cost, highest)
}

// Whether it takes off the symbol of a `min` or a `max`, as the value of a `min` does.
fn Walker.subtracts_extreme(self, size: Formula) -> Bool {
  not @origins.extremes.is_empty()
    and subtracted_symbols(size).any(symbol => @origins.extremes.has(symbol))
}

// Whether a cost is known never to fall as this size rises.
fn never_falls(cost: Formula, symbol: Symbol) -> Bool {
  part = cost.filter((product, _) => product.mentions(symbol))
  if not part.is_polynomial() { return part.has_no_minus() }
  rise = part.substitute(symbol, variable(symbol).plus(1)).sub(part)
  sums.never_negative(rise) == rise
}

// Orders the constants by their values, and before all else.
fn is_smaller_constant(a: Formula, b: Formula) -> Bool {
  first = a.as_constant() else return false
  second = b.as_constant() else return true
  first.is_below(second)
}

// Whether it has a limit, or would if the variables that the loops around it change have theirs.
fn Walker.may_have_limit(self, take size: Formula) -> Bool {
  while size.symbols().last() is some(last) and last >= @symbols.size_count {
    size = if @origins.unsettled.has(last) and @symbols.is_unknown(last) {
      size.without([last])
    } else {
      @symbols.remove(size, last) catch _ { return false }
    }
  }

  true
}

// Whether a size depends on a `min` or a `max` that another doesn't.
fn Walker.has_own_extreme(self, size: Formula, other: Formula) -> Bool {
  not @origins.extremes.is_empty()
    and @symbols.behind(size)
      .difference(@symbols.behind(other))
      .any(each => @origins.extremes.has(each))
}
