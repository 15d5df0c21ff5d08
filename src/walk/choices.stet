// Counting a loop as if the arguments of its `min` and `max` had been written in their places.
//
// Each choice only widens the loop, so its passes are among those that are counted.
part of walk

// A loop's gap at its start, and the `ends` that add to it. For a..b, those are -a and b.
data Extent { ends: List<Formula>, gap: Formula }

// Each call can double the choices. Those that are left out only loosen a bound.
const max_choices = 64

// Returns the ways to count the loop, the preferred one first. There's always one.
fn Walker.choices(self, take written: Extent, known: Known) -> List<Extent> {
  var all = @widenings(written, 0, known)
  if all.size == 1 { return all }
  all.sort_with((a, b) => @is_shorter(a.gap, b.gap))
  if all[0].gap.as_constant() is not none { all.truncate(1) }
  if all.any(each => @may_have_limit(each.gap)) { all.retain(each => @may_have_limit(each.gap)) }
  all
}

// The gaps that are constants come first, and then those that stay within one.
fn Walker.is_shorter(self, a: Formula, b: Formula) -> Bool {
  if a.as_constant() is not none or b.as_constant() is not none { return is_smaller_constant(a, b) }
  :at_most(first) = @symbols.highest(a, @symbols.size_count, @line) else return false
  :at_most(second) =
    @symbols.highest(b, @symbols.size_count, @line) else return first.as_constant() is not none
  is_smaller_constant(first, second)
}

// Replaces the calls whose symbols are from `first` on, in each way. The first arguments come
// first.
fn Walker.widenings(self, take written: Extent, first: Symbol, known: Known) -> List<Extent> {
  end_count = written.ends.size
  var found: List<Extent> = [written]

  // A call's arguments only mention earlier calls.
  for symbol in reverse @origins.extremes.keys() {
    if symbol < first { break }
    if found.all(each => not each.gap.mentions(symbol)) { continue }
    for at in 0..end_count {
      var wider = List<Extent>()
      for each in found {
        ends = @raised(each.ends[at], each.gap, symbol, known) catch TooLarge(_) { [each.ends[at]] }
        for end in ends {
          wider.push_unique(each.with_end(at, end.without(known.zeros)))
        }
      }

      wider.truncate(max_choices)
      found = wider
    }
  }

  found
}

fn Extent.with_end(take self, at: Int, take end: Formula) -> Extent {
  @gap = @gap.add(end.sub(@ends[at]))
  @ends[at] = end
  self
}

// Returns whole numbers that are at least `end` if the loop has any passes, with the symbol's call
// replaced if it can be. A call that cancels out of the gap is best left alone.
fn Walker.raised(self, end: Formula, gap: Formula, symbol: Symbol, known: Known) -> List<Formula> {
  extreme = @extreme(symbol)
  slope = end.substitute(symbol, variable(symbol).plus(1)).sub(end)
  if slope.is_zero()
      or slope.mentions(symbol)
      or not slope.has_whole_coefficients()
      or not gap.mentions(symbol) {
    return [end]
  }

  if slope.neg().has_no_minus() {
    return extreme.usable.map(argument => extreme.put(argument, symbol, end))
  }

  if not slope.has_no_minus() or extreme.kind == :min or @symbols.is_unknown(symbol) {
    return [end]
  }

  // The sum is only as large as one argument if the other isn't negative. That doesn't matter if
  // the first would leave the loop without a pass.
  var sum = formula.zero()
  for at, argument in extreme.arguments {
    other_gap = extreme.put(extreme.arguments[1 - at], symbol, gap).without(known.zeros)
    is_idle = @symbols.shows(other_gap.neg(), known.facts)
    sum.increase(if is_idle { argument } else { @at_least_zero(argument, known) })
  }

  [extreme.put(sum, symbol, end)]
}

// Returns what `subject` is if the symbol's call returns `value`.
fn Extreme.put(self, value: Formula, symbol: Symbol, subject: Formula) -> Formula {
  subject.substitute(symbol, value.sub(@base).scale(whole(@kind.direction)))
}

// Returns a whole number that's at least `size`, and at least 0.
fn Walker.at_least_zero(self, size: Formula, known: Known) -> Formula {
  least = @symbols.lowest(size, known.facts)?.ceil()
    else return size.positive_part().map_coefficients(coefficient => coefficient.ceil())
  if least.sign() < 0 { size.sub(formula.constant(least)) } else { size }
}

// Returns the ends that a `for` loop is counted between.
fn Walker.choose_range(edit self, from: Formula, to: Formula, known: Known) -> (Formula, Formula) {
  ways = @choices(Extent { ends: [from.neg(), to], gap: to.sub(from) }, known)
  chosen = @pick(Place { line: @line }, ways) else panic("there's always a choice")
  (chosen.ends[0].neg(), chosen.ends[1])
}

// A way to count a `while` loop. `starts` has the counters that are counted from further back.
data Way { ending: Ending, starts: Map<Text, Formula> = Map() }

// Returns the ways to count a loop that has this reason to end, the preferred one first.
fn Walker.ways_to_count(self, ending: Ending, state: State) -> List<Way> {
  gaps = ending.gaps()
  if gaps.is_empty() or @origins.extremes.is_empty() { return [Way { ending }] }

  var sum = Gap { shape: formula.zero(), names: gaps[0].names }
  for gap in gaps { sum.shape.increase(gap.shape) }

  // A counter's start is an end, if the gap just adds or subtracts it.
  var counters = List<(Text, Fraction)>()
  for symbol, name in sum.names {
    sign = sum.slope(symbol) else continue
    if sign.pow(2) == whole(1) and gaps.all(gap => gap.scale == whole(1)) {
      counters.push((name, sign))
    }
  }

  // A gap that's been widened narrows by as much as before, but not by the same share.
  limits = gaps.map(gap => if ending is :halving(_, _) { formula.zero() } else { gap.fixed_part() })
  ends = limits + counters.map(((name, sign)) => state.value(name).size.scale(sign))
  @choices(Extent { ends, gap: sum.at(state) }, state.known).map(chosen => {
    var wider = copy gaps, starts = Map<Text, Formula>()
    for at, edit gap in wider { gap.shape.increase(chosen.ends[at].sub(limits[at])) }
    for at in gaps.size..ends.size {
      (name, sign) = counters[at - gaps.size]
      if chosen.ends[at] != ends[at] { starts[name] = chosen.ends[at].scale(sign) }
    }

    Way { ending: ending.with_gaps(wider), starts }
  })
}

// The passes are counted from the way's starts, but the body sees each variable as it really is.
fn Walker.open_way(edit self, way: Way, survey: Survey, state: State) -> Passes {
  if way.starts.is_empty() { return @open_by(way.ending, survey, state) }

  var moved = state
  for name, size in way.starts {
    moved.values[name] = Value { kind: state.value(name).kind, size }
  }

  var passes = @open_by(way.ending, survey, moved)
  passes.state = state

  // A lone counter takes the last of the values that are counted, so nothing else keeps pace with
  // it. Otherwise the passes are the first of those that are counted.
  if way.ending is :counting(gaps, step)
      and sum_of(gaps).movers() is [only]
      and survey.trends.get(only)?.step is some(stride)
      and passes.exact.get(only) is some(counted) {
    size = @offset(only, step).scale(whole(stride.sign())).add(counted)
    passes.exact = Map.of_pairs([(only, size)])
  } else {
    passes.exact.retain((name, _) => not way.starts.has(name))
  }

  passes
}

// A counter that starts later than it's counted from may fall between the values that are counted.
fn Walker.offset(edit self, name: Str, step: Fraction) -> Formula {
  if step == whole(1) { return formula.zero() }
  @symbols.add("offset({name})", :at_most(formula.constant(step).plus(-1)))
}

// Returns a comparison's gap for each choice in the calls that it makes anew in each test, whose
// symbols are from `first_own` on.
fn Walker.widest_choices(
  self,
  exact: Formula,
  names: Map<Symbol, Text>,
  first_own: Symbol,
  outline: State,
  start: State,
) -> List<Gap> {
  gaps = @widenings(Extent { ends: [exact], gap: exact }, first_own, outline.known)
    .filter_map(each => @widest(each.gap, names, first_own, outline))
  if gaps.size < 2 { return gaps }

  var ranked = gaps.map(gap => {
    at_start = gap.unscaled(gap.at(start))
    (gap, @choices(Extent { ends: [at_start], gap: at_start }, start.known)[0].gap)
  })

  ranked.sort_with((a, b) => @is_shorter(a.1, b.1))
  ranked.map(each => each.0)
}
