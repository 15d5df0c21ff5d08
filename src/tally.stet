// Adds up one line's steps over the loops around it, from the innermost out.
//
// Along the way, a formula only has to be right if the line runs at all. For example, a line in
// `for i in 1..n` runs n - 1 times, though that's -1 when n is 0. Before such a formula is added
// to anything, it's *lifted*: raised if need be, so that it's never negative.
part proofs/tally

import ./estimate
import ./facts
import ./formula { Formula, variable }
import ./fraction { Fraction, whole }
import ./growth
import ./meaning/point { Point }
import ./meaning/rational
import ./recursion/trees
import ./sums
import ./symbols { Symbols }
import ./term { Symbol }

// The counter takes whole numbers from `from`, which is at least 0, up to but not including
// `to`. Both mention only earlier symbols, and later symbols belong to a single pass.
pub data Loop {
  counter: Symbol,
  from: Formula,
  to: Formula,
  pace: Pace = :each,
  origin: While? = none,
  shared: Shared? = none,
}

// Which of those numbers the counter takes.
pub type Pace =
  | each
  | spaced(step: Fraction)      // `from`, and then one in each `step`, as far as `to` - 1 exactly.
  | geometric(share: Fraction)  // Some from 1 up, each at most that share of the next above it.

// The symbols from `first_own` up to the counter only serve to count this loop's passes.
pub data While { line: Int, first_own: Symbol }

// The loop has at most `passes` in all, during one run of the outer loops whose symbols are from
// `first` on. That formula mentions only earlier symbols.
pub data Shared { first: Symbol, passes: Formula }

// Whether it could be a pass of the loops, whose ends are whole numbers with no root in them.
pub spec fn is_pass_of(loops: [Loop], at: Point) -> Bool {
  at.is_ordinary() and every each in loops {
    (from, to) = (each.from.value(at), each.to.value(at))
    each.from.is_plain(:origin)
      and each.to.is_plain(:origin)
      and from.bottom == 1
      and to.bottom == 1
      and from.top <= at.reading(each.counter).size.top < to.top
  }
}

// Either it takes no steps, or it takes at most `steps` and each formula in `given` is at least 0.
pub data Work { steps: Formula, given: List<Formula> = [] }

// Totals work that's done once in each pass of the innermost loop. The result mentions only sizes.
// Each stage of the derivation is added to `working`.
pub fn total(each_time: Work, loops: [Loop], symbols: Symbols, edit working: List<Text>) -> Work {
  var steps = each_time.steps, given = each_time.given, is_lifted = false
  var first_summed = symbols.next()
  for depth, current in reverse loops {
    if current.counter >= first_summed { continue }
    if current.shared is some(shared) {
      _ = remove_symbols(edit steps, shared.first, symbols, edit working)
      raise(edit steps, loops.filter(each => each.counter < shared.first), symbols, edit working)
      (steps, is_lifted, first_summed) = (steps.mul(shared.passes), false, shared.first)
      if shared.passes.is_polynomial() and shared.passes.has_whole_coefficients() {
        given.push(shared.passes.plus(-1))
      }

      working.push("summed over {current.text(symbols)}, in all its runs: {symbols.text(steps)}")
      continue
    }

    if remove_symbols(edit steps, current.counter + 1, symbols, edit working) { is_lifted = false }
    if not is_lifted { raise(edit steps, loops[..depth + 1], symbols, edit working) }
    is_lifted =
      is_polynomial_in(steps, current.counter) and is_never_backward(current, loops[..depth])
    steps = sum(steps, loops[..depth + 1])
    given.push(current.to.sub(current.from).plus(-1))
    if current.origin is some(origin) {
      var unshown = List<Text>()
      if remove_symbols(edit steps, origin.first_own, symbols, edit unshown) { is_lifted = false }
    }

    working.push("summed over {current.text(symbols)}: {symbols.text(steps)}")
  }

  _ = remove_symbols(edit steps, symbols.size_count, symbols, edit working)
  given.retain(fact => fact.symbols().all(symbol => symbol < symbols.size_count))
  Work { steps, given }
}

fn raise(edit steps: Formula, loops: [Loop], symbols: Symbols, edit working: List<Text>) {
  lifted = lift(steps, loops)
  if lifted != steps {
    working.push("raised, so that it's never negative: {symbols.text(lifted)}")
  }

  steps = lifted
}

fn Loop.text(self, symbols: Symbols) -> Text {
  if @origin is some(origin) { return "the passes of line {origin.line}" }
  "{symbols.names[@counter]} in {symbols.text(@from)}..{symbols.text(@to)}"
}

// Replaces the symbols from `first` on with their limits, and returns whether there were any.
fn remove_symbols(
  edit steps: Formula,
  first: Symbol,
  symbols: Symbols,
  edit working: List<Text>,
) -> Bool {
  var has_removed = false
  while steps.symbols().last() is some(last) and last >= first {
    limit = if steps.positive_part().mentions(last) and symbols.limit(last) is :at_most(most) {
      "at most {symbols.text(most)}"
    } else {
      "at least 0"
    }

    steps = symbols.remove(steps, last)
    working.push("as {symbols.names[last]} is {limit}: {symbols.text(steps)}")
    has_removed = true
  }

  has_removed
}

fn is_polynomial_in(steps: Formula, counter: Symbol) -> Bool {
  steps.terms.all((product, _) => product.factor(counter).is_polynomial())
}

// Whether the loop's ends are whole numbers in order, even in a pass of the outer loops that
// doesn't reach it. Its sum then needs no lifting.
fn is_never_backward(inner: Loop, outer: [Loop]) -> Bool {
  known = range_facts(outer)
  inner.pace == :each
    and inner.from.has_whole_coefficients()
    and inner.to.has_whole_coefficients()
    and facts.imply(known, inner.from)
    and facts.imply(known, inner.to.sub(inner.from))
}

// What the loops say about their counters, innermost first.
fn range_facts(loops: [Loop]) -> List<Formula> {
  claim every at: Point {
    if is_pass_of(loops, at) { are_counts(result, at) }
  }

  var known = List<Formula>()
  for each in loops.reversed() {
    invariant every at: Point {
      if is_pass_of(loops, at) { are_counts(known, at) }
    }

    counter = variable(each.counter)
    passed = counter.sub(each.from)
    left = each.to.sub(counter).plus(-1)
    prove every at: Point {
      if is_pass_of(loops, at) { is_count(passed, at) and is_count(left, at) }
    } by {
      prove counter.is_plain(:origin)
      rational.whole_arithmetic(each.from.value(at).top, -1)
      rational.whole_arithmetic(counter.value(at).top, -1)
    }

    known.append([passed, left])
  }

  known
}

// Sums lifted steps over the last of the loops. That's exact for a polynomial in its counter.
pub fn sum(steps: Formula, loops: [Loop]) -> Formula {
  current = loops[loops.size - 1]
  counter = current.counter
  if current.pace is :geometric(share) { return sum_geometric(steps, share, loops) }
  if is_polynomial_in(steps, counter) { return current.sum_polynomial(steps) }

  last = current.to.plus(-1)
  var summand = formula.zero(), geometric = formula.zero()
  for product, coefficient in steps.terms {
    factor = product.factor(counter)
    if factor.is_polynomial() {
      summand.add_term(product, coefficient)
    } else if coefficient.sign() > 0 and factor.is_exponential() {
      // A geometric series is less than its last term times base / (base - 1).
      share = coefficient.mul(factor.base).div(factor.base.sub(whole(1)))
      geometric.increase(
        estimate.replace_with_limit(formula.of_term(product, share), counter, last)
      )
    } else if coefficient.sign() > 0 {
      powers = product.with_factor(term.Factor { symbol: counter, power: factor.power })
      summand.increase(
        formula.of_term(powers, coefficient).mul(estimate.curve_at_most(factor, last))
      )
    }
  }

  current.sum_polynomial(lift(summand, loops)).add(geometric)
}

// Such passes are like the calls of a recursion that divides.
fn sum_geometric(steps: Formula, share: Fraction, loops: [Loop]) -> Formula {
  Loop { counter, to, .. } = loops[loops.size - 1]
  varying = steps.filter((product, _) => product.mentions(counter))
  steady = lift(steps.sub(varying), loops[..loops.size - 1])
  tree = trees.dwindling(share)
  last = to.plus(-1)
  largest = counter + 1  // The steps mention no later symbol.
  [passes, rest] = [formula.number(1), varying.positive_part()].map(
    work => estimate.replace_with_limit(tree.sum(work, counter, largest), largest, last)
  ) else panic("each has been summed")
  steady.mul(passes).add(rest)
}

fn Loop.sum_polynomial(self, steps: Formula) -> Formula {
  :spaced(step) = @pace else return sums.sum_over(steps, @counter, @from, @to)
  pass = @counter + 1  // The steps mention no later symbol, but the ends may mention the counter.
  by_pass = steps.substitute(@counter, variable(pass).scale(step).add(@from))
  sums.sum_over(by_pass, pass, formula.zero(), @most_passes())
}

// This symbol and those after it are the loop's own, or belong to one of its passes.
pub fn Loop.first_symbol(self) -> Symbol { @origin?.first_own else @counter }

pub fn Loop.most_passes(self) -> Formula {
  width = @to.sub(@from)
  if @pace is :spaced(step) { width.plus(-1).scale(whole(1).div(step)).plus(1) } else { width }
}

// Bounds the sum of lifted steps over the passes before the one that the counter is at.
pub fn sum_so_far(steps: Formula, current: Loop, is_reversed: Bool) -> Formula {
  if current.pace is :geometric(_) or not is_polynomial_in(steps, current.counter) {
    return sum(steps, [current])
  }

  now = variable(current.counter)
  stride = formula.constant(if current.pace is :spaced(step) { step } else { whole(1) })
  earlier = if is_reversed {
    Loop { ..current, from: now.add(stride) }
  } else {
    Loop { ..current, to: now.sub(stride).plus(1) }
  }

  earlier.sum_polynomial(steps)
}

// Returns a formula that's at least `steps` and at least 0, in every pass of the loops.
pub fn lift(steps: Formula, loops: [Loop]) -> Formula {
  claim every at: Point {
    if succeeds and is_pass_of(loops, at) {
      result.value(at).top >= 0 and steps.value(at).at_most(result.value(at))
    }
  }

  everywhere = sums.never_negative(steps)
  prove every at: Point {
    if everywhere == steps { everywhere.value(at) == steps.value(at) }
  } by {
    formula.equal_values(everywhere, steps, at)
  }

  if everywhere == steps { return steps }
  var known = range_facts(loops)

  if facts.imply(known, steps) { return steps }

  // If n > i, then n is i + 1 + h, for a height h that's at least 0. Written in such heights, most
  // counts have no negative terms to lose.
  var shifted = steps, minimums = List<Minimum>()
  for index in 0..known.size {
    invariant every at: Point {
      if is_pass_of(loops, at) {
        moved_by(minimums, at).is_natural()
          and are_counts(known, moved_by(minimums, at))
          and shifted.value(moved_by(minimums, at)) == steps.value(at)
          and every minimum in minimums { minimum.floor.is_plain(:origin) }
      }
    }

    minimum = as_minimum(known[index]) else continue
    shifted = minimum.enter(shifted)
    known = minimum.enter_all(known)
    minimums.push(minimum)
  }

  var lifted = sums.never_negative(shifted)
  spec raised = lifted
  for index, minimum in reverse minimums {
    invariant every at: Point {
      if is_pass_of(loops, at) {
        lifted.value(moved_by(minimums[..index], at)) == raised.value(moved_by(minimums, at))
      }
    }

    lifted = minimum.leave(lifted)
  }

  lifted
}

// The fact that symbol >= floor.
type Minimum { symbol: Symbol, floor: Formula }
  claim @floor.has_no_power_of(@symbol)

fn as_minimum(fact: Formula) -> Minimum? {
  claim if result is some(minimum) and fact.is_plain(:origin) { minimum.floor.is_plain(:origin) }
  claim if result is some(minimum) {
    every at: Point {
      at.reading(minimum.symbol).size.sub(minimum.floor.value(at)) == fact.value(at)
    }
  } by {
    if result is some(found) {
      size = at.reading(found.symbol).size
      rational.sub_undoes_add(size, fact.value(at))
      rational.sub_undoes_add(fact.value(at), found.floor.value(at))
    }
  }

  gains = fact.positive_part().filter((product, _) => not product.is_one())
  [symbol] = gains.symbols() else return none
  floor = variable(symbol).sub(fact)
  if floor.mentions(symbol) or floor.positive_part().is_zero() { return none }
  Minimum { symbol, floor }
}

// In the result, the symbol stands for how far it is above its floor.
fn Minimum.enter(self, subject: Formula) -> Formula {
  claim if succeeds and @floor.is_plain(:origin) and subject.is_plain(:origin) {
    result.is_plain(:origin)
  }

  claim every at: Point {
    if succeeds and @floor.is_plain(:origin) and at.has_plain_powers() {
      result.value(@moved(at)) == subject.value(at)
    }
  } by {
    moves_back(self, subject, at)
  }

  subject.substitute(@symbol, variable(@symbol).add(@floor))
}

fn Minimum.enter_all(self, known: [Formula]) -> List<Formula> {
  claim if succeeds { result.size == known.size }
  claim every at: Point {
    if succeeds and @floor.is_plain(:origin) and at.has_plain_powers() and are_counts(known, at) {
      are_counts(result, @moved(at))
    }
  }

  known.map(fact => @enter(fact))
}

// Undoes `enter`.
fn Minimum.leave(self, subject: Formula) -> Formula {
  claim every at: Point {
    if succeeds and @floor.is_plain(:origin) and at.has_plain_powers() {
      result.value(at) == subject.value(@moved(at))
    }
  }

  subject.substitute(@symbol, variable(@symbol).sub(@floor))
}

// Returns a bound that holds for all sizes, whether or not the work is done.
pub fn Work.bound(self) -> Formula {
  var best = sums.never_negative(@steps)
  if best == @steps { return best }

  // (high - low)^2 would be lifted to high^2 + low^2. Given low < high, it's at most high^2.
  for fact in @given {
    minimum = as_minimum(fact) else continue
    widest = variable(minimum.symbol).sub(formula.constant(minimum.floor.constant_part().ceil()))
    rising = sums.never_negative(minimum.enter(@steps))
    other = sums.never_negative(rising.substitute(minimum.symbol, widest))
    if growth.is_cheaper(other, best) { best = other }
  }

  best
}
