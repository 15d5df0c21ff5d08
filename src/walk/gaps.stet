// The gaps of a `while` test. A comparison's gap is at least 1 while it holds.
part of walk

// A whole number that depends on the variables that a loop changes. In `shape`, the symbols in
// `names` stand for those variables, and all the others are from before the loop.
//
// A side such as n / 2 is taken at its highest, and the gap is then scaled up to keep it whole.
//
// `a != b` has a gap each way, and one only counts if the sides never pass each other. Its `guard`
// is the shape of their difference at its lowest, which has to stay above -1.
data Gap {
  shape: Formula,
  names: Map<Symbol, Text>,
  scale: Fraction = whole(1),
  guard: Formula? = none,
}

data Comparison { operator: Operator, left: Expression, right: Expression }

table negation(operator: Operator) -> Operator? {
  :below    => :at_least
  :at_most  => :above
  :above    => :at_most
  :at_least => :below
  :equal    => :unequal
  :unequal  => :equal
  else      => none
}

// Returns the comparisons that have to hold for the condition to have this outcome.
fn comparisons(condition: Expression, outcome: Bool) -> List<Comparison> {
  if condition is :opposite(inner) { return comparisons(inner, not outcome) }
  :binary(operator, left, right) = condition else return []
  if (operator, outcome) is (:both, true) | (:either, false) {
    return comparisons(left, outcome) + comparisons(right, outcome)
  }

  opposite = negation(operator) else return []
  [Comparison { operator: if outcome { operator } else { opposite }, left, right }]
}

// Returns the gaps in the order that they're written. `changed` names what the loop changes.
fn Walker.find_gaps(edit self, condition: Expression, changed: [Text], start: State) -> List<Gap> {
  first_name = @symbols.next()
  var names = Map<Symbol, Text>(), state = start
  for name in changed {
    kind = state.value(name).kind
    names[@symbols.next()] = name
    size = @symbols.add(name, @unknown(no_progress))

    // A number may be negative, so nothing may be concluded from its symbol's being at least 0.
    state.values[name] = if kind == :list {
      Value { kind, size }
    } else {
      number(size.sub(@symbols.add(name, @unknown(no_progress))))
    }
  }

  first_own = @symbols.next()
  for symbol in first_name..first_own { @origins.unsettled.add(symbol) }
  var gaps = List<Gap>()
  for comparison in comparisons(condition, true) {
    left = @evaluate(comparison.left, edit state)
    difference = @evaluate(comparison.right, edit state).size.sub(left.size)
    if comparison.operator == :unequal and left.kind == :int {
      for side in [difference, difference.neg()] {
        gap = @widest(side, names, first_own, state) else continue
        opposite = @widest(side.neg(), names, first_own, state) else continue
        gaps.push(Gap { ..gap, guard: opposite.unscaled(opposite.shape).neg() })
      }
    }

    exact = match comparison.operator {
      :below => difference
      :at_most => difference.plus(1)
      :above => difference.neg()
      :at_least => difference.neg().plus(1)
      else => continue
    }

    gaps.append(@widest_choices(exact, names, first_own, state, start))
  }

  gaps
}

// Takes the symbols that the test itself has made, from `first_own` on, at their highest. There's
// no gap unless what's left depends on nothing but the variables' values.
fn Walker.widest(
  self,
  exact: Formula,
  names: Map<Symbol, Text>,
  first_own: Symbol,
  outline: State,
) -> Gap? {
  :at_most(limit) = @symbols.highest(exact, first_own, @line) else return none
  most = estimate.polynomial_above(limit)
  scale = if most == exact { whole(1) } else { common_denominator(most.terms.values()) }
  scaled = scaled_up(most, scale)
  minus_parts = names.values().flat_map(name => outline.value(name).size.symbols()[1..])
  gap = Gap { shape: scaled.without(minus_parts), names, scale }
  if gap.at(outline) == scaled { gap } else { none }
}

// What the gap is, where the variables have these values.
fn Gap.at(self, state: State) -> Formula {
  var total = formula.zero()
  for product, coefficient in @shape.terms {
    var part = formula.constant(coefficient)
    for factor in product.factors {
      part = part.mul(
        if @names.get(factor.symbol) is some(name) {
          state.value(name).size.pow(factor.power)
        } else {
          formula.of_factor(factor)
        }
      )
    }

    total.increase(part)
  }

  total.without(state.known.zeros)
}

// What has to stay at 0 or above, for it to be a gap at all.
fn Gap.margin(self, state: State) -> Formula {
  Gap { shape: @guard else formula.zero(), names: @names }.at(state)
}

// Returns one of its values as the student would measure it.
fn Gap.unscaled(self, value: Formula) -> Formula { scaled_up(value, whole(1).div(@scale)) }

// The variables in it that the loop changes.
fn Gap.movers(self) -> List<Text> { @shape.symbols().filter_map(symbol => @names.get(symbol)) }

// The terms that have none of those variables in them.
fn Gap.fixed_part(self) -> Formula { @shape.without(@names.keys()) }

// The gaps have to be those of one test. Their sum is at least 1 while it holds.
fn sum_of(gaps: [Gap]) -> Gap {
  var sum = formula.zero()
  for gap in gaps { sum.increase(gap.unscaled(gap.shape)) }
  scale = common_denominator(gaps.map(gap => whole(1).div(gap.scale)))
  Gap { shape: scaled_up(sum, scale), names: gaps[0].names, scale }
}

fn common_denominator(fractions: [Fraction]) -> Fraction {
  var common = whole(1)
  for each in fractions {
    common = common.mul(fraction.of_integer(each.mul(common).bottom))
  }

  common
}

// The result is at least 1 exactly when the gap is.
fn scaled_up(gap: Formula, scale: Fraction) -> Formula { gap.plus(-1).scale(scale).plus(1) }

// Returns what the symbol is multiplied by, if that's all that the gap does with it.
fn Gap.slope(self, symbol: Symbol) -> Fraction? {
  slope = @shape.coefficient(term.of_symbol(symbol))
  rest = @shape.sub(variable(symbol).scale(slope))
  if slope.sign() == 0 or rest.mentions(symbol) { none } else { slope }
}
