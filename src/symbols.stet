// The symbols of one function, and the most that each can be.
//
// Every number and every list's length is followed as a polynomial that *equals* it. Where no
// polynomial of the sizes does, a new symbol stands for the part that's missing. For example, n / 2
// is (n - r) / 2, with r at most 1. Symbols are whole numbers, and a limit mentions only earlier
// symbols, so any formula can be bounded by replacing its symbols from the last to the first.
import ./estimate
import ./facts
import ./formula { Formula, TooLarge, variable }
import ./fraction { Fraction }
import ./meaning/point { Point }
import ./meaning/rational
import ./term { Symbol }

// Why something has no bound. The reason is a clause, as in "`g` has no known bound". If it's
// that nothing limits what a call returns, `unlimited_result` names the callee.
pub data Unknown { line: Int, reason: Text, unlimited_result: Text? = none }

pub type Bound = at_most(Formula) | unknown(Unknown)

// The least and the most that a size can be.
pub data Span { low: Formula?, high: Bound }

// The sizes come first, and have no limit, since bounds are written in terms of them.
pub type Symbols {
  pub readonly names: List<Text>,
  pub readonly size_count: Size,
  limits: Map<Symbol, Bound> = Map(),
  name_uses: Map<Text, Int> = Map(),
}

// Whether no symbol is above its limit. It's the walk's job to see to that, which is only tested.
pub spec fn Symbols.allows(self, at: Point) -> Bool {
  at.is_ordinary() and every symbol, limit in @limits {
    if limit is :at_most(most) { at.reading(symbol).size.at_most(most.value(at)) }
  }
}

// Whether no limit has a root in it, as the count of a loop up to a square root does.
pub spec fn Symbols.is_plain(self, at: Point) -> Bool {
  every _, limit in @limits {
    if limit is :at_most(most) { most.is_plain(at) }
  }
}

pub fn Symbols.new(size_names: [Text]) -> Symbols {
  Symbols {
    names: size_names,
    size_count: size_names.size,
    name_uses: Map.of(size_names, name => (name, 1)),
  }
}

pub fn too_large(line: Int) -> Unknown {
  Unknown { line, reason: "the formula for this line is too large to work with" }
}

pub fn no_limit_on(callee: Str, line: Int) -> Unknown {
  reason = "nothing limits the size of what `{callee}` returns"
  Unknown { line, reason, unlimited_result: callee }
}

// Runs `work`, and turns a formula that's too large into an Unknown at this line.
pub fn at_line<T>(line: Int, work: fn() -> T fails Unknown | TooLarge) -> T {
  work() catch TooLarge(_) { fail too_large(line) }
}

// The symbol that will be added next.
pub fn Symbols.next(self) -> Symbol { @names.size }

pub fn Symbols.add(edit self, name: Str, take limit: Bound) -> Formula {
  symbol = @next()
  @names.push("")
  @rename(symbol, name)
  @set_limit(symbol, limit)  // allow(slow-guard): it only reads the limit once
  variable(symbol)
}

// A name that's taken gets a number, as in i#2.
pub fn Symbols.rename(edit self, symbol: Symbol, name: Str) {
  edit uses = @name_uses.get_or_insert(name, 0)
  uses += 1
  @names[symbol] = if uses == 1 { name } else { "{name}#{uses}" }
}

pub fn Symbols.set_limit(edit self, symbol: Symbol, take limit: Bound) {
  require symbol >= @size_count
  require limit is not :at_most(most) or most.symbols().all(earlier => earlier < symbol)

  @limits[symbol] = limit
}

pub fn Symbols.limit(self, symbol: Symbol) -> Bound {
  @limits.get(symbol) else panic("only a size has no limit")
}

pub fn Symbols.text(self, subject: Formula) -> Text { subject.text(@names) }

// Returns a formula that's at least `subject`, and doesn't mention the symbol.
pub fn Symbols.remove(self, subject: Formula, symbol: Symbol) -> Formula {
  claim every at: Point {
    if succeeds and @allows(at) and @is_plain(at) and subject.is_plain(at) {
      result.is_plain(at) and subject.value(at).at_most(result.value(at))
    }
  }

  match @limit(symbol) {
    :at_most(most) => estimate.replace_with_limit(subject, symbol, most)
    :unknown(why) => {
      if subject.positive_part().mentions(symbol) { fail why }
      subject.filter((product, _) => not product.mentions(symbol))
    }
  }
}

// Bounds `subject` by a formula whose symbols all come before `first_removed`.
pub fn Symbols.highest(self, subject: Formula, first_removed: Symbol, line: Int) -> Bound {
  claim if result is :at_most(most) {
    every at: Point {
      if @allows(at) and @is_plain(at) and subject.is_plain(at) {
        subject.value(at).at_most(most.value(at))
      }
    }
  }

  var bound = subject
  while bound.symbols().last() is some(last) and last >= first_removed {
    invariant every at: Point {
      if @allows(at) and @is_plain(at) and subject.is_plain(at) {
        bound.is_plain(at) and subject.value(at).at_most(bound.value(at))
      }
    }

    spec before = bound
    bound = at_line(line, () => @remove(bound, last)) catch why { return :unknown(why) }
    prove every at: Point {
      if @allows(at) and @is_plain(at) and subject.is_plain(at) {
        subject.value(at).at_most(bound.value(at))
      }
    } by {
      rational.order_chains(subject.value(at), before.value(at), bound.value(at))
    }
  }

  :at_most(bound)
}

pub fn Symbols.is_bounded(self, subject: Formula) -> Bool {
  @highest(subject, @size_count, 0) is :at_most(_)
}

pub fn Symbols.is_unknown(self, symbol: Symbol) -> Bool { @limits.get(symbol) is some(:unknown(_)) }

// Returns the symbols that `subject` mentions, itself or through their limits.
pub fn Symbols.behind(self, subject: Formula) -> Set<Symbol> {
  var waiting = subject.symbols(), seen = Set<Symbol>()
  while waiting.pop() is some(symbol) {
    if seen.has(symbol) { continue }
    seen.add(symbol)
    if @limits.get(symbol) is some(:at_most(most)) { waiting.append(most.symbols()) }
  }

  seen
}

// Returns those of them that have no limit.
pub fn Symbols.unknowns_behind(self, subject: Formula) -> Set<Symbol> {
  var found = @behind(subject)
  found.retain(symbol => @is_unknown(symbol))
  found
}

// Leaves out what unknown amounts take away. That can only raise the formula, and it keeps
// (n - unknown)^2 from turning into n^2 + unknown^2.
pub fn Symbols.without_unknown_losses(self, subject: Formula) -> Formula {
  subject.filter((product, coefficient) => {
    coefficient.sign() > 0 or not product.factors.any(factor => @is_unknown(factor.symbol))
  })
}

// Returns a number that `goal` is never below, given the facts and the symbols' limits.
pub fn Symbols.lowest(self, goal: Formula, known: [Formula]) -> Fraction? {
  claim if result is some(least) {
    every at: Point {
      if @allows(at) and facts.all_hold(known, at) { least.value().at_most(goal.value(at)) }
    }
  }

  var all: List<Formula> = known
  var waiting = goal.symbols() + known.flat_map(fact => fact.symbols()), seen = Set<Symbol>()
  while waiting.pop() is some(symbol) {
    invariant every at: Point {
      if @allows(at) and facts.all_hold(known, at) { facts.all_hold(all, at) }
    }

    if seen.has(symbol) { continue }
    seen.add(symbol)
    if @limits.get(symbol) is some(:at_most(most)) {
      prove every at: Point {
        if @allows(at) { most.value(at).sub(at.reading(symbol).size).top >= 0 }
      } by {
        rational.order_by_difference(at.reading(symbol).size, most.value(at))
      }

      all.push(most.sub(variable(symbol)))
      waiting.append(most.symbols())
    }
  }

  facts.lowest(goal, all)
}

// Whether `goal` is at least 0. It has to be a whole number, so being above -1 is enough.
pub fn Symbols.shows(self, goal: Formula, known: [Formula]) -> Bool {
  claim every at: Point {
    if result and @allows(at) and facts.all_hold(known, at) and goal.value(at).bottom == 1 {
      goal.value(at).top >= 0
    }
  } by {
    formula.no_minus_is_never_negative(goal, at)
  }

  goal.has_no_minus() or (@lowest(goal, known) is some(least) and least.ceil().sign() >= 0)
}
