// Ints, and what a test for their sign says about them.
//
// An int is its size, less a symbol for how far it's below 0, which has no limit. One of the two is
// always 0. So where the int can't be negative, that symbol can be left out, which leaves a nat.
part of walk

fn Walker.new_int(edit self, size: Formula, name: Str, take why: Bound) -> Value {
  below_zero = @symbols.next()
  value = size.sub(@symbols.add("below_zero({name})", why))
  @origins.ints[below_zero] = value
  number(value)
}

// Finds the ints that can't be negative, now that the `latest` facts are known. Each item that's
// read from a list is a new int, so only the parameters and those in the latest facts are tried.
fn Walker.learn_signs(self, latest: [Formula], edit known: Known) {
  of_parameters = List.filled_by(@origins.first_local, symbol => Symbol(symbol))
  for symbol in of_parameters + latest.flat_map(fact => fact.symbols()) {
    value = @origins.ints.get(symbol) else continue
    if not known.zeros.has(symbol) and @symbols.shows(value, known.facts) { known.add_zero(symbol) }
  }
}

fn Known.add_zero(edit self, symbol: Symbol) {
  if @zeros.has(symbol) { return }
  @zeros.push(symbol)
  @facts.push(variable(symbol).neg())
}

// Whether a number's formula makes it look as if it may be far below 0, whatever is known about it.
// For example, j - k may be known to be at least 0, when neither j nor k is.
fn Walker.looks_negative(self, size: Formula) -> Bool {
  (@approach.uses_signs and subtracted_symbols(size).any(symbol => @origins.ints.has(symbol)))
    or @subtracts_extreme(size)
}

fn subtracted_symbols(size: Formula) -> List<Symbol> { size.neg().positive_part().symbols() }
