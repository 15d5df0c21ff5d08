// Functions that work between two of their parameters, such as lo and hi.
//
// A count of hi - lo items is raised to hi, since it would be negative if they were out of order.
// So such a function is analyzed again, with hi standing for the *width* hi - lo. That holds for
// the calls whose arguments are known to be in order.
import ./callees { Callee }
import ./estimate
import ./formula { Formula, variable }
import ./syntax { Parameter, Signature }
import ./term { Symbol }

// The parameter that each of these is measured from. Following them never leads back.
pub type Bases = Map<Symbol, Symbol>

// Returns none unless the function's cost or its result may be lower with its parameters in order.
pub fn find(callee: Callee) -> Bases? {
  :sum_of(parts) = callee.cost else return none
  pairs = parts.flat_map(part => [part.steps] + part.given).filter_map(ends_of)

  // With lo..mid, mid..hi and lo..hi, it's mid that hi is measured from.
  var bases = Bases()
  for (low, high) in pairs.sorted_by(((low, _)) => -pairs.count(((_, high)) => high == low)) {
    if not bases.has(high) and not chain(low, bases).has(high) { bases[high] = low }
  }

  if bases.is_empty() { return none }
  var total = if callee.result.high is :at_most(most) { most } else { formula.zero() }
  for part in parts { total.increase(part.steps) }
  sizes = List.filled_by(callee.signature.parameters.size, symbol => size_of(symbol, bases))

  // If only the widths matter, or the logarithms of the ends, then nothing has been raised.
  in_widths = estimate.apply(total, sizes) catch _ { return none }
  lowest = bases.values().filter(symbol => not bases.has(symbol))
  is_raised = in_widths.terms.any((product, _) => lowest.any(low => product.factor(low).power > 0))
  if is_raised { bases } else { none }
}

// Returns low and high, if it's a multiple of high - low, plus a constant.
fn ends_of(amount: Formula) -> (Symbol, Symbol)? {
  [first, second] = amount.symbols() else return none
  weight = amount.coefficient(term.of_symbol(second))
  rest = amount.sub(variable(second).sub(variable(first)).scale(weight))
  _ = try rest.as_constant()
  if weight.sign() > 0 { (first, second) } else { (second, first) }
}

// Returns the parameter, the one that it's measured from, and so on down.
fn chain(symbol: Symbol, bases: Bases) -> List<Symbol> {
  var found: List<Symbol> = [symbol]
  while bases.get(found[found.size - 1]) is some(base) { found.push(base) }
  found
}

// What a parameter equals, where each that has a base stands for its width.
pub fn size_of(symbol: Symbol, bases: Bases) -> Formula {
  var size = formula.zero()
  for each in chain(symbol, bases) { size.increase(variable(each)) }
  size
}

// Whether the parameter has a base, or is one.
pub fn is_end(symbol: Symbol, bases: Bases) -> Bool {
  bases.any((high, low) => symbol == high or symbol == low)
}

// Names each size that's a width, as in (hi - lo).
pub fn with_widths(take signature: Signature, bases: Bases) -> Signature {
  names = signature.size_names()
  for high, low in bases {
    signature.parameters[high] = Parameter { name: "({names[high]} - {names[low]})", kind: :nat }
  }

  signature
}
