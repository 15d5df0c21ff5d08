// Sums of terms with exact coefficients. Nothing here rounds.
import ./fraction { Fraction, whole }
import ./term { Factor, Symbol, Term }

// No coefficient is zero, so equal formulas are `==`.
pub type Formula { pub readonly terms: Map<Term, Fraction> }

// A few lines that square a number again and again would otherwise use up all the memory.
pub data TooLarge {}

pub const max_power = 100
pub const max_bits = 4096
const max_terms = 1000

pub fn zero() -> Formula { Formula { terms: Map() } }

pub fn of_term(product: Term, coefficient: Fraction = whole(1)) -> Formula {
  var result = zero()
  result.add_term(product, coefficient)
  result
}

pub fn constant(value: Fraction) -> Formula { of_term(term.one(), value) }

pub fn number(value: Int) -> Formula { constant(whole(value)) }

pub fn of_factor(factor: Factor) -> Formula { of_term(term.of(factor)) }

pub fn variable(symbol: Symbol) -> Formula { of_term(term.of_symbol(symbol)) }

pub fn Formula.add_term(edit self, product: Term, coefficient: Fraction) {
  sum = if @terms.get(product) is some(earlier) { earlier.add(coefficient) } else { coefficient }
  if sum.sign() == 0 { _ = @terms.swap_remove(product) } else { @terms[product] = sum }
}

pub fn Formula.increase(edit self, other: Formula) {
  for product, coefficient in other.terms { @add_term(product, coefficient) }
}

pub fn Formula.add(take self, other: Formula) -> Formula {
  var sum = self
  sum.increase(other)
  sum
}

pub fn Formula.sub(self, other: Formula) -> Formula { other.neg().add(self) }

pub fn Formula.plus(take self, amount: Int) -> Formula { @add(number(amount)) }

pub fn Formula.neg(self) -> Formula { @map_coefficients(coefficient => coefficient.neg()) }

pub fn Formula.scale(self, multiplier: Fraction) -> Formula {
  @map_coefficients(coefficient => coefficient.mul(multiplier))
}

pub fn Formula.map_coefficients(self, change: fn(Fraction) -> Fraction) -> Formula {
  var changed = zero()
  for product, coefficient in @terms { changed.add_term(product, change(coefficient)) }
  changed
}

pub fn Formula.mul(self, other: Formula) -> Formula {
  var total = zero()
  for left, left_coefficient in @terms {
    for right, right_coefficient in other.terms {
      product = left.mul(right)
      coefficient = left_coefficient.mul(right_coefficient)
      total.add_term(product, coefficient)
      if is_too_large(product, coefficient) or total.terms.size > max_terms { fail TooLarge {} }
    }
  }

  total
}

fn is_too_large(product: Term, coefficient: Fraction) -> Bool {
  coefficient.bit_length() > max_bits or product.factors.any(factor => {
    max(factor.power, factor.logs) > max_power or factor.base.bit_length() > max_bits
  })
}

pub fn Formula.pow(self, exponent: Size) -> Formula {
  if exponent > max_bits { fail TooLarge {} }
  var product = number(1)
  for _ in 0..exponent { product = product.mul(self) }
  product
}

// Replaces each symbol^k with `replacement(k)`, for k from 0 up. The symbol is left as it is inside
// a logarithm, a root or an exponent.
pub fn Formula.replace_powers(
  self,
  symbol: Symbol,
  replacement: fn(Size) -> Formula fails TooLarge,
) -> Formula {
  var by_power = Map<Size, Formula>()
  for product, coefficient in @terms {
    factor = product.factor(symbol)
    rest = product.with_factor(Factor { ..factor, power: 0 })
    by_power.get_or_insert(factor.power, zero()).add_term(rest, coefficient)
  }

  var total = zero()
  for power, rest in by_power {
    total.increase(rest.mul(replacement(power)))
    if total.terms.size > max_terms { fail TooLarge {} }
  }

  total
}

// Puts `value` in place of the symbol, but only in its whole powers, as `replace_powers` does.
pub fn Formula.substitute(self, symbol: Symbol, value: Formula) -> Formula {
  if @mentions(symbol) { @replace_powers(symbol, power => value.pow(power)) } else { self }
}

pub fn Formula.filter(self, should_keep: fn(Term, Fraction) -> Bool) -> Formula {
  var kept = zero()
  for product, coefficient in @terms {
    if should_keep(product, coefficient) { kept.add_term(product, coefficient) }
  }

  kept
}

// The result is at least the formula and at least 0, and it rises with every symbol.
pub fn Formula.positive_part(self) -> Formula {
  @filter((_, coefficient) => coefficient.sign() > 0)
}

// Takes the larger coefficient of each term, so it's at least both formulas.
pub fn Formula.max(self, other: Formula) -> Formula { @add(other.sub(self).positive_part()) }

pub fn Formula.coefficient(self, product: Term) -> Fraction { @terms.get(product) else whole(0) }

pub fn Formula.constant_part(self) -> Fraction { @coefficient(term.one()) }

pub fn Formula.as_constant(self) -> Fraction? {
  if @terms.all((product, _) => product.is_one()) { @constant_part() } else { none }
}

pub fn Formula.is_zero(self) -> Bool { @terms.is_empty() }

pub fn Formula.is_polynomial(self) -> Bool { @terms.all((product, _) => product.is_polynomial()) }

pub fn Formula.has_no_minus(self) -> Bool { @terms.all((_, coefficient) => coefficient.sign() > 0) }

pub fn Formula.has_whole_coefficients(self) -> Bool {
  @terms.all((_, coefficient) => coefficient.is_whole())
}

pub fn Formula.mentions(self, symbol: Symbol) -> Bool {
  @terms.any((product, _) => product.mentions(symbol))
}

// Returns the symbols that it mentions, in order.
pub fn Formula.symbols(self) -> List<Symbol> {
  var found = List<Symbol>()
  for product, _ in @terms {
    for factor in product.factors { found.push(factor.symbol) }
  }

  found.sort()
  found.dedup()
  found
}

// `names` has the name of each symbol.
pub fn Formula.text(self, names: [Text]) -> Text {
  var text = ""
  for product in @terms.keys().sorted_by(product => product.sort_key()) {
    coefficient = @coefficient(product)
    is_negative = coefficient.sign() < 0
    if text.is_empty() {
      if is_negative { text.add("-") }
    } else {
      text.add(if is_negative { " - " } else { " + " })
    }

    magnitude = if is_negative { coefficient.neg() } else { coefficient }
    if product.is_one() {
      text.add("{magnitude}")
    } else if magnitude == whole(1) {
      text.add(product.text(names))
    } else {
      written = product.text(names)
      text.add("{magnitude}{if written[0].is_digit() { " * " } else { " " }}{written}")
    }
  }

  if text.is_empty() { "0" } else { text }
}
