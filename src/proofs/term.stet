// Lemmas about a term's value.
part of term

proof fn factors_multiply(a: Factor, b: Factor, both: Factor, at: Point) {
  require a.symbol == b.symbol, a.can_multiply(b, at), both.is_product_of(a, b)
  claim both.value(at) == a.value(at).mul(b.value(at))

  x = at.reading(a.symbol)
  digits = rational.whole(bit_size(x.inner))
  rational.exponents_add(digits, a.logs, b.logs)
  rational.power_of_product(a.base.value(), b.base.value(), x.inner)
  rational.exponents_add(x.root, a.hundredths, b.hundredths)
  rational.exponents_add(x.size, a.power, b.power)
  rational.mul_pairs(
    x.power(a.power),
    x.root.power(a.hundredths),
    x.power(b.power),
    x.root.power(b.hundredths),
  )
  if a.hundredths + b.hundredths >= 100 {
    rational.exponents_add(x.root, 100, both.hundredths)
    rational.mul_regroups(x.size.power(a.power + b.power), x.size, x.root.power(both.hundredths))
    prove x.power(both.power) == x.size.power(a.power + b.power).mul(x.size)
  } else {
    prove x.power(both.power) == x.power(a.power).mul(x.power(b.power))
  }

  prove both.degree_value(at) == a.degree_value(at).mul(b.degree_value(at))
  rational.mul_pairs(
    digits.power(a.logs),
    a.base.value().power(x.inner),
    digits.power(b.logs),
    b.base.value().power(x.inner),
  )
  prove both.other_value(at) == a.other_value(at).mul(b.other_value(at))
  rational.mul_pairs(a.degree_value(at), a.other_value(at), b.degree_value(at), b.other_value(at))
  split_by_degree(a, at)
}

spec fn Factor.degree_value(self, at: Point) -> Rational {
  at.reading(@symbol).power(@power).mul(at.reading(@symbol).root.power(@hundredths))
}

spec fn Factor.other_value(self, at: Point) -> Rational {
  inner = at.reading(@symbol).inner
  rational.whole(bit_size(inner)).power(@logs).mul(@base.value().power(inner))
}

proof fn split_by_degree(factor: Factor, at: Point) {
  claim factor.value(at) == factor.degree_value(at).mul(factor.other_value(at))

  x = at.reading(factor.symbol)
  root = x.root.power(factor.hundredths)
  rational.mul_regroups(x.power(factor.power), root, factor.other_value(at))
}

proof fn product_around(factors: [Factor], index: Int, at: Point) {
  require 0 <= index < factors.size
  claim product_of(factors, at)
    == product_of(factors.without(index), at).mul(factors[index].value(at))

  last = factors.size - 1
  if index < last {
    product_around(factors[..last], index, at)
    others = factors[..last].without(index)
    rational.mul_regroups(product_of(others, at), factors[index].value(at), factors[last].value(at))
    rational.mul_regroups(product_of(others, at), factors[last].value(at), factors[index].value(at))
  }
}

// The two ways that `Term.mul` takes in a factor.
proof fn product_with_factor(
  before: [Factor],
  later: [Factor],
  index: Int,
  factor: Factor,
  at: Point,
) {
  require 0 <= index < later.size
  require (later.without(index) == before and later[index] == factor)
    or (before.size == later.size
      and later.without(index) == before.without(index)
      and before[index].symbol == factor.symbol
      and before[index].can_multiply(factor, at)
      and later[index].is_product_of(before[index], factor))
  claim product_of(later, at) == product_of(before, at).mul(factor.value(at))

  product_around(later, index, at)
  if before.size == later.size {
    product_around(before, index, at)
    factors_multiply(before[index], factor, later[index], at)
    rational.mul_regroups(
      product_of(before.without(index), at),
      before[index].value(at),
      factor.value(at),
    )
  }
}

proof fn product_by_symbol(factors: [Factor], symbol: Symbol, found: Factor, at: Point) {
  require is_in_order(factors), found.symbol == symbol
  require factors.has(found)
    or (found.value(at) == rational.whole(1) and every each in factors { each.symbol != symbol })
  claim product_of(factors, at)
    == product_of(factors.filter(factor => factor.symbol != symbol), at).mul(found.value(at))

  others = factors.filter(factor => factor.symbol != symbol)
  if factors.find(found) is some(index) {
    product_around(factors, index, at)
    prove factors == factors[..index] + [found] + factors[index + 1..]
    prove factors[..index].filter(factor => factor.symbol != symbol) == factors[..index]
    prove factors[index + 1..].filter(factor => factor.symbol != symbol) == factors[index + 1..]
  } else {
    prove others == factors
  }
}

// A term only depends on what a symbol's powers stand for if it has one of them.
pub proof fn ignores_powers(product: Term, symbol: Symbol, at: Point, to: Point) {
  require at.matches(to, symbol)
  require product.has_no_power_of(symbol) or at.reading(symbol) == to.reading(symbol)
  claim product.value(at) == product.value(to)

  same_factors(product.factors, at, to)
}

proof fn same_factors(factors: [Factor], at: Point, to: Point) {
  require every factor in factors { factor.value(at) == factor.value(to) }
  claim product_of(factors, at) == product_of(factors, to)

  if not factors.is_empty() { same_factors(factors[..factors.size - 1], at, to) }
}
