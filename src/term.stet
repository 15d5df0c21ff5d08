// A term of a formula without its coefficient, such as n^2 log(m).
part proofs/term

import big { bit_size }
import ./fraction { Fraction, whole }
import ./meaning/point { Point }
import ./meaning/rational { Rational }

// A whole number that's at least 0, such as a list's length or a loop's counter. Since no symbol is
// negative, no term is, and every term rises with its symbols.
pub type Symbol = Size

// base^x * x^(power + hundredths / 100) * log(x)^logs, where x is the symbol, and log(x) is its
// number of binary digits.
pub data Factor {
  symbol: Symbol,
  power: Size = 0,
  hundredths: Hundredths = 0,
  logs: Size = 0,
  base: Fraction = whole(1),
} where base.compare_with_one() >= 0

pub type Hundredths = Int where 0 <= it < 100

pub spec fn Factor.value(self, at: Point) -> Rational {
  claim if at.is_natural() { result.top >= 0 }

  at.reading(@symbol).power(@power).mul(@curve(at))
}

// The value of all but its whole power.
pub spec fn Factor.curve(self, at: Point) -> Rational {
  claim if at.is_natural() { result.top >= 0 }

  x = at.reading(@symbol)
  logarithms = rational.whole(bit_size(x.inner)).power(@logs)
  x.root.power(@hundredths).mul(logarithms).mul(@base.value().power(x.inner))
}

// The symbol's power, in hundredths.
pub fn Factor.degree(self) -> Int { 100 * @power + @hundredths }

pub fn Factor.is_exponential(self) -> Bool { @base.compare_with_one() > 0 }

pub spec fn Factor.is_whole_power(self) -> Bool {
  @hundredths == 0 and @logs == 0 and @base.value() == rational.whole(1)
}

// Whether it's just a whole power of its symbol.
pub fn Factor.is_polynomial(self) -> Bool {
  claim result == @is_whole_power()

  @hundredths == 0 and @logs == 0 and not @is_exponential()
}

fn Factor.is_one(self) -> Bool { @power == 0 and @is_polynomial() }

pub spec fn Factor.is_product_of(self, a: Factor, b: Factor) -> Bool {
  @symbol == a.symbol
    and 100 * @power + @hundredths == 100 * (a.power + b.power) + a.hundredths + b.hundredths
    and @logs == a.logs + b.logs
    and @base.value() == a.base.value().mul(b.base.value())
}

// Whether the point reads them so that their exponents add up. That's so in any real run, but a
// claim has to be told that n^0.5 n^0.5 is n.
pub spec fn Factor.can_multiply(self, other: Factor, at: Point) -> Bool {
  x = at.reading(@symbol)
  has_carry = @hundredths + other.hundredths >= 100
  @symbol != other.symbol
    or if x.is_falling {
      not has_carry and (@power == 0 or other.power == 0)
    } else {
      not has_carry or x.root.power(100) == x.size
    }
}

// The result has this factor's symbol.
pub fn Factor.mul(self, other: Factor) -> Factor {
  claim result.is_product_of(self, other)
  claim if result.power == 0 and result.is_whole_power() { @power == 0 and @is_whole_power() } by {
    rational.mul_ratios(
      @base.value(),
      other.base.value(),
      @base.value().top,
      @base.value().bottom,
      other.base.value().top,
      other.base.value().bottom,
    )
    if result.is_whole_power() { rational.equal_by_cross(@base.value(), rational.whole(1)) }
  }

  hundredths = @hundredths + other.hundredths
  Factor {
    symbol: @symbol,
    power: @power + other.power + hundredths / 100,
    hundredths: hundredths % 100,
    logs: @logs + other.logs,
    base: @base.mul(other.base),
  }
}

// The factors are in the order of their symbols, with one for each, so equal terms are `==`.
pub type Term { pub readonly factors: List<Factor> }
  claim is_in_order(@factors)
  // A factor that's just 1 is left out.
  claim every factor in @factors { factor.power > 0 or not factor.is_whole_power() }

pub spec fn is_in_order(factors: [Factor]) -> Bool {
  every j in 0..factors.size {
    every i in 0..j { factors[i].symbol < factors[j].symbol }
  }
}

pub spec fn Term.can_multiply(self, other: Term, at: Point) -> Bool {
  every a in @factors {
    every b in other.factors { a.can_multiply(b, at) }
  }
}

// Whether it has no root and no falling power. Any term can be multiplied by such a one.
pub spec fn Term.is_plain(self, at: Point) -> Bool {
  every factor in @factors {
    factor.hundredths == 0 and not at.reading(factor.symbol).is_falling
  }
}

pub spec fn Term.value(self, at: Point) -> Rational {
  opaque

  claim if at.is_natural() { result.top >= 0 }

  product_of(@factors, at)
}

pub spec fn product_of(factors: [Factor], at: Point) -> Rational {
  claim if at.is_natural() { result.top >= 0 }

  if factors.is_empty() { return rational.whole(1) }
  product_of(factors[..factors.size - 1], at).mul(factors[factors.size - 1].value(at))
}

pub spec fn Term.value_without(self, symbol: Symbol, at: Point) -> Rational {
  opaque

  claim if at.is_natural() { result.top >= 0 }

  product_of(@factors.filter(factor => factor.symbol != symbol), at)
}

pub spec fn Term.has_no_power_of(self, symbol: Symbol) -> Bool {
  every factor in @factors { factor.symbol != symbol or factor.power == 0 }
}

pub spec fn Term.is_power_of(self, symbol: Symbol) -> Bool {
  every factor in @factors { factor.symbol == symbol and factor.hundredths == 0 }
}

pub fn one() -> Term {
  claim every at: Point { result.value(at) == rational.whole(1) }

  Term { factors: [] }
}

pub fn of(factor: Factor) -> Term {
  claim every at: Point { result.value(at) == factor.value(at) }
  claim every each in result.factors { each == factor }

  if factor.is_one() { one() } else { Term { factors: [factor] } }
}

pub fn of_symbol(symbol: Symbol) -> Term { of(Factor { symbol, power: 1 }) }

pub fn Term.is_one(self) -> Bool { @factors.is_empty() }

pub spec fn Term.has_whole_powers(self) -> Bool {
  every factor in @factors { factor.is_whole_power() }
}

pub fn Term.is_polynomial(self) -> Bool { @factors.all(factor => factor.is_polynomial()) }

pub fn Term.mentions(self, symbol: Symbol) -> Bool {
  @factors.any(factor => factor.symbol == symbol)
}

// Returns the symbol, if the term is nothing more than that.
pub fn Term.as_symbol(self) -> Symbol? {
  claim if result is some(symbol) {
    every at: Point { @value(at) == at.reading(symbol).power(1) }
  }

  [factor] = @factors else return none
  if factor.power == 1 and factor.is_polynomial() { factor.symbol } else { none }
}

// Returns the factor for this symbol, which is 1 if the term doesn't mention it.
pub fn Term.factor(self, symbol: Symbol) -> Factor {
  claim result.symbol == symbol
  claim @factors.has(result) or (result.power == 0 and result.hundredths == 0 and result.logs == 0)
  claim every at: Point {
    @value(at) == @value_without(symbol, at).mul(result.value(at))
  } by {
    product_by_symbol(@factors, symbol, result, at)
  }

  @factors.first_where(factor => factor.symbol == symbol) else Factor { symbol }
}

pub fn Term.without(self, symbol: Symbol) -> Term {
  claim every at: Point { result.value(at) == @value_without(symbol, at) }
  claim every each in result.factors { each.symbol != symbol and @factors.has(each) }

  Term { factors: @factors.filter(factor => factor.symbol != symbol) }
}

// Returns the term with `factor` in place of the one that it has for that symbol.
pub fn Term.with_factor(self, factor: Factor) -> Term {
  claim every at: Point {
    result.value(at) == @value_without(factor.symbol, at).mul(factor.value(at))
  }

  claim every each in result.factors {
    each == factor or (each.symbol != factor.symbol and @factors.has(each))
  }

  claim every at: Point {
    if every each in @factors { each.symbol != factor.symbol } {
      result.value(at) == @value(at).mul(factor.value(at))
    }
  } by {
    if every each in @factors { each.symbol != factor.symbol } {
      prove @factors.filter(each => each.symbol != factor.symbol) == @factors
    }
  }

  @without(factor.symbol).mul(of(factor))
}

pub spec fn Factor.comes_from(self, left: [Factor], right: [Factor]) -> Bool {
  left.has(self) or right.has(self) or any a in left {
    any b in right { a.symbol == b.symbol and @is_product_of(a, b) }
  }
}

pub fn Term.mul(self, other: Term) -> Term {
  claim every point: Point {
    if @can_multiply(other, point) { result.value(point) == @value(point).mul(other.value(point)) }
  }

  claim every each in result.factors { each.comes_from(@factors, other.factors) }

  var factors = @factors
  for done, factor in other.factors {
    invariant is_in_order(factors)
    invariant every each in factors { each.power > 0 or not each.is_whole_power() }
    invariant every each in factors { each.comes_from(@factors, other.factors[..done]) }
    invariant every point: Point {
      if @can_multiply(other, point) {
        product_of(factors, point) == @value(point).mul(product_of(other.factors[..done], point))
      }
    }

    spec before = factors
    at = factors.partition_point(earlier => earlier.symbol < factor.symbol)
    if at < factors.size and factors[at].symbol == factor.symbol {
      prove @factors.has(factors[at])
      factors[at] = factors[at].mul(factor)
      prove factors.without(at) == before.without(at)
    } else {
      factors.insert(at, factor)
    }

    prove every point: Point {
      if @can_multiply(other, point) {
        product_of(factors, point)
          == @value(point).mul(product_of(other.factors[..done + 1], point))
      }
    } by {
      product_with_factor(before, factors, at, factor, point)
      rational.mul_regroups(
        @value(point),
        product_of(other.factors[..done], point),
        factor.value(point),
      )
    }
  }

  Term { factors }
}

// Puts the terms that grow fastest first, as a reader expects.
pub fn Term.sort_key(self) -> (Int, Int, Int, List<(Int, Int)>) {
  (
    -@factors.count(factor => factor.is_exponential()),
    -@factors.sum(factor => factor.degree()),
    -@factors.sum(factor => factor.logs),
    @factors.map(factor => (Int(factor.symbol), -factor.power)),
  )
}

// `names` has the name of each symbol.
pub fn Term.text(self, names: [Text]) -> Text {
  var powers = List<Text>(), logs = List<Text>(), exponentials = List<Text>()
  for factor in @factors {
    name = names[factor.symbol]
    degree = fraction.ratio(factor.degree(), 100)
    if degree.sign() > 0 { powers.push(raised(name, degree)) }
    if factor.logs > 0 { logs.push(raised("log({name})", whole(factor.logs))) }
    if factor.is_exponential() { exponentials.push("{factor.base.decimal_text()}^{name}") }
  }

  // With only a space before it, an exponential's base would look like part of another number.
  parts = if powers.is_empty() and logs.is_empty() {
    exponentials
  } else {
    [(powers + logs).join(" ")] + exponentials
  }

  if @is_one() { "1" } else { parts.join(" * ") }
}

fn raised(base: Str, exponent: Fraction) -> Text {
  if exponent == whole(1) { base } else { "{base}^{exponent.decimal_text()}" }
}
