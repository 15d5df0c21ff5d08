// Lemmas that show that each estimate is at least what it stands for.
part of estimate

// `root` is at least base^(hundredths % 100 / 100), and `bound` is that times the whole power.
proof fn whole_part_and_root(
  bound: Rational,
  base: Rational,
  exponent: Rational,
  hundredths: Int,
  root: Rational,
) {
  spec scaled = exponent.mul(rational.whole(100))

  require base.top > 0, exponent.top >= 0, root.top >= 0, hundredths >= 0
  require scaled == rational.whole(hundredths)
    or (scaled.at_most(rational.whole(hundredths)) and rational.whole(1).at_most(base))
  require base.power(hundredths % 100).at_most(root.power(100))
  require bound == base.power(hundredths / 100).mul(root)

  claim bound.covers_power(base, exponent)

  whole_part = base.power(hundredths / 100)
  rational.power_of_product(whole_part, root, 100)
  rational.power_of_power(base, hundredths / 100, 100)
  rational.exponents_add(base, hundredths / 100 * 100, hundredths % 100)
  rational.multiple_grows(base.power(hundredths % 100), root.power(100), whole_part.power(100))

  rational.mul_ratios(exponent, rational.whole(100), exponent.top, exponent.bottom, 100, 1)

  rational.change_exponent(bound, base, hundredths, 100, exponent.top, exponent.bottom)
}

// A number that's at least both 1 and the base is at least any root of it.
proof fn above_every_root(root: Rational, base: Rational, hundredths: Int) {
  require base.top > 0, base.at_most(root), root.top >= root.bottom, 0 <= hundredths <= 100
  claim base.power(hundredths).at_most(root.power(100))

  rational.power_keeps_order(base, root, hundredths)
  rational.power_grows(root, hundredths, 100)
}

spec fn two_to(exponent: Int) -> Int { big.power(2, exponent) }

// The sum of the coefficients of the first `count` terms, but for the constant.
spec fn rising_weight(limit: Formula, count: Int) -> Rational {
  require 0 <= count <= limit.terms.size

  if count == 0 { return rational.whole(0) }
  last = limit.terms.entry_list()[count - 1]
  earlier = rising_weight(limit, count - 1)
  if last.key.factors.is_empty() { earlier } else { earlier.add(last.value.value()) }
}

spec fn are_within(factors: [Factor], degrees: Map<Symbol, Int>) -> Bool {
  every factor in factors {
    degrees.get(factor.symbol) is some(degree) and factor.power <= degree
  }
}

// The digits of each symbol, times its degree.
spec fn digits_of(degrees: [MapEntry<Symbol, Int>], at: Point) -> Int {
  degrees.sum(entry => entry.value * bit_size(at.reading(entry.key).inner))
}

// The same, for just the symbols before `end`.
spec fn digits_before(degrees: [MapEntry<Symbol, Int>], end: Int, at: Point) -> Int {
  if degrees.is_empty() { return 0 }
  last = degrees[degrees.size - 1]
  digits_before(degrees[..degrees.size - 1], end, at)
    + if last.key < end { last.value * bit_size(at.reading(last.key).inner) } else { 0 }
}

proof fn digits_before_grows(degrees: [MapEntry<Symbol, Int>], low: Int, high: Int, at: Point) {
  require low <= high, every entry in degrees { entry.value >= 0 }
  claim 0
    <= digits_before(degrees, low, at)
    <= digits_before(degrees, high, at)
    <= digits_of(degrees, at)
  claim every entry in degrees {
    if low <= entry.key < high {
      digits_before(degrees, low, at) + entry.value * bit_size(at.reading(entry.key).inner)
        <= digits_before(degrees, high, at)
    }
  }

  if not degrees.is_empty() {
    digits_before_grows(degrees[..degrees.size - 1], low, high, at)
  }
}

proof fn power_fits(x: Int, power: Int, degree: Int) {
  require x >= 0, 1 <= power <= degree
  decreases power
  claim 0 <= x.power(power) < two_to(degree * bit_size(x))

  big.bit_size_upper_bound(x)
  if power == 1 {
    big.power_of_two_is_monotonic(bit_size(x), degree * bit_size(x))
  } else {
    power_fits(x, power - 1, degree - 1)
    product_fits(x.power(power - 1), x, (degree - 1) * bit_size(x), bit_size(x))
  }
}

proof fn product_fits(a: Int, b: Int, a_digits: Int, b_digits: Int) {
  require a_digits >= 0, b_digits >= 0, 0 <= a <= two_to(a_digits), 0 <= b < two_to(b_digits)
  claim 0 <= a * b < two_to(a_digits + b_digits)

  big.exponents_add(2, a_digits, b_digits)
}

// A product of whole powers has no more digits than its symbols have, each times its degree.
proof fn term_fits(factors: [Factor], degrees: Map<Symbol, Int>, at: Point) {
  require at.is_ordinary(), term.is_in_order(factors), are_within(factors, degrees)
  require every _, degree in degrees { degree >= 0 }
  require every factor in factors { factor.is_whole_power() and factor.power > 0 }

  spec value = term.product_of(factors, at)
  claim value.bottom == 1 and value.top >= 0
  claim if factors.last() is some(last) {
    value.top < two_to(digits_before(degrees.entry_list(), last.symbol + 1, at))
  }

  if factors.last() is some(last) {
    earlier = factors[..factors.size - 1]
    start = if earlier.last() is some(previous) { previous.symbol + 1 } else { 0 }
    x = at.reading(last.symbol).inner
    degree = degrees.get(last.symbol) else 0
    entries = degrees.entry_list()
    term_fits(earlier, degrees, at)
    power_fits(x, last.power, degree)
    rational.power_of_whole(x, last.power)
    prove last.value(at) == rational.whole(x.power(last.power))
    rational.whole_arithmetic(term.product_of(earlier, at).top, x.power(last.power))
    digits_before_grows(entries, start, last.symbol + 1, at)
    product_fits(
      term.product_of(earlier, at).top,
      x.power(last.power),
      digits_before(entries, start, at),
      degree * bit_size(x),
    )
    big.power_of_two_is_monotonic(
      digits_before(entries, start, at) + degree * bit_size(x),
      digits_before(entries, last.symbol + 1, at),
    )
  }
}

// If each term that isn't constant is at most `most`, they add up to at most that times their
// weight.
proof fn sum_fits(limit: Formula, count: Int, constant_part: Rational, most: Rational, at: Point) {
  require 0 <= count <= limit.terms.size, limit.is_all_positive()
  require every product, coefficient in limit.terms {
    if product.factors.is_empty() {
      coefficient.value() == constant_part
    } else {
      product.value(at).at_most(most)
    }
  }

  spec has_constant = any i in 0..count { limit.terms.entry_list()[i].key.factors.is_empty() }
  claim limit.value_so_far(count, at).at_most(
    (if has_constant { constant_part } else { rational.whole(0) }).add(
      rising_weight(limit, count).mul(most)
    )
  )

  if count > 0 {
    sum_fits(limit, count - 1, constant_part, most, at)
    last = limit.terms.entry_list()[count - 1]
    had_constant = any i in 0..count - 1 { limit.terms.entry_list()[i].key.factors.is_empty() }
    fixed = if had_constant { constant_part } else { rational.whole(0) }
    rising = rising_weight(limit, count - 1).mul(most)
    if last.key.factors.is_empty() {
      prove not had_constant
      prove limit.value_of_entry(count - 1, at) == constant_part
      rational.sum_grows(limit.value_so_far(count - 1, at), constant_part, rising, constant_part)
    } else {
      prove had_constant == has_constant
      rational.multiple_grows(last.key.value(at), most, last.value.value())
      rational.sum_grows(
        limit.value_so_far(count - 1, at),
        limit.value_of_entry(count - 1, at),
        fixed.add(rising),
        last.value.value().mul(most),
      )
      rational.add_multiple(fixed, most, rising_weight(limit, count - 1), last.value.value())
    }
  }
}

proof fn digits_suffice(
  limit: Formula,
  degrees: Map<Symbol, Int>,
  constant_part: Rational,
  held: Int,
  added: Int,
  at: Point,
) {
  spec weight = rising_weight(limit, limit.terms.size)
  spec digits = digits_of(degrees.entry_list(), at)

  require at.is_ordinary(), limit.is_all_positive(), limit.has_whole_powers()
  require every _, degree in degrees { degree >= 0 }
  require every product, _ in limit.terms { are_within(product.factors, degrees) }
  require every product, coefficient in limit.terms {
    if product.factors.is_empty() { coefficient.value() == constant_part }
  }

  require held >= 0, constant_part.at_most(rational.whole(two_to(held) - 1))
  require added >= 0, weight.at_most(rational.whole(two_to(added)))

  claim bit_size(limit.value(at).floor()) <= held + added + digits

  most = rational.whole(two_to(digits) - 1)
  prove every product, _ in limit.terms {
    if not product.factors.is_empty() { product.value(at).at_most(most) }
  } by {
    end = product.factors[product.factors.size - 1].symbol + 1
    term_fits(product.factors, degrees, at)
    big.power_of_two_is_monotonic(digits_before(degrees.entry_list(), end, at), digits)
  }

  sum_fits(limit, limit.terms.size, constant_part, most, at)
  has_constant = any i in 0..limit.terms.size { limit.terms.entry_list()[i].key.factors.is_empty() }
  fixed = if has_constant { constant_part } else { rational.whole(0) }
  total_fits(limit.value(at), fixed, weight, held, added, digits)
}

proof fn total_fits(
  value: Rational,
  fixed: Rational,
  weight: Rational,
  held: Int,
  added: Int,
  digits: Int,
) {
  spec most = rational.whole(two_to(digits) - 1)

  require held >= 0, added >= 0, digits >= 0, value.at_most(fixed.add(weight.mul(most)))
  require fixed.at_most(rational.whole(two_to(held) - 1)),
    weight.at_most(rational.whole(two_to(added)))

  claim bit_size(value.floor()) <= held + added + digits

  rising = two_to(added) * (two_to(digits) - 1)
  highest = two_to(held) - 1 + rising
  rational.multiple_grows(weight, rational.whole(two_to(added)), most)
  rational.whole_arithmetic(two_to(added), two_to(digits) - 1)
  rational.sum_grows(
    fixed,
    weight.mul(most),
    rational.whole(two_to(held) - 1),
    rational.whole(rising),
  )
  rational.whole_arithmetic(two_to(held) - 1, rising)
  rational.order_chains(value, fixed.add(weight.mul(most)), rational.whole(highest))
  prove value.floor() <= highest by { unfold value.at_most(rational.whole(highest)) }
  product_fits(two_to(added), two_to(digits) - 1, added, digits)
  big.bit_size_at_most(value.floor(), held + added + digits)
}

proof fn root_is_power(root: Rational, base: Rational, hundredths: Int) {
  require hundredths >= 0

  spec exponent = rational.of(hundredths, 100)
  claim exponent.top >= 0 and exponent.mul(rational.whole(100)).bottom == 1
  claim root.covers_power(base, exponent) == root.covers_root(base, hundredths)

  rational.equal_ratios(
    exponent.mul(rational.whole(100)),
    rational.whole(hundredths),
    hundredths * 100,
    100,
  )
  rational.covering_by_ratio(root, base, exponent, hundredths, 100)
}

proof fn root_of_factor(factor: Factor, lowered: Factor, hundredths: Int, at: Point) {
  require at.is_ordinary(), at.rounds_roots_up(), factor.is_whole_power(), hundredths >= 0
  require lowered.symbol == factor.symbol, lowered.logs == 0, lowered.base == factor.base
  require 100 * lowered.power + lowered.hundredths == factor.power * hundredths
  claim lowered.value(at).covers_root(factor.value(at), hundredths)

  x = at.reading(factor.symbol)
  whole_part = x.size.power(lowered.power)
  prove factor.value(at) == x.size.power(factor.power)
  prove lowered.value(at) == whole_part.mul(x.root.power(lowered.hundredths))
  rational.power_of_power(x.size, factor.power, hundredths)
  rational.exponents_add(x.size, 100 * lowered.power, lowered.hundredths)
  rational.power_of_power(x.size, lowered.power, 100)
  rational.power_of_product(whole_part, x.root.power(lowered.hundredths), 100)
  rational.power_of_power(x.root, lowered.hundredths, 100)
  rational.power_of_power(x.root, 100, lowered.hundredths)
  rational.power_keeps_order(x.size, x.root.power(100), lowered.hundredths)
  rational.multiple_grows(
    x.size.power(lowered.hundredths),
    x.root.power(100).power(lowered.hundredths),
    whole_part.power(100),
  )
}

proof fn logarithm_rises(x: Int, limit: Rational, digits: Rational, logs: Int) {
  require logs >= 0,
    rational.whole(x).at_most(limit),
    rational.whole(bit_size(limit.floor())).at_most(digits)
  claim rational.whole(bit_size(x)).power(logs).at_most(digits.power(logs))

  prove x <= limit.floor()

  big.bit_size_is_monotonic(x, limit.floor())
  rational.power_keeps_order(rational.whole(bit_size(x)), digits, logs)
}

proof fn root_rises(
  root: Rational,
  x: Rational,
  limit: Rational,
  bound: Rational,
  hundredths: Int,
) {
  require root.top >= 0,
    hundredths >= 0,
    root.power(100).at_most(x),
    x.at_most(limit),
    bound.covers_root(limit, hundredths)
  claim root.power(hundredths).at_most(bound)

  rational.root_of_less(bound, limit, root.power(100), hundredths)
  rational.power_of_power(root, 100, hundredths)
  rational.power_of_power(root, hundredths, 100)
  rational.power_keeps_order(root.power(hundredths), bound, 100)
}

proof fn exponential_rises(base: Rational, x: Int, limit: Rational, bound: Rational) {
  require x >= 0,
    rational.whole(1).at_most(base),
    rational.whole(x).at_most(limit),
    bound.covers_power(base, limit)
  claim base.power(x).at_most(bound)

  rational.covers_lower_power(bound, base, limit, rational.whole(x))
}

proof fn no_more_digits_than_itself(x: Int) {
  require x >= 0
  decreases x
  claim bit_size(x) <= x

  if x > 0 { no_more_digits_than_itself(x / 2) }
}

proof fn logarithms_below_powers(factor: Factor, at: Point) {
  require at.is_ordinary(), factor.hundredths == 0, not factor.is_exponential()
  claim factor.value(at).at_most(at.reading(factor.symbol).size.power(factor.power + factor.logs))

  x = at.reading(factor.symbol)
  digits = rational.whole(bit_size(x.inner))
  no_more_digits_than_itself(x.inner)
  rational.power_keeps_order(digits, x.size, factor.logs)
  rational.exponents_add(x.size, factor.power, factor.logs)
  rational.multiple_grows(
    digits.power(factor.logs),
    x.size.power(factor.logs),
    x.size.power(factor.power),
  )
}
