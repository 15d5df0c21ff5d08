// Substitutions that can't be exact, such as one into a logarithm. They all round up.
part proofs/estimate

import big { bit_size }
import ./formula { Formula, TooLarge, constant, number }
import ./fraction { Fraction, ratio, whole }
import ./meaning/point { Point }
import ./meaning/rational { Rational }
import ./term { Factor, Hundredths, Symbol, Term }

// Returns a formula without `symbol` that's at least `subject` wherever symbol <= limit.
pub fn replace_with_limit(subject: Formula, symbol: Symbol, limit: Formula) -> Formula {
  // This leaves out formulas with roots, which are only tested.
  claim every at: Point {
    if succeeds and can_replace(subject, symbol, limit, at) {
      result.is_plain(at) and subject.value(at).at_most(result.value(at))
    }
  }

  var total = formula.zero()
  for product, coefficient in subject.terms {
    spec done = subject.terms.size - _rest.size()

    invariant every at: Point {
      if can_replace(subject, symbol, limit, at) {
        total.is_plain(at) and subject.value_so_far(done, at).at_most(total.value(at))
      }
    }

    spec before = total
    if not product.mentions(symbol) {
      total.add_term(product, coefficient)
      prove every at: Point {
        if can_replace(subject, symbol, limit, at) {
          subject.value_so_far(done + 1, at).at_most(total.value(at))
        }
      } by {
        entry = subject.value_of_entry(done, at)
        rational.sum_grows(subject.value_so_far(done, at), entry, before.value(at), entry)
      }
    } else if coefficient.sign() > 0 {
      part = term_at_most(product, coefficient, symbol, limit)
      total.increase(part)
      prove every at: Point {
        if can_replace(subject, symbol, limit, at) {
          subject.value_so_far(done + 1, at).at_most(total.value(at))
        }
      } by {
        rational.sum_grows(
          subject.value_so_far(done, at),
          subject.value_of_entry(done, at),
          before.value(at),
          part.value(at),
        )
      }
    } else {
      prove every at: Point {
        if can_replace(subject, symbol, limit, at) {
          subject.value_so_far(done + 1, at).at_most(total.value(at))
        }
      } by {
        entry = subject.value_of_entry(done, at)
        rational.order_of_zero(entry)
        rational.sum_grows(
          subject.value_so_far(done, at),
          entry,
          before.value(at),
          rational.whole(0),
        )
      }
    }
  }

  total
}

pub spec fn can_replace(subject: Formula, symbol: Symbol, limit: Formula, at: Point) -> Bool {
  at.is_ordinary()
    and subject.is_plain(at)
    and limit.is_plain(at)
    and at.reading(symbol).size.at_most(limit.value(at))
}

// Does for one positive term what `replace_with_limit` does.
fn term_at_most(product: Term, coefficient: Fraction, symbol: Symbol, limit: Formula) -> Formula {
  proved require coefficient.value().top > 0
  claim every at: Point {
    if succeeds
        and at.is_ordinary()
        and product.is_plain(at)
        and limit.is_plain(at)
        and at.reading(symbol).size.at_most(limit.value(at)) {
      result.is_plain(at) and coefficient.value().mul(product.value(at)).at_most(result.value(at))
    }
  }

  factor = product.factor(symbol)
  rest = formula.of_term(product.without(symbol), coefficient)
  power = limit.pow(factor.power)
  ceiling = polynomial_above(limit)
  curve = curve_at_most(factor, ceiling)
  bound = rest.mul(power).mul(curve)
  prove every at: Point {
    if at.is_ordinary()
        and product.is_plain(at)
        and limit.is_plain(at)
        and at.reading(symbol).size.at_most(limit.value(at)) {
      bound.is_plain(at) and coefficient.value().mul(product.value(at)).at_most(bound.value(at))
    }
  } by {
    x = at.reading(symbol).size
    prove rest.is_plain(at)
    rational.order_chains(x, limit.value(at), ceiling.value(at))
    rational.power_keeps_order(x, limit.value(at), factor.power)
    rational.product_grows(
      x.power(factor.power),
      factor.curve(at),
      power.value(at),
      curve.value(at),
    )
    rational.multiple_grows(factor.value(at), power.value(at).mul(curve.value(at)), rest.value(at))
    rational.mul_regroups(coefficient.value(), product.value_without(symbol, at), factor.value(at))
    rational.mul_regroups(rest.value(at), power.value(at), curve.value(at))
  }

  bound
}

// Returns a polynomial that's at least `subject`. Neither log(x) nor a root of x is above x.
pub fn polynomial_above(subject: Formula) -> Formula {
  // This leaves out formulas with roots, which are only tested.
  claim every at: Point {
    if succeeds and at.is_ordinary() and subject.is_plain(at) {
      subject.value(at).at_most(result.value(at))
    }
  }

  if subject.is_polynomial() { return subject }

  var total = formula.zero()
  for product, coefficient in subject.terms {
    spec done = subject.terms.size - _rest.size()

    invariant every at: Point {
      if at.is_ordinary() and subject.is_plain(at) {
        subject.value_so_far(done, at).at_most(total.value(at))
      }
    }

    spec before = total
    part = term_above(product, coefficient)
    total.increase(part)
    prove every at: Point {
      if at.is_ordinary() and subject.is_plain(at) {
        subject.value_so_far(done + 1, at).at_most(total.value(at))
      }
    } by {
      rational.sum_grows(
        subject.value_so_far(done, at),
        subject.value_of_entry(done, at),
        before.value(at),
        part.value(at),
      )
    }
  }

  total
}

// Does for one term what `polynomial_above` does.
fn term_above(product: Term, coefficient: Fraction) -> Formula {
  claim every at: Point {
    if succeeds and at.is_ordinary() and product.is_plain(at) {
      coefficient.value().mul(product.value(at)).at_most(result.value(at))
    }
  }

  if product.is_polynomial() { return formula.of_term(product, coefficient) }
  if coefficient.sign() <= 0 { return formula.zero() }
  powers = powers_above(product)
  prove every at: Point {
    if at.is_ordinary() and product.is_plain(at) {
      product.value(at).mul(coefficient.value()).at_most(powers.value(at).mul(coefficient.value()))
    }
  } by {
    rational.multiple_grows(product.value(at), powers.value(at), coefficient.value())
  }

  powers.scale(coefficient)
}

fn powers_above(product: Term) -> Formula {
  claim every at: Point {
    if succeeds and at.is_ordinary() and product.is_plain(at) {
      product.value(at).at_most(result.value(at))
    }
  }

  var bound = number(1)
  for done, factor in product.factors {
    invariant every at: Point {
      if at.is_ordinary() and product.is_plain(at) {
        term.product_of(product.factors[..done], at).at_most(bound.value(at))
      }
    }

    if factor.is_exponential() { fail TooLarge {} }
    spec before = bound
    exponent = factor.power + factor.logs + min(factor.hundredths, 1)
    power = formula.variable(factor.symbol).pow(exponent)
    bound = bound.mul(power)
    prove every at: Point {
      if at.is_ordinary() and product.is_plain(at) {
        term.product_of(product.factors[..done + 1], at).at_most(bound.value(at))
      }
    } by {
      logarithms_below_powers(factor, at)
      prove power.is_plain(at) and factor.value(at).at_most(power.value(at))
      rational.product_grows(
        term.product_of(product.factors[..done], at),
        factor.value(at),
        before.value(at),
        power.value(at),
      )
    }
  }

  bound
}

// Returns a formula that's at least `subject` where each symbol s has the value `values[s]`. It's
// exact for a polynomial. The values are polynomials, and have to be at least 0.
pub fn apply(subject: Formula, values: [Formula]) -> Formula {
  var total = formula.zero()
  for curves, multiplier in group_by_curves(subject) {
    var part = apply_exactly(multiplier, values)

    // Rounding a curve up would lower the total if what multiplies it were negative.
    if not curves.is_one() and not multiplier.has_no_minus() { part = part.positive_part() }
    for factor in curves.factors {
      part = part.mul(curve_at_most(factor, values[factor.symbol]))
    }

    total.increase(part)
  }

  total
}

// Gives the polynomial that multiplies each product of logarithms, roots and exponentials.
fn group_by_curves(subject: Formula) -> Map<Term, Formula> {
  var groups = Map<Term, Formula>()
  for product, coefficient in subject.terms {
    var curves = term.one(), powers = term.one()
    for factor in product.factors {
      curves = curves.with_factor(Factor { ..factor, power: 0 })
      powers = powers.with_factor(Factor { symbol: factor.symbol, power: factor.power })
    }

    groups.get_or_insert(curves, formula.zero()).add_term(powers, coefficient)
  }

  groups
}

fn apply_exactly(polynomial: Formula, values: [Formula]) -> Formula {
  var total = formula.zero()
  for product, coefficient in polynomial.terms {
    var part = constant(coefficient)
    for factor in product.factors { part = part.mul(values[factor.symbol].pow(factor.power)) }
    total.increase(part)
  }

  total
}

// Whether the factor's symbol, read at `actual`, is at most the limit, read at `at`. Roots may be
// as close to the true ones as you like: from below for the factor, and from above for its bound.
pub spec fn is_within_limit(factor: Factor, actual: Point, limit: Formula, at: Point) -> Bool {
  x = actual.reading(factor.symbol)
  at.is_ordinary()
    and actual.is_ordinary()
    and x.size.at_most(limit.value(at))
    and (factor.hundredths == 0 or (x.root.power(100).at_most(x.size) and at.rounds_roots_up()))
}

// Bounds all of a factor but its whole power, where its symbol is at most the polynomial `limit`.
pub fn curve_at_most(factor: Factor, limit: Formula) -> Formula {
  require limit.is_polynomial()
  claim every at: Point {
    every actual: Point {
      if succeeds and is_within_limit(factor, actual, limit, at) {
        factor.curve(actual).at_most(result.value(at))
      }
    }
  }

  claim every at: Point {
    if succeeds and at.is_ordinary() and factor.hundredths == 0 { result.is_plain(at) }
  }

  rising = limit.positive_part()
  digits = log_at_most(rising)
  logarithms = digits.pow(factor.logs)
  root = if factor.hundredths > 0 { root_at_most(rising, factor.hundredths) } else { number(1) }
  prove rational.whole(1).at_most(factor.base.value()) by {
    unfold rational.whole(1).at_most(factor.base.value())
  }

  exponential = if factor.is_exponential() {
    exponential_at_most(factor.base, rising)
  } else {
    number(1)
  }

  bound = logarithms.mul(root).mul(exponential)
  prove every at: Point {
    every actual: Point {
      if is_within_limit(factor, actual, limit, at) {
        factor.curve(actual).at_most(bound.value(at))
      }
    }
  } by {
    x = actual.reading(factor.symbol)
    prove x.size == rational.whole(x.inner) and x.inner >= 0
    rational.order_chains(x.size, limit.value(at), rising.value(at))
    logarithm_rises(x.inner, rising.value(at), digits.value(at), factor.logs)
    if factor.hundredths > 0 {
      root_rises(x.root, x.size, rising.value(at), root.value(at), factor.hundredths)
    }

    if factor.base.value() != rational.whole(1) {
      exponential_rises(factor.base.value(), x.inner, rising.value(at), exponential.value(at))
    }

    prove bound.value(at) == root.value(at).mul(logarithms.value(at)).mul(exponential.value(at))
    actual_root = x.root.power(factor.hundredths)
    actual_logarithms = rational.whole(bit_size(x.inner)).power(factor.logs)
    rational.product_grows(actual_root, actual_logarithms, root.value(at), logarithms.value(at))
    rational.product_grows(
      actual_root.mul(actual_logarithms),
      factor.base.value().power(x.inner),
      root.value(at).mul(logarithms.value(at)),
      exponential.value(at),
    )
  }

  bound
}

// Neither a sum nor a product has more binary digits than its two parts have together. The terms
// that aren't constant add up to at most the largest of them times the sum of their coefficients.
fn log_at_most(limit: Formula) -> Formula {
  proved require limit.is_all_positive() and limit.has_whole_powers()
  claim every at: Point {
    if at.is_ordinary() {
      result.is_plain(at)
        and rational.whole(bit_size(limit.value(at).floor())).at_most(result.value(at))
    }
  }

  constant_part = limit.constant_part()
  held = digits_to_hold(constant_part)
  added = digits_to_multiply(weight_of(limit))
  degrees = highest_powers(limit)
  bound = number(held + added).add(logarithms_of(degrees))
  prove every at: Point {
    if at.is_ordinary() {
      rational.whole(bit_size(limit.value(at).floor())).at_most(bound.value(at))
    }
  } by {
    digits_suffice(limit, degrees, constant_part.value(), held, added, at)
  }

  bound
}

// The sum of the coefficients, but for the constant.
fn weight_of(limit: Formula) -> Fraction {
  claim result.value() == rising_weight(limit, limit.terms.size)

  var weight = whole(0)
  for product, coefficient in limit.terms {
    invariant weight.value() == rising_weight(limit, limit.terms.size - _rest.size())

    if not product.is_one() { weight = weight.add(coefficient) }
  }

  weight
}

fn highest_powers(limit: Formula) -> Map<Symbol, Int> {
  claim every _, degree in result { degree >= 0 }
  claim every product, _ in limit.terms { are_within(product.factors, result) }

  var degrees = Map<Symbol, Int>()
  for product, _ in limit.terms {
    invariant every _, degree in degrees { degree >= 0 }
    invariant every each, _ in limit.terms { _rest.has(each) or are_within(each.factors, degrees) }

    spec earlier = degrees
    for index, factor in product.factors {
      invariant every _, degree in degrees { degree >= 0 }
      invariant every symbol, degree in earlier {
        degrees.get(symbol) is some(now) and degree <= now
      }

      invariant are_within(product.factors[..index], degrees)

      edit degree = degrees.get_or_insert(factor.symbol, 0)
      degree = max(degree, factor.power)
    }
  }

  degrees
}

// The sum of each symbol's logarithm, times its degree.
fn logarithms_of(degrees: Map<Symbol, Int>) -> Formula {
  claim every at: Point {
    if at.has_plain_powers() {
      result.is_plain(at)
        and result.value(at) == rational.whole(digits_of(degrees.entry_list(), at))
    }
  }

  var sum = formula.zero()
  for symbol, degree in degrees {
    spec done = degrees.size - _rest.size()

    invariant every at: Point {
      if at.has_plain_powers() { sum.is_plain(at) }
    }

    invariant every at: Point {
      sum.value(at) == rational.whole(digits_of(degrees.entry_list()[..done], at))
    }

    logarithm = term.of(Factor { symbol, logs: 1 })
    prove every at: Point {
      logarithm.value(at) == rational.whole(bit_size(at.reading(symbol).inner))
    }

    sum.add_term(logarithm, whole(degree))
    prove every at: Point {
      sum.value(at) == rational.whole(digits_of(degrees.entry_list()[..done + 1], at))
    } by {
      digits = bit_size(at.reading(symbol).inner)
      earlier = digits_of(degrees.entry_list()[..done], at)
      prove digits_of(degrees.entry_list()[..done + 1], at) == earlier + degree * digits
      rational.whole_arithmetic(degree, digits)
      rational.whole_arithmetic(earlier, degree * digits)
    }
  }

  sum
}

// The binary digits of a number, once it's rounded up.
fn digits_to_hold(number: Fraction) -> Int {
  claim result >= 0 and number.value().at_most(rational.whole(two_to(result) - 1))

  ceiling = number.ceil()
  digits = ceiling.top.magnitude.bit_length()

  digits
}

// The most digits that multiplying by `weight` adds.
fn digits_to_multiply(weight: Fraction) -> Int {
  claim result >= 0 and weight.value().at_most(rational.whole(two_to(result)))

  if weight.sign() <= 0 { return 0 }
  digits = digits_to_hold(weight.sub(whole(1)))
  proof {
    rational.sub_undoes_add(weight.value(), rational.whole(1))
    rational.sum_grows(
      weight.value().sub(rational.whole(1)),
      rational.whole(1),
      rational.whole(two_to(digits) - 1),
      rational.whole(1),
    )
  }

  digits
}

// The root of a sum is at most the sum of the roots.
fn root_at_most(limit: Formula, hundredths: Hundredths) -> Formula {
  proved require limit.is_all_positive() and limit.has_whole_powers() and hundredths > 0
  claim every at: Point {
    if succeeds and at.is_ordinary() and at.rounds_roots_up() {
      result.value(at).covers_root(limit.value(at), hundredths)
    }
  }

  var bound = formula.zero()
  for product, coefficient in limit.terms {
    spec done = limit.terms.size - _rest.size()

    invariant every at: Point {
      if at.is_ordinary() and at.rounds_roots_up() {
        bound.value(at).covers_root(limit.value_so_far(done, at), hundredths)
      }
    }

    spec before = bound
    root = root_of_term(product, hundredths)
    multiple = power_at_most(coefficient, ratio(hundredths, 100), 100)
    proof root_is_power(multiple.value(), coefficient.value(), hundredths)
    bound.add_term(root, multiple)
    prove every at: Point {
      if at.is_ordinary() and at.rounds_roots_up() {
        bound.value(at).covers_root(limit.value_so_far(done + 1, at), hundredths)
      }
    } by {
      rational.root_of_product(
        multiple.value(),
        root.value(at),
        coefficient.value(),
        product.value(at),
        hundredths,
      )
      rational.root_of_sum(
        before.value(at),
        multiple.value().mul(root.value(at)),
        limit.value_so_far(done, at),
        limit.value_of_entry(done, at),
        hundredths,
      )
    }
  }

  bound
}

fn root_of_term(product: Term, hundredths: Hundredths) -> Term {
  proved require product.has_whole_powers()
  claim every at: Point {
    if at.is_ordinary() and at.rounds_roots_up() {
      result.value(at).covers_root(product.value(at), hundredths)
    }
  }

  var root = term.one()
  for done, factor in product.factors {
    invariant every each in root.factors {
      any i in 0..done { product.factors[i].symbol == each.symbol }
    }

    spec before = root
    degree = factor.power * hundredths
    lowered = Factor { ..factor, power: degree / 100, hundredths: degree % 100 }
    root = root.with_factor(lowered)
    prove every each in before.factors { each.symbol != factor.symbol }
    prove every at: Point {
      if at.is_ordinary() and at.rounds_roots_up() {
        root.value(at).covers_root(term.product_of(product.factors[..done + 1], at), hundredths)
      }
    } by {
      root_of_factor(factor, lowered, hundredths, at)
      rational.root_of_product(
        before.value(at),
        lowered.value(at),
        term.product_of(product.factors[..done], at),
        factor.value(at),
        hundredths,
      )
    }
  }

  root
}

fn exponential_at_most(base: Fraction, limit: Formula) -> Formula {
  proved require limit.is_all_positive() and rational.whole(1).at_most(base.value())
  claim every at: Point {
    if succeeds and at.is_ordinary() {
      result.is_plain(at) and result.value(at).covers_power(base.value(), limit.value(at))
    }
  }

  var bound = number(1)
  for product, coefficient in limit.terms {
    spec done = limit.terms.size - _rest.size()

    invariant every at: Point {
      if at.is_ordinary() {
        bound.is_plain(at)
          and bound.value(at).covers_power(base.value(), limit.value_so_far(done, at))
      }
    }

    spec before = bound
    raised = power_at_most(base, coefficient, 100)
    part = exponential_of_term(raised, product)
    bound = bound.mul(part)
    prove every at: Point {
      if at.is_ordinary() {
        bound.value(at).covers_power(base.value(), limit.value_so_far(done + 1, at))
      }
    } by {
      rational.covers_multiple_of_exponent(
        raised.value(),
        base.value(),
        coefficient.value(),
        product.value(at).top,
      )
      prove product.value(at) == rational.whole(product.value(at).top)
      rational.covers_sum_of_exponents(
        before.value(at),
        part.value(at),
        base.value(),
        limit.value_so_far(done, at),
        limit.value_of_entry(done, at),
      )
    }
  }

  bound
}

fn exponential_of_term(base: Fraction, exponent: Term) -> Formula {
  claim every at: Point {
    if succeeds and at.is_ordinary() {
      exponent.value(at).bottom == 1
        and result.is_plain(at)
        and result.value(at) == base.value().power(exponent.value(at).top)
    }
  }

  if exponent.is_one() { return constant(base) }
  symbol = exponent.as_symbol() else fail TooLarge {}  // No formula can say 2^(n^2).
  formula.of_factor(Factor { symbol, base })
}

// Returns at least base^exponent, for a positive base. The exponent is at least 0, and is a whole
// number of hundredths unless the base is 1 or more. A root is rounded up to a multiple of 1/grid.
pub fn power_at_most(base: Fraction, exponent: Fraction, grid: Int) -> Fraction {
  require 1 <= grid <= 1_000_000
  spec is_allowed = base.value().top > 0
    and exponent.value().top >= 0
    and (exponent.value().mul(rational.whole(100)).bottom == 1
      or rational.whole(1).at_most(base.value()))
  claim if succeeds and is_allowed { result.value().covers_power(base.value(), exponent.value()) }

  in_hundredths = exponent.mul(whole(100)).ceil().to_int() else fail TooLarge {}
  if in_hundredths / 100 > formula.max_bits / base.bit_length() + 1 { fail TooLarge {} }
  whole_part = base.pow(in_hundredths / 100)
  root = root_up_to(base, in_hundredths % 100, grid)
  proof if is_allowed {
    whole_part_and_root(
      whole_part.value().mul(root.value()),
      base.value(),
      exponent.value(),
      in_hundredths,
      root.value(),
    )
  }

  whole_part.mul(root)
}

// Returns at least base^(hundredths / 100).
fn root_up_to(base: Fraction, hundredths: Hundredths, grid: Int) -> Fraction {
  require 1 <= grid <= 1_000_000
  claim if base.value().top > 0 {
    result.value().top >= 0 and base.value().power(hundredths).at_most(result.value().power(100))
  }

  if hundredths == 0 { return whole(1) }

  // The root lies between the base and 1. That's close enough if the base is beyond an Int.
  ceiling = base.ceil()
  highest = ceiling.mul(whole(grid)).to_int() else {
    proof if base.value().top > 0 { prove base.top.value() >= base.bottom.value() }

    return base
  }

  proof if base.value().top > 0 {
    rational.equal_ratios(rational.of(highest, grid), ceiling.value(), highest, grid)
    above_every_root(ceiling.value(), base.value(), hundredths)
  }

  goal = base.pow(hundredths)
  spec var best = highest
  least = least_where(0, highest, steps => {
    invariant if base.value().top > 0 { goal.value().at_most(rational.of(best, grid).power(100)) }

    is_enough = not ratio(steps, grid).pow(100).is_below(goal)
    spec best = if is_enough { steps } else { best }
    is_enough
  })

  prove least == best and least > 0
  ratio(least, grid)
}

// Returns the least number above `low` that passes a test, or `high` if no smaller one does. Once a
// number passes, so must those above it.
pub fn least_where<E>(low: Int, high: Int, passes: fn(Int) -> Bool fails E) -> Int fails E {
  require 0 <= low < high

  var failing = low, passing = high
  while passing - failing > 1 {
    middle = failing + (passing - failing) / 2
    if passes(middle) { passing = middle } else { failing = middle }
  }

  passing
}
