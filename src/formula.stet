// Sums of terms with exact coefficients. Nothing here rounds.
//
// A claim about `value(at)` says what a formula comes to, for any values of its symbols.
part proofs/formula

import ./fraction { Fraction, whole }
import ./meaning/point { Point, Reading }
import ./meaning/rational { Rational }
import ./term { Factor, Symbol, Term }

// No coefficient is zero, so equal formulas are `==`.
pub type Formula { pub readonly terms: Map<Term, Fraction> }
  claim every _, coefficient in @terms { coefficient.value().top != 0 }

pub spec fn Formula.value(self, at: Point) -> Rational {
  opaque
  rational.total(parts(@terms.entry_list(), at))
}

// The value of each entry.
spec fn parts(entries: [MapEntry<Term, Fraction>], at: Point) -> [Rational] {
  entries.map(entry => entry.value.value().mul(entry.key.value(at)))
}

// The value of a term's coefficient.
pub spec fn Formula.weight(self, product: Term) -> Rational {
  if @terms.get(product) is some(coefficient) { coefficient.value() } else { rational.whole(0) }
}

pub spec fn Formula.is_all_positive(self) -> Bool {
  every _, coefficient in @terms { coefficient.value().top > 0 }
}

// Whether it has no root and no falling power. Any formula can be multiplied by such a one.
pub spec fn Formula.is_plain(self, at: Point) -> Bool {
  every product, _ in @terms { product.is_plain(at) }
}

pub spec fn Formula.can_multiply(self, other: Formula, at: Point) -> Bool {
  every left, _ in @terms {
    every right, _ in other.terms { left.can_multiply(right, at) }
  }
}

pub spec fn Formula.has_no_power_of(self, symbol: Symbol) -> Bool {
  every product, _ in @terms { product.has_no_power_of(symbol) }
}

pub spec fn Formula.is_in_powers_of(self, symbol: Symbol) -> Bool {
  every product, _ in @terms { product.is_power_of(symbol) }
}

// Whether the formula, read at `at`, is what symbol^power is at `to`.
pub spec fn Formula.stands_for(self, symbol: Symbol, power: Size, at: Point, to: Point) -> Bool {
  @value(at) == to.reading(symbol).power(power) and (@is_plain(at) or @is_in_powers_of(symbol))
}

// A few lines that square a number again and again would otherwise use up all the memory.
pub data TooLarge {}

pub const max_power = 100
pub const max_bits = 4096
const max_terms = 1000

pub fn zero() -> Formula {
  claim result.terms.is_empty()
  claim every at: Point { result.value(at) == rational.whole(0) }

  Formula { terms: Map() }
}

pub fn of_term(product: Term, coefficient: Fraction = whole(1)) -> Formula {
  claim every at: Point {
    result.value(at) == coefficient.value().mul(product.value(at))
  }

  claim every each, _ in result.terms { each == product }

  var single = zero()
  single.add_term(product, coefficient)
  single
}

pub fn constant(value: Fraction) -> Formula {
  claim every at: Point { result.value(at) == value.value() }
  claim every at: Point { result.is_plain(at) }

  of_term(term.one(), value)
}

pub fn number(value: Int) -> Formula {
  claim every at: Point { result.value(at) == rational.whole(value) }
  claim every at: Point { result.is_plain(at) }

  constant(whole(value))
}

pub fn of_factor(factor: Factor) -> Formula {
  claim every at: Point { result.value(at) == factor.value(at) }
  claim every at: Point {
    if factor.hundredths == 0 and not at.reading(factor.symbol).is_falling { result.is_plain(at) }
  }

  of_term(term.of(factor))
}

pub fn variable(symbol: Symbol) -> Formula {
  claim every at: Point { result.value(at) == at.reading(symbol).size }
  claim every at: Point { at.reading(symbol).is_falling or result.is_plain(at) }

  of_term(term.of_symbol(symbol))
}

pub fn Formula.add_term(edit self, product: Term, coefficient: Fraction) {
  claim every at: Point {
    @value(at) == (old self).value(at).add(coefficient.value().mul(product.value(at)))
  }

  claim @weight(product) == (old self).weight(product).add(coefficient.value())
  claim if not (old @terms).has(product) and coefficient.value().top != 0 {
    @terms.get(product) == coefficient
  }

  claim every at: Point {
    if (old self).is_plain(at) and product.is_plain(at) { @is_plain(at) }
  }

  claim every other: Term {
    other == product or @terms.get(other) == (old @terms).get(other)
  }

  spec before = @terms.entry_list()
  sum = if @terms.get(product) is some(earlier) { earlier.add(coefficient) } else { coefficient }
  if sum.sign() == 0 { _ = @terms.swap_remove(product) } else { @terms[product] = sum }
  prove every at: Point {
    rational.total(parts(@terms.entry_list(), at))
      == rational.total(parts(before, at)).add(coefficient.value().mul(product.value(at)))
  } by {
    value_after_adding(before, @terms.entry_list(), product, coefficient, sum, at)
  }
}

pub fn Formula.increase(edit self, other: Formula) {
  claim every at: Point { @value(at) == (old self).value(at).add(other.value(at)) }
  claim every each: Term {
    @weight(each) == (old self).weight(each).add(other.weight(each))
  }

  claim every each, _ in @terms { (old @terms).has(each) or other.terms.has(each) }

  for product, coefficient in other.terms {
    spec done = other.terms.size - _rest.size()

    invariant every at: Point {
      @value(at) == (old self).value(at).add(other.value_so_far(done, at))
    }

    invariant every each: Term {
      @weight(each)
        == if _rest.has(each) {
          (old self).weight(each)
        } else {
          (old self).weight(each).add(other.weight(each))
        }
    }

    invariant every each, _ in @terms { (old @terms).has(each) or other.terms.has(each) }

    @add_term(product, coefficient)
    prove every at: Point {
      @value(at) == (old self).value(at).add(other.value_so_far(done + 1, at))
    } by {
      rational.add_regroups(
        (old self).value(at),
        other.value_so_far(done, at),
        other.value_of_entry(done, at),
      )
    }
  }
}

pub fn Formula.add(take self, other: Formula) -> Formula {
  claim every at: Point { result.value(at) == @value(at).add(other.value(at)) }
  claim every each: Term { result.weight(each) == @weight(each).add(other.weight(each)) }
  claim every each, _ in result.terms { @terms.has(each) or other.terms.has(each) }

  var sum = self
  sum.increase(other)
  sum
}

pub fn Formula.sub(self, other: Formula) -> Formula {
  claim every at: Point { result.value(at) == @value(at).sub(other.value(at)) }
  claim every each, _ in result.terms { @terms.has(each) or other.terms.has(each) }

  other.neg().add(self)
}

pub fn Formula.plus(take self, amount: Int) -> Formula {
  claim every at: Point { result.value(at) == @value(at).add(rational.whole(amount)) }
  claim every at: Point {
    if @is_plain(at) { result.is_plain(at) }
  }

  @add(number(amount))
}

pub fn Formula.neg(self) -> Formula {
  claim every at: Point { result.value(at) == @value(at).neg() } by {
    prove is_multiple(result, self, rational.whole(-1))
  }

  @map_coefficients(coefficient => coefficient.neg())
}

pub fn Formula.scale(self, multiplier: Fraction) -> Formula {
  claim every at: Point { result.value(at) == @value(at).mul(multiplier.value()) }

  @map_coefficients(coefficient => coefficient.mul(multiplier))
}

pub spec fn is_multiple(multiple: Formula, subject: Formula, times: Rational) -> Bool {
  opaque
  every at: Point { multiple.value(at) == subject.value(at).mul(times) }
}

pub fn Formula.map_coefficients(self, change: fn(Fraction) -> Fraction) -> Formula {
  claim every times: Rational {
    if every _, each in @terms {
      if change(each) returns new { new.value() == each.value().mul(times) }
    } {
      is_multiple(result, self, times)
    }
  }

  claim every each, _ in result.terms { @terms.has(each) }

  var changed = zero()
  for product, coefficient in @terms {
    spec done = @terms.size - _rest.size()

    invariant every at: Point {
      every times: Rational {
        if every _, each in @terms {
          if change(each) returns new { new.value() == each.value().mul(times) }
        } {
          changed.value(at) == @value_so_far(done, at).mul(times)
        }
      }
    }

    changed.add_term(product, change(coefficient))
    prove every at: Point {
      every times: Rational {
        if every _, each in @terms {
          if change(each) returns new { new.value() == each.value().mul(times) }
        } {
          changed.value(at) == @value_so_far(done + 1, at).mul(times)
        }
      }
    } by {
      rational.mul_regroups(times, coefficient.value(), product.value(at))
      rational.mul_distributes(@value_so_far(done, at), @value_of_entry(done, at), times)
    }
  }

  changed
}

pub fn Formula.mul(self, other: Formula) -> Formula {
  claim every at: Point {
    if succeeds and @can_multiply(other, at) { result.value(at) == @value(at).mul(other.value(at)) }
  }

  claim every at: Point {
    if succeeds and @is_plain(at) and other.is_plain(at) { result.is_plain(at) }
  }

  var total = zero()
  for left, left_coefficient in @terms {
    spec row = @terms.size - _rest.size()

    invariant every at: Point {
      if @can_multiply(other, at) {
        total.value(at) == @value_so_far(row, at).mul(other.value(at))
      }
    }

    spec start = total
    spec this_row = row
    for right, right_coefficient in other.terms {
      spec column = other.terms.size - _rest.size()

      invariant every at: Point {
        if @can_multiply(other, at) {
          total.value(at) == start.value(at)
            .add(@value_of_entry(this_row, at).mul(other.value_so_far(column, at)))
        }
      }

      product = left.mul(right)
      coefficient = left_coefficient.mul(right_coefficient)
      total.add_term(product, coefficient)
      if is_too_large(product, coefficient) or total.terms.size > max_terms { fail TooLarge {} }
      prove every at: Point {
        if left.is_plain(at) and right.is_plain(at) { product.is_plain(at) }
      }

      prove every at: Point {
        if @can_multiply(other, at) {
          total.value(at) == start.value(at)
            .add(@value_of_entry(this_row, at).mul(other.value_so_far(column + 1, at)))
        }
      } by {
        entry = @value_of_entry(this_row, at)
        prove left.can_multiply(right, at)
        rational.mul_pairs(
          left_coefficient.value(),
          right_coefficient.value(),
          left.value(at),
          right.value(at),
        )
        prove coefficient.value().mul(product.value(at))
          == entry.mul(other.value_of_entry(column, at))
        rational.add_multiple(
          start.value(at),
          entry,
          other.value_so_far(column, at),
          other.value_of_entry(column, at),
        )
      }
    }

    prove every at: Point {
      if @can_multiply(other, at) {
        total.value(at) == @value_so_far(this_row + 1, at).mul(other.value(at))
      }
    } by {
      rational.mul_distributes(
        @value_so_far(this_row, at),
        @value_of_entry(this_row, at),
        other.value(at),
      )
    }
  }

  total
}

fn is_too_large(product: Term, coefficient: Fraction) -> Bool {
  coefficient.bit_length() > max_bits or product.factors.any(factor => {
    max(factor.power, factor.logs) > max_power or factor.base.bit_length() > max_bits
  })
}

pub fn Formula.pow(self, exponent: Size) -> Formula {
  claim every at: Point {
    if succeeds and @is_plain(at) {
      result.is_plain(at) and result.value(at) == @value(at).power(exponent)
    }
  }

  if exponent > max_bits { fail TooLarge {} }
  var product = number(1)
  for done in 0..exponent {
    invariant every at: Point {
      if @is_plain(at) {
        product.is_plain(at) and product.value(at) == @value(at).power(done)
      }
    }

    product = product.mul(self)
  }

  product
}

// Replaces each symbol^k with `replacement(k)`, for k from 0 up. The symbol is left as it is inside
// a logarithm, a root or an exponent.
pub fn Formula.replace_powers(
  self,
  symbol: Symbol,
  replacement: fn(Size) -> Formula fails TooLarge,
) -> Formula {
  by_power = @group_by_power(symbol)
  ungroup(by_power, symbol, by_power.keys().map(replacement))
}

// Multiplies each group by the replacement for its power, and adds them up.
fn ungroup(by_power: Map<Size, Formula>, symbol: Symbol, replacements: [Formula]) -> Formula {
  proved require replacements.size == by_power.size
  proved require every _, rest in by_power { rest.has_no_power_of(symbol) }
  claim every at: Point {
    if succeeds and are_plain(by_power, replacements, at) { result.is_plain(at) }
  }

  claim every at: Point {
    every to: Point {
      if succeeds and all_stand_for(replacements, by_power, symbol, at, to) {
        result.value(at) == grouped_value(by_power, symbol, by_power.size, at, to)
      }
    }
  }

  var total = zero(), done = 0
  for _, rest in by_power {
    invariant done == by_power.size - _rest.size()
    invariant every at: Point {
      if are_plain(by_power, replacements, at) { total.is_plain(at) }
    }

    invariant every at: Point {
      every to: Point {
        if all_stand_for(replacements, by_power, symbol, at, to) {
          total.value(at) == grouped_value(by_power, symbol, done, at, to)
        }
      }
    }

    total.increase(rest.mul(replacements[done]))
    if total.terms.size > max_terms { fail TooLarge {} }
    prove every at: Point {
      every to: Point {
        if all_stand_for(replacements, by_power, symbol, at, to) {
          total.value(at) == grouped_value(by_power, symbol, done + 1, at, to)
        }
      }
    } by {
      one_more_group(by_power, replacements, done, symbol, at, to)
    }

    done += 1
  }

  total
}

// Gives what multiplies each whole power of the symbol.
fn Formula.group_by_power(self, symbol: Symbol) -> Map<Size, Formula> {
  claim every _, rest in result { rest.has_no_power_of(symbol) }
  claim every at: Point {
    if @is_plain(at) {
      every _, rest in result { rest.is_plain(at) }
    }
  }

  claim every at: Point {
    every to: Point {
      if at.matches(to, symbol) {
        grouped_value(result, symbol, result.size, at, to) == @value(to)
      }
    }
  }

  var by_power = Map<Size, Formula>()
  for product, coefficient in @terms {
    spec done = @terms.size - _rest.size()

    invariant every _, rest in by_power { rest.has_no_power_of(symbol) }
    invariant every at: Point {
      if @is_plain(at) {
        every _, rest in by_power { rest.is_plain(at) }
      }
    }

    invariant every at: Point {
      every to: Point {
        if at.matches(to, symbol) {
          rational.total(group_values(by_power.entry_list(), to.reading(symbol), at))
            == @value_so_far(done, to)
        }
      }
    }

    spec before = by_power.entry_list()
    factor = product.factor(symbol)
    spec taken = factor
    rest = product.with_factor(Factor { ..factor, power: 0 })
    prove every at: Point {
      if @is_plain(at) { rest.is_plain(at) }
    } by {
      if @is_plain(at) { prove product.is_plain(at) }
    }

    by_power.get_or_insert(factor.power, zero()).add_term(rest, coefficient)
    prove every at: Point {
      every to: Point {
        if at.matches(to, symbol) {
          rational.total(group_values(by_power.entry_list(), to.reading(symbol), at))
            == @value_so_far(done + 1, to)
        }
      }
    } by {
      power_comes_out(product, taken, rest, coefficient.value(), at, to)
      more = coefficient.value().mul(rest.value(at))
      groups_after_adding(before, by_power.entry_list(), taken.power, more, to.reading(symbol), at)
    }
  }

  by_power
}

// Puts `value` in place of the symbol, but only in its whole powers, as `replace_powers` does.
pub fn Formula.substitute(self, symbol: Symbol, value: Formula) -> Formula {
  claim if succeeds and @is_plain(:origin) and value.is_plain(:origin) { result.is_plain(:origin) }
  claim every at: Point {
    if succeeds and value.is_plain(at) {
      result.value(at) == @value(at.with_size(symbol, value.value(at)))
    }
  } by {
    to = at.with_size(symbol, value.value(at))
    prove at.matches(to, symbol)
    if not @mentions(symbol) { so_far_ignores_powers(self, @terms.size, symbol, at, to) }
  }

  if @mentions(symbol) { @replace_powers(symbol, power => value.pow(power)) } else { self }
}

pub fn Formula.filter(self, should_keep: fn(Term, Fraction) -> Bool) -> Formula {
  claim every each, coefficient in @terms {
    if should_keep(each, coefficient) { result.terms.has(each) }
  }

  claim every each, coefficient in result.terms {
    @terms.get(each) == coefficient and should_keep(each, coefficient)
  }

  // Dropping only negative terms lowers no value.
  spec keeps_positives = every each, coefficient in @terms {
    coefficient.value().top < 0 or should_keep(each, coefficient)
  }

  claim every at: Point {
    if keeps_positives and at.is_natural() { @value(at).at_most(result.value(at)) }
  }

  var kept = zero()
  for product, coefficient in @terms {
    spec done = @terms.size - _rest.size()

    invariant every each, value in @terms {
      _rest.has(each) or not should_keep(each, value) or kept.terms.has(each)
    }

    invariant every each, value in kept.terms {
      not _rest.has(each) and @terms.get(each) == value and should_keep(each, value)
    }

    invariant every at: Point {
      if keeps_positives and at.is_natural() { @value_so_far(done, at).at_most(kept.value(at)) }
    }

    spec before = kept
    if should_keep(product, coefficient) { kept.add_term(product, coefficient) }
    prove every at: Point {
      if keeps_positives and at.is_natural() { @value_so_far(done + 1, at).at_most(kept.value(at)) }
    } by {
      entry = @value_of_entry(done, at)
      rational.order_of_zero(entry)
      rational.sum_grows(@value_so_far(done, at), entry, before.value(at), entry)
      rational.sum_grows(@value_so_far(done, at), entry, before.value(at), rational.whole(0))
    }
  }

  kept
}

// Returns what's left where each of these symbols is 0, if none of them is an exponent.
pub fn Formula.without(self, zeros: [Symbol]) -> Formula {
  if zeros.is_empty() { return self }
  @filter((product, _) => not zeros.any(symbol => product.mentions(symbol)))
}

// The result is at least the formula and at least 0, and it rises with every symbol.
pub fn Formula.positive_part(self) -> Formula {
  claim result.is_all_positive()
  claim every product, coefficient in @terms {
    if coefficient.value().top > 0 { result.terms.has(product) }
  }

  claim every product, _ in result.terms { @terms.has(product) }
  claim every at: Point {
    if at.is_natural() { @value(at).at_most(result.value(at)) }
  }

  claim every at: Point {
    if at.is_natural() { result.value(at).top >= 0 }
  } by {
    no_minus_is_never_negative(result, at)
  }

  @filter((_, coefficient) => coefficient.sign() > 0)
}

// Takes the larger coefficient of each term, so it's at least both formulas.
pub fn Formula.max(self, other: Formula) -> Formula {
  claim every at: Point {
    if at.is_natural() {
      @value(at).at_most(result.value(at)) and other.value(at).at_most(result.value(at))
    }
  } by {
    gap = other.value(at).sub(@value(at))
    rise = other.sub(self).positive_part().value(at)
    rational.sub_undoes_add(other.value(at), @value(at))
    rational.sum_grows(@value(at), rational.whole(0), @value(at), rise)
    rational.sum_grows(@value(at), gap, @value(at), rise)
  }

  @add(other.sub(self).positive_part())
}

pub fn Formula.coefficient(self, product: Term) -> Fraction { @terms.get(product) else whole(0) }

pub fn Formula.constant_part(self) -> Fraction {
  claim every product: Term {
    if product.factors.is_empty() { result.value() == @weight(product) }
  }

  @coefficient(term.one())
}

pub fn Formula.as_constant(self) -> Fraction? {
  claim if result is some(fixed) {
    every at: Point { @value(at) == fixed.value() }
  } by {
    if result is some(found) { constant_value(self, found.value(), at) }
  }

  if @terms.all((product, _) => product.is_one()) { @constant_part() } else { none }
}

pub fn Formula.is_zero(self) -> Bool {
  claim every at: Point {
    if result { @value(at) == rational.whole(0) }
  }

  @terms.is_empty()
}

pub spec fn Formula.has_whole_powers(self) -> Bool {
  every product, _ in @terms { product.has_whole_powers() }
}

pub fn Formula.is_polynomial(self) -> Bool {
  claim result == @has_whole_powers()

  @terms.all((product, _) => product.is_polynomial())
}

pub fn Formula.has_no_minus(self) -> Bool {
  claim result == @is_all_positive()

  @terms.all((_, coefficient) => coefficient.sign() > 0)
}

pub fn Formula.has_whole_coefficients(self) -> Bool {
  @terms.all((_, coefficient) => coefficient.is_whole())
}

pub fn Formula.mentions(self, symbol: Symbol) -> Bool {
  @terms.any((product, _) => product.mentions(symbol))
}

// Returns the symbols that it mentions, in order.
pub fn Formula.symbols(self) -> List<Symbol> {
  claim every j in 0..result.size {
    every i in 0..j { result[i] < result[j] }
  }

  var found = List<Symbol>()
  for product, _ in @terms {
    for factor in product.factors { found.push(factor.symbol) }
  }

  found.sort()
  found.dedup()
  found
}

// `names` has the name of each symbol.
pub fn Formula.text(self, names: [Text]) -> Text {
  var text = ""
  for product in @terms.keys().sorted_by(product => product.sort_key()) {
    coefficient = @coefficient(product)
    is_negative = coefficient.sign() < 0
    if text.is_empty() {
      if is_negative { text.add("-") }
    } else {
      text.add(if is_negative { " - " } else { " + " })
    }

    magnitude = if is_negative { coefficient.neg() } else { coefficient }
    if product.is_one() {
      text.add("{magnitude}")
    } else if magnitude == whole(1) {
      text.add(product.text(names))
    } else {
      written = product.text(names)
      text.add("{magnitude}{if written[0].is_digit() { " * " } else { " " }}{written}")
    }
  }

  if text.is_empty() { "0" } else { text }
}
