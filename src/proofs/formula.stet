// Lemmas about a formula's value.
part of formula

// The value of the first `count` terms.
pub spec fn Formula.value_so_far(self, count: Int, at: Point) -> Rational {
  require 0 <= count <= @terms.size

  if count == 0 { return rational.whole(0) }
  @value_so_far(count - 1, at).add(@value_of_entry(count - 1, at))
}

pub spec fn Formula.value_of_entry(self, index: Int, at: Point) -> Rational {
  require 0 <= index < @terms.size

  entry = @terms.entry_list()[index]
  entry.value.value().mul(entry.key.value(at))
}

proof fn so_far_is_total(subject: Formula, count: Int, at: Point) {
  require 0 <= count <= subject.terms.size
  claim subject.value_so_far(count, at)
    == rational.total(parts(subject.terms.entry_list(), at)[..count])

  if count > 0 {
    so_far_is_total(subject, count - 1, at)
    all = parts(subject.terms.entry_list(), at)
    prove all[..count][..count - 1] == all[..count - 1]
  }
}

pub proof fn value_of_all(subject: Formula, at: Point) {
  about subject.value(at)
  claim subject.value(at) == subject.value_so_far(subject.terms.size, at)

  so_far_is_total(subject, subject.terms.size, at)
  all = parts(subject.terms.entry_list(), at)
  prove all[..subject.terms.size] == all
}

// The ways that adding to one coefficient can change the entries.
proof fn value_after_adding(
  before: [MapEntry<Term, Fraction>],
  later: [MapEntry<Term, Fraction>],
  product: Term,
  coefficient: Fraction,
  sum: Fraction,
  at: Point,
) {
  spec index = map_index(before, product)

  require sum.value()
    == if index < 0 {
      coefficient.value()
    } else {
      before[index].value.value().add(coefficient.value())
    }

  require later
    == if sum.value().top == 0 {
      map_without_key(before, product)
    } else {
      map_with_entry(before, product, sum)
    }

  claim rational.total(parts(later, at))
    == rational.total(parts(before, at)).add(coefficient.value().mul(product.value(at)))

  more = coefficient.value().mul(product.value(at))
  if index >= 0 {
    rational.mul_distributes(before[index].value.value(), coefficient.value(), product.value(at))
    changed = parts(before, at).with_item_at(index, parts(before, at)[index].add(more))
    rational.total_with_item(parts(before, at), index, more)
    if sum.value().top == 0 {
      rational.total_without_zero(changed, index)
      prove parts(later, at) == changed.swap_removed(index)
    } else {
      prove parts(later, at) == changed
    }
  } else if sum.value().top != 0 {
    prove parts(later, at) == parts(before, at) + [more]
  }
}

// A formula with no minus sign is never negative.
pub proof fn no_minus_is_never_negative(subject: Formula, at: Point) {
  claim if at.is_natural() and subject.is_all_positive() { subject.value(at).top >= 0 }

  if at.is_natural() and subject.is_all_positive() {
    so_far_is_never_negative(subject, subject.terms.size, at)
  }
}

proof fn so_far_is_never_negative(subject: Formula, count: Int, at: Point) {
  require 0 <= count <= subject.terms.size, at.is_natural(), subject.is_all_positive()
  claim subject.value_so_far(count, at).top >= 0

  if count > 0 {
    so_far_is_never_negative(subject, count - 1, at)
    prove subject.value_of_entry(count - 1, at).top >= 0
  }
}

pub proof fn plain_can_multiply(subject: Formula, plain: Formula, at: Point) {
  about subject.can_multiply(plain, at)
  claim if plain.is_plain(at) or subject.is_plain(at) { subject.can_multiply(plain, at) }
}

proof fn so_far_ignores_powers(subject: Formula, count: Int, symbol: Symbol, at: Point, to: Point) {
  require 0 <= count <= subject.terms.size, at.matches(to, symbol)
  require subject.has_no_power_of(symbol) or at.reading(symbol) == to.reading(symbol)
  claim subject.value_so_far(count, at) == subject.value_so_far(count, to)

  if count > 0 {
    so_far_ignores_powers(subject, count - 1, symbol, at, to)
    term.ignores_powers(subject.terms.entry_list()[count - 1].key, symbol, at, to)
  }
}

pub proof fn ignores_powers(subject: Formula, symbol: Symbol, at: Point, to: Point) {
  require subject.has_no_power_of(symbol), at.matches(to, symbol)
  claim subject.value(at) == subject.value(to)

  so_far_ignores_powers(subject, subject.terms.size, symbol, at, to)
}

// Equal formulas may have their terms in different orders.
pub proof fn equal_values(a: Formula, b: Formula, at: Point) {
  claim if a == b { a.value(at) == b.value(at) }

  if a == b {
    permutation_of_equal_maps(a.terms, b.terms)
    prove is_permutation(parts(a.terms.entry_list(), at), parts(b.terms.entry_list(), at))
    rational.total_in_any_order(parts(a.terms.entry_list(), at), parts(b.terms.entry_list(), at))
  }
}

pub proof fn same_readings(subject: Formula, symbol: Symbol, at: Point, to: Point) {
  require at.matches(to, symbol), at.reading(symbol) == to.reading(symbol)
  claim subject.value(at) == subject.value(to)

  so_far_ignores_powers(subject, subject.terms.size, symbol, at, to)
}

// The value of each group of terms, times the power of `x` that was taken out of them.
spec fn group_values(groups: [MapEntry<Size, Formula>], x: Reading, at: Point) -> [Rational] {
  groups.map(group => group.value.value(at).mul(x.power(group.key)))
}

// What the first `count` groups come to, with their powers read at `to` and the rest at `at`.
spec fn grouped_value(
  groups: Map<Size, Formula>,
  symbol: Symbol,
  count: Int,
  at: Point,
  to: Point,
) -> Rational {
  require 0 <= count <= groups.size

  rational.total(group_values(groups.entry_list(), to.reading(symbol), at)[..count])
}

spec fn are_plain(groups: Map<Size, Formula>, replacements: [Formula], at: Point) -> Bool {
  (every _, rest in groups { rest.is_plain(at) })
    and every each in replacements { each.is_plain(at) }
}

spec fn all_stand_for(
  replacements: [Formula],
  groups: Map<Size, Formula>,
  symbol: Symbol,
  at: Point,
  to: Point,
) -> Bool {
  replacements.size == groups.size and every i, group in groups.entry_list() {
    replacements[i].stands_for(symbol, group.key, at, to)
  }
}

proof fn one_more_group(
  groups: Map<Size, Formula>,
  replacements: [Formula],
  done: Int,
  symbol: Symbol,
  at: Point,
  to: Point,
) {
  require 0 <= done < groups.size, all_stand_for(replacements, groups, symbol, at, to)

  spec rest = groups.entry_list()[done].value

  require rest.has_no_power_of(symbol)

  claim rest.can_multiply(replacements[done], at)
  claim grouped_value(groups, symbol, done + 1, at, to)
    == grouped_value(groups, symbol, done, at, to)
      .add(rest.value(at).mul(replacements[done].value(at)))

  values = group_values(groups.entry_list(), to.reading(symbol), at)
  prove replacements[done].stands_for(symbol, groups.entry_list()[done].key, at, to)
  prove values[..done + 1][..done] == values[..done]
}

proof fn groups_after_adding(
  before: [MapEntry<Size, Formula>],
  later: [MapEntry<Size, Formula>],
  power: Size,
  more: Rational,
  x: Reading,
  at: Point,
) {
  spec index = map_index(before, power)
  spec place = if index < 0 { before.size } else { index }

  require later.size == max(before.size, place + 1), later[place].key == power
  require every i in 0..before.size { i == place or identical(later[i], before[i]) }
  require later[place].value.value(at)
    == if index < 0 { more } else { before[index].value.value(at).add(more) }

  claim rational.total(group_values(later, x, at))
    == rational.total(group_values(before, x, at)).add(more.mul(x.power(power)))

  values = group_values(before, x, at)
  added = more.mul(x.power(power))
  if index >= 0 {
    rational.mul_distributes(before[index].value.value(at), more, x.power(power))
    rational.total_with_item(values, index, added)
    prove group_values(later, x, at) == values.with_item_at(index, values[index].add(added))
  } else {
    prove group_values(later, x, at)[..before.size] == values
  }
}

// `rest` is `product` without its power of the symbol.
proof fn power_comes_out(
  product: Term,
  factor: Factor,
  rest: Term,
  times: Rational,
  at: Point,
  to: Point,
) {
  spec others = product.value_without(factor.symbol, to)

  require product.value(to) == others.mul(factor.value(to)),
    rest.value(to) == others.mul(factor.curve(to))
  require rest.has_no_power_of(factor.symbol), at.matches(to, factor.symbol)

  claim times.mul(rest.value(at)).mul(to.reading(factor.symbol).power(factor.power))
    == times.mul(product.value(to))

  power = to.reading(factor.symbol).power(factor.power)
  term.ignores_powers(rest, factor.symbol, at, to)
  rational.mul_regroups(others, factor.curve(to), power)
}

pub proof fn constant_value(subject: Formula, fixed: Rational, at: Point) {
  require every product, _ in subject.terms { product.factors.is_empty() }
  require every product: Term {
    if product.factors.is_empty() { fixed == subject.weight(product) }
  }

  claim subject.value(at) == fixed

  entries = subject.terms.entry_list()
  if entries.size > 1 { prove entries[0].key == entries[1].key }
  prove entries.size <= 1
  prove fixed == subject.weight(term.one())
  if entries.size == 1 { prove subject.value_of_entry(0, at) == fixed }
}
