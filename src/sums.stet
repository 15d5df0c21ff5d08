// Exact sums of polynomials.
//
// These work in falling powers, x(x - 1)...(x - k + 1). Summing one is like integrating x^k, and
// none is negative at a whole number x >= 0.
part proofs/sums

import ./formula { Formula, variable }
import ./fraction { Fraction, ratio, whole }
import ./meaning/point { Point, Reading, falling }
import ./meaning/rational { Rational }
import ./term { Factor, Symbol }

// The sum of `summand` for each value of `counter` in from..to, added up a pass at a time.
pub spec fn added_up(summand: Formula, counter: Symbol, from: Int, to: Int, at: Point) -> Rational {
  decreases max(to - from, 0)

  if to <= from { return rational.whole(0) }
  last = summand.value(at.with_size(counter, rational.whole(to - 1)))
  added_up(summand, counter, from, to - 1, at).add(last)
}

// Returns the sum of `summand` for each value of `counter` from `from` up to but not including
// `to`. It's exact where from <= to, and means nothing elsewhere. The counter may only appear in
// whole powers.
pub fn sum_over(summand: Formula, counter: Symbol, from: Formula, to: Formula) -> Formula {
  require summand.terms.all((product, _) => product.factor(counter).is_polynomial())
  claim every at: Point {
    (first, end) = (from.value(at), to.value(at))
    is_range = first.bottom == 1 and end.bottom == 1 and first.top <= end.top
    if succeeds and is_range and from.is_plain(at) and to.is_plain(at) {
      result.value(at) == added_up(summand, counter, first.top, end.top, at)
    }
  }

  running_total = to_falling(summand, counter).replace_powers(counter, power => {
    falling_power(counter, power + 1).scale(ratio(1, power + 1))
  })

  // If each step of the running total is the summand, the sum telescopes to the result.
  shifted = running_total.substitute(counter, variable(counter).plus(1))
  if not shifted.sub(running_total).sub(summand).is_zero() {
    panic("a closed form doesn't match its sum")
  }

  // The proof knows nothing of the running total but what that check has shown.
  prove is_antidifference(running_total, shifted, summand, counter)

  sum = running_total.substitute(counter, to).sub(running_total.substitute(counter, from))
  prove every at: Point {
    (first, end) = (from.value(at), to.value(at))
    is_range = first.bottom == 1 and end.bottom == 1 and first.top <= end.top
    if is_range and from.is_plain(at) and to.is_plain(at) {
      sum.value(at) == added_up(summand, counter, first.top, end.top, at)
    }
  } by {
    (low, high) = (from.value(at).top, to.value(at).top)
    telescopes(running_total, shifted, summand, counter, low, high, at)
    rational.sub_undoes_add(
      added_up(summand, counter, low, high, at),
      running_total.value(at.with_size(counter, from.value(at))),
    )
  }

  sum
}

// Returns a formula that's at least `subject`, and at least 0, wherever the symbols are whole
// numbers. It changes less than `positive_part` does: n^2 - n stays as it is.
pub fn never_negative(subject: Formula) -> Formula {
  claim every at: Point {
    if succeeds and at.is_natural() and at.has_plain_powers() {
      result.value(at).top >= 0 and subject.value(at).at_most(result.value(at))
    }
  } by {
    formula.no_minus_is_never_negative(subject, at)
  }

  if subject.has_no_minus() { return subject }

  symbols = subject.symbols()
  var lifted = subject
  for done, symbol in symbols {
    lifted = to_falling(lifted, symbol)

    // Read with falling powers of the symbols so far, it still has the subject's value.
    prove every at: Point {
      if at.is_natural() and at.has_plain_powers() {
        lifted.value(falling_in(symbols, 0, done + 1, at)) == subject.value(at)
      }
    } by {
      prove falling_in(symbols, 0, done + 1, at)
        .is_falling_form_of(falling_in(symbols, 0, done, at), symbol)
    }
  }

  lifted = lifted.positive_part()
  spec raised = lifted
  prove every at: Point {
    if at.is_natural() and at.has_plain_powers() {
      falling_in(symbols, 0, symbols.size, at).is_natural()
    }
  }

  for done, symbol in symbols {
    lifted = from_falling(lifted, symbol)

    // Read with falling powers of the symbols that are left, it still has the raised value.
    prove every at: Point {
      if at.is_natural() and at.has_plain_powers() {
        lifted.value(falling_in(symbols, done + 1, symbols.size, at))
          == raised.value(falling_in(symbols, 0, symbols.size, at))
      }
    } by {
      prove falling_in(symbols, done, symbols.size, at)
        .is_falling_form_of(falling_in(symbols, done + 1, symbols.size, at), symbol)
    }
  }

  lifted
}

fn falling_power(symbol: Symbol, power: Size) -> Formula {
  claim every at: Point {
    if succeeds and not at.reading(symbol).is_falling {
      result.is_plain(at) and result.value(at) == falling(at.reading(symbol).size, power)
    }
  }

  var product = formula.number(1)
  for taken in 0..power { product = product.mul(variable(symbol).plus(-taken)) }

  product
}

// In the result, symbol^k stands for the kth falling power.
fn to_falling(subject: Formula, symbol: Symbol) -> Formula {
  claim every at: Point {
    every plain: Point {
      if succeeds and at.is_falling_form_of(plain, symbol) {
        result.value(at) == subject.value(plain)
      }
    }
  }

  subject.replace_powers(symbol, degree => in_falling_powers(symbol, degree))
}

// Undoes `to_falling`.
fn from_falling(subject: Formula, symbol: Symbol) -> Formula {
  claim every at: Point {
    every plain: Point {
      if succeeds and at.is_falling_form_of(plain, symbol) {
        result.value(plain) == subject.value(at)
      }
    }
  }

  subject.replace_powers(symbol, power => falling_power(symbol, power))
}

// Writes symbol^degree as `to_falling` does.
fn in_falling_powers(symbol: Symbol, degree: Size) -> Formula {
  claim result.is_in_powers_of(symbol)
  claim every at: Point {
    if at.reading(symbol).is_falling { result.value(at) == at.reading(symbol).size.power(degree) }
  } by {
    power_in_falling_powers(at.reading(symbol).size, degree)
  }

  var expansion = formula.zero()
  for power, coefficient in stirling_numbers(degree) {
    invariant expansion.is_in_powers_of(symbol)
    invariant every at: Point {
      if at.reading(symbol).is_falling {
        expansion.value(at) == stirling_sum(at.reading(symbol).size, degree, power)
      }
    }

    expansion.add_term(term.of(Factor { symbol, power }), coefficient)
  }

  expansion
}

// Item k is the coefficient of the kth falling power in x^degree.
fn stirling_numbers(degree: Size) -> List<Fraction> {
  claim result.size == degree + 1
  claim every k, each in result { each.value() == rational.whole(stirling(degree, k)) }

  var row: List<Fraction> = [whole(1)]
  for done in 0..degree {
    invariant row.size == done + 1
    invariant every k, each in row { each.value() == rational.whole(stirling(done, k)) }

    row.push(whole(0))
    for k in reverse 1..row.size {
      invariant every i, each in row {
        each.value() == rational.whole(stirling(if i < k { done } else { done + 1 }, i))
      }

      proof rational.whole_arithmetic(stirling(done, k), k)
      row[k] = row[k].mul(whole(k)).add(row[k - 1])
    }

    row[0] = whole(0)
  }

  row
}
