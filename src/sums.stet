// Exact sums of polynomials.
//
// These work in falling powers, x(x - 1)...(x - k + 1). Summing one is like integrating x^k, and
// none is negative at a whole number x >= 0.
part proofs/sums

import ./formula { Formula, variable }
import ./fraction { Fraction, ratio, whole }
import ./meaning/point { Point }
import ./meaning/rational { Rational }
import ./term { Factor, Symbol }

// The sum of `summand` for each value of `counter` in from..to, added up a pass at a time.
pub spec fn added_up(summand: Formula, counter: Symbol, from: Int, to: Int, at: Point) -> Rational {
  decreases max(to - from, 0)

  if to <= from { return rational.whole(0) }
  last = summand.value(at.with_size(counter, rational.whole(to - 1)))
  added_up(summand, counter, from, to - 1, at).add(last)
}

// Returns the sum of `summand` for each value of `counter` from `from` up to but not including
// `to`. It's exact where from <= to, and means nothing elsewhere. The counter may only appear in
// whole powers.
pub fn sum_over(summand: Formula, counter: Symbol, from: Formula, to: Formula) -> Formula {
  require summand.terms.all((product, _) => product.factor(counter).is_polynomial())
  claim every at: Point {
    (first, end) = (from.value(at), to.value(at))
    is_range = first.bottom == 1 and end.bottom == 1 and first.top <= end.top
    if succeeds and is_range and from.is_plain(at) and to.is_plain(at) {
      result.value(at) == added_up(summand, counter, first.top, end.top, at)
    }
  }

  running_total = to_falling(summand, counter).replace_powers(counter, power => {
    falling_power(counter, power + 1).scale(ratio(1, power + 1))
  })

  // If each step of the running total is the summand, the sum telescopes to the result.
  shifted = running_total.substitute(counter, variable(counter).plus(1))
  if not shifted.sub(running_total).sub(summand).is_zero() {
    panic("a closed form doesn't match its sum")
  }

  prove is_antidifference(running_total, shifted, summand, counter)

  sum = running_total.substitute(counter, to).sub(running_total.substitute(counter, from))
  prove every at: Point {
    (first, end) = (from.value(at), to.value(at))
    is_range = first.bottom == 1 and end.bottom == 1 and first.top <= end.top
    if is_range and from.is_plain(at) and to.is_plain(at) {
      sum.value(at) == added_up(summand, counter, first.top, end.top, at)
    }
  } by {
    (low, high) = (from.value(at).top, to.value(at).top)
    prove from.value(at) == rational.whole(low) and to.value(at) == rational.whole(high)
    telescopes(running_total, shifted, summand, counter, low, high, at)
    rational.sub_undoes_add(
      added_up(summand, counter, low, high, at),
      running_total.value(at.with_size(counter, from.value(at))),
    )
  }

  sum
}

// Returns a formula that's at least `subject`, and at least 0, wherever the symbols are whole
// numbers. It changes less than `positive_part` does: n^2 - n stays as it is.
pub fn never_negative(subject: Formula) -> Formula {
  if subject.has_no_minus() { return subject }

  symbols = subject.symbols()
  var lifted = subject
  for symbol in symbols { lifted = to_falling(lifted, symbol) }
  lifted = lifted.positive_part()
  for symbol in symbols {
    lifted = lifted.replace_powers(symbol, power => falling_power(symbol, power))
  }

  lifted
}

fn falling_power(symbol: Symbol, power: Size) -> Formula {
  var product = formula.number(1)
  for taken in 0..power { product = product.mul(variable(symbol).plus(-taken)) }
  product
}

// In the result, symbol^k stands for the kth falling power.
fn to_falling(subject: Formula, symbol: Symbol) -> Formula {
  subject.replace_powers(symbol, degree => {
    var expansion = formula.zero()
    for power, coefficient in stirling_numbers(degree) {
      expansion.add_term(term.of(Factor { symbol, power }), coefficient)
    }

    expansion
  })
}

// Item k is the coefficient of the kth falling power in x^degree.
fn stirling_numbers(degree: Size) -> List<Fraction> {
  var row: List<Fraction> = [whole(1)]
  for _ in 0..degree {
    row.push(whole(0))
    for k in reverse 1..row.size { row[k] = row[k].mul(whole(k)).add(row[k - 1]) }
    row[0] = whole(0)
  }

  row
}
