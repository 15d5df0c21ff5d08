// Exact sums of polynomials.
//
// These work in falling powers, x(x - 1)...(x - k + 1). Summing one is like integrating x^k, and
// none is negative at a whole number x >= 0.
import ./formula { Formula, variable }
import ./fraction { Fraction, ratio, whole }
import ./term { Factor, Symbol }

// Returns the sum of `summand` for each value of `counter` from `from` up to but not including
// `to`. It's exact where from <= to, and means nothing elsewhere. The counter may only appear in
// whole powers.
pub fn sum_over(summand: Formula, counter: Symbol, from: Formula, to: Formula) -> Formula {
  require summand.terms.all((product, _) => product.factor(counter).is_polynomial())

  running_total = to_falling(summand, counter).replace_powers(counter, power => {
    falling_power(counter, power + 1).scale(ratio(1, power + 1))
  })

  // If each step of the running total is the summand, the sum telescopes to the result.
  step = running_total.substitute(counter, variable(counter).plus(1)).sub(running_total)
  if step != summand { panic("a closed form doesn't match its sum") }

  running_total.substitute(counter, to).sub(running_total.substitute(counter, from))
}

// Returns a formula that's at least `subject`, and at least 0, wherever the symbols are whole
// numbers. It changes less than `positive_part` does: n^2 - n stays as it is.
pub fn never_negative(subject: Formula) -> Formula {
  if subject.has_no_minus() { return subject }

  symbols = subject.symbols()
  var lifted = subject
  for symbol in symbols { lifted = to_falling(lifted, symbol) }
  lifted = lifted.positive_part()
  for symbol in symbols {
    lifted = lifted.replace_powers(symbol, power => falling_power(symbol, power))
  }

  lifted
}

fn falling_power(symbol: Symbol, power: Size) -> Formula {
  var product = formula.number(1)
  for taken in 0..power { product = product.mul(variable(symbol).plus(-taken)) }
  product
}

// In the result, symbol^k stands for the kth falling power.
fn to_falling(subject: Formula, symbol: Symbol) -> Formula {
  subject.replace_powers(symbol, degree => {
    var expansion = formula.zero()
    for power, coefficient in stirling_numbers(degree) {
      expansion.add_term(term.of(Factor { symbol, power }), coefficient)
    }

    expansion
  })
}

// Item k is the coefficient of the kth falling power in x^degree.
fn stirling_numbers(degree: Size) -> List<Fraction> {
  var row: List<Fraction> = [whole(1)]
  for _ in 0..degree {
    row.push(whole(0))
    for k in reverse 1..row.size { row[k] = row[k].mul(whole(k)).add(row[k - 1]) }
    row[0] = whole(0)
  }

  row
}
