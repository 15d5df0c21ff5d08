// Small formulas for generated tests, and a plain way to evaluate a formula.
import ./formula { Formula }
import ./fraction { Fraction, ratio, whole }
import ./term { Factor, Hundredths, Symbol }

pub const names: List<Text> = ["n", "m", "i"]

pub fn symbols_of(sizes: [Text]) -> Map<Text, Symbol> {
  Map.of_pairs(List.filled_by(sizes.size, at => (sizes[at], Symbol(at))))
}

pub type Small = Int where 0 <= it <= 9
pub type Power = Int where 0 <= it <= 2
pub type Coefficient = Int where -6 <= it <= 6

// halves / 2 * n^a * m^b * i^c
pub data SampleTerm { halves: Coefficient, powers: [Power; 3] }
pub type Sample = List<SampleTerm> where it.size <= 4

pub fn polynomial(sample: [SampleTerm]) -> Formula {
  var total = formula.zero()
  for part in sample {
    var product = term.one()
    for symbol, power in part.powers { product = product.with_factor(Factor { symbol, power }) }
    total.add_term(product, ratio(part.halves, 2))
  }

  total
}

pub table Curve | logs: Size | hundredths: Hundredths | base_in_halves: Int {
  plain         | 0          | 0                      | 2
  log           | 1          | 0                      | 2
  log_squared   | 2          | 0                      | 2
  root          | 0          | 59                     | 2
  exponential   | 0          | 0                      | 3
}

pub fn Curve.of(self, symbol: Symbol) -> Formula {
  formula.of_factor(Factor {
    symbol,
    logs: @logs,
    hundredths: @hundredths,
    base: ratio(@base_in_halves, 2),
  })
}

pub fn binary_digits(number: Int) -> Int {
  if number == 0 { 0 } else { 1 + binary_digits(number / 2) }
}

// This is exact, except that fractional powers are rounded to a millionth, so as to lower the
// result or, if it `rounds_up`, to raise it.
pub fn evaluate(subject: Formula, values: [Int], rounds_up: Bool = false) -> Fraction {
  var total = whole(0)
  for product, coefficient in subject.terms {
    var value = coefficient
    for factor in product.factors {
      x = values[factor.symbol]
      millionths = F64(x).pow(F64(factor.hundredths) / 100.0) * 1e6
      rounded = if rounds_up == (coefficient.sign() > 0) {
        millionths.ceil()
      } else {
        millionths.floor()
      }

      root = rounded.to_int() else panic("it's small")
      value = value.mul(whole(x).pow(factor.power)).mul(ratio(root, 1_000_000))
      value = value.mul(whole(binary_digits(x)).pow(factor.logs))
      if factor.is_exponential() { value = value.mul(factor.base.pow(x)) }
    }

    total = total.add(value)
  }

  total
}
