// Exact fractions of any size.
part proofs/fraction

import big { Integer }
import ./meaning/rational { Rational }

// A fraction is kept in lowest terms, so `==` compares values.
pub type Fraction { pub readonly top: Integer, pub readonly bottom: Integer }
  claim @bottom.value() > 0

// Whether `fraction` has the value top / bottom.
spec fn equals_ratio(fraction: Fraction, top: Int, bottom: Int) -> Bool {
  fraction.top.value() * bottom == top * fraction.bottom.value()
}

pub spec fn Fraction.value(self) -> Rational {
  opaque

  claim result.is_ratio(@top.value(), @bottom.value())
  claim result.top.sign() == @top.value().sign()

  rational.of(@top.value(), @bottom.value())
}

pub fn of_integer(take number: Integer) -> Fraction {
  claim result.top.value() == (old number).value() and result.bottom.value() == 1

  Fraction { top: number, bottom: Integer.from_int(1) }
}

pub fn whole(number: Int) -> Fraction {
  claim result.value() == rational.whole(number)

  of_integer(Integer.from_int(number))
}

pub fn ratio(top: Int, bottom: Int) -> Fraction {
  require bottom > 0
  claim equals_ratio(result, top, bottom)
  claim result.value() == rational.of(top, bottom) by {
    has_value(result, rational.of(top, bottom), top, bottom)
  }

  reduced(Integer.from_int(top), Integer.from_int(bottom))
}

fn reduced(top: Integer, bottom: Integer) -> Fraction {
  proved require bottom.value() > 0
  claim equals_ratio(result, top.value(), bottom.value())

  if bottom.to_int() == 1 { return Fraction { top, bottom } }
  common = top.magnitude.gcd(bottom.magnitude).to_integer()
  Fraction { top: divide_evenly(top, common), bottom: divide_evenly(bottom, common) }
}

fn divide_evenly(number: Integer, divisor: Integer) -> Integer {
  claim result.value() * divisor.value() == number.value()

  division = number.div_rem_truncated(divisor) else panic("a common divisor isn't zero")
  if not division.remainder.is_zero() { panic("a common divisor leaves no remainder") }
  division.quotient
}

pub fn Fraction.add(self, other: Fraction) -> Fraction {
  claim equals_ratio(
    result,
    @top.value() * other.bottom.value() + other.top.value() * @bottom.value(),
    @bottom.value() * other.bottom.value(),
  )
  claim result.value() == @value().add(other.value()) by { arithmetic(self, other, result) }

  reduced(@top.mul(other.bottom).add(other.top.mul(@bottom)), @bottom.mul(other.bottom))
}

pub fn Fraction.neg(self) -> Fraction {
  claim equals_ratio(result, -@top.value(), @bottom.value())
  claim result.value() == @value().neg() by { arithmetic(self, self, result) }

  Fraction { top: @top.neg(), bottom: @bottom }
}

pub fn Fraction.sub(self, other: Fraction) -> Fraction {
  claim equals_ratio(
    result,
    @top.value() * other.bottom.value() - other.top.value() * @bottom.value(),
    @bottom.value() * other.bottom.value(),
  )
  claim result.value() == @value().sub(other.value()) by { arithmetic(self, other, result) }

  reduced(@top.mul(other.bottom).sub(other.top.mul(@bottom)), @bottom.mul(other.bottom))
}

pub fn Fraction.mul(self, other: Fraction) -> Fraction {
  claim equals_ratio(
    result,
    @top.value() * other.top.value(),
    @bottom.value() * other.bottom.value(),
  )
  claim result.value() == @value().mul(other.value()) by { arithmetic(self, other, result) }

  reduced(@top.mul(other.top), @bottom.mul(other.bottom))
}

pub fn Fraction.div(self, other: Fraction) -> Fraction {
  require other.sign() > 0
  claim equals_ratio(
    result,
    @top.value() * other.bottom.value(),
    @bottom.value() * other.top.value(),
  )
  claim result.value().mul(other.value()) == @value() by { arithmetic(self, other, result) }

  reduced(@top.mul(other.bottom), @bottom.mul(other.top))
}

// The divisor may be negative, which `div` doesn't allow.
pub fn signed_ratio(dividend: Fraction, divisor: Fraction) -> Fraction {
  dividend.mul(divisor).div(divisor.pow(2))
}

pub fn Fraction.pow(self, exponent: Size) -> Fraction {
  claim result.value() == @value().power(exponent) by {
    rational.power_ratio(@value(), @top.value(), @bottom.value(), exponent)
    has_value(result, @value().power(exponent), result.top.value(), result.bottom.value())
  }

  Fraction { top: @top.pow(exponent), bottom: @bottom.pow(exponent) }
}

pub fn Fraction.sign(self) -> Int {
  claim result == @value().top.sign()

  @top.sign()
}

// Returns -1, 0 or 1, as it's below, equal to or above 1.
pub fn Fraction.compare_with_one(self) -> Int {
  claim result == (@value().top - @value().bottom).sign()
  claim (result == 0) == (@value() == rational.whole(1))

  @top.compare(@bottom)
}

pub fn Fraction.is_whole(self) -> Bool { @bottom.to_int() == 1 }

pub fn Fraction.is_below(self, other: Fraction) -> Bool {
  claim result == (@top.value() * other.bottom.value() < other.top.value() * @bottom.value())
  claim result == not other.value().at_most(@value())

  @top.mul(other.bottom).compare(other.top.mul(@bottom)) < 0
}

pub fn larger(a: Fraction, b: Fraction) -> Fraction {
  if a.is_below(b) { b } else { a }
}

pub fn smallest(fractions: [Fraction]) -> Fraction {
  var least = fractions[0]
  for each in fractions {
    if each.is_below(least) { least = each }
  }

  least
}

pub fn Fraction.floor(self) -> Fraction {
  claim result.bottom.value() == 1
  claim 0 <= @top.value() - result.top.value() * @bottom.value() < @bottom.value()
  claim result.value().at_most(@value())

  division = @top.div_rem_floor(@bottom) else panic("a denominator isn't zero")
  of_integer(division.quotient)
}

pub fn Fraction.ceil(self) -> Fraction {
  claim result.bottom.value() == 1
  claim 0 <= result.top.value() * @bottom.value() - @top.value() < @bottom.value()
  claim @value().at_most(result.value())
  claim if @value().bottom == 1 { result.value() == @value() }
  claim every other: Rational {
    if other.bottom == 1 and @value().at_most(other) { result.top.value() <= other.top }
  }

  @neg().floor().neg()
}

// Returns none unless it's a whole number that fits in an Int.
pub fn Fraction.to_int(self) -> Int? {
  claim if result is some(number) { @value() == rational.whole(number) }

  if @is_whole() { @top.to_int() } else { none }
}

// The room that it takes, as the binary digits of its longer half.
pub fn Fraction.bit_length(self) -> Int {
  max(@top.magnitude.bit_length(), @bottom.magnitude.bit_length())
}

pub Fraction is Shown {
  fn text(self) -> Text {
    if @is_whole() { "{@top}" } else { "{@top}/{@bottom}" }
  }
}

// Writes a positive fraction as a decimal, such as 1.62, if that's exact, and otherwise as (4/3).
pub fn Fraction.decimal_text(self) -> Text {
  var scaled = self
  for places in 0..@bit_length() {
    if scaled.is_whole() {
      digits = "{scaled}".pad_start(places + 1, '0')
      point = digits.size - places
      return if places == 0 { digits } else { "{digits[..point]}.{digits[point..]}" }
    }

    scaled = scaled.mul(whole(10))
  }

  "({self})"
}
