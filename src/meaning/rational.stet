// Rational numbers for claims, and the laws of their arithmetic. None of this is built.
//
// It shares nothing with fraction.stet, whose results are claimed to have these values.
part laws, powers, totals

import big

// It's in lowest terms, so `==` compares values.
pub spec type Rational { pub readonly top: Int, pub readonly bottom: Int }
  claim @bottom > 0 and gcd(@top, @bottom) == 1

spec fn gcd(a: Int, b: Int) -> Int {
  decreases max(b, 0)
  claim if b > 0 or a > 0 { result > 0 }

  if b <= 0 { a } else { gcd(b, a.floor_mod(b)) }
}

proof fn gcd_scales(a: Int, b: Int, k: Int) {
  require b >= 0, k > 0
  decreases b
  claim gcd(k * a, k * b) == k * gcd(a, b)

  if b > 0 { gcd_scales(b, a.floor_mod(b), k) }
}

// a / b, with their greatest common divisor taken out of both.
spec fn lowest(a: Int, b: Int) -> (Int, Int) {
  decreases max(b, 0)
  claim if b >= 0 { result.0 * gcd(a, b) == a and result.1 * gcd(a, b) == b }

  if b <= 0 { return (1, 0) }
  (top, bottom) = lowest(b, a.floor_mod(b))
  (a.floor_div(b) * top + bottom, top)
}

pub spec fn of(top: Int, bottom: Int) -> Rational {
  opaque

  require bottom > 0
  claim result.top * bottom == top * result.bottom

  (a, b) = lowest(top, bottom)
  prove b > 0
  gcd_scales(a, b, gcd(top, bottom))
  prove gcd(a, b) == 1
  Rational { top: a, bottom: b }
}

pub proof fn equal_by_cross(a: Rational, b: Rational) {
  require a.top * b.bottom == b.top * a.bottom
  claim a == b

  gcd_scales(a.top, a.bottom, b.bottom)
  gcd_scales(b.top, b.bottom, a.bottom)
}

// Whether it has the value top / bottom.
pub spec fn Rational.is_ratio(self, top: Int, bottom: Int) -> Bool {
  bottom > 0 and @top * bottom == top * @bottom
}

pub proof fn equal_ratios(a: Rational, b: Rational, top: Int, bottom: Int) {
  require a.is_ratio(top, bottom), b.is_ratio(top, bottom)
  claim a == b

  equal_by_cross(a, b)
}

pub spec fn whole(number: Int) -> Rational {
  claim result.top == number and result.bottom == 1

  Rational { top: number, bottom: 1 }
}

pub spec fn Rational.add(self, other: Rational) -> Rational {
  opaque
  of(@top * other.bottom + other.top * @bottom, @bottom * other.bottom)
}

pub spec fn Rational.mul(self, other: Rational) -> Rational {
  opaque
  of(@top * other.top, @bottom * other.bottom)
}

pub spec fn Rational.neg(self) -> Rational { @mul(whole(-1)) }

pub spec fn Rational.sub(self, other: Rational) -> Rational { @add(other.neg()) }

pub spec fn Rational.at_most(self, other: Rational) -> Bool {
  opaque
  @top * other.bottom <= other.top * @bottom
}

pub spec fn Rational.power(self, exponent: Int) -> Rational {
  claim if @top >= 0 { result.top >= 0 }
  claim if @top > 0 { result.top > 0 }
  claim if self == whole(1) { result == whole(1) }

  if exponent <= 0 { whole(1) } else { @power(exponent - 1).mul(self) }
}

// Rounds down.
pub spec fn Rational.floor(self) -> Int { @top.floor_div(@bottom) }

pub proof fn add_ratios(a: Rational, b: Rational, p: Int, q: Int, r: Int, s: Int) {
  require a.is_ratio(p, q), b.is_ratio(r, s)
  claim a.add(b).is_ratio(p * s + r * q, q * s)
}

pub proof fn mul_ratios(a: Rational, b: Rational, p: Int, q: Int, r: Int, s: Int) {
  require a.is_ratio(p, q), b.is_ratio(r, s)
  claim a.mul(b).is_ratio(p * r, q * s)
}

pub proof fn same_ratio(a: Rational, p: Int, q: Int, r: Int, s: Int) {
  require a.is_ratio(p, q), s > 0, p * s == r * q
  claim a.is_ratio(r, s)
}
