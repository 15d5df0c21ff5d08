// Lemmas that tie a fraction's top and bottom to its value.
part of fraction

proof fn has_value(fraction: Fraction, value: Rational, top: Int, bottom: Int) {
  require equals_ratio(fraction, top, bottom), value.is_ratio(top, bottom)
  claim fraction.value() == value

  rational.equal_ratios(fraction.value(), value, top, bottom)
}

// What each operation on two fractions' values comes to, in terms of their tops and bottoms.
proof fn arithmetic(a: Fraction, b: Fraction, result: Fraction) {
  spec p = a.top.value()
  spec q = a.bottom.value()
  spec r = b.top.value()
  spec s = b.bottom.value()
  claim if equals_ratio(result, p * s + r * q, q * s) { result.value() == a.value().add(b.value()) }
  claim if equals_ratio(result, p * s - r * q, q * s) { result.value() == a.value().sub(b.value()) }
  claim if equals_ratio(result, p * r, q * s) { result.value() == a.value().mul(b.value()) }
  claim if equals_ratio(result, -r, s) { result.value() == b.value().neg() }
  claim if r > 0 and equals_ratio(result, p * s, q * r) {
    result.value().mul(b.value()) == a.value()
  }

  rational.add_ratios(a.value(), b.value(), p, q, r, s)
  rational.mul_ratios(a.value(), b.value(), p, q, r, s)
  rational.add_ratios(a.value(), b.value().neg(), p, q, -r, s)
  if equals_ratio(result, p * s + r * q, q * s) {
    has_value(result, a.value().add(b.value()), p * s + r * q, q * s)
  }

  if equals_ratio(result, p * s - r * q, q * s) {
    has_value(result, a.value().sub(b.value()), p * s - r * q, q * s)
  }

  if equals_ratio(result, p * r, q * s) {
    has_value(result, a.value().mul(b.value()), p * r, q * s)
  }

  if equals_ratio(result, -r, s) { has_value(result, b.value().neg(), -r, s) }
  if r > 0 and equals_ratio(result, p * s, q * r) {
    rational.same_ratio(result.value(), result.top.value(), result.bottom.value(), p * s, q * r)
    rational.mul_ratios(result.value(), b.value(), p * s, q * r, r, s)
    rational.equal_ratios(result.value().mul(b.value()), a.value(), p, q)
  }
}

pub proof fn whole_value(fraction: Fraction) {
  about fraction.value()
  claim if fraction.bottom.value() == 1 { fraction.value() == rational.whole(fraction.top.value()) }
}
