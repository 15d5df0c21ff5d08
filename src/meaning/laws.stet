// The laws of rational arithmetic. The prover applies those that have an `about` by itself.
part of rational

pub proof fn add_commutes(a: Rational, b: Rational) {
  about a.add(b)
  claim a.add(b) == b.add(a)
}

pub proof fn mul_commutes(a: Rational, b: Rational) {
  about a.mul(b)
  claim a.mul(b) == b.mul(a)
}

pub proof fn add_zero(a: Rational, b: Rational) {
  about a.add(b)
  claim if b.top == 0 { a.add(b) == a }
}

pub proof fn mul_zero_or_one(a: Rational, b: Rational) {
  about a.mul(b)
  claim if b.top == 0 { a.mul(b) == whole(0) }
  claim if b == whole(1) { a.mul(b) == a }
}

pub proof fn whole_arithmetic(a: Int, b: Int) {
  claim whole(a).add(whole(b)) == whole(a + b)
  claim whole(a).mul(whole(b)) == whole(a * b)
  claim whole(a).at_most(whole(b)) == (a <= b)
}

pub proof fn sum_of_wholes(a: Rational, b: Rational) {
  about a.add(b)
  claim if a.bottom == 1 and b.bottom == 1 {
    a.add(b).bottom == 1 and a.add(b).top == a.top + b.top
  }
}

pub proof fn add_regroups(a: Rational, b: Rational, c: Rational) {
  claim a.add(b).add(c) == a.add(b.add(c))

  left = a.top * b.bottom + b.top * a.bottom
  right = b.top * c.bottom + c.top * b.bottom
  add_ratios(a.add(b), c, left, a.bottom * b.bottom, c.top, c.bottom)
  add_ratios(a, b.add(c), a.top, a.bottom, right, b.bottom * c.bottom)
  top = left * c.bottom + c.top * (a.bottom * b.bottom)
  equal_ratios(a.add(b).add(c), a.add(b.add(c)), top, a.bottom * b.bottom * c.bottom)
}

pub proof fn mul_regroups(a: Rational, b: Rational, c: Rational) {
  claim a.mul(b).mul(c) == a.mul(b.mul(c))

  mul_ratios(a.mul(b), c, a.top * b.top, a.bottom * b.bottom, c.top, c.bottom)
  mul_ratios(a, b.mul(c), a.top, a.bottom, b.top * c.top, b.bottom * c.bottom)
  top = a.top * b.top * c.top
  equal_ratios(a.mul(b).mul(c), a.mul(b.mul(c)), top, a.bottom * b.bottom * c.bottom)
}

pub proof fn mul_distributes(a: Rational, b: Rational, c: Rational) {
  claim a.add(b).mul(c) == a.mul(c).add(b.mul(c))

  top = a.top * b.bottom + b.top * a.bottom
  bottom = a.bottom * b.bottom
  mul_ratios(a.add(b), c, top, bottom, c.top, c.bottom)
  add_ratios(
    a.mul(c),
    b.mul(c),
    a.top * c.top,
    a.bottom * c.bottom,
    b.top * c.top,
    b.bottom * c.bottom,
  )
  equal_ratios(
    a.add(b).mul(c),
    a.mul(c).add(b.mul(c)),
    top * c.top * c.bottom,
    bottom * c.bottom * c.bottom,
  )
}

pub proof fn add_multiple(start: Rational, times: Rational, a: Rational, b: Rational) {
  claim start.add(times.mul(a)).add(times.mul(b)) == start.add(times.mul(a.add(b)))

  mul_distributes(a, b, times)
  add_regroups(start, times.mul(a), times.mul(b))
}

pub proof fn sub_undoes_add(a: Rational, b: Rational) {
  claim b.sub(b) == whole(0)
  claim a.add(b).sub(b) == a
  claim a.sub(b).add(b) == a

  mul_distributes(whole(1), whole(-1), b)
  add_regroups(a, b.neg(), b)
}

pub proof fn at_most_itself(a: Rational, b: Rational) {
  about a.at_most(b)
  claim if a == b { a.at_most(b) }
}

pub proof fn order_is_total(a: Rational, b: Rational) {
  claim a.at_most(b) or b.at_most(a)
  claim (a.at_most(b) and b.at_most(a)) == (a == b)

  if a.at_most(b) and b.at_most(a) { equal_by_cross(a, b) }
}

pub proof fn order_chains(a: Rational, b: Rational, c: Rational) {
  claim if a.at_most(b) and b.at_most(c) { a.at_most(c) }
}

pub proof fn order_of_zero(a: Rational) {
  claim whole(0).at_most(a) == (a.top >= 0)
  claim a.at_most(whole(0)) == (a.top <= 0)
}

pub proof fn signs_add(a: Rational, b: Rational) {
  about a.add(b)
  claim if a.top >= 0 and b.top >= 0 {
    a.add(b).top >= 0 and (a.top > 0 or b.top > 0) == (a.add(b).top > 0)
  }

  claim if a.top <= 0 and b.top <= 0 { a.add(b).top <= 0 }
}

pub proof fn signs_multiply(a: Rational, b: Rational) {
  about a.mul(b)
  claim a.mul(b).top.sign() == a.top.sign() * b.top.sign()
}

pub proof fn order_by_difference(a: Rational, b: Rational) {
  claim a.at_most(b) == (b.sub(a).top >= 0)

  mul_ratios(a, whole(-1), a.top, a.bottom, -1, 1)
  add_ratios(b, a.neg(), b.top, b.bottom, -a.top, a.bottom)
}

pub proof fn add_pairs(a: Rational, b: Rational, c: Rational, d: Rational) {
  claim a.add(b).add(c.add(d)) == a.add(c).add(b.add(d))

  add_regroups(a, b, c.add(d))
}

pub proof fn mul_pairs(a: Rational, b: Rational, c: Rational, d: Rational) {
  claim a.mul(b).mul(c.mul(d)) == a.mul(c).mul(b.mul(d))

  mul_regroups(a, b, c.mul(d))
  mul_regroups(c, b, d)
}

pub proof fn sum_grows(a: Rational, b: Rational, most_a: Rational, most_b: Rational) {
  claim if a.at_most(most_a) and b.at_most(most_b) { a.add(b).at_most(most_a.add(most_b)) }

  order_by_difference(a, most_a)
  order_by_difference(b, most_b)
  mul_distributes(a, b, whole(-1))
  add_pairs(most_a, most_b, a.neg(), b.neg())
}

pub proof fn multiple_grows(a: Rational, most: Rational, c: Rational) {
  claim if a.at_most(most) and c.top >= 0 { a.mul(c).at_most(most.mul(c)) }

  order_by_difference(a, most)
  mul_distributes(most, a.neg(), c)
  mul_regroups(whole(-1), a, c)
}

pub proof fn power_ratio(a: Rational, top: Int, bottom: Int, exponent: Int) {
  require a.is_ratio(top, bottom)
  decreases max(exponent, 0)
  claim a.power(exponent).is_ratio(big.power(top, exponent), big.power(bottom, exponent))

  if exponent > 0 {
    lower = exponent - 1
    power_ratio(a, top, bottom, lower)
    mul_ratios(a.power(lower), a, big.power(top, lower), big.power(bottom, lower), top, bottom)
  }
}

pub proof fn exponents_add(a: Rational, m: Int, n: Int) {
  require m >= 0, n >= 0
  decreases n
  claim a.power(m + n) == a.power(m).mul(a.power(n))

  if n > 0 {
    exponents_add(a, m, n - 1)
    mul_regroups(a.power(m), a.power(n - 1), a)
  }
}

pub proof fn power_of_product(a: Rational, b: Rational, n: Int) {
  decreases max(n, 0)
  claim a.mul(b).power(n) == a.power(n).mul(b.power(n))

  if n > 0 {
    power_of_product(a, b, n - 1)
    mul_pairs(a.power(n - 1), b.power(n - 1), a, b)
  }
}
