// Powers, including those with a fractional exponent. Such a power is seldom rational, so claims
// only say what's at least it.
part of rational

// Whether it's at least base^exponent. For x^(p/q), that's when its qth power is at least x^p.
pub spec fn Rational.covers_power(self, base: Rational, exponent: Rational) -> Bool {
  opaque
  @top >= 0
    and base.top >= 0
    and exponent.top >= 0
    and base.power(exponent.top).at_most(@power(exponent.bottom))
}

// Whether it's at least base^(hundredths / 100).
pub spec fn Rational.covers_root(self, base: Rational, hundredths: Int) -> Bool {
  opaque
  @top >= 0 and base.top >= 0 and base.power(hundredths).at_most(@power(100))
}

pub proof fn power_of_power(a: Rational, m: Int, n: Int) {
  require m >= 0, n >= 0
  decreases n
  claim a.power(m).power(n) == a.power(m * n)

  if n > 0 {
    power_of_power(a, m, n - 1)
    exponents_add(a, m * (n - 1), m)
  }
}

pub proof fn product_grows(a: Rational, b: Rational, most_a: Rational, most_b: Rational) {
  require a.top >= 0, b.top >= 0, a.at_most(most_a), b.at_most(most_b)
  claim a.mul(b).at_most(most_a.mul(most_b))

  multiple_grows(a, most_a, b)
  multiple_grows(b, most_b, most_a)
}

pub proof fn stays_above_zero(a: Rational, b: Rational) {
  about a.at_most(b)
  claim if a.at_most(b) { a.top.sign() <= b.top.sign() }
}

pub proof fn power_keeps_order(a: Rational, b: Rational, n: Int) {
  require a.top >= 0, b.top >= 0, n >= 0
  decreases n
  claim if a.at_most(b) { a.power(n).at_most(b.power(n)) }
  claim if n > 0 and a.power(n).at_most(b.power(n)) { a.at_most(b) }

  if n > 0 {
    power_keeps_order(a, b, n - 1)
    if a.at_most(b) {
      product_grows(a.power(n - 1), a, b.power(n - 1), b)
    } else {
      power_keeps_order(b, a, n - 1)

      multiple_grows(b.power(n - 1), a.power(n - 1), b)
      order_chains(a.power(n), b.power(n), a.power(n - 1).mul(b))
      factor_cancels(a, b, a.power(n - 1))
    }
  }
}

pub proof fn factor_cancels(a: Rational, b: Rational, c: Rational) {
  require c.top > 0
  claim if a.mul(c).at_most(b.mul(c)) { a.at_most(b) }

  order_by_difference(a.mul(c), b.mul(c))
  mul_distributes(b, a.neg(), c)
  mul_regroups(whole(-1), a, c)
}

pub proof fn power_grows(a: Rational, m: Int, n: Int) {
  require whole(1).at_most(a), 0 <= m <= n
  claim a.power(m).at_most(a.power(n))

  power_keeps_order(whole(1), a, n - m)
}

// If bound^q is at least base^p, the same goes for any r/s that equals p/q, or that's lower where
// the base is at least 1.
pub proof fn change_exponent(bound: Rational, base: Rational, p: Int, q: Int, r: Int, s: Int) {
  require bound.top >= 0, base.top >= 0, p >= 0, q > 0, r >= 0, s > 0
  require r * q == p * s or (r * q <= p * s and whole(1).at_most(base))
  require base.power(p).at_most(bound.power(q))
  claim base.power(r).at_most(bound.power(s))

  power_keeps_order(base.power(p), bound.power(q), s)
  power_of_power(base, p, s)
  power_of_power(bound, s, q)
  if r * q != p * s { power_grows(base, r * q, p * s) }
  order_chains(base.power(r * q), base.power(p * s), bound.power(q * s))
  power_keeps_order(base.power(r), bound.power(s), q)
}

pub proof fn covering_by_ratio(
  bound: Rational,
  base: Rational,
  exponent: Rational,
  p: Int,
  q: Int,
) {
  require exponent.is_ratio(p, q), p >= 0
  claim bound.covers_power(base, exponent)
    == (bound.top >= 0 and base.top >= 0 and base.power(p).at_most(bound.power(q)))

  if bound.covers_power(base, exponent) {
    change_exponent(bound, base, exponent.top, exponent.bottom, p, q)
  }

  if bound.top >= 0 and base.top >= 0 and base.power(p).at_most(bound.power(q)) {
    change_exponent(bound, base, p, q, exponent.top, exponent.bottom)
  }
}

pub proof fn covers_lower_power(bound: Rational, base: Rational, high: Rational, low: Rational) {
  require bound.covers_power(base, high), whole(1).at_most(base), low.top >= 0, low.at_most(high)
  claim bound.covers_power(base, low)

  change_exponent(bound, base, high.top, high.bottom, low.top, low.bottom)
}

pub proof fn power_of_whole(a: Int, n: Int) {
  decreases max(n, 0)
  claim whole(a).power(n) == whole(a.power(n))

  if n > 0 { power_of_whole(a, n - 1) }
}

pub proof fn root_of_product(a: Rational, b: Rational, left: Rational, right: Rational, h: Int) {
  require a.covers_root(left, h), b.covers_root(right, h)
  claim a.mul(b).covers_root(left.mul(right), h)

  power_of_product(a, b, 100)
  power_of_product(left, right, h)
  product_grows(left.power(h), right.power(h), a.power(100), b.power(100))
}

pub proof fn root_of_less(a: Rational, high: Rational, low: Rational, h: Int) {
  require a.covers_root(high, h), low.top >= 0, low.at_most(high), h >= 0
  claim a.covers_root(low, h)

  power_keeps_order(low, high, h)
  order_chains(low.power(h), high.power(h), a.power(100))
}

// The root of a sum is at most the sum of the roots.
pub proof fn root_of_sum(a: Rational, b: Rational, left: Rational, right: Rational, h: Int) {
  require a.covers_root(left, h), b.covers_root(right, h), 0 < h <= 100
  claim a.add(b).covers_root(left.add(right), h)

  if a.top == 0 {
    prove a.power(100).top == 0
    prove left.top == 0
  } else {
    if b.top == 0 {
      prove b.power(100).top == 0
      prove right.top == 0
    } else {
      order_is_total(a.mul(right), b.mul(left))
      if a.mul(right).at_most(b.mul(left)) { root_by_share(a, b, left, right, h) }
    }
  }
}

// One of the two roots has no larger a share of their sum than its number has of theirs.
proof fn root_by_share(a: Rational, b: Rational, left: Rational, right: Rational, h: Int) {
  require a.covers_root(left, h), a.top > 0, b.top >= 0, right.top >= 0, 0 < h <= 100
  require a.mul(right).at_most(b.mul(left))
  claim a.add(b).covers_root(left.add(right), h)

  roots = a.add(b)
  both = left.add(right)
  mul_distributes(left, right, a)
  mul_distributes(a, b, left)
  sum_grows(a.mul(left), a.mul(right), a.mul(left), b.mul(left))
  power_keeps_order(both.mul(a), left.mul(roots), h)
  power_of_product(both, a, h)
  power_of_product(left, roots, h)
  multiple_grows(left.power(h), a.power(100), roots.power(h))
  order_chains(
    both.power(h).mul(a.power(h)),
    left.power(h).mul(roots.power(h)),
    a.power(100).mul(roots.power(h)),
  )

  exponents_add(a, h, 100 - h)
  mul_regroups(a.power(h), a.power(100 - h), roots.power(h))
  factor_cancels(both.power(h), a.power(100 - h).mul(roots.power(h)), a.power(h))

  order_of_zero(b)
  sum_grows(a, whole(0), a, b)
  power_keeps_order(a, roots, 100 - h)
  multiple_grows(a.power(100 - h), roots.power(100 - h), roots.power(h))
  exponents_add(roots, 100 - h, h)
  order_chains(both.power(h), a.power(100 - h).mul(roots.power(h)), roots.power(100))
}

pub proof fn covers_sum_of_exponents(
  a: Rational,
  b: Rational,
  base: Rational,
  m: Rational,
  n: Rational,
) {
  require a.covers_power(base, m), b.covers_power(base, n)
  claim a.mul(b).covers_power(base, m.add(n))

  bottom = m.bottom * n.bottom
  first = m.top * n.bottom
  second = n.top * m.bottom
  covering_by_ratio(a, base, m, first, bottom)
  add_ratios(m, n, m.top, m.bottom, n.top, n.bottom)
  exponents_add(base, first, second)
  power_of_product(a, b, bottom)
  product_grows(base.power(first), base.power(second), a.power(bottom), b.power(bottom))
}

pub proof fn covers_multiple_of_exponent(a: Rational, base: Rational, m: Rational, times: Int) {
  require a.covers_power(base, m), times >= 0
  claim a.power(times).covers_power(base, m.mul(whole(times)))

  mul_ratios(m, whole(times), m.top, m.bottom, times, 1)
  covering_by_ratio(a.power(times), base, m.mul(whole(times)), m.top * times, m.bottom)
  power_keeps_order(base.power(m.top), a.power(m.bottom), times)
  power_of_power(base, m.top, times)
}
