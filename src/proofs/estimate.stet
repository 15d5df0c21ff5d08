// Lemmas that show that each estimate is at least what it stands for.
part of estimate

// `root` is at least base^(hundredths % 100 / 100), and `bound` is that times the whole power.
proof fn whole_part_and_root(
  bound: Rational,
  base: Rational,
  exponent: Rational,
  hundredths: Int,
  root: Rational,
) {
  spec scaled = exponent.mul(rational.whole(100))

  require base.top > 0, exponent.top >= 0, root.top >= 0, hundredths >= 0
  require scaled == rational.whole(hundredths)
    or (scaled.at_most(rational.whole(hundredths)) and rational.whole(1).at_most(base))
  require base.power(hundredths % 100).at_most(root.power(100))
  require bound == base.power(hundredths / 100).mul(root)

  claim bound.covers_power(base, exponent)

  whole_part = base.power(hundredths / 100)
  rational.power_of_product(whole_part, root, 100)
  rational.power_of_power(base, hundredths / 100, 100)
  rational.exponents_add(base, hundredths / 100 * 100, hundredths % 100)
  rational.multiple_grows(base.power(hundredths % 100), root.power(100), whole_part.power(100))
  prove base.power(hundredths).at_most(bound.power(100))

  rational.mul_ratios(exponent, rational.whole(100), exponent.top, exponent.bottom, 100, 1)
  prove scaled.top <= hundredths * scaled.bottom by {
    unfold scaled.at_most(rational.whole(hundredths))
  }

  prove exponent.top * 100 <= hundredths * exponent.bottom
  rational.change_exponent(bound, base, hundredths, 100, exponent.top, exponent.bottom)
}

// A number that's at least both 1 and the base is at least any root of it.
proof fn above_every_root(root: Rational, base: Rational, hundredths: Int) {
  require base.top > 0, base.at_most(root), root.top >= root.bottom, 0 <= hundredths <= 100
  claim base.power(hundredths).at_most(root.power(100))

  prove rational.whole(1).at_most(root) by { unfold rational.whole(1).at_most(root) }

  rational.power_keeps_order(base, root, hundredths)
  rational.power_grows(root, hundredths, 100)
  rational.order_chains(base.power(hundredths), root.power(hundredths), root.power(100))
}
