// Sums work over a tree of recursive calls, each of which has a whole number as its size.
//
// Only calls whose size is at least 1 are counted here, and only those make further calls.
import /src/estimate { least_where, power_at_most }
import /src/formula { Formula, TooLarge, variable }
import /src/fraction { Fraction, ratio, whole }
import /src/tally { Loop }
import /src/term { Factor, Symbol }
import ./paths { Paths }

// The recursive calls in a function's body. One in a loop is made up to `repeats[call]` times.
pub data Calls { paths: Paths, repeats: List<Fraction> }

// The largest total of the weights of the calls that one run of the body makes.
fn Calls.heaviest(self, weights: [Fraction]) -> Fraction {
  @paths.heaviest(List.filled_by(weights.size, call => weights[call].mul(@repeats[call])))
}

pub fn Calls.most(self) -> Fraction { @paths.heaviest(@repeats) }

pub type Tree =
  | chain(step: Fraction)  // Each call makes one more, which is smaller by at least `step`.
  | bush(base: Fraction)   // At most base^k calls are k smaller than the first.
  | levels(Levels)         // Each call is at most a fraction of its caller.

// `critical` is a power, in hundredths, of the sizes whose total doesn't grow from level to level.
pub data Levels { calls: Calls, ratios: List<Fraction>, critical: Int }

// Treating a longer step as this one keeps base^step small, and only raises the bound.
const longest_step = 100

// Each call is smaller than its caller by at least its step, which is 1 or more.
pub fn subtracting(calls: Calls, steps: [Fraction]) -> Tree {
  if not whole(1).is_below(calls.most()) { return :chain(fraction.smallest(steps)) }

  // Find a base such that base^size, summed over a call's callees, is at most its own. Then the
  // same goes for any calls that aren't ancestors of each other, such as all those of one size.
  powers = steps.map(
    step => fraction.smallest([step, whole(longest_step)]).to_int() else panic("steps are whole")
  )
  highest = calls.most().mul(whole(100)).to_int() else fail TooLarge {}
  hundredths = least_where(100, highest, base => {
    not whole(1).is_below(calls.heaviest(powers.map(power => ratio(100, base).pow(power))))
  })

  :bush(ratio(hundredths, 100))
}

// Each call's size is at most its ratio, between 0 and 1, times its caller's.
pub fn dividing(calls: Calls, ratios: [Fraction]) -> Tree {
  var levels = Levels { calls, ratios, critical: 0 }
  var above = 0
  while levels.is_growing(above) {
    above += 100
    if above > 100 * formula.max_power { fail TooLarge {} }
  }

  if above > 0 {
    levels.critical = least_where(above - 100, above, degree => not levels.is_growing(degree))
  }

  :levels(levels)
}

// The sizes of a loop's passes, if each is at most `share` of the one before.
pub fn dwindling(share: Fraction) -> Tree {
  var one_call = Paths()
  _ = one_call.add_call(paths.start, 0)
  dividing(Calls { paths: one_call, repeats: [whole(1)] }, [share])
}

// The most that one level's total of size^(degree / 100) can be, as a multiple of the level above.
fn Levels.multiplier(self, degree: Int) -> Fraction {
  @calls.heaviest(@ratios.map(share => power_at_most(share, ratio(degree, 100), grid_for(share))))
}

const finest_grid = 1_000_000

// If a root of the share is a fraction, its bottom divides the share's. So on a grid that's a
// multiple of that, it isn't rounded.
fn grid_for(share: Fraction) -> Int {
  if share.bottom.to_int() is some(bottom) and bottom <= finest_grid {
    finest_grid / bottom * bottom
  } else {
    finest_grid
  }
}

fn Levels.is_growing(self, degree: Int) -> Bool { whole(1).is_below(@multiplier(degree)) }

// This many levels at least halve a size, since (1 + x)^k >= 1 + k x.
fn Levels.per_halving(self) -> Fraction {
  var largest = whole(0)
  for share in @ratios { largest = fraction.larger(largest, share) }
  largest.div(whole(1).sub(largest)).ceil()
}

// Bounds the sum of size^(degree / 100) over the calls.
fn Levels.sum(self, degree: Int, first: Symbol) -> Formula {
  multiplier = @multiplier(degree)
  if multiplier.is_below(whole(1)) {
    return power_of(first, degree).scale(whole(1).div(whole(1).sub(multiplier)).ceil())
  }

  if multiplier == whole(1) {
    depth = formula.of_factor(Factor { symbol: first, logs: 1 }).scale(@per_halving())
    return power_of(first, degree).mul(depth)
  }

  // Take the calls with sizes from 2^k up to 2^(k + 1). A line of descent has at most `per_halving`
  // of them, so their sizes to the critical power total at most that times the first call's. To a
  // power that's `drop` lower, it's 2^(k drop) times less, and that series sums to at most
  // 2 / drop.
  drop = ratio(min(@critical - degree, 100), 100)
  power_of(first, @critical).scale(@per_halving().mul(whole(2)).div(drop).ceil())
}

fn power_of(symbol: Symbol, degree: Int) -> Formula {
  formula.of_factor(Factor { symbol, power: degree / 100, hundredths: degree % 100 })
}

// The sum of v^power / base^v, over all v from 1 up.
fn series(power: Size, base: Fraction) -> Fraction {
  // Writing v as w + 1 and expanding gives each sum in terms of those for lower powers.
  var sums = List<Fraction>()
  for degree in 0..=power {
    var total = whole(1), binomial = whole(1)
    for lower, sum in sums {
      total = total.add(binomial.mul(sum))
      binomial = binomial.mul(ratio(degree - lower, lower + 1))
    }

    sums.push(total.div(base.sub(whole(1))))
  }

  sums[power]
}

// Bounds the sum of `work`, a formula of `size` with no negative term, over the calls. In the
// result, `first` is the first call's size.
pub fn Tree.sum(self, work: Formula, size: Symbol, first: Symbol) -> Formula {
  require work.has_no_minus()

  match self {
    :chain(step) => {
      // After the first call, each does at most the average for the `step` sizes from its own up.
      share = whole(1).div(step)
      sizes = Loop { counter: size, from: formula.number(1), to: variable(first).plus(1) }
      in_first = estimate.replace_with_limit(work, size, variable(first))
      tally.sum(work, [sizes]).scale(share).add(in_first.scale(whole(1).sub(share)))
    }
    :bush(base) => sum_by_powers(work, size, first, factor => {
      calls = formula.of_factor(Factor { symbol: first, hundredths: factor.hundredths, base })
      calls.scale(series(factor.power, base).ceil())
    })
    :levels(levels) =>
      sum_by_powers(work, size, first, factor => levels.sum(factor.degree(), first))
  }
}

// `sum_power` bounds the sum of a factor's power. Its logarithm and exponential are largest in the
// first call.
fn sum_by_powers(
  work: Formula,
  size: Symbol,
  first: Symbol,
  sum_power: fn(Factor) -> Formula fails TooLarge,
) -> Formula {
  var total = formula.zero()
  for product, coefficient in work.terms {
    factor = product.factor(size)
    rest = product.without(size)
      .with_factor(Factor { symbol: first, logs: factor.logs, base: factor.base })
    total.increase(sum_power(factor).mul(formula.of_term(rest, coefficient)))
  }

  total
}

// Says where in the tree most of this work is done.
pub fn Tree.describe(self, work: Formula, size: Symbol) -> Text {
  :levels(levels) = self
    else return if self is :chain(_) { "the chain of calls" } else { "the tree of calls" }
  degrees = work.terms.map((product, _) => product.factor(size).degree())
  match levels.multiplier(degrees.max() else 0).sub(whole(1)).sign() {
    -1 => "the levels of calls, each cheaper than the one above"
    0 => "the levels of calls, which cost the same"
    else => "the levels of calls, each dearer than the one above"
  }
}
