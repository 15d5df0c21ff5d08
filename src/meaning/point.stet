// A value for every symbol, at which claims can work out a formula. None of this is built.
import ./rational { Rational, whole }

// What a symbol stands for. Ordinarily `inner` equals `size`, and `is_falling` is false.
//
// A root such as n^0.59 is seldom rational, so it's read as `root`^59, and a claim says what it
// needs to know of `root`.
pub spec data Reading {
  size: Rational,    // in a whole power
  inner: Int,        // in a logarithm or an exponent
  root: Rational,    // to the power 0.01
  is_falling: Bool,  // whether x^k stands for x(x - 1)...(x - k + 1), as it does inside sums.stet
}

// At the origin, every symbol is 0.
pub spec type Point = origin | moved(from: Point, symbol: Int, to: Reading)

pub spec fn Point.reading(self, symbol: Int) -> Reading {
  match self {
    :origin => Reading { size: whole(0), inner: 0, root: whole(0), is_falling: false }
    :moved(from, changed, to) => if changed == symbol { to } else { from.reading(symbol) }
  }
}

// The same point, except that the symbol's whole powers are those of `size`.
pub spec fn Point.with_size(self, symbol: Int, size: Rational) -> Point {
  :moved(self, symbol, Reading { ..@reading(symbol), size, is_falling: false })
}

// Whether they differ in nothing but what the symbol's whole powers stand for.
pub spec fn Point.matches(self, other: Point, symbol: Int) -> Bool {
  @reading(symbol).inner == other.reading(symbol).inner
    and @reading(symbol).root == other.reading(symbol).root
    and every each: Size { each == symbol or @reading(each) == other.reading(each) }
}

// Whether it reads the symbol's powers as falling ones, and is otherwise the same as `plain`.
pub spec fn Point.is_falling_form_of(self, plain: Point, symbol: Int) -> Bool {
  @matches(plain, symbol)
    and @reading(symbol).size == plain.reading(symbol).size
    and @reading(symbol).is_falling
    and not plain.reading(symbol).is_falling
}

// Whether it could be the sizes of a real run.
pub spec fn Point.is_ordinary(self) -> Bool {
  @is_natural()
    and @has_plain_powers()
    and every symbol: Size { @reading(symbol).inner == @reading(symbol).size.top }
}

pub spec fn Point.has_plain_powers(self) -> Bool {
  every symbol: Size { not @reading(symbol).is_falling }
}

// Claims about ordinary points leave out no sizes, and no way to round their roots up.
pub proof fn any_size_can_be_read(at: Point, symbol: Size, size: Int, root: Rational) {
  require size >= 0, root.top >= 0

  spec next =
    Point.moved(at, symbol, Reading { size: whole(size), inner: size, root, is_falling: false })
  claim Point.origin.is_ordinary() and Point.origin.rounds_roots_up()
  claim if at.is_ordinary() { next.is_ordinary() }
  claim if at.rounds_roots_up() and whole(size).at_most(root.power(100)) { next.rounds_roots_up() }
}

// Whether each `root` is at least the true one. It may be as close to that as you like.
pub spec fn Point.rounds_roots_up(self) -> Bool {
  every symbol: Size {
    @reading(symbol).size.at_most(@reading(symbol).root.power(100))
  }
}

// Whether every symbol is a whole number that's at least 0, so that no term is negative.
pub spec fn Point.is_natural(self) -> Bool {
  every symbol: Size { @reading(symbol).is_natural() }
}

pub spec fn Reading.is_natural(self) -> Bool {
  @size.bottom == 1 and @size.top >= 0 and @root.top >= 0
}

pub spec fn Reading.power(self, exponent: Int) -> Rational {
  claim if @is_natural() { result.top >= 0 } by {
    if @is_natural() { falling_sign(@size.top, exponent) }
  }

  if @is_falling { falling(@size, exponent) } else { @size.power(exponent) }
}

// x(x - 1)...(x - count + 1)
pub spec fn falling(x: Rational, count: Int) -> Rational {
  if count <= 0 { whole(1) } else { falling(x, count - 1).mul(x.add(whole(1 - count))) }
}

proof fn falling_sign(x: Int, count: Int) {
  require x >= 0
  decreases max(count, 0)
  claim falling(whole(x), count).top.sign() == if count > x { 0 } else { 1 }

  if count > 0 { falling_sign(x, count - 1) }
}
