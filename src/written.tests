// Reads a formula as a student would, and works out its value. It shares the tokens and the
// fractions with the analyzer, and knows nothing of how that stores or prints a formula.
import big { Integer }
import ./fraction { Fraction, ratio, whole }
import ./tokens { Line, is_name, is_number }

pub data Sum { products: List<Product> }
pub data Product { coefficient: Fraction, pieces: List<Piece> }

pub type Piece =
  | size(Size)
  | brackets(Sum)
  | logarithm(Piece)
  | power(Piece, exponent: Fraction)
  | exponential(base: Piece, size: Size)

// An exponential of a huge size has too many digits to work out.
pub data Astronomical {}

// `names` has the name of each size.
pub fn read(text: Str, names: [Text]) -> Sum {
  {
    var line = Line(1, text)
    sum = read_sum(edit line, names)
    line.need_end()
    sum
  } catch e {
    panic("can't read {text}: {e.message}")
  }
}

fn read_sum(edit line: Line, names: [Text]) -> Sum {
  var products = List<Product>()
  loop {
    is_negative = line.eat("-")
    if not is_negative and not products.is_empty() and not line.eat("+") { return Sum { products } }
    product = read_product(edit line, names)
    products.push(
      if is_negative {
        Product { ..product, coefficient: product.coefficient.neg() }
      } else {
        product
      }
    )
  }
}

fn read_product(edit line: Line, names: [Text]) -> Product {
  var coefficient = whole(1), pieces = List<Piece>()
  loop {
    if line.eat("/") {
      coefficient = coefficient.div(read_number(edit line))
    } else if is_number(line.peek()) and line.peek(1) != "^" {
      coefficient = coefficient.mul(read_number(edit line))
    } else {
      pieces.push(read_power(edit line, names))
    }

    if not line.eat("*") and line.peek() is "" | "+" | "-" | ")" {
      return Product { coefficient, pieces }
    }
  }
}

fn read_power(edit line: Line, names: [Text]) -> Piece {
  base = read_piece(edit line, names)
  if not line.eat("^") { return base }
  if is_number(line.peek()) { return :power(base, read_number(edit line)) }
  :exponential(base, read_size(edit line, names))
}

fn read_piece(edit line: Line, names: [Text]) -> Piece {
  if line.eat("log") { return :logarithm(read_piece(edit line, names)) }
  if line.eat("sqrt") { return :power(read_piece(edit line, names), ratio(1, 2)) }
  if is_number(line.peek()) {
    return :brackets(Sum {
      products: [Product { coefficient: read_number(edit line), pieces: [] }],
    })
  }

  if not line.eat("(") { return :size(read_size(edit line, names)) }
  inner = read_sum(edit line, names)
  line.need(")")
  :brackets(inner)
}

fn read_size(edit line: Line, names: [Text]) -> Size {
  var name = line.next()
  if name == "len" {
    for _ in 0..3 { name.add(line.next()) }
  }

  names.find(name) else fail line.mistake("`{name}` isn't a size")
}

fn read_number(edit line: Line) -> Fraction {
  token = line.next()
  digits = Integer.parse_decimal(token.replace(".", "")) else fail line.expected("a number")
  fraction.of_integer(digits).div(whole(10).pow((token.cut('.').1 else "").size))
}

// The coefficient of the product that has just these pieces.
pub fn Sum.coefficient(self, pieces: [Piece]) -> Fraction {
  @products.first_where(product => product.pieces == pieces)?.coefficient else whole(0)
}

// This is exact, except that a root is rounded to a millionth, so as to lower the result or, if it
// `rounds_up`, to raise it.
pub fn Sum.value(self, sizes: [Int], rounds_up: Bool = false) -> Fraction {
  var total = whole(0)
  for product in @products {
    var value = product.coefficient
    for piece in product.pieces {
      value = value.mul(piece.value(sizes, rounds_up == (product.coefficient.sign() > 0)))
    }

    total = total.add(value)
  }

  total
}

fn Piece.value(self, sizes: [Int], rounds_up: Bool) -> Fraction {
  match self {
    :size(at) => whole(sizes[at])
    :brackets(sum) => sum.value(sizes, rounds_up)
    :logarithm(inner) => whole(inner.value(sizes, rounds_up).floor().top.magnitude.bit_length())
    :power(base, exponent) => raise(base.value(sizes, rounds_up), exponent, rounds_up)
    :exponential(base, at) => {
      if sizes[at] > 500 { fail Astronomical {} }
      base.value(sizes, rounds_up).pow(sizes[at])
    }
  }
}

fn raise(base: Fraction, exponent: Fraction, rounds_up: Bool) -> Fraction {
  whole_part = base.pow(exponent.floor().to_int() else panic("an exponent is small"))
  if exponent.is_whole() { return whole_part }

  millionths = as_float(base).pow(as_float(exponent.sub(exponent.floor()))) * 1e6
  rounded = Integer.from_float(if rounds_up { millionths.ceil() } else { millionths.floor() })
  whole_part.mul(fraction.of_integer(rounded else panic("it's finite"))).div(whole(1_000_000))
}

fn as_float(number: Fraction) -> F64 {
  number.top.divide_to_float(number.bottom) else panic("it's finite")
}

fn value_of(text: Str) -> Text { "{read(text, ["n", "len(xs)"]).value([4, 9])}" }

test value_of {
  "0"                       => "0"
  "-n + 1/2 n^2 - 1/3"      => "11/3"
  "n log n + log(n + 4)^2"  => "28"
  "2 * 1.5^n + (4/3)^n"     => "8609/648"
  "n^1.5 sqrt(len(xs)) / 5" => "24/5"
}
