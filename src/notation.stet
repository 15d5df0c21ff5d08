// Reads the formulas in targets and library declarations, such as `n log n` or `2^n + m^1.5`.
//
// There's no minus sign, so each of them rises with its sizes.
import big { Integer }
import ./estimate
import ./formula { Formula, TooLarge }
import ./fraction { Fraction, whole }
import ./term { Factor, Symbol }
import ./tokens { Line, is_name, is_number }

// `names` gives the symbol for each name that the formula may use.
pub fn read(edit line: Line, names: Map<Text, Symbol>) -> Formula {
  read_sum(edit line, names) catch TooLarge(_) { fail line.mistake("this formula is too large") }
}

fn read_sum(edit line: Line, names: Map<Text, Symbol>) -> Formula {
  var sum = read_product(edit line, names)
  while line.eat("+") { sum.increase(read_product(edit line, names)) }
  sum
}

fn read_product(edit line: Line, names: Map<Text, Symbol>) -> Formula {
  var product = read_power(edit line, names)
  loop {
    if line.eat("/") {
      divisor = read_decimal(edit line)
      if divisor.sign() <= 0 { fail line.mistake("a formula can't divide by 0") }
      product = product.scale(whole(1).div(divisor))
    } else if line.eat("*") or starts_factor(line.peek()) {
      product = product.mul(read_power(edit line, names))
    } else {
      return product
    }
  }
}

fn starts_factor(token: Str) -> Bool {
  is_name(token) or is_number(token) or token == "len" or token == "("
}

fn read_power(edit line: Line, names: Map<Text, Symbol>) -> Formula {
  max_depth 100

  if line.peek() == "log" and line.peek(1) != "(" and not names.has("log") {
    line.need("log")
    if is_number(line.peek()) {
      fail line.mistake("`log` needs brackets before a number, as in log(2 n)")
    }

    inner = read_power(edit line, names)  // So `log n^2` is log(n^2).
    return logarithm(line, inner)
  }

  base = read_atom(edit line, names)
  if not line.eat("^") { return base }
  if is_number(line.peek()) {
    exponent = read_decimal(edit line)
    return raise(line, base, exponent)
  }

  symbol = read_size(edit line, names)
  if base.as_constant() is some(rate) and whole(1).is_below(rate) {
    // allow(slow-guard): it only compares the rate's top and bottom once
    return formula.of_factor(Factor { symbol, base: rate })
  }

  fail line.mistake("only a number above 1 can have a size as its exponent")
}

fn read_atom(edit line: Line, names: Map<Text, Symbol>) -> Formula {
  if is_number(line.peek()) { return formula.constant(read_decimal(edit line)) }
  is_call = line.peek() is "log" | "sqrt" and line.peek(1) == "("
  if not is_call and line.peek() != "(" { return formula.variable(read_size(edit line, names)) }

  function = if is_call { line.next() } else { "" }
  line.need("(")
  inner = read_sum(edit line, names)
  line.need(")")
  match function {
    "log" => logarithm(line, inner)
    "sqrt" => raise(line, inner, fraction.ratio(1, 2))
    else => inner
  }
}

fn logarithm(line: Line, inner: Formula) -> Formula {
  if not inner.is_polynomial() { fail line.mistake("`log` needs a polynomial") }
  estimate.curve_at_most(Factor { symbol: 0, logs: 1 }, inner)
}

fn raise(line: Line, base: Formula, exponent: Fraction) -> Formula {
  hundredths = exponent.mul(whole(100))
  if not hundredths.is_whole() {
    fail line.mistake("an exponent has at most two decimal places")
  }

  degree = Size.of(hundredths.to_int() else fail TooLarge {}) else fail TooLarge {}
  if degree % 100 == 0 { return base.pow(degree / 100) }
  if not base.is_polynomial() { fail line.mistake("a fractional power needs a polynomial") }
  root = estimate.curve_at_most(Factor { symbol: 0, hundredths: degree % 100 }, base)
  base.pow(degree / 100).mul(root)
}

fn read_size(edit line: Line, names: Map<Text, Symbol>) -> Symbol {
  var name = ""
  if line.eat("len") {
    line.need("(")
    name = "len({line.need_name()})"
    line.need(")")
  } else {
    if not is_name(line.peek()) { fail line.expected("a size or a number") }
    name = line.next()
  }

  names.get(name) else fail line.mistake(
    "`{name}` isn't one of this function's sizes. To name a list's length, write `xs: list[n]`"
  )
}

pub fn read_decimal(edit line: Line) -> Fraction {
  if not is_number(line.peek()) { fail line.expected("a number") }
  token = line.next()
  (before, after) = token.cut('.')
  decimals = after else ""
  digits =
    Integer.parse_decimal("{before}{decimals}") else fail line.mistake("this number is too long")
  fraction.of_integer(digits).div(whole(10).pow(decimals.size))
}
