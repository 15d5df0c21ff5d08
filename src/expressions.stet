// Parses an expression.
import ./fraction { Fraction, whole }
import ./notation
import ./syntax { Expression, Operator }
import ./tokens { Line, is_name, is_number }

// `not` binds more loosely than a comparison, and a minus sign more tightly than any operator.
const not_precedence = 3
const minus_precedence = 7

// Reads an expression whose operators all have at least this precedence.
pub fn read(edit line: Line, precedence: Int = 1) -> Expression {
  max_depth 100

  var left = read_operand(edit line)
  loop {
    is_negated = line.peek() == "not" and line.peek(1) == "in"
    token: Text = line.peek(if is_negated { 1 } else { 0 })
    operator = Operator.all.first_where(known => known.token == token) else break
    if operator.precedence < precedence { break }

    if is_negated { line.need("not") }
    line.need(operator.token)
    right = read(edit line, operator.precedence + 1)
    left = :binary(operator, left, right)
    if is_negated { left = :opposite(left) }
  }

  left
}

fn read_operand(edit line: Line) -> Expression {
  if line.eat("not") { return :opposite(read(edit line, not_precedence)) }
  if line.eat("-") {
    return :binary(:subtract, :number(whole(0)), read(edit line, minus_precedence))
  }

  var operand = read_primary(edit line)
  while line.eat("[") {
    from: Expression? = if line.peek() == ".." { none } else { read(edit line) }
    if line.peek() != ".." and from is some(index) {
      operand = :item(operand, index)
    } else {
      line.need("..")
      to: Expression? = if line.peek() == "]" { none } else { read(edit line) }
      operand = :slice(operand, from, to)
    }

    line.need("]")
  }

  operand
}

fn read_primary(edit line: Line) -> Expression {
  if is_number(line.peek()) { return :number(read_whole_number(edit line)) }
  if line.eat("true") { return :truth(true) }
  if line.eat("false") { return :truth(false) }
  if line.eat("[") { return :items(read_list(edit line, "]")) }
  if line.eat("len") { return :length(read_parenthesized(edit line)) }
  if line.peek() == "(" { return read_parenthesized(edit line) }
  if not is_name(line.peek()) { fail line.expected("a value") }

  name = line.next()
  if line.eat("(") { :call(name, read_list(edit line, ")")) } else { :variable(name) }
}

pub fn read_parenthesized(edit line: Line) -> Expression {
  line.need("(")
  inner = read(edit line)
  line.need(")")
  inner
}

fn read_list(edit line: Line, closer: Str) -> List<Expression> {
  var items = List<Expression>()
  while not line.eat(closer) {
    if not items.is_empty() and not line.eat(",") { fail line.expected("`,` or `{closer}`") }
    items.push(read(edit line))
  }

  items
}

pub fn read_whole_number(edit line: Line) -> Fraction {
  if line.peek().has('.') { fail line.expected("a whole number") }
  notation.read_decimal(edit line)
}
