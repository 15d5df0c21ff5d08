// Parses an exercise's declarations and statements. Indentation marks the blocks.
import ./expressions
import ./formula { Formula }
import ./fraction { whole }
import ./notation
import ./syntax { Action, Arm, Exercise, Expression, Function, Library, Operator, Parameter }
import ./syntax { Range, Repetition, Signature, Statement, Type }
import ./tokens { Line, Mistake }

// The lines that are left, last first, and the number of the latest one to be taken.
type Parser { unread: List<Line>, line_number: Int = 0 }

pub fn parse(source: Str) -> Exercise {
  var parser = Parser { unread: tokens.split(source).reversed() }
  parser.read_exercise() catch TooDeep(_) {
    fail Mistake { line: parser.line_number, message: "this is nested too deeply" }
  }
}

fn Parser.read_exercise(edit self) -> Exercise {
  var exercise = Exercise {}
  while not @unread.is_empty() {
    var line = @next_line()
    if not line.indent.is_empty() {
      fail line.mistake("this line is indented, but isn't in a function")
    }

    if line.eat("library") {
      exercise.libraries.push(read_library(edit line))
    } else if line.eat("function") {
      exercise.functions.push(@read_function(edit line))
    } else {
      fail line.expected("`function` or `library`")
    }
  }

  exercise
}

fn Parser.next_line(edit self) -> Line {
  line = @unread.pop() else panic("the caller has seen that a line is left")
  @line_number = line.number
  line
}

fn Parser.is_next(self, indent: Str, token: Str) -> Bool {
  @unread.last() is some(line) and line.indent == indent and line.peek() == token
}

fn read_library(edit line: Line) -> Library {
  signature = read_signature(edit line)
  var result_limit: Formula? = none
  if signature.returns is some(:list | :nat) and line.eat("[") {
    limit = notation.read(edit line, signature.size_symbols())
    if not limit.is_polynomial() { fail line.mistake("a result's size has to be a polynomial") }
    result_limit = limit
    line.need("]")
  }

  line.need("costs")
  cost = notation.read(edit line, signature.size_symbols())
  line.need_end()
  Library { signature, cost, result_limit }
}

fn Parser.read_function(edit self, edit header: Line) -> Function {
  signature = read_signature(edit header)
  indent = @open_block(edit header)

  // `target` isn't a keyword, since it's such a common name for a variable.
  var target: Formula? = none
  if @is_next(indent, "target") and @unread.last() is some(first) and first.peek(1) == "O" {
    var line = @next_line()
    for token in ["target", "O", "("] { line.need(token) }
    rate = notation.read(edit line, signature.size_symbols())
    if rate.is_zero() {
      fail line.mistake("a target can't be 0. For constant time, write O(1)")
    }

    target = rate
    line.need(")")
    line.need_end()
  }

  body = @read_statements(header.indent, indent)
  if body.is_empty() { fail header.mistake("this function has no statements") }
  Function { signature, target, body }
}

fn read_signature(edit line: Line) -> Signature {
  name = line.need_name()
  line.need("(")
  var parameters = List<Parameter>()
  while not line.eat(")") {
    if not parameters.is_empty() and not line.eat(",") { fail line.expected("`,` or `)`") }
    parameters.push(read_parameter(edit line))
  }

  returns: Type? = if line.eat("->") { read_type(edit line) } else { none }
  Signature { line: line.number, name, parameters, returns }
}

fn read_parameter(edit line: Line) -> Parameter {
  name = line.need_name()
  line.need(":")
  kind = read_type(edit line)
  if kind != :list or not line.eat("[") { return Parameter { name, kind } }
  length_name = line.need_name()
  line.need("]")
  Parameter { name, kind, length_name }
}

fn read_type(edit line: Line) -> Type {
  kind = Type.from_name(line.peek()) else fail line.expected("`nat`, `int`, `bool` or `list`")
  line.need(kind.name)
  kind
}

// Reads the colon that ends `header`, and returns the indentation of the block below it.
fn Parser.open_block(self, edit header: Line) -> Text {
  header.need(":")
  header.need_end()
  if @unread.last() is some(first) and is_deeper(first.indent, header.indent) {
    return first.indent
  }

  fail header.mistake("expected an indented block below this line")
}

fn is_deeper(inner: Str, outer: Str) -> Bool {
  inner.size > outer.size and inner.starts_with(outer)
}

fn Parser.read_block(edit self, edit header: Line) -> List<Statement> {
  max_depth 100

  indent = @open_block(edit header)
  @read_statements(header.indent, indent)
}

fn Parser.read_statements(edit self, outer: Str, indent: Str) -> List<Statement> {
  var statements = List<Statement>()
  while @unread.last() is some(next) and not outer.starts_with(next.indent) {
    var line = @next_line()
    if line.indent != indent {
      fail line.mistake("this line's indentation doesn't match its block")
    }

    action = @read_action(edit line)
    line.need_end()
    statements.push(Statement { line: line.number, action })
  }

  statements
}

fn Parser.read_action(edit self, edit line: Line) -> Action {
  if line.eat("if") { return @read_choice(edit line) }
  if line.peek() is "for" | "while" {
    repetition = read_repetition(edit line)
    return :repeat(repetition, @read_block(edit line))
  }

  if line.eat("break") { return :exit_loop }
  if line.eat("continue") { return :next_pass }
  if line.eat("return") {
    return if line.is_finished() { :finish(none) } else { :finish(expressions.read(edit line)) }
  }

  if not tokens.is_name(line.peek()) { fail line.expected("a statement") }
  read_change(edit line)
}

fn Parser.read_choice(edit self, edit line: Line) -> Action {
  var arms: List<Arm> = [@read_arm(edit line)]
  while @is_next(line.indent, "elif") {
    var header = @next_line()
    header.need("elif")
    arms.push(@read_arm(edit header))
  }

  if not @is_next(line.indent, "else") { return :choose(arms, []) }
  var header = @next_line()
  header.need("else")
  :choose(arms, @read_block(edit header))
}

fn Parser.read_arm(edit self, edit header: Line) -> Arm {
  condition = expressions.read(edit header)
  body = @read_block(edit header)
  Arm { line: header.number, condition, body }
}

fn read_repetition(edit line: Line) -> Repetition {
  if line.eat("while") { return :as_long_as(expressions.read(edit line)) }

  line.need("for")
  counter = line.need_name()
  line.need("in")
  is_reversed = line.eat("reverse")
  from = expressions.read(edit line)
  if not is_reversed and line.peek() != ".." { return :visit(counter, from) }

  line.need("..")
  to = expressions.read(edit line)
  step = if line.eat("by") { expressions.read_whole_number(edit line) } else { whole(1) }
  if step.sign() == 0 { fail line.mistake("a loop can't count by 0") }
  :count(Range { counter, from, to, step, is_reversed })
}

// Reads an assignment, an append or a call.
fn read_change(edit line: Line) -> Action {
  place = expressions.read(edit line)
  if place is :call(_, _) { return :evaluate(place) }
  if place is :variable(name) and line.eat(".") {
    line.need("append")
    return :append(name, expressions.read_parenthesized(edit line))
  }

  value = read_new_value(edit line, place)
  match place {
    :variable(name) => :assign(name, value)
    :item(:variable(name), index) => :set_item(name, index, value)
    else => fail line.mistake("only a variable or one of its items can be assigned to")
  }
}

// `x += e` is short for `x = x + e`.
fn read_new_value(edit line: Line, place: Expression) -> Expression {
  for operator in [Operator.add, :subtract, :multiply, :divide, :remainder] {
    if line.eat("{operator.token}=") {
      return :binary(operator, place, expressions.read(edit line))
    }
  }

  line.need("=")
  expressions.read(edit line)
}
