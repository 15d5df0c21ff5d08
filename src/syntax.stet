// The teaching language, as a tree.
import ./formula { Formula }
import ./fraction { Fraction }
import ./term { Symbol }

pub data Exercise { libraries: List<Library> = [], functions: List<Function> = [] }

// A nat is a whole number that's at least 0. A list holds whole numbers.
pub type Type = int | nat | bool | list

// In `xs: list[n]`, n is the `length_name`.
pub data Parameter { name: Text, kind: Type, length_name: Text? = none }

// In a formula about a function, symbol k is the size of its kth parameter.
pub data Signature { line: Int, name: Text, parameters: List<Parameter>, returns: Type? }

pub data Library {
  signature: Signature,
  cost: Formula,
  result_limit: Formula?,
  is_standard: Bool = false,
}

pub data Function { signature: Signature, target: Formula?, body: List<Statement> }

pub data Statement { line: Int, action: Action }

pub type Action =
  | assign(name: Text, value: Expression)
  | set_item(name: Text, index: Expression, value: Expression)
  | append(name: Text, value: Expression)
  | evaluate(Expression)
  | choose(arms: List<Arm>, otherwise: List<Statement>)
  | repeat(Repetition, body: List<Statement>)
  | finish(Expression?)
  | exit_loop
  | next_pass

// An `if` or an `elif`.
pub data Arm { line: Int, condition: Expression, body: List<Statement> }

pub type Repetition = count(Range) | visit(item: Text, source: Expression) | as_long_as(Expression)

// `to` is left out. `reverse` takes the same values in the opposite order.
pub data Range {
  counter: Text,
  from: Expression,
  to: Expression,
  step: Fraction,
  is_reversed: Bool,
}

pub type Expression =
  | number(Fraction)
  | truth(Bool)
  | variable(Text)
  | items(List<Expression>)
  | opposite(Expression)
  | binary(Operator, Expression, Expression)
  | length(Expression)
  | item(source: Expression, index: Expression)
  | slice(source: Expression, from: Expression?, to: Expression?)
  | call(name: Text, arguments: List<Expression>)

pub table Operator | token: Str | precedence: Int {
  either           | "or"       | 1
  both             | "and"      | 2
  equal            | "=="       | 4
  unequal          | "!="       | 4
  below            | "<"        | 4
  at_most          | "<="       | 4
  above            | ">"        | 4
  at_least         | ">="       | 4
  is_in            | "in"       | 4
  add              | "+"        | 5
  subtract         | "-"        | 5
  multiply         | "*"        | 6
  divide           | "/"        | 6
  remainder        | "%"        | 6
}

pub fn Operator.is_arithmetic(self) -> Bool { @precedence >= Operator.add.precedence }

// What formulas call the size of each parameter. A bool has no size.
pub fn Signature.size_names(self) -> List<Text> {
  @parameters.map(parameter => match parameter.kind {
    :int | :nat => parameter.name
    :list => parameter.length_name else "len({parameter.name})"
    :bool => ""
  })
}

// Each way that an exercise may write a size. For `xs: list[n]`, both n and len(xs) will do.
pub fn Signature.size_symbols(self) -> Map<Text, Symbol> {
  var symbols = Map<Text, Symbol>()
  for symbol, name in @size_names() {
    symbols[name] = symbol
    parameter = @parameters[symbol]
    if parameter.kind == :list { symbols["len({parameter.name})"] = symbol }
  }

  symbols
}
