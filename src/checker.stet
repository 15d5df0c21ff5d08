// Checks an exercise's names and types, so that the analysis can rely on them.
import ./parser
import ./syntax { Action, Arm, Exercise, Expression, Function, Operator, Repetition }
import ./syntax { Library, Signature, Statement, Type }
import ./tokens { Mistake }

pub const standard_library: Str = embed "standard.algo"

// The type of each variable that certainly has a value. A nat counts as an int here.
type Scope = Map<Text, Type>

type Checker {
  signatures: read Map<Text, Signature>,
  returns: Type?,
  line: Int,
  counters: List<Text> = [],
  loop_depth: Int = 0,
}

// Parses and checks an exercise, and adds the standard calls whose names it hasn't used itself.
pub fn load(source: Str) -> Exercise {
  var exercise = parser.parse(source), signatures = Map<Text, Signature>()
  declared = exercise.libraries.map(library => library.signature)
    + exercise.functions.map(function => function.signature)
  for signature in declared.sorted_by(signature => signature.line) {
    if signatures.has(signature.name) { fail declared_twice(signature.line, signature.name) }
    signatures[signature.name] = signature
    _ = parameter_scope(signature)
  }

  for library in parser.parse(standard_library).libraries {
    if signatures.has(library.signature.name) { continue }
    signatures[library.signature.name] = library.signature
    exercise.libraries.push(Library { ..library, is_standard: true })
  }

  for function in exercise.functions { check_function(function, signatures) }
  exercise
}

fn declared_twice(line: Int, name: Str) -> Mistake {
  Mistake { line, message: "`{name}` is declared twice" }
}

fn widened(kind: Type) -> Type {
  if kind == :nat { :int } else { kind }
}

table describe(kind: Type) -> Str {
  :int or :nat => "a number"
  :bool        => "a bool"
  :list        => "a list"
}

fn parameter_scope(signature: Signature) -> Scope {
  var scope = Scope()
  for parameter in signature.parameters {
    if scope.has(parameter.name) { fail declared_twice(signature.line, parameter.name) }
    scope[parameter.name] = widened(parameter.kind)
    if parameter.length_name is some(name) {
      if scope.has(name) { fail declared_twice(signature.line, name) }
      scope[name] = :int
    }
  }

  scope
}

fn check_function(function: Function, signatures: Map<Text, Signature>) {
  signature = function.signature
  var checker = Checker { signatures, returns: signature.returns, line: signature.line }
  _ = checker.check_block(function.body, parameter_scope(signature)) catch TooDeep(_) {
    fail checker.mistake("this expression is too long")
  }
}

fn Checker.mistake(self, message: Str) -> Mistake { Mistake { line: @line, message } }

// Returns the scope at the end of the block, or none if it never gets there.
fn Checker.check_block(edit self, block: [Statement], take scope: Scope) -> Scope? {
  var current: Scope? = scope
  for statement in block {
    @line = statement.line
    before = current.take() else fail @mistake("this line can never run")
    current = @check_action(statement.action, before)
  }

  current
}

fn Checker.check_action(edit self, action: Action, take scope: Scope) -> Scope? {
  match action {
    :assign(name, value) => {
      if @counters.has(name) {
        fail @mistake("`{name}` is set by its loop, and can't be assigned to")
      }

      if scope.get(name) is some(kind) {
        @need(kind, value, scope)
      } else {
        scope[name] = @type_of(value, scope)
      }
    }
    :set_item(name, index, value) => {
      @need(:int, :item(:variable(name), index), scope)
      @need(:int, value, scope)
    }
    :append(name, value) => {
      @need(:list, :variable(name), scope)
      @need(:int, value, scope)
    }
    :evaluate(value) => if value is :call(name, arguments) {
      _ = @check_call(name, arguments, scope)
    }
    :choose(arms, otherwise) => return @check_choice(arms, otherwise, scope)
    :repeat(repetition, body) => @check_loop(repetition, body, scope)
    :finish(value) => {
      match (@returns, value) {
        (some(kind), some(result)) => @need(kind, result, scope)
        (some(kind), none) => fail @mistake("this function has to return {describe(kind)}")
        (none, some(_)) => fail @mistake("to return a value, give the function a type with `->`")
        (none, none) => {}
      }

      return none
    }
    :exit_loop | :next_pass => {
      if @loop_depth == 0 { fail @mistake("this line isn't in a loop") }
      return none
    }
  }

  scope
}

fn Checker.check_choice(edit self, arms: [Arm], otherwise: [Statement], scope: Scope) -> Scope? {
  first_line = @line
  var ends = List<Scope>()
  for arm in arms {
    @line = arm.line
    @need(:bool, arm.condition, scope)
    if @check_block(arm.body, scope) is some(end) { ends.push(end) }
  }

  if @check_block(otherwise, scope) is some(end) { ends.push(end) }
  var common = try ends.pop()
  common.retain((name, _) => ends.all(end => end.has(name)))
  for name, kind in common {
    if ends.any(end => end.get(name) != kind) {
      fail Mistake { line: first_line, message: "the branches give `{name}` different types" }
    }
  }

  common
}

fn Checker.check_loop(edit self, repetition: Repetition, body: [Statement], scope: Scope) {
  match repetition {
    :count(range) => for end in [range.from, range.to] { @need(:int, end, scope) }
    :visit(_, source) => @need(:list, source, scope)
    :as_long_as(condition) => @need(:bool, condition, scope)
  }

  var inner = scope
  outer_counters = @counters.size
  if repetition is :count(syntax.Range { counter, .. }) | :visit(counter, _) {
    if scope.has(counter) {
      fail @mistake("`{counter}` is in use, so this loop needs another name")
    }

    inner[counter] = :int
    @counters.push(counter)
  }

  @loop_depth += 1
  _ = @check_block(body, inner)
  @loop_depth -= 1
  @counters.truncate(outer_counters)
}

fn Checker.need(self, kind: Type, value: Expression, scope: Scope) {
  found = @type_of(value, scope)
  if found != widened(kind) {
    fail @mistake("expected {describe(kind)}, but found {describe(found)}")
  }
}

fn Checker.type_of(self, value: Expression, scope: Scope) -> Type {
  max_depth 500

  match value {
    :number(_) => :int
    :truth(_) => :bool
    :variable(name) => scope.get(name) else fail @mistake("`{name}` may have no value here")
    :items(items) => {
      for item in items { @need(:int, item, scope) }
      :list
    }
    :opposite(condition) => {
      @need(:bool, condition, scope)
      :bool
    }
    :binary(operator, left, right) => @type_of_binary(operator, left, right, scope)
    :length(source) => {
      @need(:list, source, scope)
      :int
    }
    :item(source, index) => {
      @need(:list, source, scope)
      @need(:int, index, scope)
      :int
    }
    :slice(source, from, to) => {
      @need(:list, source, scope)
      if from is some(index) { @need(:int, index, scope) }
      if to is some(index) { @need(:int, index, scope) }
      :list
    }
    :call(name, arguments) => {
      widened(@check_call(name, arguments, scope) else fail @mistake("`{name}` returns nothing"))
    }
  }
}

// The type of `left operator right`, if the operator takes those types.
table result_type(operator: Operator, left: Type, right: Type) -> Type? {
  :either or :both or :equal or :unequal | :bool                         | :bool => :bool
  :equal or :unequal or :below or :at_most or :above or :at_least | :int | :int  => :bool
  :is_in                                 | :int                          | :list => :bool
  :add or :subtract or :multiply or :divide or :remainder | :int         | :int  => :int
  :add                                   | :list                         | :list => :list
  _                                      | _                             | _     => none
}

fn Checker.type_of_binary(
  self,
  operator: Operator,
  left: Expression,
  right: Expression,
  scope: Scope,
) -> Type {
  first = @type_of(left, scope)
  second = @type_of(right, scope)
  result_type(operator, first, second)
    else fail @mistake("`{operator.token}` doesn't take {describe(first)} and {describe(second)}")
}

fn Checker.check_call(self, name: Str, arguments: [Expression], scope: Scope) -> Type? {
  callee =
    @signatures.get(name) else fail @mistake("there's no function or library call named `{name}`")
  if arguments.size != callee.parameters.size {
    fail @mistake("`{name}` takes {callee.parameters.size.with_noun("argument", "arguments")}")
  }

  for at, parameter in callee.parameters { @need(parameter.kind, arguments[at], scope) }
  callee.returns
}
