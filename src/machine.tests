// A plain interpreter that counts steps, written from COST-MODEL.txt and LANGUAGE.md. It shares the
// parser with the analyzer, and nothing else.
//
// It remembers what each call returned and took, and charges for a list without going through it.
// So a recursion can run at sizes where log(n) is 60, and far beyond any constant in its bound.
import ./checker
import ./items { Items }
import ./samples { binary_digits }
import ./syntax { Action, Exercise, Expression, Function, Operator, Repetition }
import ./syntax { Signature, Statement }
import ./written { Sum }

pub type Datum = number(Int) | truth(Bool) | list(Items) | nothing

// An exercise, with its own libraries as their declarations read.
pub data Program { exercise: Exercise, declared: Map<Text, Declared> }
pub data Declared { signature: Signature, result_limit: Sum?, cost: Sum }

// The steps taken at each line.
pub type Steps = Map<Int, i128>

// The run met an error, or outgrew this interpreter. Either way, it took at least the steps so far.
data Stopped {}

const max_number = 1 << 61
const max_steps: i128 = i128(max_number) * max_number
const max_calls_deep = 120

type Flow = onward | broke | continued | returned(Datum)
type Variables = Map<Text, Datum>

// `result` is none if the call stopped.
data Outcome { result: Datum?, steps: Steps }

// `name`, `line` and `steps` are those of the innermost call.
type Machine {
  program: read Program,
  name: Text,
  line: Int = 0,
  steps: Steps = Map(),
  depth: Int = 0,
  fuel: Int = 20_000,  // The work that's left for this interpreter, whatever it charges.
  outcomes: Map<(Text, List<Datum>), Outcome> = Map(),
}

pub fn load(source: Str) -> Program {
  exercise = checker.load(source)
  var declared = Map<Text, Declared>()
  for library in exercise.libraries {
    name = library.signature.name
    line = source.lines().first_where(line => line.starts_with("library {name}(")) else continue
    (head, cost) = line.cut_text(" costs ")
    limit = (head.cut_text("->").1 else "").cut('[').1
    names = library.signature.size_names()
    declared[name] = Declared {
      signature: library.signature,
      result_limit: limit.map(text => written.read(text.trim_suffix("]"), names)),
      cost: written.read(cost else panic("a library has a cost"), names),
    }
  }

  Program { exercise, declared }
}

// The size of each argument, as a formula means it.
pub fn sizes(arguments: [Datum]) -> List<Int> {
  arguments.map(argument => match argument {
    :number(value) => max(value, 0)
    :list(list) => list.size
    :truth(_) | :nothing => 0
  })
}

// Returns the steps taken at each line of the function. A call's steps count toward the line that
// made it, unless the function is calling itself.
pub fn run(program: Program, name: Str, arguments: [Datum]) -> Steps {
  var machine = Machine { program, name }
  _ = machine.call(name, arguments) catch Stopped(_) { :nothing }
  machine.steps
}

fn Machine.use_fuel(edit self, amount: Int) {
  @fuel -= amount
  if @fuel < 0 { fail Stopped {} }
}

fn Machine.charge(edit self, steps: i128) {
  @steps.get_or_insert(@line, 0) += steps
  @use_fuel(1)
}

fn Machine.call(edit self, name: Str, arguments: [Datum]) -> Datum {
  program = @program
  if program.declared.get(name) is some(declared) { return @call_declared(declared, arguments) }
  function = program.exercise.functions.first_where(known => known.signature.name == name)
    else return @call_library(name, arguments)

  key: (Text, List<Datum>) = (name, arguments)
  if not @outcomes.has(key) {
    caller = (replace(edit @name, name), @line, replace(edit @steps, Map()))
    result: Datum? = @run_function(function, arguments) catch Stopped(_) { none }
    @outcomes[key] = Outcome { result, steps: @steps }
    (@name, @line, @steps) = caller
  }

  outcome = @outcomes.get(key) else panic("it has just been saved")
  for line, steps in outcome.steps {
    @steps.get_or_insert(if name == @name { line } else { @line }, 0) += min(steps, max_steps)
  }

  if @steps.any((_, steps) => steps > max_steps) { fail Stopped {} }
  outcome.result else fail Stopped {}
}

fn Machine.run_function(edit self, function: Function, arguments: [Datum]) -> Datum {
  check_nats(function.signature, arguments)
  var variables = Variables()
  for at, parameter in function.signature.parameters {
    variables[parameter.name] = arguments[at]
    if parameter.length_name is some(length) {
      variables[length] = :number(arguments[at].items().size)
    }
  }

  if @depth == max_calls_deep { fail Stopped {} }
  @depth += 1
  flow = @run_block(function.body, edit variables)
  @depth -= 1

  result: Datum = if flow is :returned(value) { value } else { :nothing }
  if function.signature.returns is not none and result == :nothing { fail Stopped {} }
  if function.signature.returns == :nat { _ = result.nat() }
  result
}

fn check_nats(signature: Signature, arguments: [Datum]) {
  for at, parameter in signature.parameters {
    if parameter.kind == :nat { _ = arguments[at].nat() }
  }
}

// A library of the exercise's own returns the most that it may, or now and then less.
fn Machine.call_declared(edit self, declared: Declared, arguments: [Datum]) -> Datum {
  check_nats(declared.signature, arguments)
  given = sizes(arguments)
  @charge(whole_value(declared.cost, given))
  most = if declared.result_limit is some(limit) { whole_value(limit, given) } else { 50 }
  size = if given.sum(each => each % 4) % 4 == 3 { most / 3 } else { most }
  @within_limits(match declared.signature.returns {
    some(:list) => :list(items.filled(size, 4))
    some(:nat | :int) => :number(size)
    some(:bool) => :truth(true)
    none => :nothing
  })
}

fn whole_value(formula: Sum, given: [Int]) -> Int {
  value = formula.value(given) catch written.Astronomical(_) { fail Stopped {} }
  value.floor().to_int() else fail Stopped {}
}

fn Machine.call_library(edit self, name: Str, arguments: [Datum]) -> Datum {
  (cost, result): (i128, Datum) = match (name, arguments) {
    ("print", _) => (1, :nothing)
    ("abs", [:number(x)]) => (1, :number(x.abs()))
    ("min", [:number(a), :number(b)]) => (1, :number(min(a, b)))
    ("max", [:number(a), :number(b)]) => (1, :number(max(a, b)))
    ("sum", [:list(xs)]) => (xs.size, :number(xs.sum() else fail Stopped {}))
    ("smallest", [:list(xs)]) => (xs.size, :number(xs.sorted().get(0) else 0))
    ("largest", [:list(xs)]) => (xs.size, :number(xs.sorted().get(xs.size - 1) else 0))
    ("equal", [:list(xs), :list(ys)]) => (xs.size, :truth(xs == ys))
    ("reversed", [:list(xs)]) => (xs.size, :list(xs.reversed()))
    ("insert", [:list(xs), at, :number(item)]) =>
      (xs.size + 1, :list(splice(xs, at.nat(), at.nat(), [item])))
    ("remove", [:list(xs), at]) => (xs.size, :list(splice(xs, at.nat(), at.nat() + 1, [])))
    ("filled", [size, :number(item)]) => (size.nat(), :list(items.filled(size.nat(), item)))
    ("count", [:list(xs), :number(item)]) => (xs.size, :number(xs.count(x => x == item)))
    ("sort", [:list(xs)]) => (i128(xs.size) * binary_digits(xs.size), :list(xs.sorted()))
    ("merge", [:list(xs), :list(ys)]) => (xs.size + ys.size, :list(xs.join(ys).sorted()))
    ("lower_bound", [:list(xs), :number(item)]) =>
      (binary_digits(xs.size), :number(xs.count(x => x < item)))
    else => panic("this interpreter has no {name}")
  }

  @charge(cost)
  @within_limits(result)
}

// Returns the list with `middle` in place of from..to.
fn splice(list: Items, from: Int, to: Int, middle: [Int]) -> Items {
  if to > list.size { fail Stopped {} }
  list.slice(0, from).join(items.of(middle)).join(list.slice(to, list.size))
}

fn Machine.within_limits(edit self, take value: Datum) -> Datum {
  if value is :number(number) and not (-max_number <= number <= max_number) { fail Stopped {} }
  if value is :list(list) {
    if list.size > max_number { fail Stopped {} }
    @use_fuel(list.run_count())
  }

  value
}

fn Machine.run_block(edit self, block: [Statement], edit variables: Variables) -> Flow {
  for statement in block {
    @line = statement.line
    flow = @act(statement.action, edit variables)
    if flow != :onward { return flow }
  }

  :onward
}

fn Machine.act(edit self, action: Action, edit variables: Variables) -> Flow {
  if action is not :choose(_, _) and action is not :repeat(_, _) { @charge(1) }
  match action {
    :assign(name, value) => variables[name] = @evaluate(value, variables)
    :set_item(name, index, value) => {
      list = @evaluate(:variable(name), variables).items()
      at = @evaluate(index, variables).nat()
      item = @evaluate(value, variables).int()
      variables[name] = :list(splice(list, at, at + 1, [item]))
    }
    :append(name, value) => {
      var list = @evaluate(:variable(name), variables).items()
      list.add(@evaluate(value, variables).int(), 1)
      variables[name] = :list(list)
    }
    :evaluate(value) => _ = @evaluate(value, variables)
    :choose(arms, otherwise) => {
      for arm in arms {
        @line = arm.line
        @charge(1)
        if @evaluate(arm.condition, variables) == :truth(true) {
          return @run_block(arm.body, edit variables)
        }
      }

      return @run_block(otherwise, edit variables)
    }
    :repeat(repetition, body) => return @run_loop(repetition, body, edit variables)
    :finish(some(value)) => return :returned(@evaluate(value, variables))
    :finish(none) => return :returned(:nothing)
    :exit_loop => return :broke
    :next_pass => return :continued
  }

  :onward
}

fn Machine.run_loop(
  edit self,
  repetition: Repetition,
  body: [Statement],
  edit variables: Variables,
) -> Flow {
  header = @line
  var counter = "", values = List<Int>()
  if repetition is not :as_long_as(_) { @charge(1) }
  if repetition is :visit(item, source) {
    counter = item
    list = @evaluate(source, variables).items()
    if list.size > @fuel { fail Stopped {} }
    values = list.reversed().list()
  } else if repetition is :count(range) {
    counter = range.counter
    var next = @evaluate(range.from, variables).int()
    to = @evaluate(range.to, variables).int()
    if to - next > @fuel { fail Stopped {} }
    while next < to {
      values.push(next)
      next += range.step.to_int() else fail Stopped {}
    }

    if not range.is_reversed { values.reverse() }
  }

  loop {
    @line = header
    if repetition is :as_long_as(condition) {
      @charge(1)
      if @evaluate(condition, variables) == :truth(false) { return :onward }
    } else {
      variables[counter] = :number(values.pop() else return :onward)
      @charge(1)
    }

    flow = @run_block(body, edit variables)
    if flow == :broke { return :onward }
    if flow is :returned(_) { return flow }
  }
}

fn Machine.evaluate(edit self, expression: Expression, variables: Variables) -> Datum {
  match expression {
    :number(value) => :number(value.to_int() else fail Stopped {})
    :truth(value) => :truth(value)
    :variable(name) => variables.get(name) else panic("{name} has no value")
    :items(parts) => {
      values = parts.map(part => @evaluate(part, variables).int())
      @new_list(items.of(values))
    }
    :opposite(condition) => :truth(@evaluate(condition, variables) == :truth(false))
    :binary(operator, left, right) => {
      first = @evaluate(left, variables)
      if (operator, first) is (:both, :truth(false)) | (:either, :truth(true)) { return first }
      second = @evaluate(right, variables)
      @operate(operator, first, second)
    }
    :length(source) => :number(@evaluate(source, variables).items().size)
    :item(source, index) => {
      list = @evaluate(source, variables).items()
      :number(list.get(@evaluate(index, variables).int()) else fail Stopped {})
    }
    :slice(source, from, to) => {
      list = @evaluate(source, variables).items()
      start = if from is some(index) { @evaluate(index, variables).int() } else { 0 }
      end = if to is some(index) { @evaluate(index, variables).int() } else { list.size }
      if not (0 <= start <= end <= list.size) { fail Stopped {} }
      @new_list(list.slice(start, end))
    }
    :call(name, arguments) => {
      values = arguments.map(argument => @evaluate(argument, variables))
      @call(name, values)
    }
  }
}

fn Machine.new_list(edit self, take list: Items) -> Datum {
  @charge(list.size)
  @within_limits(:list(list))
}

fn Machine.operate(edit self, operator: Operator, left: Datum, right: Datum) -> Datum {
  if operator is :divide | :remainder and right.int() < 1 { fail Stopped {} }
  result: Datum = match operator {
    :both | :either => right
    :equal => :truth(left == right)
    :unequal => :truth(left != right)
    :below => :truth(left.int() < right.int())
    :at_most => :truth(left.int() <= right.int())
    :above => :truth(left.int() > right.int())
    :at_least => :truth(left.int() >= right.int())
    :is_in => {
      @charge(right.items().size)
      :truth(right.items().count(item => item == left.int()) > 0)
    }
    :add if left is :list(list) => @new_list(list.join(right.items()))
    :add => :number(left.int() + right.int())
    :subtract => :number(left.int() - right.int())
    :multiply => :number(left.int().checked_mul(right.int()) else fail Stopped {})
    :divide => :number(left.int().floor_div(right.int()))
    :remainder => :number(left.int().floor_mod(right.int()))
  }

  @within_limits(result)
}

fn Datum.int(self) -> Int {
  if self is :number(value) { value } else { panic("expected a number") }
}

fn Datum.nat(self) -> Int {
  if @int() < 0 { fail Stopped {} } else { @int() }
}

fn Datum.items(self) -> Items {
  if self is :list(list) { list } else { panic("expected a list") }
}

test "steps are counted as the cost model says" {
  program = load("""
    function unique(xs: list) -> list:
        seen = []
        for x in xs:
            if x not in seen:
                seen = seen + [x]
        return sorted(seen)
    function sorted(xs: list) -> list:
        return sort(xs)
    """)

  // Line 4 searches 0, 1 and 2 items. Line 5 makes lists of 1 and 1 items, and then of 1 and 2.
  expect run(program, "unique", [:list(items.of([7, 5, 7]))])
    == Map.of_pairs([(2, 1), (3, 1 + 3), (4, 3 + 3), (5, 2 + 5), (6, 1 + 1 + 2 * 2)])
}

test "a recursion is counted at a size that could never really run" {
  program = load("""
    function split(xs: list[n]):
        if n > 1:
            split(xs[..n / 2])
            split(xs[n / 2..])
    """)

  // There are n - 1 calls that recurse, and each of the 60 levels copies n / 2 items on each line.
  n = 1 << 60
  copying = i128(30) * n + n - 1
  expect run(program, "split", [:list(items.filled(n, 7))])
    == Map.of_pairs([(2, i128(2 * n - 1)), (3, copying), (4, copying)])
}
