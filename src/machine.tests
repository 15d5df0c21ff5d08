// A plain interpreter that counts steps, written from COST-MODEL.txt and LANGUAGE.md. It shares the
// parser with the analyzer, and nothing else.
import ./checker
import ./samples { binary_digits }
import ./syntax { Action, Exercise, Expression, Operator, Repetition, Statement }

pub type Datum = number(Int) | truth(Bool) | list(List<Int>) | nothing

// The run met an error, or outgrew this interpreter. Either way, it took at least the steps so far.
data Stopped {}

type Flow = onward | broke | continued | returned(Datum)
type Variables = Map<Text, Datum>

type Machine {
  exercise: read Exercise,
  subject: Text,
  line: Int = 0,
  depth: Int = 0,
  fuel: Int = 20_000,
  steps: Map<Int, Int> = Map(),
}

// Returns the steps taken at each line of the function. A call's steps count toward the line that
// made it, unless the function is calling itself.
pub fn run(exercise: Exercise, name: Str, arguments: [Datum]) -> Map<Int, Int> {
  var machine = Machine { exercise, subject: name }
  _ = machine.call(name, arguments) catch Stopped(_) { :nothing }
  machine.steps
}

fn Machine.charge(edit self, steps: Int) {
  @steps.get_or_insert(@line, 0) += steps
  @fuel -= steps
  if @fuel < 0 { fail Stopped {} }
}

fn Machine.call(edit self, name: Str, arguments: [Datum]) -> Datum {
  exercise = @exercise
  function = exercise.functions.first_where(known => known.signature.name == name)
    else return @call_library(name, arguments)

  var variables = Variables()
  for at, parameter in function.signature.parameters {
    if parameter.kind == :nat { _ = arguments[at].nat() }
    variables[parameter.name] = arguments[at]
    if parameter.length_name is some(length) {
      variables[length] = :number(arguments[at].items().size)
    }
  }

  if @depth == 60 { fail Stopped {} }
  caller_line = @line
  @depth += 1
  flow = @run_block(function.body, edit variables, name == @subject)
  @depth -= 1
  @line = caller_line

  result: Datum = if flow is :returned(value) { value } else { :nothing }
  if function.signature.returns is not none and result == :nothing { fail Stopped {} }
  if function.signature.returns == :nat { _ = result.nat() }
  result
}

fn Machine.call_library(edit self, name: Str, arguments: [Datum]) -> Datum {
  (cost, result): (Int, Datum) = match (name, arguments) {
    ("print", _) => (1, :nothing)
    ("abs", [:number(x)]) => (1, :number(x.abs()))
    ("min", [:number(a), :number(b)]) => (1, :number(min(a, b)))
    ("filled", [size, :number(item)]) => {
      if size.nat() > @fuel { fail Stopped {} }
      (size.nat(), :list(List.filled(size.nat(), item)))
    }
    ("count", [:list(xs), :number(item)]) => (xs.size, :number(xs.count(x => x == item)))
    ("sort", [:list(xs)]) => (xs.size * binary_digits(xs.size), :list(xs.sorted()))
    ("merge", [:list(xs), :list(ys)]) => (xs.size + ys.size, :list((xs + ys).sorted()))
    ("lower_bound", [:list(xs), :number(item)]) =>
      (binary_digits(xs.size), :number(xs.count(x => x < item)))
    else => panic("this interpreter has no {name}")
  }

  @charge(cost)
  result
}

fn Machine.run_block(
  edit self,
  block: [Statement],
  edit variables: Variables,
  is_subject: Bool,
) -> Flow {
  for statement in block {
    if is_subject { @line = statement.line }
    flow = @act(statement.action, edit variables, is_subject)
    if flow != :onward { return flow }
  }

  :onward
}

fn Machine.act(edit self, action: Action, edit variables: Variables, is_subject: Bool) -> Flow {
  if action is not :choose(_, _) and action is not :repeat(_, _) { @charge(1) }
  match action {
    :assign(name, value) => variables[name] = @evaluate(value, variables)
    :set_item(name, index, value) => {
      var items = @evaluate(:variable(name), variables).items()
      at = @evaluate(index, variables).nat()
      item = @evaluate(value, variables).int()
      if at >= items.size { fail Stopped {} }
      items[at] = item
      variables[name] = :list(items)
    }
    :append(name, value) => {
      var items = @evaluate(:variable(name), variables).items()
      items.push(@evaluate(value, variables).int())
      variables[name] = :list(items)
    }
    :evaluate(value) => _ = @evaluate(value, variables)
    :choose(arms, otherwise) => {
      for arm in arms {
        if is_subject { @line = arm.line }
        @charge(1)
        if @evaluate(arm.condition, variables) == :truth(true) {
          return @run_block(arm.body, edit variables, is_subject)
        }
      }

      return @run_block(otherwise, edit variables, is_subject)
    }
    :repeat(repetition, body) => return @run_loop(repetition, body, edit variables, is_subject)
    :finish(some(value)) => return :returned(@evaluate(value, variables))
    :finish(none) => return :returned(:nothing)
    :exit_loop => return :broke
    :next_pass => return :continued
  }

  :onward
}

fn Machine.run_loop(
  edit self,
  repetition: Repetition,
  body: [Statement],
  edit variables: Variables,
  is_subject: Bool,
) -> Flow {
  header = @line
  var counter = "", values = List<Int>()
  if repetition is not :as_long_as(_) { @charge(1) }
  if repetition is :visit(item, source) {
    counter = item
    values = @evaluate(source, variables).items().reversed()
  } else if repetition is :count(range) {
    counter = range.counter
    var next = @evaluate(range.from, variables).int()
    to = @evaluate(range.to, variables).int()
    if to - next > @fuel { fail Stopped {} }
    while next < to {
      values.push(next)
      next += range.step.to_int() else fail Stopped {}
    }

    if not range.is_reversed { values.reverse() }
  }

  loop {
    @line = header
    if repetition is :as_long_as(condition) {
      @charge(1)
      if @evaluate(condition, variables) == :truth(false) { return :onward }
    } else {
      variables[counter] = :number(values.pop() else return :onward)
      @charge(1)
    }

    flow = @run_block(body, edit variables, is_subject)
    if flow == :broke { return :onward }
    if flow is :returned(_) { return flow }
  }
}

fn Machine.evaluate(edit self, expression: Expression, variables: Variables) -> Datum {
  match expression {
    :number(value) => :number(value.to_int() else fail Stopped {})
    :truth(value) => :truth(value)
    :variable(name) => variables.get(name) else panic("{name} has no value")
    :items(items) => {
      values = items.map(item => @evaluate(item, variables).int())
      @new_list(values)
    }
    :opposite(condition) => :truth(@evaluate(condition, variables) == :truth(false))
    :binary(operator, left, right) => {
      first = @evaluate(left, variables)
      if (operator, first) is (:both, :truth(false)) | (:either, :truth(true)) { return first }
      second = @evaluate(right, variables)
      @operate(operator, first, second)
    }
    :length(source) => :number(@evaluate(source, variables).items().size)
    :item(source, index) => {
      items = @evaluate(source, variables).items()
      :number(items.get(@evaluate(index, variables).int()) else fail Stopped {})
    }
    :slice(source, from, to) => {
      items = @evaluate(source, variables).items()
      start = if from is some(index) { @evaluate(index, variables).int() } else { 0 }
      end = if to is some(index) { @evaluate(index, variables).int() } else { items.size }
      if not (0 <= start <= end <= items.size) { fail Stopped {} }
      @new_list(items[start..end])
    }
    :call(name, arguments) => {
      values = arguments.map(argument => @evaluate(argument, variables))
      @call(name, values)
    }
  }
}

fn Machine.new_list(edit self, items: [Int]) -> Datum {
  @charge(items.size)
  :list(items)
}

fn Machine.operate(edit self, operator: Operator, left: Datum, right: Datum) -> Datum {
  if operator is :divide | :remainder and right.int() < 1 { fail Stopped {} }
  result: Datum = match operator {
    :both | :either => right
    :equal => :truth(left == right)
    :unequal => :truth(left != right)
    :below => :truth(left.int() < right.int())
    :at_most => :truth(left.int() <= right.int())
    :above => :truth(left.int() > right.int())
    :at_least => :truth(left.int() >= right.int())
    :is_in => {
      @charge(right.items().size)
      :truth(right.items().has(left.int()))
    }
    :add if left is :list(items) => @new_list(items + right.items())
    :add => :number(left.int() + right.int())
    :subtract => :number(left.int() - right.int())
    :multiply => :number(left.int() * right.int())
    :divide => :number(left.int().floor_div(right.int()))
    :remainder => :number(left.int().floor_mod(right.int()))
  }

  if result is :number(value) and value.abs() > 1_000_000_000 { fail Stopped {} }
  result
}

fn Datum.int(self) -> Int {
  if self is :number(value) { value } else { panic("expected a number") }
}

fn Datum.nat(self) -> Int {
  if @int() < 0 { fail Stopped {} } else { @int() }
}

fn Datum.items(self) -> List<Int> {
  if self is :list(items) { items } else { panic("expected a list") }
}

test "steps are counted as the cost model says" {
  exercise = checker.load("""
    function unique(xs: list) -> list:
        seen = []
        for x in xs:
            if x not in seen:
                seen = seen + [x]
        return sorted(seen)
    function sorted(xs: list) -> list:
        return sort(xs)
    """)

  // Line 4 searches 0, 1 and 2 items. Line 5 makes lists of 1 and 1 items, and then of 1 and 2.
  expect run(exercise, "unique", [:list([7, 5, 7])])
    == Map.of_pairs([(2, 1), (3, 1 + 3), (4, 3 + 3), (5, 2 + 5), (6, 1 + 1 + 2 * 2)])
}
