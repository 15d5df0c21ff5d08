// Helpers that analyze an exercise, and hold its bounds against the interpreter's counts.
import random
import ./analysis { Analysis }
import ./checker
import ./fraction { whole }
import ./growth
import ./machine { Datum }
import ./samples { evaluate }
import ./syntax { Exercise, Type }

// Returns the last function's bound, or why it has none.
pub fn bound_of(source: Str) -> Text {
  last = checked(source)
  match last.total() {
    :at_most(steps) => steps.text(last.signature.size_names())
    :unknown(why) => "unknown at line {why.line}: {why.reason}"
  }
}

// Returns the last function's O(...), or why it has none.
pub fn rate_of(source: Str) -> Text {
  last = checked(source)
  match last.total() {
    :at_most(steps) => growth.text(growth.rate(steps), last.signature.size_names())
    :unknown(why) => "unknown at line {why.line}: {why.reason}"
  }
}

// Analyzes the exercise, and returns its last function. It also runs each function on a range of
// inputs, and panics if a line takes more steps than its bound.
pub fn checked(source: Str, runs: Int = 40) -> Analysis {
  exercise = checker.load(source) catch e { panic("line {e.line}: {e.message}\n{source}") }
  var analyses = analysis.analyze(exercise), rng = random.new(source.size)
  for function in analyses {
    for run in 0..runs {
      largest = 1 + 16 * run / runs
      arguments =
        function.signature.parameters.map(parameter => draw(parameter.kind, largest, edit rng))
      if understated_line(exercise, function, arguments) is some(complaint) {
        panic("{complaint}, with {arguments}\n{source}")
      }
    }
  }

  analyses.pop() else panic("the exercise has no function")
}

fn draw(kind: Type, largest: Int, edit rng: random.Rng) -> Datum {
  match kind {
    :nat => :number(rng.between(0, largest))
    :int => :number(rng.between(-largest, largest))
    :bool => :truth(rng.chance(0.5))
    :list => :list(List.filled_by(rng.between(0, largest), _ => rng.between(-3, 12)))
  }
}

pub fn understated_line(exercise: Exercise, function: Analysis, arguments: [Datum]) -> Text? {
  sizes = arguments.map(argument => match argument {
    :number(value) => max(value, 0)
    :list(items) => items.size
    :truth(_) | :nothing => 0
  })

  counts = machine.run(exercise, function.signature.name, arguments)
  for line, _ in counts {
    if function.lines.all(cost => cost.line != line) { return "line {line} ran, but isn't listed" }
  }

  for cost in function.lines {
    :at_most(bound) = cost.steps else continue
    taken = counts.get(cost.line) else 0
    if evaluate(bound, sizes).is_below(whole(taken)) {
      return "line {cost.line} took {taken} steps, over {bound.text(function.signature.size_names())}"
    }
  }

  none
}
