// Helpers that analyze an exercise, and hold its bounds against the interpreter's counts.
import big { Integer }
import random
import ./analysis { Analysis }
import ./attempts
import ./fraction
import ./growth
import ./items
import ./machine { Datum, Program }
import ./printed { Printed }
import ./report
import ./symbols { Bound }
import ./syntax { Type }
import ./written

// Loops can only run at the first of these. At the last, n log(n) has outgrown 50 n.
const large_sizes: List<Int> = [40, 100, 1 << 12, 1 << 30, 1 << 58, 1 << 58]

// Returns the last function's bound, or why it has none.
pub fn bound_of(source: Str) -> Text {
  last = checked(source)
  bound_text(last.total(), last)
}

// Writes the bound of a function, or of one of its lines.
pub fn bound_text(bound: Bound, function: Analysis) -> Text {
  match bound {
    :at_most(steps) => steps.text(function.signature.size_names())
    :unknown(why) => "unknown at line {why.line}: {why.reason}"
  }
}

// Returns the last function's O(...), or why it has none.
pub fn rate_of(source: Str) -> Text { rate_text(checked(source)) }

pub fn rate_text(function: Analysis) -> Text {
  total = function.total()
  :at_most(steps) = total else return bound_text(total, function)
  growth.text(growth.rate(steps), function.signature.size_names())
}

// Returns the last function of `checked_all`.
pub fn checked(source: Str) -> Analysis {
  checked_all(source).last() else panic("the exercise has no function")
}

// Analyzes the exercise, and returns its functions. It also runs each function on a range of
// inputs, and panics if a line takes more steps than the report says, or the report is at odds with
// itself.
pub fn checked_all(source: Str, runs: Int = 40) -> List<Analysis> {
  program = machine.load(source) catch e { panic("line {e.line}: {e.message}\n{source}") }
  var analyses = attempts.analyze(program.exercise), rng = random.new(source.size)
  if analyses.map(function => (function.signature, function.target))
      != program.exercise.functions.map(function => (function.signature, function.target)) {
    panic("the functions that were analyzed aren't those that were written\n{source}")
  }

  for function in analyses {
    told = report_on(function, source)
    if told.contradiction() is some(complaint) { panic("{complaint}\n{source}") }
    if function.total() is :at_most(steps) {
      rate = growth.text(growth.rate(steps), function.signature.size_names())
      if told.rate != rate { panic("{told.rate} is printed for {rate}\n{source}") }
    }

    for largest in List.filled_by(runs, run => 1 + 16 * run / runs) + large_sizes {
      arguments =
        function.signature.parameters.map(parameter => draw(parameter.kind, largest, edit rng))
      if understated_line(program, function.signature.name, told, arguments) is some(complaint) {
        panic("{complaint}, with {arguments}\n{source}")
      }
    }
  }

  analyses
}

fn draw(kind: Type, largest: Int, edit rng: random.Rng) -> Datum {
  match kind {
    :nat => :number(rng.between(0, largest))
    :int => :number(rng.between(-largest, largest))
    :bool => :truth(rng.chance(0.5))
    :list => {
      // A long list is made of a few runs.
      times = if largest > 100 { rng.between(largest / 16, largest / 3) } else { 1 }
      var list = items.of([])
      for _ in 0..if largest > 100 { 3 } else { rng.between(0, largest) } {
        list.add(rng.between(-3, 12), times)
      }

      :list(list)
    }
  }
}

pub fn report_on(function: Analysis, source: Str) -> Printed {
  printed.read(report.write(function, source.lines()), function.signature.size_names())
}

pub fn understated_line(program: Program, name: Str, told: Printed, arguments: [Datum]) -> Text? {
  sizes = machine.sizes(arguments)
  counts = machine.run(program, name, arguments)
  for line, _ in counts {
    if told.rows.all(row => row.line != line) { return "line {line} ran, but isn't listed" }
  }

  for row in told.rows {
    bound = row.steps else continue
    taken = counts.get(row.line) else 0
    most = bound.value(sizes, rounds_up: true) catch written.Astronomical(_) { continue }
    if most.is_below(fraction.of_integer(Integer.from_i128(taken))) {
      return "line {row.line} took {taken} steps, over {row.text}"
    }
  }

  none
}
