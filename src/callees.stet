// Which functions call which, and what a caller needs to know about each.
import graph
import ./formula { Formula }
import ./fraction { whole }
import ./ranges { Bases }
import ./symbols { Span, no_limit_on }
import ./syntax { Expression, Function, Library, Signature, Statement }
import ./tally { Work }

// `cost` and `result` are in terms of the callee's own sizes.
pub data Callee {
  signature: Signature,
  cost: Cost,
  result: Span,
  extremum: Extremum? = none,
  ordered: Ordered? = none,
}

// What holds for a call in which no argument is below its base, and no base is below 0. Each size
// that has a base is then how far it's above that.
pub data Ordered { bases: Bases, signature: Signature, cost: Cost, result: Span }

// The standard calls that return one of their arguments, and which way the other may move it.
pub table Extremum | direction: Int | symbol_name: Str {
  min              | -1             | "shortfall"
  max              | 1              | "extra"
}

pub type Cost =
  | sum_of(List<Work>)
  | unknown
  | in_progress  // It's being analyzed, so a call of it is recursive.

pub fn of_library(library: Library) -> Callee {
  result = if library.result_limit is some(limit) {
    Span { low: none, high: :at_most(limit) }
  } else {
    unknown_result(library.signature)
  }

  Callee {
    signature: library.signature,
    cost: :sum_of([Work { steps: library.cost }]),
    result,
    extremum: if library.is_standard { Extremum.from_name(library.signature.name) } else { none },
  }
}

pub fn in_progress(signature: Signature) -> Callee {
  Callee { signature, cost: :in_progress, result: unknown_result(signature) }
}

fn unknown_result(signature: Signature) -> Span {
  Span { low: none, high: :unknown(no_limit_on(signature.name, signature.line)) }
}

// Each caller could otherwise have twice the parts of the function that it calls.
const max_separate_parts = 16

// Adds up a function's work, but keeps apart what's worth lifting only once the arguments are
// known. So a loop over low..high costs high - low, and not high, when it's called with i and
// i + 3. Each piece of work comes with its bound.
pub fn condense(works: [(Work, Formula)]) -> List<Work> {
  var settled = formula.zero(), separate = List<(Work, Int)>()
  for (work, bound) in works {
    if separate.find_where(((earlier, _)) => earlier == work) is some(at) {
      separate[at].1 += 1
      continue
    }

    if bound != work.steps
        and work.steps.symbols().size > 1
        and separate.size < max_separate_parts {
      separate.push((work, 1))
    } else {
      settled.increase(bound)
    }
  }

  [Work { steps: settled }]
    + separate.map(((work, times)) => Work { ..work, steps: work.steps.scale(whole(times)) })
}

// Returns the functions' positions, with callees before their callers. Functions that call each
// other are in one group.
pub fn callees_first(functions: [Function]) -> List<List<Int>> {
  positions = Map.of_pairs(List.filled_by(functions.size, at => (functions[at].signature.name, at)))
  var edges = List<(Int, Int)>()
  for at, function in functions {
    var names = Set<Text>()
    collect_calls(function.body, edit names)
    for name in names {
      if positions.get(name) is some(callee) { edges.push((at, callee)) }
    }
  }

  graph.strongly_connected_components(List.filled_by(functions.size, at => at), edges)
}

pub fn called_by(functions: [Function]) -> Set<Text> {
  var names = Set<Text>()
  for function in functions { collect_calls(function.body, edit names) }
  names
}

fn collect_calls(block: [Statement], edit names: Set<Text>) {
  for statement in block {
    match statement.action {
      :assign(_, value) | :append(_, value) | :evaluate(value) | :finish(some(value)) =>
        collect_in(value, edit names)
      :set_item(_, index, value) => {
        collect_in(index, edit names)
        collect_in(value, edit names)
      }
      :choose(arms, otherwise) => {
        for arm in arms {
          collect_in(arm.condition, edit names)
          collect_calls(arm.body, edit names)
        }

        collect_calls(otherwise, edit names)
      }
      :repeat(repetition, body) => {
        match repetition {
          :count(range) => {
            collect_in(range.from, edit names)
            collect_in(range.to, edit names)
          }
          :visit(_, value) | :as_long_as(value) => collect_in(value, edit names)
        }

        collect_calls(body, edit names)
      }
      :finish(none) | :exit_loop | :next_pass => {}
    }
  }
}

fn collect_in(expression: Expression, edit names: Set<Text>) {
  if expression is :call(name, _) { names.add(name) }
  match expression {
    :call(_, parts) | :items(parts) => for part in parts { collect_in(part, edit names) }
    :opposite(inner) | :length(inner) => collect_in(inner, edit names)
    :binary(_, left, right) | :item(left, right) => {
      collect_in(left, edit names)
      collect_in(right, edit names)
    }
    :slice(source, from, to) => {
      collect_in(source, edit names)
      if from is some(index) { collect_in(index, edit names) }
      if to is some(index) { collect_in(index, edit names) }
    }
    :number(_) | :truth(_) | :variable(_) => {}
  }
}
