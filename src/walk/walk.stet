// Goes through a function once, following the size of each value, and lists what each line is
// charged for. Both sides of an `if` are charged, as though each were always taken.
part values
part signs
part loops
part carried
part calls
part extremes
part choices
part whiles
part gaps
part survey
part second_scout
part forks
part endings
part climbs
part windows
part ties

import /src/callees { Callee, Extremum, Ordered }
import /src/estimate
import /src/formula { Formula, TooLarge, variable }
import /src/fraction { Fraction, ratio, signed_ratio, whole }
import /src/growth
import /src/methods { Method }
import /src/ranges { Bases }
import /src/recursion/paths { Paths, Waypoint }
import /src/sums
import /src/symbols { Bound, Span, Symbols, Unknown, no_limit_on, too_large }
import /src/syntax { Action, Arm, Expression, Function, Operator, Range, Repetition }
import /src/syntax { Parameter, Signature, Statement, Type }
import /src/tally { Loop }
import /src/term { Symbol }

// One thing that a line pays for, in each pass of `loops`. If it `ends_loop`, they leave out a loop
// that can't go on after it. `steps` and `given` only have to hold in a pass where it takes steps.
// So do the `sizes` of a call's arguments, which are at least 0.
pub data Charge {
  line: Int,
  cause: Text,
  steps: Bound,
  given: List<Formula> = [],
  sizes: List<Formula> = [],
  loops: List<Loop>,
  ends_loop: Bool = false,
  facts: List<Formula>,
}

// A place where the function calls itself, with the size of each argument. `loops` leaves out
// those that only recurse in their last pass.
pub data Site {
  line: Int,
  arguments: List<Formula>,
  facts: List<Formula>,
  nonzero: List<Formula>,
  zeros: List<Symbol>,
  loops: List<Loop>,
}

// The size of a returned value, and what's known there.
pub data Returned { size: Formula, facts: List<Formula> }

// Something that may be bounded in several ways: a line's loop, or one of its calls of `min` and
// `max`, which are numbered from 1.
pub data Place { line: Int, call: Int = 0 }

// Which of the ways to use at each place. It's otherwise the first.
pub type Picks = Map<Place, Size>

// If a walk `uses_signs`, an int is read as a nat wherever it's known not to be negative. If it
// `keeps_widths`, a count such as hi - lo isn't raised to hi where they're known to be in order. A
// parameter with a base is taken to be at least that, and its symbol is how far above.
pub data Approach {
  method: Method,
  picks: Picks = Map(),
  uses_signs: Bool = false,
  keeps_widths: Bool = false,
  bases: Bases = Map(),
}

pub data Findings {
  approach: Approach,
  symbols: Symbols,
  parameters: List<Formula>,  // What each one equals. For an int, that isn't just its size.
  first_local: Symbol,        // The parameters' values mention only the symbols before this one.
  below_zero: List<Symbol>,   // Each stands for how far an int is below 0.
  charges: List<Charge>,
  returns: List<Returned>,
  result: Span,
  sites: List<Site>,
  paths: Paths,
  indirect: Unknown?,       // A call that leads back to this function through another.
  endings: Map<Int, Text>,  // Why the `while` loop at each line ends, if it's known to.
  ways: Map<Place, Size>,   // How many there are, at each place that has several.
  has_widths: Bool,         // Whether a walk that `keeps_widths` would find any to keep.
}

// `size` equals a number's value or a list's length. A bool's is 0.
data Value { kind: Type, size: Formula }

// Each fact is a whole number that's at least 0. Those in `nonzero` aren't 0, but may be negative.
// `zeros` has the below_zero symbol of each int that can't be negative. `forks` names those that
// every path to here went through.
data Known {
  facts: List<Formula> = [],
  nonzero: List<Formula> = [],
  zeros: List<Symbol> = [],
  forks: List<Symbol> = [],
}

// How things stand at one point in the function.
data State {
  values: Map<Text, Value> = Map(),
  known: Known = Known {},
  waypoint: Waypoint = paths.start,
}

data Jump { state: State, is_break: Bool }

// A walk is `surveyed` while it's in a loop that has been scouted. A `plain` one takes no Notes.
table Mode     | is_scout: Bool {
  plain        | false
  surveyed     | false
  first_scout  | true
  second_scout | true
}

// The function that's walked, and those that it may call.
data Subject { name: Text, promise: Formula?, callees: read Map<Text, Callee> }

// What some of the symbols were made for.
data Origins {
  first_local: Symbol = 0,  // Those before this one were made for the parameters.
  ints: Map<Symbol, Formula> = Map(),  // The value that each below_zero symbol is part of.
  extremes: Map<Symbol, Extreme> = Map(),  // The `min` or `max` that each of these was made for.
  unsettled: Set<Symbol> = Set(),  // These may get a limit once their loop's body has been walked.
}

// What the walk's Findings will be made from. A scout's is thrown away.
data Found {
  charges: List<Charge> = [],
  returns: List<Returned> = [],
  sites: List<Site> = [],
  paths: Paths = Paths(),
  indirect: Unknown? = none,
  reasons: Map<Int, Reason> = Map(),  // Why the `while` loop at each line ends.
  ways: Map<Place, Size> = Map(),
  has_widths: Bool = false,
}

// What a pass did, in the detail that only a surveyed loop needs.
data Notes {
  forks: List<Fork> = [],
  moves: List<Move> = [],
  sweeps: List<Sweep> = [],
  products: List<[Formula; 2]> = [],  // The two sides of each product that a second scout sees.
}

type Walker {
  subject: Subject,
  approach: Approach,
  mode: Mode = :plain,
  symbols: Symbols,
  origins: Origins = Origins {},
  stops: Set<Symbol> = Set(),  // Each is how far a `while` loop's counter had got when it ended.
  line: Int,
  facts: List<Formula> = [],  // What's known at the start of that line.
  loops: List<Loop> = [],
  jumps: List<Jump> = [],  // Each `break` and `continue` so far in the innermost loop.
  assignments: List<(Text, Formula)> = [],  // Each size that has been given to a variable.
  found: Found = Found {},
  notes: Notes = Notes {},
}

// If there's a `promise`, a recursive call is supposed to return a size that's at most that, or 0.
pub fn walk(
  function: Function,
  callees: Map<Text, Callee>,
  approach: Approach,
  promise: Formula? = none,
) -> Findings {
  signature = function.signature
  var walker = Walker {
    subject: Subject { name: signature.name, promise, callees },
    approach,
    symbols: Symbols(signature.size_names()),
    line: signature.line,
  }

  start = walker.enter(signature, approach.bases)
  parameters = signature.parameters.map(parameter => start.value(parameter.name).size)
  walker.origins.first_local = walker.symbols.next()
  _ = walker.walk_block(function.body, start)
  returned = walker.found.returns.map(each => each.size)
  result = walker.span_of(returned, walker.symbols.size_count)
  endings = walker.explanations()
  Walker { symbols, origins, found, .. } = take walker
  Found { charges, returns, sites, paths, indirect, ways, has_widths, .. } = take found
  Findings {
    approach,
    symbols,
    parameters,
    first_local: origins.first_local,
    below_zero: origins.ints.keys(),
    charges,
    returns,
    result,
    sites,
    paths,
    indirect,
    endings,
    ways,
    has_widths: has_widths and approach.method.finds_widths,
  }
}

fn Walker.enter(edit self, signature: Signature, bases: Bases) -> State {
  var state = State {}
  for symbol, parameter in signature.parameters {
    name = parameter.name
    size = ranges.size_of(symbol, bases)
    state.values[name] = match parameter.kind {
      :nat => number(size)
      :int if ranges.is_end(symbol, bases) => number(size)
      :int => {
        why = @unknown("`{name}` may be far below 0. If it can't be, declare it a `nat`")
        @new_int(size, name, why)
      }
      :list => Value { kind: :list, size }
      :bool => truth()
    }

    if parameter.length_name is some(length) { state.values[length] = number(size) }
  }

  state
}

fn Walker.unknown(self, reason: Str) -> Bound { :unknown(Unknown { line: @line, reason }) }

// Returns the way that's picked for this place. A walk that reads ints differently may have fewer.
fn Walker.pick<T: Copy>(edit self, place: Place, ways: [T]) -> T? {
  if ways.size > 1 { @found.ways[place] = ways.size }
  ways.get(@approach.picks.get(place) else 0) else ways.first()
}

fn Walker.move_to(edit self, line: Int, state: State) {
  @line = line
  @facts = state.known.facts
}

fn Walker.charge(
  edit self,
  cause: Str,
  take steps: Bound,
  take given: List<Formula> = [],
  sizes: [Formula] = [],
) {
  @found.charges.push(Charge {
    line: @line,
    cause,
    steps,
    given,
    sizes,
    loops: @loops,
    facts: @facts,
  })
}

fn Walker.charge_step(edit self, cause: Str) { @charge(cause, :at_most(formula.number(1))) }

// Returns the state at the end of the block, or none if it never gets there.
fn Walker.walk_block(edit self, block: [Statement], take state: State) -> State? {
  var starts = List<Progress>()
  for statement in block {
    @move_to(statement.line, state)
    starts.push(Progress { charges: @found.charges.size, jumps: @jumps.size })
    state = @walk_action(statement.action, state) else {
      @charge_once(starts)
      return none
    }
  }

  state
}

fn Walker.walk_action(edit self, action: Action, take state: State) -> State? {
  if action is not :choose(_, _) and action is not :repeat(_, _) { @charge_step("the statement") }
  match action {
    :assign(name, expression) => {
      first_new = @symbols.next()
      value = @evaluate(expression, edit state)
      if @symbols.next() > first_new and value.size == variable(@symbols.next() - 1) {
        @symbols.rename(@symbols.next() - 1, size_name(value.kind, name))
      }

      @assign(name, value, edit state)
    }
    :set_item(_, index, item) => {
      _ = @evaluate(index, edit state)
      _ = @evaluate(item, edit state)
    }
    :append(name, item) => {
      _ = @evaluate(item, edit state)
      longer = Value { kind: :list, size: state.value(name).size.plus(1) }
      @assign(name, longer, edit state)
    }
    :evaluate(call) => _ = @evaluate(call, edit state)
    :choose(arms, otherwise) => return @walk_choice(arms, otherwise, state)
    :repeat(repetition, body) if @mode.is_scout => @pass_over(repetition, body, edit state)
    :repeat(repetition, body) => @walk_loop(repetition, body, edit state)
    :finish(result) => {
      if result is some(expression) {
        value = @evaluate(expression, edit state)
        @found.returns.push(Returned { size: value.size, facts: state.known.facts })
      }

      return none
    }
    :exit_loop | :next_pass => {
      @jumps.push(Jump { state, is_break: action is :exit_loop })
      return none
    }
  }

  state
}

fn Walker.assign(edit self, name: Str, take value: Value, edit state: State) {
  @assignments.push((name, value.size))
  if @mode == :surveyed and state.values.has(name) {
    @notes.moves.push(Move {
      name,
      change: value.size.sub(state.value(name).size),
      known: state.known,
    })
  }

  state.values[name] = value
}

fn State.value(self, name: Str) -> Value {
  value = @values.get(name) else panic("the checker has seen that a variable has a value")
  Value { kind: value.kind, size: value.size.without(@known.zeros) }
}

fn Walker.walk_choice(edit self, arms: [Arm], otherwise: [Statement], take state: State) -> State? {
  first_line = @line
  first_local = @symbols.next()
  known_before = state.known
  var ends = List<State>()
  for arm in arms {
    @move_to(arm.line, state)
    @charge_step("the test")
    outcome = @test(arm.condition, edit state)
    taken = State { ..state, known: outcome.if_true }
    if @walk_block(arm.body, taken) is some(end) { ends.push(end) }
    state.known = outcome.if_false
  }

  if @walk_block(otherwise, state) is some(end) { ends.push(end) }
  @line = first_line
  @merge(ends, known_before, first_local)
}

// Returns a state that stands for any one of `ends`, if there are any. Their paths parted when
// `first_local` was the next symbol.
fn Walker.merge(
  edit self,
  take ends: List<State>,
  take known_before: Known,
  first_local: Symbol,
) -> State? {
  if ends.size <= 1 { return ends.pop() }

  var fork = Fork {
    first: @symbols.next(),
    branches: ends.map(end => Branch {
      facts: end.known.facts[known_before.facts.size..],
      forks: end.known.forks[known_before.forks.size..],
    }),
  }

  var merged = State {
    known: known_before,
    waypoint: @found.paths.join(ends.map(end => end.waypoint)),
  }

  for symbol in ends[0].known.zeros {
    if ends.all(end => end.known.zeros.has(symbol)) { merged.known.add_zero(symbol) }
  }

  for name, value in ends[0].values {
    values = ends.filter_map(end => end.values.get(name))
    if values.size < ends.size { continue }
    if values.all(other => other == value) {
      merged.values[name] = value
    } else {
      sizes = ends.map(end => end.value(name).size)
      symbol = @symbols.next()
      any_of = @value_within(@span_of(sizes, first_local), value.kind, name)
      if @mode != :plain and any_of.size.mentions(symbol) { fork.tie(symbol, any_of.size, sizes) }
      merged.values[name] = any_of
    }
  }

  if @mode != :plain { @add_fork(fork, edit merged.known) }
  merged
}
