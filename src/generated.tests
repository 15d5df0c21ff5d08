// Makes up exercises, and checks that no line of one takes more steps than its bound.
import random
import ./analysis
import ./checker
import ./checks
import ./machine { Datum }
import ./verdict

// A way to recurse: a base case's test, and the arguments that a recursive call may have. Any base
// case may be paired with any of the calls, so many of the results never end.
data Recursion { base_cases: List<Text>, calls: List<Text> }

const recursions: List<Recursion> = [
  Recursion {
    base_cases: ["a == 0", "a <= 1", "a < 3", "a == 0 or a == 1", "a < 2 or k > b"],
    calls: [
      "xs, a - 1, b, k",
      "xs, a - 2, b, -k",
      "xs + [1], a - 1, b + 2, k + 1",
      "ys, a - 1, b, k",
    ],
  },
  Recursion {
    base_cases: ["a == 0", "a <= 1", "a < 3", "a < 5"],
    calls: [
      "xs, a / 2, b, k",
      "xs, a - a / 2, b, k",
      "xs, 2 * a / 3, b / 2, k",
      "xs, a / 3 + 1, b, k",
    ],
  },
  Recursion {
    base_cases: ["n == 0", "n <= 1", "n < 4"],
    calls: ["xs[..n / 2], a, b, k", "xs[n / 2..], a, b, k", "xs[n / 3..], a, b, k"],
  },
  Recursion {
    base_cases: ["n == 0", "n <= 1"],
    calls: ["xs[1..], a, b, k", "xs[..n - 2], a + 1, b, k"],
  },
  Recursion {
    base_cases: ["a >= b", "b - a < 2", "a > b"],
    calls: ["xs, a, (a + b) / 2, k", "xs, (a + b) / 2, b, k", "xs, (a + b) / 2 + 1, b, k"],
  },
  Recursion {
    base_cases: ["a > k", "a + 2 >= k"],
    calls: ["xs, a, b, (a + k) / 2 - 1", "xs, (a + k) / 2 + 1, b, k"],
  },
  Recursion {
    base_cases: ["a >= n", "a > n + 2"],
    calls: ["xs, a + 1, b, k", "xs, a + 3, b + 1, k"],
  },
  Recursion {
    base_cases: ["k < 0", "k <= -3", "k < 2"],
    calls: ["xs, a, b, k - 1", "xs, a, b, k - 4"],
  },
  Recursion {
    base_cases: ["k < 0", "k <= -3", "k < 2"],
    calls: ["xs, a, b, k / 2", "xs, a, b, k / 2 - 2"],
  },
  Recursion { base_cases: ["a == 0 or b == 0"], calls: ["xs, a - 1, b, k", "xs, a, b - 1, k"] },
]

// A way to write a `while` loop with the counters U and V, and any number N. Any start may be
// paired with any test and any moves, so many of the results never end.
data WhileForm { starts: List<Text>, tests: List<Text>, moves: List<Text> }

const while_forms: List<WhileForm> = [
  WhileForm {
    starts: ["U = 0", "U = 0", "U = N"],
    tests: ["U < N", "U <= N", "U != n", "U < n / 2", "2 * U < N", "U != b / 2", "not U >= a"],
    moves: ["U += 1", "U += 1", "U += 2", "U += 3", "U += b + 1", "U += N", "U += 1;V += 2"],
  },
  WhileForm {
    starts: ["U = n", "U = k", "U = N"],
    tests: ["U > 0", "U >= 0", "U != 0", "U > 1", "U > N", "U / 3 > 0"],
    moves: [
      "U -= 1", "U -= 2", "U /= 2", "U /= 3", "U = (U + 1) / 2", "U = 2 * U / 3", "U /= b + 2",
    ],
  },
  WhileForm {
    starts: ["U = 0;V = n", "U = a;V = b", "U = N;V = N"],
    tests: ["U < V", "U <= V", "U != V", "V - U > 1"],
    moves: [
      "U += 1",
      "V -= 1",
      "U += 1;V -= 1",
      "U = (U + V) / 2 + 1",
      "U = (U + V) / 2",
      "V = (U + V) / 2",
      "V = (U + V) / 2 - 1",
      "U += 2;V += 1",
    ],
  },
  WhileForm {
    starts: ["U = 0;V = 0", "U = N;V = 0"],
    tests: ["U < n and V < b", "U < N and V <= a", "U != a and V != b", "U + V < n + b"],
    moves: ["U += 1;ys.append(1)", "V += 1;ys.append(1)", "V += 2;p += 1", "U += 1;V += 1"],
  },
  WhileForm {
    starts: ["U = 1", "U = 2", "U = 0", "U = N"],
    tests: ["U < N", "2 * U + 1 <= a", "U * U <= N", "U * U < b", "(U + 1) * (U + 1) <= a"],
    moves: ["U *= 2", "U *= 3", "U = 2 * U + 1", "U += 1", "U += 2", "U += U / 2 + 1"],
  },
  WhileForm {
    starts: ["zs = xs", "U = 0"],
    tests: ["len(zs) > 0", "len(zs) != 0", "len(zs) > 1", "len(zs) < a", "U < len(zs)"],
    moves: ["zs = zs[1..]", "zs = zs[len(zs) / 2..]", "zs.append(1)", "zs = zs + zs", "U += 1"],
  },
]

// The parts of a library's cost, in its sizes u, v and w.
const costs: List<Text> = [
  "3", "u", "v", "w", "u v / 2", "v^2", "log u", "log(v)^2", "v log v", "u log(u + w)", "sqrt(v)",
  "u^1.59", "sqrt(2 u v + 3)", "log(v^2 + 5)",
]

const result_limits: List<Text> = ["u", "v + 2", "u + w", "u / 2", "2 v / 3 + 1", "u v"]

type Writer {
  rng: random.Rng,
  has_long_loops: Bool,  // Without them, an exercise can be run at huge sizes.
  favors_while: Bool = false,
  favors_extremes: Bool = false,
  lines: List<Text> = [],
  counters: List<Text> = [],
  returns_list: Bool = false,
  helper_returns_list: Bool? = none,  // none until there's a helper to call
  own_calls: List<Text> = [],
}

fn Writer.pick(edit self, choices: [Text]) -> Text {
  @rng.choice(choices) else panic("there's a choice")
}

fn Writer.number(edit self, depth: Int) -> Text {
  if depth == 0 {
    if not @counters.is_empty() and @rng.chance(0.45) { return @pick(copy @counters) }
    return @pick([
      "0", "1", "2", "5", "n", "n", "a", "a", "b", "b", "k", "p", "q", "len(ys)", "len(zs)",
    ])
  }

  left = @number(depth - 1)
  right = @number(@rng.below(depth))
  if @favors_extremes and @rng.chance(0.5) {
    other = @pick([right, right, "{right} - 2", "{right} + 3", "xs[0]"])
    return "{@pick(["min", "max"])}({if @rng.chance(0.5) { "{left}, {other}" } else { "{other}, {left}" }})"
  }

  match @rng.below(20) {
    0..=4 => "({left} + {right})"
    5..=9 => "({left} - {right})"
    10..=11 => "({left} * {right})"
    12..=13 => "({left} / {@rng.between(2, 4)})"
    14 => "({left} % {@pick(["3", "(b + 1)"])})"
    15 => @pick([
      "count(ys, 1)",
      "lower_bound(xs, 5)",
      "min(a, b)",
      "(n - count(xs, 2))",
      "(a - abs(k))",
      "(xs + [k])[0] % 4",
      "(-{left})",
    ])
    16..=17 if @helper_returns_list == false => @helper_call()
    18 => @library_call("measure")
    else => left
  }
}

fn Writer.any_number(edit self) -> Text { @number(@rng.below(3)) }

fn Writer.items(edit self) -> Text {
  first = @pick(["xs", "ys", "zs"])
  match @rng.below(17) {
    0 => "[]"
    1..=2 => "{first} + [{@number(0)}]"
    3 => "{first} + xs"
    4 => "{first}[..len({first}) / 2]"
    5 => "{first}[{@number(0)} % (len({first}) + 1)..]"
    6 => "sort({first})"
    7 => "merge({first}, xs)"
    8 => "filled({@number(@rng.below(2))}, 1)"
    9..=11 if @helper_returns_list == true => @helper_call()
    12 => @library_call("build")
    13 => "{first}[..{@any_number()} % (len({first}) + 1)]"
    14 => @pick(["insert({first}, 0, 1)", "reversed({first})", "({first} + xs)[1..n / 2 + 1]"])
    else => first
  }
}

fn Writer.library_call(edit self, name: Str) -> Text {
  "{name}({@pick(["xs", "ys", "zs"])}, {@number(@rng.below(2))}, {@number(@rng.below(2))})"
}

fn Writer.library(edit self, name: Str, returns: Str) {
  var cost = @pick(costs)
  if @rng.chance(0.4) { cost.add(" + {@pick(costs)}") }
  if @rng.chance(0.08) { cost.add(@pick([" + 2^v", " * 1.5^w"])) }
  result = "{returns}[{@pick(result_limits)}]"
  @add(0, "library {name}(us: list[u], v: nat, w: int) -> {result} costs {cost}")
}

fn Writer.helper_call(edit self) -> Text {
  "g(t, {@pick(["xs", "ys", "zs + [1]"])}, {@number(0)}, {@number(@rng.below(2))}, {@number(@rng.below(2))})"
}

fn Writer.condition(edit self) -> Text {
  comparison = "{@any_number()} {@pick(["<", "<=", ">", ">=", "==", "!="])} {@number(0)}"
  match @rng.below(10) {
    0 => "{comparison} and {@condition()}"
    1 => "{comparison} or {@condition()}"
    2 => "not ({@condition()})"
    3 => "{@number(0)} in {@items()}"
    4 => @pick(["t", "not t", "s", "s == t", "s != ({comparison})", "(t or {comparison})"])
    else => comparison
  }
}

fn Writer.add(edit self, depth: Int, take code: Text) { @lines.push("{" ".repeat(depth)}{code}") }

fn Writer.result(edit self) -> Text {
  if @returns_list { @items() } else { @any_number() }
}

fn Writer.block(edit self, depth: Int) {
  for _ in 0..@rng.between(1, 3) { @statement(depth) }
}

fn Writer.branch(edit self, depth: Int, take header: Text, may_leave: Bool) {
  @add(depth, header)
  @block(depth + 1)
  if may_leave and @rng.chance(0.3) {
    way_out = if @counters.is_empty() or @rng.chance(0.3) {
      "return {@result()}"
    } else {
      @pick(["break", "continue"])
    }

    @add(depth + 1, way_out)
  }
}

fn Writer.statement(edit self, depth: Int) {
  if @favors_while and depth < 4 and @rng.chance(0.3) { return @write_while(depth) }
  match @rng.below(if depth < 5 { 19 } else { 12 }) {
    0..=2 => @add(depth, @number_assignment())
    3..=4 => @add(depth, "{@pick(["ys", "ys", "zs", "zs", "xs"])} = {@items()}")
    5..=6 => @add(depth, "{@pick(["ys", "ys", "zs", "zs", "xs"])}.append(1)")
    7 => @add(depth, "{@pick(["s", "t"])} = {@condition()}")
    8 => @add(
      depth,
      if @rng.chance(0.2) { "zs[0] = {@any_number()}" } else { @library_call("build") },
    )
    9..=11 if not @own_calls.is_empty() and (@counters.is_empty() or not @has_long_loops) =>
      @recurse(depth)
    9..=11 => @add(depth, if @helper_returns_list is none { "print(p)" } else { @helper_call() })
    12..=14 => {
      @branch(depth, "if {@condition()}:", true)
      if @rng.chance(0.2) { @branch(depth, "elif {@condition()}:", true) }
      if @rng.chance(0.4) { @branch(depth, "else:", false) }
    }
    else => @repeat(depth)
  }
}

fn Writer.number_assignment(edit self) -> Text {
  name = if @rng.chance(0.45) { @pick(["a", "a", "b", "k", "n"]) } else { @pick(["p", "q"]) }
  match @rng.below(8) {
    0 => "{name} *= {@number(0)}"
    1 => "{name} {@pick(["/=", "/=", "%="])} {@pick(["2", "2", "3", "b + 1"])}"
    else => "{name} {@pick(["=", "+=", "+=", "-="])} {@any_number()}"
  }
}

// What a loop with a constant count goes over.
fn Writer.short_range(edit self) -> Text {
  @pick(["0..2", "0..3", "1..3", "reverse 0..5 by 2", "a..a + 2", "[p, q]", "0..b % 3", "0..1"])
}

fn Writer.long_range(edit self) -> Text {
  if @rng.chance(0.2) { return @items() }
  from = if @rng.chance(0.4) { "0" } else { @number(@rng.below(2)) }
  "{@pick(["", "", "reverse "])}{from}..{@any_number()}{@pick(["", "", "", " by 2", " by 3"])}"
}

fn Writer.repeat(edit self, depth: Int) {
  if @rng.chance(0.02) { return @branch(depth, "while {@condition()}:", true) }
  counter = "i{depth}"
  header = "for {counter} in {if @has_long_loops { @long_range() } else { @short_range() }}:"
  @counters.push(counter)
  @branch(depth, header, @rng.chance(0.3))
  _ = @counters.pop()
}

// Its counters may be ones that other loops use too, and it may take them up where they were left.
fn Writer.write_while(edit self, depth: Int) {
  form = @rng.choice(while_forms) else panic("there's a choice")
  names = @pick(["u v", "v u", "w z", "z u"])
  if @rng.chance(0.6) { @add_code(depth, @pick(form.starts), names) }
  var condition = @pick(form.tests)
  if @rng.chance(0.3) { condition = "{condition} and ({@condition()})" }
  if @rng.chance(0.1) { condition = "({@condition()}) and {condition}" }
  @add_code(depth, "while {condition}:", names)

  @counters.append([names[..1], names[2..]])
  if @rng.chance(0.5) { @statement(depth + 1) }
  if @rng.chance(0.15) {
    @add_code(depth + 1, "if {@condition()}:; {@pick(["break", "continue"])}", names)
  }

  if @rng.chance(0.4) {
    @add(depth + 1, "if {@condition()}:")
    @add_code(depth + 2, @pick(form.moves), names)
    if @rng.chance(0.3) { @add(depth + 2, @pick(["break", "continue"])) }
    @add(depth + 1, "else:")
    @add_code(depth + 2, @pick(form.moves), names)
  } else {
    @add_code(depth + 1, @pick(form.moves), names)
  }

  if @rng.chance(0.5) { @statement(depth + 1) }
  if @rng.chance(0.4) {
    @add_code(depth + 1, @pick(["p += 1", "p += U", "filled(U, 0)", "filled(V - U, 0)"]), names)
  }

  @counters.truncate(@counters.size - 2)
  if @rng.chance(0.5) {
    @add_code(
      depth,
      @pick(["filled(U, 0)", "filled(n - U, 0)", "filled(p, 0)", "ys = ys + xs[U..]", "sort(ys)"]),
      names,
    )
  }
}

// A semicolon starts a new line.
fn Writer.add_code(edit self, depth: Int, code: Str, names: Str) {
  for line in code.replace("U", names[..1]).replace("V", names[2..]).split(';') {
    @add(depth, line.replace("N", @any_number()))
  }
}

fn Writer.recurse(edit self, depth: Int) {
  call = "{if @returns_list { @pick(["ys", "zs"]) } else { @pick(["p", "q"]) }} = {@pick(copy @own_calls)}"
  loops = if @rng.chance(0.75) { 0 } else { @rng.between(1, 3) }
  for nested in 0..loops {
    @add(depth + nested, "for again{nested} in {@short_range()}:")
  }

  @add(depth + loops, call)
  if loops > 0 and @rng.chance(0.3) {
    @add(depth + loops, if @rng.chance(0.5) { "break" } else { "return {@result()}" })
  }
}

// Returns the function's lines.
fn Writer.function(edit self, name: Str) -> List<Text> {
  @returns_list = @rng.chance(0.5)
  @own_calls = []
  returns = if @returns_list { "list" } else { @pick(["int", "int", "nat"]) }
  @add(0, "function {name}(t: bool, xs: list[n], a: nat, b: nat, k: int) -> {returns}:")
  for start in ["p = 0", "q = {@pick(["a", "n / 2", "k"])}", "ys = []", "zs = xs", "s = a < b"] {
    @add(1, start)
  }

  if @favors_while { @add_code(1, "u = 0;v = n;w = 1;z = b", "u v") }
  if @rng.chance(if @favors_while { 0.15 } else if @has_long_loops { 0.5 } else { 0.8 }) {
    recursion = @rng.choice(recursions) else panic("there's a choice")
    if @rng.chance(0.3) { @block(1) }
    @add(1, "if {@pick(recursion.base_cases)}:")
    if @rng.chance(0.3) { @block(2) }
    @add(2, "return {@result()}")
    @own_calls = recursion.calls.map(arguments => "{name}({@pick(["t", "not t"])}, {arguments})")
    @recurse(1)
  }

  @block(1)
  @add(1, "return {@result()}")
  replace(edit @lines, [])
}

// The function f may call g, which is above or below it.
fn exercise(seed: Int, favors_while: Bool = false) -> Text {
  var writer = Writer { rng: random.new(seed), has_long_loops: seed % 3 != 0, favors_while }
  writer.library("measure", "nat")
  writer.library("build", "list")
  helper = writer.function("g")
  writer.helper_returns_list = writer.returns_list
  caller = writer.function("f")
  (if writer.rng.chance(0.5) { helper + caller } else { caller + helper }).join("\n")
}

// Each of these has to turn up in an exercise that gets a bound.
const forms: List<Text> = [
  " a += ", " xs = ", " *= ", " /= ", " t = ", "measure(xs", "build(xs", "for again1 ",
]

test "no generated exercise takes more steps than its bound" {
  set_time_limit(480s)
  batch = each(0..8)
  var bounded = List<Text>(), solved = 0
  for seed in 150 * batch..150 * (batch + 1) {
    source = exercise(seed)
    functions = checks.checked_all(source, runs: 25)
    if functions.all(function => function.total() is :at_most(_)) {
      bounded.push(source)
      if functions.any(function => not function.recursion.is_empty()) { solved += 1 }
    }
  }

  // An analyzer that always said "unknown" would pass the check above.
  expect bounded.size >= 30 and solved >= 15
  for form in forms { expect bounded.any(source => source.contains(form)) }
}

// `stet test --for` keeps drawing new seeds for this one.
test "nor does an exercise from any other seed" (seed: u32) {
  set_time_limit(120s)
  _ = checks.checked_all(exercise(seed), runs: 5)
}

// Part of each sentence on why a loop ends.
const endings: List<Text> = [
  "off it", "off them", "shrinks it", "multiplied", "its square", "between them", "one that breaks",
]

// A run that never ends stops after some 20,000 statements, far more than a small input's bound.
test "no generated `while` loop takes more steps than its bound" {
  set_time_limit(480s)
  batch = each(0..4)
  var sentences = List<Text>()
  for seed in 100 * batch..100 * (batch + 1) {
    for function in checks.checked_all(exercise(seed, favors_while: true), runs: 12) {
      for cost in function.lines {
        if cost.steps is :at_most(_) and cost.ending is some(ending) { sentences.push(ending) }
      }
    }
  }

  for ending in endings { expect sentences.any(sentence => sentence.contains(ending)) }
}

test "nor does a `while` loop from any other seed" (seed: u32) {
  set_time_limit(480s)
  _ = checks.checked_all(exercise(seed, favors_while: true), runs: 5)
}

// One loop, which may be inside another, among many calls of `min` and `max`. The function g
// calls it.
fn exercise_with_extremes(seed: Int) -> Text {
  var writer = Writer { rng: random.new(seed), has_long_loops: true, favors_extremes: true }
  writer.library("measure", "nat")
  writer.library("build", "list")
  writer.add(0, "function f(t: bool, xs: list[n], a: nat, b: nat, k: int) -> int:")
  writer.add_code(1, "ys = [];zs = xs;s = a < b;p = 0;q = a;q = N;u = N;v = n;w = 1;z = b", "u v")
  var depth = 1
  if writer.rng.chance(0.3) {
    writer.add(depth, "for outer in 0..n:")
    writer.counters.push("outer")
    depth += 1
  }

  if writer.rng.chance(0.5) {
    writer.write_while(depth)
  } else {
    range = "{writer.any_number()}..{writer.number(2)}{writer.pick(["", "", " by 3"])}"
    writer.add(depth, "for i in {range}:")
    writer.counters.push("i")
    writer.add_code(depth + 1, writer.pick(["filled(i, 0)", "filled(n - i, 0)", "p += N"]), "u v")
    if writer.rng.chance(0.3) { writer.statement(depth + 1) }
  }

  writer.add(1, "return len(filled(p, 0))")
  writer.add(0, "function g(xs: list[n], a: nat, b: nat, k: int):")
  writer.add(1, "ys = xs[..f(true, xs, a, b, k)]")
  writer.lines.join("\n")
}

// Gives each function that has a bound without `min` and `max` that bound as its target.
fn with_plain_targets(source: Str) -> Text {
  own = ["min", "max"].map(name => "\nlibrary {name}(a: int, b: int) -> int costs 1").join("")
  var lines: List<Text> = source.lines().map(line => "{line}")
  for plain in analysis.analyze(checker.load("{source}{own}")) {
    if plain.total() is :unknown(_) { continue }
    lines[plain.signature.line - 1].add("\n target {checks.rate_text(plain)}")
  }

  lines.join("\n")
}

// Returns whether f has a bound only because of what's known about `min` and `max`.
fn check_extremes(seed: Int, runs: Int) -> Bool {
  functions = checks.checked_all(with_plain_targets(exercise_with_extremes(seed)), runs)
  expect functions.all(verdict.passes)
  functions[0].target is none and functions[0].total() is :at_most(_)
}

test "no generated loop with `min` or `max` takes more steps than its bound, or loses a target" {
  set_time_limit(480s)
  batch = each(0..4)
  var newly_bounded = 0
  for seed in 100 * batch..100 * (batch + 1) {
    if check_extremes(seed, runs: 25) { newly_bounded += 1 }
  }

  expect newly_bounded >= 20
}

test "nor does a loop with `min` or `max` from any other seed" (seed: u32) {
  set_time_limit(480s)
  _ = check_extremes(seed, runs: 5)
}

// Each side sets the step d, or has more sides of its own. The last may leave the loop instead.
fn Writer.choose_step(edit self, depth: Int) {
  if depth == 4 or (depth == 3 and @rng.chance(0.5)) {
    return @add(depth, "d = {@pick(["1", "2", "3", "a", "b"])}")
  }

  size = @pick(["a", "b"])
  @add(depth, "if {@pick(["t", "{size} > 2"])}:")
  @choose_step(depth + 1)
  if @rng.chance(0.6) {
    @add(depth, "elif {size} > 0:")
    @choose_step(depth + 1)
  }

  @add(depth, "else:")
  if @rng.chance(0.5) {
    @add(depth + 1, @pick(["return", "break"]))
  } else {
    @choose_step(depth + 1)
  }
}

test "no loop that takes its step from a tree of `if`s takes more steps than its bound" {
  set_time_limit(480s)
  batch = each(0..4)
  var bounded = 0
  for seed in 100 * batch..100 * (batch + 1) {
    var writer = Writer { rng: random.new(seed), has_long_loops: true }
    writer.add_code(0, "function f(t: bool, n: nat, a: nat, b: nat):; i = 0; while i < n:", "u v")
    writer.add(2, "d = 0")
    writer.choose_step(2)
    writer.add(2, "i += d")
    source = writer.lines.join("\n")
    program = machine.load(source)
    function = analysis.analyze(program.exercise)[0]
    if function.total() is :unknown(_) { continue }
    bounded += 1

    // These take every path.
    told = checks.report_on(function, source)
    for t in [false, true] {
      for (a, b) in [0, 1, 3].flat_map(a => [0, 1, 3].map(b => (a, b))) {
        arguments: List<Datum> = [:truth(t), :number(9), :number(a), :number(b)]
        expect checks.understated_line(program, "f", told, arguments) is none
      }
    }
  }

  expect bounded >= 30
}
