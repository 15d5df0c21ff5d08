// Makes up exercises. The tests beside this file hold their bounds against the interpreter.
import random
import ./pieces { costs, recursions, result_limits, while_forms }

pub data Writer {
  rng: random.Rng,
  has_long_loops: Bool,  // Without them, an exercise can be run at huge sizes.
  favors_while: Bool = false,
  favors_extremes: Bool = false,
  lines: List<Text> = [],
  counters: List<Text> = [],
  returns_list: Bool = false,
  helper_returns_list: Bool? = none,  // none until there's a helper to call
  own_calls: List<Text> = [],
}

pub fn Writer.pick(edit self, choices: [Text]) -> Text {
  @rng.choice(choices) else panic("there's a choice")
}

pub fn Writer.number(edit self, depth: Int) -> Text {
  if depth == 0 {
    if not @counters.is_empty() and @rng.chance(0.45) { return @pick(copy @counters) }
    return @pick([
      "0", "1", "2", "5", "n", "n", "a", "a", "b", "b", "k", "p", "q", "len(ys)", "len(zs)",
    ])
  }

  left = @number(depth - 1)
  right = @number(@rng.below(depth))
  if @favors_extremes and @rng.chance(0.5) {
    other = @pick([right, right, "{right} - 2", "{right} + 3", "xs[0]"])
    return "{@pick(["min", "max"])}({if @rng.chance(0.5) { "{left}, {other}" } else { "{other}, {left}" }})"
  }

  match @rng.below(20) {
    0..=4 => "({left} + {right})"
    5..=9 => "({left} - {right})"
    10..=11 => "({left} * {right})"
    12..=13 => "({left} / {@rng.between(2, 4)})"
    14 => "({left} % {@pick(["3", "(b + 1)"])})"
    15 => @pick([
      "count(ys, 1)",
      "lower_bound(xs, 5)",
      "min(a, b)",
      "(n - count(xs, 2))",
      "(a - abs(k))",
      "(xs + [k])[0] % 4",
      "(-{left})",
    ])
    16..=17 if @helper_returns_list == false => @helper_call()
    18 => @library_call("measure")
    else => left
  }
}

pub fn Writer.any_number(edit self) -> Text { @number(@rng.below(3)) }

fn Writer.items(edit self) -> Text {
  first = @pick(["xs", "ys", "zs"])
  match @rng.below(17) {
    0 => "[]"
    1..=2 => "{first} + [{@number(0)}]"
    3 => "{first} + xs"
    4 => "{first}[..len({first}) / 2]"
    5 => "{first}[{@number(0)} % (len({first}) + 1)..]"
    6 => "sort({first})"
    7 => "merge({first}, xs)"
    8 => "filled({@number(@rng.below(2))}, 1)"
    9..=11 if @helper_returns_list == true => @helper_call()
    12 => @library_call("build")
    13 => "{first}[..{@any_number()} % (len({first}) + 1)]"
    14 => @pick(["insert({first}, 0, 1)", "reversed({first})", "({first} + xs)[1..n / 2 + 1]"])
    else => first
  }
}

fn Writer.library_call(edit self, name: Str) -> Text {
  "{name}({@pick(["xs", "ys", "zs"])}, {@number(@rng.below(2))}, {@number(@rng.below(2))})"
}

pub fn Writer.library(edit self, name: Str, returns: Str) {
  var cost = @pick(costs)
  if @rng.chance(0.4) { cost.add(" + {@pick(costs)}") }
  if @rng.chance(0.08) { cost.add(@pick([" + 2^v", " * 1.5^w"])) }
  result = "{returns}[{@pick(result_limits)}]"
  @add(0, "library {name}(us: list[u], v: nat, w: int) -> {result} costs {cost}")
}

fn Writer.helper_call(edit self) -> Text {
  "g(t, {@pick(["xs", "ys", "zs + [1]"])}, {@number(0)}, {@number(@rng.below(2))}, {@number(@rng.below(2))})"
}

fn Writer.condition(edit self) -> Text {
  comparison = "{@any_number()} {@pick(["<", "<=", ">", ">=", "==", "!="])} {@number(0)}"
  match @rng.below(10) {
    0 => "{comparison} and {@condition()}"
    1 => "{comparison} or {@condition()}"
    2 => "not ({@condition()})"
    3 => "{@number(0)} in {@items()}"
    4 => @pick(["t", "not t", "s", "s == t", "s != ({comparison})", "(t or {comparison})"])
    else => comparison
  }
}

pub fn Writer.add(edit self, depth: Int, take code: Text) {
  @lines.push("{" ".repeat(depth)}{code}")
}

fn Writer.result(edit self) -> Text {
  if @returns_list { @items() } else { @any_number() }
}

fn Writer.block(edit self, depth: Int) {
  for _ in 0..@rng.between(1, 3) { @statement(depth) }
}

fn Writer.branch(edit self, depth: Int, take header: Text, may_leave: Bool) {
  @add(depth, header)
  @block(depth + 1)
  if may_leave and @rng.chance(0.3) {
    way_out = if @counters.is_empty() or @rng.chance(0.3) {
      "return {@result()}"
    } else {
      @pick(["break", "continue"])
    }

    @add(depth + 1, way_out)
  }
}

pub fn Writer.statement(edit self, depth: Int) {
  if @favors_while and depth < 4 and @rng.chance(0.3) { return @write_while(depth) }
  match @rng.below(if depth < 5 { 19 } else { 12 }) {
    0..=2 => @add(depth, @number_assignment())
    3..=4 => @add(depth, "{@pick(["ys", "ys", "zs", "zs", "xs"])} = {@items()}")
    5..=6 => @add(depth, "{@pick(["ys", "ys", "zs", "zs", "xs"])}.append(1)")
    7 => @add(depth, "{@pick(["s", "t"])} = {@condition()}")
    8 => @add(
      depth,
      if @rng.chance(0.2) { "zs[0] = {@any_number()}" } else { @library_call("build") },
    )
    9..=11 if not @own_calls.is_empty() and (@counters.is_empty() or not @has_long_loops) =>
      @recurse(depth)
    9..=11 => @add(depth, if @helper_returns_list is none { "print(p)" } else { @helper_call() })
    12..=14 => {
      @branch(depth, "if {@condition()}:", true)
      if @rng.chance(0.2) { @branch(depth, "elif {@condition()}:", true) }
      if @rng.chance(0.4) { @branch(depth, "else:", false) }
    }
    else => @repeat(depth)
  }
}

fn Writer.number_assignment(edit self) -> Text {
  name = if @rng.chance(0.45) { @pick(["a", "a", "b", "k", "n"]) } else { @pick(["p", "q"]) }
  match @rng.below(8) {
    0 => "{name} *= {@number(0)}"
    1 => "{name} {@pick(["/=", "/=", "%="])} {@pick(["2", "2", "3", "b + 1"])}"
    else => "{name} {@pick(["=", "+=", "+=", "-="])} {@any_number()}"
  }
}

// What a loop with a constant count goes over.
fn Writer.short_range(edit self) -> Text {
  @pick(["0..2", "0..3", "1..3", "reverse 0..5 by 2", "a..a + 2", "[p, q]", "0..b % 3", "0..1"])
}

fn Writer.long_range(edit self) -> Text {
  if @rng.chance(0.2) { return @items() }
  from = if @rng.chance(0.4) { "0" } else { @number(@rng.below(2)) }
  "{@pick(["", "", "reverse "])}{from}..{@any_number()}{@pick(["", "", "", " by 2", " by 3"])}"
}

fn Writer.repeat(edit self, depth: Int) {
  if @rng.chance(0.02) { return @branch(depth, "while {@condition()}:", true) }
  counter = "i{depth}"
  header = "for {counter} in {if @has_long_loops { @long_range() } else { @short_range() }}:"
  @counters.push(counter)
  @branch(depth, header, @rng.chance(0.3))
  _ = @counters.pop()
}

// Its counters may be ones that other loops use too, and it may take them up where they were left.
pub fn Writer.write_while(edit self, depth: Int) {
  form = @rng.choice(while_forms) else panic("there's a choice")
  names = @pick(["u v", "v u", "w z", "z u"])
  if @rng.chance(0.6) { @add_code(depth, @pick(form.starts), names) }
  var condition = @pick(form.tests)
  if @rng.chance(0.3) { condition = "{condition} and ({@condition()})" }
  if @rng.chance(0.1) { condition = "({@condition()}) and {condition}" }
  @add_code(depth, "while {condition}:", names)

  @counters.append([names[..1], names[2..]])
  if @rng.chance(0.5) { @statement(depth + 1) }
  if @rng.chance(0.15) {
    @add_code(depth + 1, "if {@condition()}:; {@pick(["break", "continue"])}", names)
  }

  if @rng.chance(0.4) {
    @add(depth + 1, "if {@condition()}:")
    @add_code(depth + 2, @pick(form.moves), names)
    if @rng.chance(0.3) { @add(depth + 2, @pick(["break", "continue"])) }
    @add(depth + 1, "else:")
    @add_code(depth + 2, @pick(form.moves), names)
  } else {
    @add_code(depth + 1, @pick(form.moves), names)
  }

  if @rng.chance(0.5) { @statement(depth + 1) }
  if @rng.chance(0.4) {
    @add_code(depth + 1, @pick(["p += 1", "p += U", "filled(U, 0)", "filled(V - U, 0)"]), names)
  }

  @counters.truncate(@counters.size - 2)
  if @rng.chance(0.5) {
    @add_code(
      depth,
      @pick(["filled(U, 0)", "filled(n - U, 0)", "filled(p, 0)", "ys = ys + xs[U..]", "sort(ys)"]),
      names,
    )
  }
}

// A semicolon starts a new line.
pub fn Writer.add_code(edit self, depth: Int, code: Str, names: Str) {
  for line in code.replace("U", names[..1]).replace("V", names[2..]).split(';') {
    @add(depth, line.replace("N", @any_number()))
  }
}

fn Writer.recurse(edit self, depth: Int) {
  call = "{if @returns_list { @pick(["ys", "zs"]) } else { @pick(["p", "q"]) }} = {@pick(copy @own_calls)}"
  loops = if @rng.chance(0.75) { 0 } else { @rng.between(1, 3) }
  for nested in 0..loops {
    @add(depth + nested, "for again{nested} in {@short_range()}:")
  }

  @add(depth + loops, call)
  if loops > 0 and @rng.chance(0.3) {
    @add(depth + loops, if @rng.chance(0.5) { "break" } else { "return {@result()}" })
  }
}

// Returns the function's lines.
fn Writer.function(edit self, name: Str) -> List<Text> {
  @returns_list = @rng.chance(0.5)
  @own_calls = []
  returns = if @returns_list { "list" } else { @pick(["int", "int", "nat"]) }
  @add(0, "function {name}(t: bool, xs: list[n], a: nat, b: nat, k: int) -> {returns}:")
  for start in ["p = 0", "q = {@pick(["a", "n / 2", "k"])}", "ys = []", "zs = xs", "s = a < b"] {
    @add(1, start)
  }

  if @favors_while { @add_code(1, "u = 0;v = n;w = 1;z = b", "u v") }
  if @rng.chance(if @favors_while { 0.15 } else if @has_long_loops { 0.5 } else { 0.8 }) {
    recursion = @rng.choice(recursions) else panic("there's a choice")
    if @rng.chance(0.3) { @block(1) }
    @add(1, "if {@pick(recursion.base_cases)}:")
    if @rng.chance(0.3) { @block(2) }
    @add(2, "return {@result()}")
    @own_calls = recursion.calls.map(arguments => "{name}({@pick(["t", "not t"])}, {arguments})")
    @recurse(1)
  }

  @block(1)
  @add(1, "return {@result()}")
  replace(edit @lines, [])
}

// The function f may call g, which is above or below it.
pub fn exercise(seed: Int, favors_while: Bool = false) -> Text {
  var writer = Writer { rng: random.new(seed), has_long_loops: seed % 3 != 0, favors_while }
  writer.library("measure", "nat")
  writer.library("build", "list")
  helper = writer.function("g")
  writer.helper_returns_list = writer.returns_list
  caller = writer.function("f")
  (if writer.rng.chance(0.5) { helper + caller } else { caller + helper }).join("\n")
}
