// Makes up exercises, and checks that no line of one takes more steps than its bound.
import random
import ./checks

// A way to recurse: a base case's test, and the arguments that a recursive call may have. Any base
// case may be paired with any of the calls, so many of the results never end.
data Recursion { base_cases: List<Text>, calls: List<Text> }

const recursions: List<Recursion> = [
  Recursion {
    base_cases: ["a == 0", "a <= 1", "a < 3", "a == 0 or a == 1", "a < 2 or k > b"],
    calls: [
      "xs, a - 1, b, k",
      "xs, a - 2, b, -k",
      "xs + [1], a - 1, b + 2, k + 1",
      "ys, a - 1, b, k",
    ],
  },
  Recursion {
    base_cases: ["a == 0", "a <= 1", "a < 3", "a < 5"],
    calls: [
      "xs, a / 2, b, k",
      "xs, a - a / 2, b, k",
      "xs, 2 * a / 3, b / 2, k",
      "xs, a / 3 + 1, b, k",
    ],
  },
  Recursion {
    base_cases: ["n == 0", "n <= 1", "n < 4"],
    calls: ["xs[..n / 2], a, b, k", "xs[n / 2..], a, b, k", "xs[n / 3..], a, b, k"],
  },
  Recursion {
    base_cases: ["n == 0", "n <= 1"],
    calls: ["xs[1..], a, b, k", "xs[..n - 2], a + 1, b, k"],
  },
  Recursion {
    base_cases: ["a >= b", "b - a < 2", "a > b"],
    calls: ["xs, a, (a + b) / 2, k", "xs, (a + b) / 2, b, k", "xs, (a + b) / 2 + 1, b, k"],
  },
  Recursion {
    base_cases: ["a > k", "a + 2 >= k"],
    calls: ["xs, a, b, (a + k) / 2 - 1", "xs, (a + k) / 2 + 1, b, k"],
  },
  Recursion {
    base_cases: ["a >= n", "a > n + 2"],
    calls: ["xs, a + 1, b, k", "xs, a + 3, b + 1, k"],
  },
  Recursion {
    base_cases: ["k < 0", "k <= -3", "k < 2"],
    calls: ["xs, a, b, k - 1", "xs, a, b, k - 4"],
  },
  Recursion {
    base_cases: ["k < 0", "k <= -3", "k < 2"],
    calls: ["xs, a, b, k / 2", "xs, a, b, k / 2 - 2"],
  },
  Recursion { base_cases: ["a == 0 or b == 0"], calls: ["xs, a - 1, b, k", "xs, a, b - 1, k"] },
]

type Writer {
  rng: random.Rng,
  lines: List<Text> = [],
  counters: List<Text> = [],
  returns_list: Bool = false,
  helper_returns_list: Bool? = none,  // none until there's a helper to call
  own_calls: List<Text> = [],
}

fn Writer.pick(edit self, choices: [Text]) -> Text {
  @rng.choice(choices) else panic("there's a choice")
}

fn Writer.number(edit self, depth: Int) -> Text {
  if depth == 0 {
    if not @counters.is_empty() and @rng.chance(0.45) { return @pick(copy @counters) }
    return @pick([
      "0", "1", "2", "5", "n", "n", "a", "a", "b", "b", "k", "p", "q", "len(ys)", "len(zs)",
    ])
  }

  left = @number(depth - 1)
  right = @number(@rng.below(depth))
  match @rng.below(20) {
    0..=4 => "({left} + {right})"
    5..=9 => "({left} - {right})"
    10..=11 => "({left} * {right})"
    12..=13 => "({left} / {@rng.between(2, 4)})"
    14 => "({left} % {@pick(["3", "(b + 1)"])})"
    15 => @pick([
      "count(ys, 1)", "lower_bound(xs, 5)", "min(a, b)", "(n - count(xs, 2))", "(a - abs(k))",
    ])
    16..=17 if @helper_returns_list == false => @helper_call()
    else => left
  }
}

fn Writer.any_number(edit self) -> Text { @number(@rng.below(3)) }

fn Writer.items(edit self) -> Text {
  first = @pick(["xs", "ys", "zs"])
  match @rng.below(14) {
    0 => "[]"
    1..=2 => "{first} + [{@number(0)}]"
    3 => "{first} + xs"
    4 => "{first}[..len({first}) / 2]"
    5 => "{first}[{@number(0)} % (len({first}) + 1)..]"
    6 => "sort({first})"
    7 => "merge({first}, xs)"
    8 => "filled({@number(@rng.below(2))}, 1)"
    9..=11 if @helper_returns_list == true => @helper_call()
    else => first
  }
}

fn Writer.helper_call(edit self) -> Text {
  "g({@pick(["xs", "ys", "zs + [1]"])}, {@number(0)}, {@number(@rng.below(2))}, {@number(@rng.below(2))})"
}

fn Writer.condition(edit self) -> Text {
  comparison = "{@any_number()} {@pick(["<", "<=", ">", ">=", "==", "!="])} {@number(0)}"
  match @rng.below(8) {
    0 => "{comparison} and {@condition()}"
    1 => "{comparison} or {@condition()}"
    2 => "not ({@condition()})"
    3 => "{@number(0)} in {@items()}"
    else => comparison
  }
}

fn Writer.add(edit self, depth: Int, take code: Text) { @lines.push("{" ".repeat(depth)}{code}") }

fn Writer.result(edit self) -> Text {
  if @returns_list { @items() } else { @any_number() }
}

fn Writer.block(edit self, depth: Int) {
  for _ in 0..@rng.between(1, 3) { @statement(depth) }
}

fn Writer.branch(edit self, depth: Int, take header: Text, may_leave: Bool) {
  @add(depth, header)
  @block(depth + 1)
  if may_leave and @rng.chance(0.3) {
    way_out = if @counters.is_empty() or @rng.chance(0.3) {
      "return {@result()}"
    } else {
      @pick(["break", "continue"])
    }

    @add(depth + 1, way_out)
  }
}

fn Writer.statement(edit self, depth: Int) {
  match @rng.below(if depth < 5 { 16 } else { 9 }) {
    0..=1 => @add(depth, "{@pick(["p", "q"])} {@pick(["=", "+=", "+=", "-="])} {@any_number()}")
    2..=3 => @add(depth, "{@pick(["ys", "zs"])} = {@items()}")
    4..=5 => @add(depth, "{@pick(["ys", "zs"])}.append(1)")
    6..=8 if not @own_calls.is_empty() and @counters.is_empty() => @recurse(depth)
    6..=8 => @add(depth, if @helper_returns_list is none { "print(p)" } else { @helper_call() })
    9..=11 => {
      @branch(depth, "if {@condition()}:", true)
      if @rng.chance(0.2) { @branch(depth, "elif {@condition()}:", true) }
      if @rng.chance(0.4) { @branch(depth, "else:", false) }
    }
    else => @repeat(depth)
  }
}

fn Writer.repeat(edit self, depth: Int) {
  counter = "i{depth}"
  from = if @rng.chance(0.4) { "0" } else { @number(@rng.below(2)) }
  range =
    "{@pick(["", "", "reverse "])}{from}..{@any_number()}{@pick(["", "", "", " by 2", " by 3"])}"
  header = "for {counter} in {if @rng.chance(0.2) { @items() } else { range }}:"
  @counters.push(counter)
  @branch(depth, header, @rng.chance(0.3))
  _ = @counters.pop()
}

fn Writer.recurse(edit self, depth: Int) {
  call = "{if @returns_list { @pick(["ys", "zs"]) } else { @pick(["p", "q"]) }} = {@pick(copy @own_calls)}"
  if @rng.chance(0.85) { return @add(depth, call) }
  @add(depth, "for again in 0..2:")
  @add(depth + 1, call)
}

fn Writer.function(edit self, name: Str) {
  @returns_list = @rng.chance(0.5)
  @own_calls = []
  @add(
    0,
    "function {name}(xs: list[n], a: nat, b: nat, k: int) -> {if @returns_list { "list" } else { "int" }}:",
  )
  for start in ["p = 0", "q = {@pick(["a", "n / 2", "k"])}", "ys = []", "zs = xs"] {
    @add(1, start)
  }

  if @rng.chance(0.5) {
    recursion = @rng.choice(recursions) else panic("there's a choice")
    if @rng.chance(0.3) { @block(1) }
    @add(1, "if {@pick(recursion.base_cases)}:")
    if @rng.chance(0.3) { @block(2) }
    @add(2, "return {@result()}")
    @own_calls = recursion.calls.map(arguments => "{name}({arguments})")
    @recurse(1)
  }

  @block(1)
  @add(1, "return {@result()}")
}

fn exercise(seed: Int) -> Text {
  var writer = Writer { rng: random.new(seed) }
  writer.function("g")
  writer.helper_returns_list = writer.returns_list
  writer.function("f")
  writer.lines.join("\n")
}

test "no generated exercise takes more steps than its bound" {
  set_time_limit(120s)
  batch = each(0..6)
  var bounded = 0, solved = 0
  for seed in 100 * batch..100 * (batch + 1) {
    function = checks.checked(exercise(seed), runs: 25)
    if function.total() is :at_most(_) {
      bounded += 1
      if not function.recursion.is_empty() { solved += 1 }
    }
  }

  // An analyzer that always said "unknown" would pass the check above.
  expect bounded >= 20 and solved >= 3
}
