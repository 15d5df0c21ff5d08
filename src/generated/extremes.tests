// Generated exercises that are full of `min` and `max`.
import random
import /src/attempts
import /src/checker
import /src/checks
import /src/verdict
import ./writer { Writer }

// One loop, which may be inside another, among many calls of `min` and `max`. The function g
// calls it.
fn exercise_with_extremes(seed: Int) -> Text {
  var writer = Writer { rng: random.new(seed), has_long_loops: true, favors_extremes: true }
  writer.library("measure", "nat")
  writer.library("build", "list")
  writer.add(0, "function f(t: bool, xs: list[n], a: nat, b: nat, k: int) -> int:")
  writer.add_code(1, "ys = [];zs = xs;s = a < b;p = 0;q = a;q = N;u = N;v = n;w = 1;z = b", "u v")
  var depth = 1
  if writer.rng.chance(0.3) {
    writer.add(depth, "for outer in 0..n:")
    writer.counters.push("outer")
    depth += 1
  }

  if writer.rng.chance(0.5) {
    writer.write_while(depth)
  } else {
    range = "{writer.any_number()}..{writer.number(2)}{writer.pick(["", "", " by 3"])}"
    writer.add(depth, "for i in {range}:")
    writer.counters.push("i")
    writer.add_code(depth + 1, writer.pick(["filled(i, 0)", "filled(n - i, 0)", "p += N"]), "u v")
    if writer.rng.chance(0.3) { writer.statement(depth + 1) }
  }

  writer.add(1, "return len(filled(p, 0))")
  writer.add(0, "function g(xs: list[n], a: nat, b: nat, k: int):")
  writer.add(1, "ys = xs[..f(true, xs, a, b, k)]")
  writer.lines.join("\n")
}

// Gives each function that has a bound without `min` and `max` that bound as its target.
fn with_plain_targets(source: Str) -> Text {
  own = ["min", "max"].map(name => "\nlibrary {name}(a: int, b: int) -> int costs 1").join("")
  var lines: List<Text> = source.lines().map(line => "{line}")
  for plain in attempts.analyze(checker.load("{source}{own}")) {
    if plain.total() is :unknown(_) { continue }
    lines[plain.signature.line - 1].add("\n target {checks.rate_text(plain)}")
  }

  lines.join("\n")
}

// Returns whether f has a bound only because of what's known about `min` and `max`.
fn check_extremes(seed: Int, runs: Int) -> Bool {
  functions = checks.checked_all(with_plain_targets(exercise_with_extremes(seed)), runs)
  expect functions.all(verdict.passes)
  functions[0].target is none and functions[0].total() is :at_most(_)
}

test "no generated loop with `min` or `max` takes more steps than its bound, or loses a target" {
  set_time_limit(480s)
  batch = each(0..4)
  var newly_bounded = 0
  for seed in 100 * batch..100 * (batch + 1) {
    if check_extremes(seed, runs: 25) { newly_bounded += 1 }
  }

  expect newly_bounded >= 20
}

test "nor does a loop with `min` or `max` from any other seed" (seed: u32) {
  set_time_limit(480s)
  _ = check_extremes(seed, runs: 5)
}
