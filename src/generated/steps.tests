// Generated `while` loops whose step comes from a tree of `if`s.
import random
import /src/attempts
import /src/checks
import /src/machine { Datum }
import ./writer { Writer }

// Each side sets the step d, or has more sides of its own. The last may leave the loop instead.
fn Writer.choose_step(edit self, depth: Int) {
  if depth == 4 or (depth == 3 and @rng.chance(0.5)) {
    return @add(depth, "d = {@pick(["1", "2", "3", "a", "b"])}")
  }

  size = @pick(["a", "b"])
  @add(depth, "if {@pick(["t", "{size} > 2"])}:")
  @choose_step(depth + 1)
  if @rng.chance(0.6) {
    @add(depth, "elif {size} > 0:")
    @choose_step(depth + 1)
  }

  @add(depth, "else:")
  if @rng.chance(0.5) {
    @add(depth + 1, @pick(["return", "break"]))
  } else {
    @choose_step(depth + 1)
  }
}

test "no loop that takes its step from a tree of `if`s takes more steps than its bound" {
  set_time_limit(480s)
  batch = each(0..4)
  var bounded = 0
  for seed in 100 * batch..100 * (batch + 1) {
    var writer = Writer { rng: random.new(seed), has_long_loops: true }
    writer.add_code(0, "function f(t: bool, n: nat, a: nat, b: nat):; i = 0; while i < n:", "u v")
    writer.add(2, "d = 0")
    writer.choose_step(2)
    writer.add(2, "i += d")
    source = writer.lines.join("\n")
    program = machine.load(source)
    function = attempts.analyze(program.exercise)[0]
    if function.total() is :unknown(_) { continue }
    bounded += 1

    // These take every path.
    told = checks.report_on(function, source)
    for t in [false, true] {
      for (a, b) in [0, 1, 3].flat_map(a => [0, 1, 3].map(b => (a, b))) {
        arguments: List<Datum> = [:truth(t), :number(9), :number(a), :number(b)]
        expect checks.understated_line(program, "f", told, arguments) is none
      }
    }
  }

  expect bounded >= 30
}
