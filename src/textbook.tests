// Textbook solutions, and what comes of a slip or two in them. Many of those never end.
import random
import ./checker
import ./checks
import ./verdict

const solutions = embed "../test/textbook/"

test "each textbook solution meets its target" {
  (_, source) = solutions[each(0..solutions.size)]
  expect checks.checked_all(source.utf8_lossy()).all(verdict.passes)
}

// The first of each pair may be written as the second.
const slips: List<(Text, Text)> = [
  (" < ", " <= "),
  (" <= ", " < "),
  (" > ", " >= "),
  (" > ", " != "),
  (" == ", " != "),
  (" + ", " - "),
  (" - ", " + "),
  (" + 1", ""),
  (" / 2", ""),
  (" * ", " + "),
  (" and ", " or "),
  (" 0", " 1"),
  (" 1", " 0"),
  (" 1", " 2"),
  (" 2", " 1"),
  ("..", " + 1.."),
  ("..", "..1 + "),
  (" lo", " hi"),
  (" hi", " lo"),
  (" mid", " lo"),
  (" mid", " hi"),
  (": nat", ": int"),
  ("min(", "max("),
  ("break", "continue"),
  (" = i", " = i + 1"),
  ("..n", "..2 * n"),
]

// Returns none if it's no longer an exercise.
fn with_slips(seed: Int) -> Text? {
  var rng = random.new(seed)
  var lines = solutions[rng.below(solutions.size)].1.utf8_lossy().lines().map(line => "{line}")
  var slips_left = rng.between(1, 2)
  while slips_left > 0 {
    edit line = lines[rng.below(lines.size)]
    (right, wrong) = slips[rng.below(slips.size)]
    (before, some(after)) = line.cut_text(right) else continue
    line = "{before}{wrong}{after}"
    slips_left -= 1
  }

  source = lines.join("\n")
  _ = checker.load(source) catch _ { return none }
  source
}

test "no solution with a slip in it takes more steps than its bound" {
  set_time_limit(480s)
  batch = each(0..4)
  var passing = 0, failing = 0
  for seed in 100 * batch..100 * (batch + 1) {
    functions = checks.checked_all(with_slips(seed) else continue, runs: 16)
    if functions.all(verdict.passes) { passing += 1 } else { failing += 1 }
  }

  expect passing >= 30 and failing >= 10
}

test "nor does one from any other seed" (seed: u32) {
  set_time_limit(120s)
  if with_slips(seed) is some(source) { _ = checks.checked_all(source, runs: 16) }
}
