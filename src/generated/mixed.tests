// Generated exercises that mix loops, recursion, helpers and declared libraries.
import /src/checks
import ./writer { exercise }

// Each of these has to turn up in an exercise that gets a bound.
const forms: List<Text> = [
  " a += ", " xs = ", " *= ", " /= ", " t = ", "measure(xs", "build(xs", "for again1 ",
]

test "no generated exercise takes more steps than its bound" {
  set_time_limit(480s)
  batch = each(0..8)
  var bounded = List<Text>(), solved = 0
  for seed in 150 * batch..150 * (batch + 1) {
    source = exercise(seed)
    functions = checks.checked_all(source, runs: 25)
    if functions.all(function => function.total() is :at_most(_)) {
      bounded.push(source)
      if functions.any(function => not function.recursion.is_empty()) { solved += 1 }
    }
  }

  // An analyzer that always said "unknown" would pass the check above.
  expect bounded.size >= 30 and solved >= 15
  for form in forms { expect bounded.any(source => source.contains(form)) }
}

// `stet test --for` keeps drawing new seeds for this one.
test "nor does an exercise from any other seed" (seed: u32) {
  set_time_limit(120s)
  _ = checks.checked_all(exercise(seed), runs: 5)
}
