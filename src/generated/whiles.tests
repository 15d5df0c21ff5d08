// Generated exercises that are full of `while` loops, many of which never end.
import /src/checks
import ./writer { exercise }

// Part of each sentence on why a loop ends.
const endings: List<Text> = [
  "off it", "off them", "shrinks it", "multiplied", "its square", "between them", "one that breaks",
]

// A run that never ends stops after some 20,000 statements, far more than a small input's bound.
test "no generated `while` loop takes more steps than its bound" {
  set_time_limit(480s)
  batch = each(0..4)
  var sentences = List<Text>()
  for seed in 100 * batch..100 * (batch + 1) {
    for function in checks.checked_all(exercise(seed, favors_while: true), runs: 12) {
      for cost in function.lines {
        if cost.steps is :at_most(_) and cost.ending is some(ending) { sentences.push(ending) }
      }
    }
  }

  for ending in endings { expect sentences.any(sentence => sentence.contains(ending)) }
}

test "nor does a `while` loop from any other seed" (seed: u32) {
  set_time_limit(480s)
  _ = checks.checked_all(exercise(seed, favors_while: true), runs: 5)
}
