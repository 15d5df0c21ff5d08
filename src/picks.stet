// Picks among the parts of a `while` test, and the arguments of a `min` or a `max`, where several
// would give a bound.
import ./analysis { Analysis }
import ./callees { Callee }
import ./formula { Formula }
import ./verdict
import ./walk/walk { Picks }

// What came of analyzing a function with these picks.
data Attempt { picks: Picks, analysis: Analysis, callee: Callee }

// Each place with a choice multiplies the combinations, so only this many are tried.
const max_combinations = 64

// Each place takes the first way that gives a bound, unless only another meets the target.
pub fn best(analyze: fn(Picks) -> (Analysis, Callee)) -> (Analysis, Callee) {
  first = improve(attempt(Map(), analyze), none, analyze)
  target = first.analysis.target else return first.outcome()
  if verdict.passes(first.analysis) { return first.outcome() }

  improved = improve(first, target, analyze)
  if verdict.passes(improved.analysis) { return improved.outcome() }

  // With a target such as n + m^2, two nested loops may have to change together.
  for picks in combinations(first.analysis) {
    other = attempt(picks, analyze)
    if verdict.passes(other.analysis) { return other.outcome() }
  }

  first.outcome()
}

fn attempt(take picks: Picks, analyze: fn(Picks) -> (Analysis, Callee)) -> Attempt {
  (analysis, callee) = analyze(picks)
  Attempt { picks, analysis, callee }
}

fn Attempt.outcome(take self) -> (Analysis, Callee) { (@analysis, @callee) }

// Counts the lines that are unknown, or miss the target.
fn Attempt.faults(self, target: Formula?) -> Int {
  @analysis.lines.count(cost => match target {
    some(wanted) => verdict.judge(cost.steps, wanted) != :met
    none => cost.steps is :unknown(_)
  })
}

// Changes one place's pick at a time, for as long as that mends a line.
fn improve(
  take start: Attempt,
  target: Formula?,
  analyze: fn(Picks) -> (Analysis, Callee),
) -> Attempt {
  var current = start, faults = current.faults(target)
  loop {
    faults_before = faults
    for place, count in copy current.analysis.ways {
      for pick in 0..count {
        if faults == 0 { return current }
        if pick == (current.picks.get(place) else 0) { continue }
        var picks = current.picks
        picks[place] = pick
        other = attempt(picks, analyze)
        if other.faults(target) < faults { (faults, current) = (other.faults(target), other) }
      }
    }

    if faults == faults_before { return current }
  }
}

fn combinations(function: Analysis) -> List<Picks> {
  if function.ways.size < 2 { return [] }

  var all: List<Picks> = [Map()]

  // The last places change soonest, and a loop's own choice counts for more than its calls' do.
  for entry in function.ways.entry_list().sorted_by(entry => entry.key.call == 0) {
    (place, count) = (entry.key, entry.value)
    all = all.flat_map(earlier => List.filled_by(count, pick => {
      var picks = earlier
      picks[place] = pick
      picks
    }))

    all.truncate(max_combinations)
  }

  all
}
