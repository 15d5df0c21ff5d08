// Picks among the parts of a `while` test, and the arguments of a `min` or a `max`, where several
// would give a bound.
import ./analysis { Attempt }
import ./formula { Formula }
import ./verdict
import ./walk/walk { Picks, Place }

// Each place with a choice multiplies the combinations, so only this many are tried.
const max_combinations = 64

// Each place takes the first way that gives a bound, unless only another meets the target.
pub fn best(analyze: fn(Picks) -> Attempt) -> Attempt {
  first = improve(analyze(Map()), none, analyze)
  target = first.analysis.target else return first
  if verdict.passes(first.analysis) { return first }

  improved = improve(first, target, analyze)
  if verdict.passes(improved.analysis) { return improved }

  // With a target such as n + m^2, two nested loops may have to change together.
  for picks in combinations(first.ways) {
    other = analyze(picks)
    if verdict.passes(other.analysis) { return other }
  }

  first
}

// Counts the lines that are unknown, or miss the target.
fn count_faults(attempt: Attempt, target: Formula?) -> Int {
  attempt.analysis.lines.count(cost => match target {
    some(wanted) => verdict.judge(cost.steps, wanted) != :met
    none => cost.steps is :unknown(_)
  })
}

// Changes one place's pick at a time, for as long as that mends a line.
fn improve(take start: Attempt, target: Formula?, analyze: fn(Picks) -> Attempt) -> Attempt {
  var current = start, faults = count_faults(current, target)
  loop {
    faults_before = faults
    for place, count in copy current.ways {
      for pick in 0..count {
        if faults == 0 { return current }
        if pick == (current.picks.get(place) else 0) { continue }
        var picks = copy current.picks
        picks[place] = pick
        other = analyze(picks)
        if count_faults(other, target) < faults {
          (faults, current) = (count_faults(other, target), other)
        }
      }
    }

    if faults == faults_before { return current }
  }
}

fn combinations(ways: Map<Place, Size>) -> List<Picks> {
  if ways.size < 2 { return [] }

  var all: List<Picks> = [Map()]

  // The last places change soonest, and a loop's own choice counts for more than its calls' do.
  for entry in ways.entry_list().sorted_by(entry => entry.key.call == 0) {
    (place, count) = (entry.key, entry.value)
    all = all.flat_map(earlier => List.filled_by(count, pick => {
      var picks = earlier
      picks[place] = pick
      picks
    }))

    all.truncate(max_combinations)
  }

  all
}
