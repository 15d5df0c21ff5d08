// The reasons that a `while` loop can be known to end, and how the report words them.
part of walk

type Ending =
  | at_once                             // No pass comes back to the test.
  | counting(gap: Gap, step: Fraction)  // Each pass takes at least `step` off the gap.

// Why a loop ends. `start` is what the sentence says of its size.
data Reason { ending: Ending, start: Formula, first_local: Symbol }

fn Walker.find_endings(self, trial: Trial) -> List<Ending> {
  if trial.onward.is_empty() { return [:at_once] }

  var endings = List<Ending>()
  for gap in trial.gaps {
    if @narrowing(gap, trial) is some(step) and step.sign() > 0 {
      endings.push(:counting(gap, step))
    }
  }

  endings
}

// The least that a pass takes off the gap.
fn Walker.narrowing(self, gap: Gap, trial: Trial) -> Fraction? {
  before = gap.at(trial.top)
  var steps = List<Fraction>()
  for end in trial.onward { steps.push(try @least(before.sub(gap.at(end)), end.known)) }
  fraction.smallest(steps)
}

// Only the sizes and the outer loops' counters are named, if the rest have limits.
fn Reason.sentence(self, symbols: Symbols) -> Text {
  start = if symbols.highest(@start, @first_local, 0) is :at_most(most) { most } else { @start }
  match @ending {
    :at_once => "no pass comes back to the test"
    :counting(gap, step) => "the gap starts at no more than {symbols.text(gap.unscaled(start))}, and each pass takes at least {step.div(gap.scale)} off it"
  }
}
