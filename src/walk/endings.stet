// The reasons that a `while` loop can be known to end, and how the report words them.
part of walk

type Ending =
  | at_once                                    // No pass comes back to the test.
  | counting(gaps: List<Gap>, step: Fraction)  // Each pass takes at least `step` off their sum.

// Why a loop ends. `start` is what the sentence says of its size.
data Reason { ending: Ending, start: Formula, first_local: Symbol }

fn Walker.find_endings(self, trial: Trial) -> List<Ending> {
  if trial.onward.is_empty() { return [:at_once] }

  var endings = List<Ending>(), never_wider = List<Gap>()
  for gap in trial.gaps {
    step = @narrowing(gap, trial) else continue
    if step.sign() > 0 { endings.push(:counting([gap], step)) }
    if step.sign() == 0 { never_wider.push(gap) }
  }

  if @together(never_wider, trial) is some(ending) { endings.push(ending) }
  endings
}

// Counts down the sum of the gaps, less any that it doesn't need, of which the last go first.
fn Walker.together(self, take gaps: List<Gap>, trial: Trial) -> Ending? {
  var step = try @joint_step(gaps, trial)
  for at in reverse 0..gaps.size {
    fewer = gaps[..at] + gaps[at + 1..]
    step = @joint_step(fewer, trial) else continue
    gaps = fewer
  }

  :counting(gaps, step)
}

fn Walker.joint_step(self, gaps: [Gap], trial: Trial) -> Fraction? {
  if gaps.size < 2 { return none }
  step = try @narrowing(sum_of(gaps), trial)
  if step.sign() > 0 { step } else { none }
}

// The least that a pass takes off the gap.
fn Walker.narrowing(self, gap: Gap, trial: Trial) -> Fraction? {
  before = gap.at(trial.top)
  var steps = List<Fraction>()
  for end in trial.onward { steps.push(try @least(before.sub(gap.at(end)), end.known)) }
  fraction.smallest(steps)
}

// Only the sizes and the outer loops' counters are named, if the rest have limits.
fn Reason.sentence(self, symbols: Symbols) -> Text {
  start = if symbols.highest(@start, @first_local, 0) is :at_most(most) { most } else { @start }
  match @ending {
    :at_once => "no pass comes back to the test"
    :counting([gap], step) => "the gap starts at no more than {symbols.text(gap.unscaled(start))}, and each pass takes at least {step.div(gap.scale)} off it"
    :counting(_, step) => "the gaps together start at no more than {symbols.text(start)}, and each pass takes at least {step} off them"
  }
}
