// The reasons that a `while` loop can be known to end, and how the report words them.
part of walk

type Ending =
  | at_once  // No pass comes back to the test.
  | counting(gaps: List<Gap>, step: Fraction)  // Each pass takes at least `step` off their sum.
  | halving(gap: Gap, share: Fraction)  // Each pass leaves at most that share of it.
  | doubling(Climb, factor: Fraction)  // Each pass multiplies the counter by at least that.
  | squaring(Climb)  // The counter rises in each pass, and its square has a limit.

// The gaps that its count is made from.
fn Ending.gaps(self) -> List<Gap> {
  match self {
    :at_once => []
    :counting(gaps, _) => gaps
    :halving(gap, _) => [gap]
    :doubling(climb, _) | :squaring(climb) => [climb.limit]
  }
}

// Whether this part of the test has nothing more to give. One with a product in it may still climb.
fn Ending.rests_on(self, gap: Gap) -> Bool {
  match self {
    :at_once => true
    :counting(gaps, _) =>
      gaps.has(gap) and gap.shape.terms.all((product, _) => product.factors.size < 2)
    :halving(halved, _) => halved == gap
    :doubling(climb, _) | :squaring(climb) => gap.movers().has(climb.name)
  }
}

fn Ending.with_gaps(self, gaps: [Gap]) -> Ending {
  match self {
    :at_once => :at_once
    :counting(_, step) => :counting(gaps, step)
    :halving(_, share) => :halving(gaps[0], share)
    :doubling(climb, factor) => :doubling(Climb { ..climb, limit: gaps[0] }, factor)
    :squaring(climb) => :squaring(Climb { ..climb, limit: gaps[0] })
  }
}

// Why a loop ends. `start` is its gap or its counter's limit, in the pass of the outer loops whose
// own symbols begin at `first_local`.
type Reason =
  | each_run(ending: Ending, start: Formula, first_local: Symbol)
  | shared(passes: Formula, may_break: Bool)

fn Walker.find_endings(self, trial: Trial) -> List<Ending> {
  if trial.onward.is_empty() { return [:at_once] }

  var endings = List<Ending>(), never_wider = List<Gap>()
  for gap in trial.gaps {
    if (@halving(gap, trial) else @find_climb(gap, trial)) is some(ending) {
      endings.push(ending)
      continue
    }

    step = @narrowing(gap, trial) else continue
    if step.sign() > 0 { endings.push(:counting([gap], step)) }
    if step.sign() == 0 { never_wider.push(gap) }
  }

  some(:counting(needed, step)) = @together(never_wider, trial) else return endings
  endings.push(:counting(needed, step))

  // Another gap may do in place of one of those, as i < m does for i < n.
  for spared in needed {
    endings.push_unique(@together(never_wider.filter(gap => gap != spared), trial) else continue)
  }

  endings
}

// Counts down the sum of the gaps, less any that it doesn't need, of which the last go first.
fn Walker.together(self, take gaps: List<Gap>, trial: Trial) -> Ending? {
  var step = try @joint_step(gaps, trial)
  for at in reverse 0..gaps.size {
    fewer = gaps[..at] + gaps[at + 1..]
    step = @joint_step(fewer, trial) else continue
    gaps = fewer
  }

  :counting(gaps, step)
}

fn Walker.joint_step(self, gaps: [Gap], trial: Trial) -> Fraction? {
  if gaps.size < 2 { return none }
  step = try @narrowing(sum_of(gaps), trial)
  if step.sign() > 0 { step } else { none }
}

// The least that a pass takes off the gap.
fn Walker.narrowing(self, gap: Gap, trial: Trial) -> Fraction? {
  before = gap.at(trial.top)
  var steps = List<Fraction>()
  for end in trial.onward { steps.push(try @least(before.sub(gap.at(end)), end.known)) }
  fraction.smallest(steps)
}

fn Walker.halving(self, gap: Gap, trial: Trial) -> Ending? {
  before = gap.at(trial.top)
  var shares = @multipliers(gap, trial).filter(share => share.is_below(whole(1)))
  largest = try shares.last()

  // A pass that adds a constant too, as n = (n + 1) / 3 does, leaves more of a small gap.
  shares.append([ratio(1, 2), largest.add(whole(1)).div(whole(2))])
  shares.sort_with((a, b) => a.is_below(b))
  shares.dedup()
  for share in shares.filter(share => share.sign() > 0) {
    if trial.onward.all(end => @is_within(gap.at(end), share, before, end.known)) {
      return :halving(gap, share)
    }
  }

  none
}

// Guesses what a pass multiplies the gap by, from what it does to each term. The least comes first.
fn Walker.multipliers(self, gap: Gap, trial: Trial) -> List<Fraction> {
  before = gap.at(trial.top)
  var found = List<Fraction>()
  for end in trial.onward {
    for each in @cases(gap.at(end), end.known) {
      after = if @symbols.highest(each.size, trial.first_local, @line) is :at_most(most) {
        most
      } else {
        each.size
      }

      for product, coefficient in before.terms {
        if not product.is_one() {
          found.push_unique(signed_ratio(after.coefficient(product), coefficient))
        }
      }
    }
  }

  found.sort_with((a, b) => a.is_below(b))
  found
}

// Whether one whole number is at most that share of another.
fn Walker.is_within(self, part: Formula, share: Fraction, all: Formula, known: Known) -> Bool {
  @holds(all.scale(share).sub(part).scale(fraction.of_integer(share.bottom)), known)
}

fn Walker.explanations(self) -> Map<Int, Text> {
  Map.of_pairs(@found.reasons.map((line, reason) => (line, reason.sentence(@symbols))))
}

fn Reason.sentence(self, symbols: Symbols) -> Text {
  match self {
    // Only the sizes and the outer loops' counters are named, if the rest have limits.
    :each_run(ending, start, first_local) => ending.sentence(
      if symbols.highest(start, first_local, 0) is :at_most(most) { most } else { start },
      symbols,
    )
    :shared(passes, may_break) => {
      extra = if may_break { ", and each run may add one that breaks" } else { "" }
      "the counter is never moved back, so all the loop's runs have at most {symbols.text(passes)} passes between them{extra}"
    }
  }
}

fn Ending.sentence(self, start: Formula, symbols: Symbols) -> Text {
  match self {
    :at_once => "no pass comes back to the test"
    :counting([gap], step) => "the gap starts at no more than {symbols.text(gap.unscaled(start))}, and each pass takes at least {step.div(gap.scale)} off it"
    :counting(gaps, step) => {
      sum = sum_of(gaps)
      "the gaps together start at no more than {symbols.text(sum.unscaled(start))}, and each pass takes at least {step.div(sum.scale)} off them"
    }
    :halving(gap, share) => "the gap starts at no more than {symbols.text(gap.unscaled(start))}, and each pass shrinks it to at most {share} of itself"
    :doubling(_, factor) => "the counter is multiplied by at least {factor} in each pass, and stays at most {symbols.text(start)}"
    :squaring(_) =>
      "the counter rises in each pass, and its square stays at most {symbols.text(start)}"
  }
}
