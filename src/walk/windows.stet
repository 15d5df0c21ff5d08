// Sliding windows: inner counting loops that take up where their last run left off.
part of walk

// A counting loop that has been walked. Each pass that doesn't break takes `step` off the gap.
data Sweep { line: Int, counter: Symbol, gap: Gap, step: Fraction, may_break: Bool }

// What an assignment added to a variable's size, and what was known there.
data Move { name: Text, change: Formula, known: Known }

// Counts the passes of each window in the innermost loop once, for all of that loop's passes.
// `before` is the state at its start.
fn Walker.share_windows(edit self, marks: Marks, before: State) {
  outer = copy @innermost()
  first = outer.first_symbol()
  for sweep in copy @notes.sweeps[marks.sweeps..] {
    if not @only_advances(sweep.gap, @notes.moves[marks.moves..], before) { continue }

    // The gap's shape has its limit in this run, so this is as far as all the runs can get.
    widest = sweep.gap.at(before) catch TooLarge(_) { continue }
    :at_most(most) = @symbols.highest(widest, first, @line) else continue
    passes = most.add(formula.constant(sweep.step)).plus(-1).scale(whole(1).div(sweep.step))
    @share(sweep, outer.counter, tally.Shared { first, passes }, marks.charges)
  }
}

// Whether the gap's variables are from before the outer loop, and nothing moves one of them back.
fn Walker.only_advances(self, gap: Gap, moves: [Move], before: State) -> Bool {
  for symbol in gap.shape.symbols() {
    name = gap.names.get(symbol) else continue
    slope = gap.slope(symbol) else return false
    if not before.values.has(name) { return false }
    forward = whole(-slope.sign())
    if not moves.all(move => move.name != name or @holds(move.change.scale(forward), move.known)) {
      return false
    }
  }

  true
}

fn Walker.share(edit self, sweep: Sweep, outer: Symbol, shared: tally.Shared, first_charge: Size) {
  var last_passes = List<Charge>(), is_shared = false
  for edit charge in @found.charges[first_charge..] {
    at = charge.loops.find_where(each => each.counter == sweep.counter) else continue
    if charge.loops.all(each => each.counter != outer) { continue }

    // A window further in may already be counted for all of the outer loop.
    if charge.loops[at + 1..].any(each => each.shared?.first == shared.first) { continue }

    // A pass that breaks needn't move the counter, so each run may have one more.
    if sweep.may_break and charge.loops[at].shared is none {
      loops = charge.loops.filter(each => each.counter != sweep.counter)
      last_passes.push(Charge { ..charge, loops, ends_loop: true })
    }

    charge.loops[at].shared = shared
    is_shared = true
  }

  @found.charges.append(last_passes)
  if is_shared {
    @found.reasons[sweep.line] = :shared(shared.passes, sweep.may_break)
  }
}
