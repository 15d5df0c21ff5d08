// `while` loops: their tests, and the passes that they're charged for.
part of walk

const no_progress = "this `while` loop isn't known to get closer to its end in every pass"

fn Walker.open_while(edit self, state: State) -> Passes {
  count = @symbols.add("passes", @unknown(no_progress))
  Passes { counted: @count_passes("pass", formula.zero(), count), state }
}

// Returns what's known if the test holds, and charges nothing for it.
fn Walker.suppose(edit self, condition: Expression, take state: State) -> Known {
  (charges, sites) = (@charges.size, @sites.size)
  paths_before = replace(edit @paths, Paths())
  outcome = @test(condition, edit state)
  @charges.truncate(charges)
  @sites.truncate(sites)
  @paths = paths_before
  outcome.if_true
}

// Charges the test that follows a pass, at the values that the pass has left. Returns the point
// that it reaches. The pass began at `top`, when `first_local` was the next symbol.
fn Walker.test_again(
  edit self,
  condition: Expression,
  take ends: List<State>,
  top: State,
  first_local: Symbol,
) -> Point? {
  var state = try @merge(ends, top.known, first_local)
  @move_to(@line, state)
  @charge_step("each later test")
  _ = @test(condition, edit state)
  state.point
}
