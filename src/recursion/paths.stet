// The orders in which one run of a function's body can reach its recursive calls.
//
// Calls on opposite sides of an `if` are never both made. That's the difference between a binary
// search and a search of both halves.
import /src/fraction { Fraction, whole }

// A place in the body. It's reached from earlier waypoints, and may be a call.
pub type Waypoint = Size

data Node { after: List<Waypoint>, call: Size? }

pub type Paths { nodes: List<Node> }

pub const start: Waypoint = 0

pub fn Paths.new() -> Paths { Paths { nodes: [Node { after: [], call: none }] } }

pub fn Paths.add_call(edit self, after: Waypoint, call: Size) -> Waypoint {
  @nodes.push(Node { after: [after], call })
  @nodes.size - 1
}

// Returns a waypoint that's reached from any one of these.
pub fn Paths.join(edit self, waypoints: [Waypoint]) -> Waypoint {
  after = Set.of(waypoints).keys()
  if after is [only] { return only }
  @nodes.push(Node { after, call: none })
  @nodes.size - 1
}

// Returns the largest total of the calls' weights along one path. No weight is negative.
pub fn Paths.heaviest(self, weights: [Fraction]) -> Fraction {
  var totals = List<Fraction>(), most = whole(0)
  for node in @nodes {
    var total = whole(0)
    for earlier in node.after { total = fraction.larger(total, totals[earlier]) }
    if node.call is some(call) { total = total.add(weights[call]) }
    most = fraction.larger(most, total)
    totals.push(total)
  }

  most
}

test "calls in a row add up, and calls in different branches don't" {
  var paths = Paths()
  left = paths.add_call(start, 0)
  right = paths.add_call(start, 1)
  joined = paths.join([left, right])
  _ = paths.add_call(joined, 2)
  expect paths.heaviest([whole(1), whole(10), whole(100)]) == whole(110)
}
