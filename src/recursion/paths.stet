// The orders in which one run of a function's body can reach its recursive calls.
//
// Calls on opposite sides of an `if` are never both made. That's the difference between a binary
// search and a search of both halves.
import /src/fraction { Fraction, whole }

// A place in the body. It's reached from earlier points, and may be a call.
pub type Point = Size

data Node { after: List<Point>, call: Size? }

pub type Paths { nodes: List<Node> }

pub const start: Point = 0

pub fn Paths.new() -> Paths { Paths { nodes: [Node { after: [], call: none }] } }

pub fn Paths.add_call(edit self, after: Point, call: Size) -> Point {
  @nodes.push(Node { after: [after], call })
  @nodes.size - 1
}

// Returns a point that's reached from any one of these.
pub fn Paths.join(edit self, points: [Point]) -> Point {
  after = Set.of(points).keys()
  if after is [only] { return only }
  @nodes.push(Node { after, call: none })
  @nodes.size - 1
}

// Returns the largest total of the calls' weights along one path. No weight is negative.
pub fn Paths.heaviest(self, weights: [Fraction]) -> Fraction {
  var totals = List<Fraction>(), most = whole(0)
  for node in @nodes {
    var total = whole(0)
    for earlier in node.after { total = fraction.larger(total, totals[earlier]) }
    if node.call is some(call) { total = total.add(weights[call]) }
    most = fraction.larger(most, total)
    totals.push(total)
  }

  most
}

test "calls in a row add up, and calls in different branches don't" {
  var paths = Paths()
  left = paths.add_call(start, 0)
  right = paths.add_call(start, 1)
  joined = paths.join([left, right])
  _ = paths.add_call(joined, 2)
  expect paths.heaviest([whole(1), whole(10), whole(100)]) == whole(110)
}
