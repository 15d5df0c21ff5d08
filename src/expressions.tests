import ./tokens { Mistake }

fn parsed(text: Str) -> Expression {
  var line = Line(1, text)
  result = read(edit line)
  line.need_end()
  result
}

expect parsed("a - b - c * d % e") == parsed("(a - b) - ((c * d) % e)")
expect parsed("-a * b") == parsed("(0 - a) * b")
expect parsed("not a < b and c or d") == parsed("((not (a < b)) and c) or d")
expect parsed("a + 1 not in xs and b") == parsed("(not ((a + 1) in xs)) and b")

expect parsed("xs[1..][i]")
  == :item(:slice(:variable("xs"), :number(whole(1)), none), :variable("i"))

expect parsed("f([], len(xs))") == :call("f", [:items([]), :length(:variable("xs"))])

expect parsed("a +") fails Mistake { message: "expected a value, but the line ends", .. }
expect parsed("f(a b)") fails Mistake { message: "expected `,` or `)`, but found `b`", .. }
expect parsed("1.5") fails Mistake { message: "expected a whole number, but found `1.5`", .. }
expect parsed("(".repeat(200)) fails TooDeep {}
