test "a formula is bounded through a chain of limits" {
  var symbols = Symbols(["n"])
  i = symbols.add("i", :at_most(variable(0).plus(-1)))
  j = symbols.add("i", :at_most(i.add(i)))
  expect symbols.text(j.sub(i)) == "-i + i#2"
  expect symbols.highest(j.sub(i), 1, 0) == :at_most(variable(0).plus(-1))
  expect symbols.highest(j.sub(i), 2, 0) == :at_most(i)
  expect symbols.shows(variable(0).add(i).sub(j), []) and not symbols.shows(variable(0).sub(j), [])
}

test "an unknown amount can be taken away, but not added" {
  var symbols = Symbols(["n"])
  why = Unknown { line: 3, reason: "it's a secret" }
  secret = symbols.add("secret", :unknown(why))
  expect symbols.highest(variable(0).sub(secret), 1, 0) == :at_most(variable(0))
  expect symbols.highest(variable(0).add(secret), 1, 0) == :unknown(why)
}
