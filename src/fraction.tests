type Bottom = Int where 1 <= it <= 60

test "equal values are equal fractions" (top: i8, bottom: Bottom, scale: Bottom) {
  expect ratio(Int(top) * scale, bottom * scale) == ratio(top, bottom)
}

test "subtraction undoes addition, and division multiplication" (a: Int, b: Bottom, c: Bottom) {
  first = ratio(a, b)
  second = ratio(b, c)
  expect first.add(second).sub(second) == first
  expect first.mul(second).div(second) == first
}

test "fractions outgrow an Int" {
  expect "{ratio(2, 3).pow(70)}" == "1180591620717411303424/2503155504993241601315571986085849"
  expect whole(2).pow(70).to_int() is none
}

expect "{ratio(1, 2).add(ratio(1, 3))}" == "5/6"
expect ratio(-7, 2).floor() == whole(-4) and ratio(-7, 2).ceil() == whole(-3)
expect ratio(162, 100).decimal_text() == "1.62"
expect ratio(1, 16).decimal_text() == "0.0625"
expect whole(1).decimal_text() == "1"
expect ratio(4, 3).decimal_text() == "(4/3)"
