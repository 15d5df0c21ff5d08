expect Line(1, "for i in 0..n-1:  # why").tokens
  == ["for", "i", "in", "0", "..", "n", "-", "1", ":"]

expect Line(1, "n^1.59 <= 2n").tokens == ["n", "^", "1.59", "<=", "2", "n"]
expect Line(4, "x = é") fails Mistake { line: 4, message: "`é` isn't part of the language" }

test "blank lines and comments are skipped, but counted" {
  lines = split("a\r\n\n  # é\n\t b\n")
  expect lines.map(line => (line.number, line.indent)) == [(1, ""), (4, "\t ")]
}
