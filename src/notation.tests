import ./growth
import ./samples { Sample, names, polynomial }
import ./tokens { Mistake }

fn parsed(text: Str) -> Formula {
  var line = Line(1, text)
  result = read(edit line, samples.symbols_of(["n", "m", "i", "len(xs)"]))
  line.need_end()
  result
}

fn rewritten(text: Str) -> Text { parsed(text).text(["n", "m", "i", "len(xs)"]) }

expect rewritten("n log n") == "n log(n)"
expect rewritten("n * (n + 1) / 2") == "1/2 n^2 + 1/2 n"
expect rewritten("log(n)^2 + log n^2") == "log(n)^2 + 2 log(n)"
expect rewritten("sqrt(n) len(xs) + n^1.59 + 1.62^m") == "1.62^m + n^1.59 + n^0.5 len(xs)"
expect rewritten("log(n + m)") == "log(n) + log(m) + 1"

test "what's printed reads back" (sample: Sample) {
  printed = polynomial(sample).positive_part()
  expect parsed(printed.text(names)) == printed
}

test "a formula that can't be held exactly is refused" {
  text =
    each("n - 1", "k", "n / m", "n / 0", "n^m", "0.5^n", "n^1.585", "log(2^n)", "n^999", "(n", "")
  expect parsed(text) fails Mistake { .. }
}

test "a huge exponent is a mistake in the file" {
  expect parsed("n^90000000000000000") fails Mistake { message: "this formula is too large", .. }
}

test "n log 2n isn't taken for a square" { expect parsed("n log 2n") fails Mistake { .. } }

test "a logarithm without brackets is refused, or grows as it would with them" {
  multiplier = each("", "2", "2 ", "2 * ", "1.5 ", "10^3 ", "1/2 ")
  inner = "{multiplier}{each("n", "n^2", "len(xs)", "n / 2")}"
  bare = parsed("log {inner}") catch Mistake(e) {
    expect not multiplier.is_empty() and e.message.contains("brackets")
    return
  }

  expect growth.rate(bare) == growth.rate(parsed("log({inner})"))
}
