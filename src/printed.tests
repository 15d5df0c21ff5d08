// Reads a function's report, so that tests can check what the student is really told.
import ./fraction { whole }
import ./written { Piece, Sum }

// `steps` is none where the report says "unknown".
pub data Printed { rate: Text, steps: Sum?, dominant: List<Dominant>, rows: List<Row> }
pub data Dominant { text: Text, pieces: List<Piece>, lines: List<Int> }
pub data Row { mark: Text, line: Int, text: Text, steps: Sum? }

// `names` has the name of each size.
pub fn read(report: Str, names: [Text]) -> Printed {
  lines = report.lines()
  Printed {
    rate: headed(lines, "Bound:")[0],
    steps: headed(lines, "Steps:")
      .first()
      .map(text => written.read(text.trim_prefix("at most"), names)),
    dominant: headed(lines, "Dominant:").map(text => read_dominant(text, names)),
    rows: read_rows(lines, names),
  }
}

fn headed(lines: [Str], heading: Str) -> List<Text> {
  lines.filter_map(line => line.strip_prefix("  {heading}").map(rest => "{rest.trim()}"))
}

fn read_dominant(sentence: Str, names: [Text]) -> Dominant {
  (text, lines) = sentence.cut(',')
  Dominant {
    text,
    pieces: written.read(text, names).products[0].pieces,
    lines: (lines else "").words().filter_map(word => word.trim_suffix(",").to_int()),
  }
}

// Leaves out a row with no steps, such as an `else`.
fn read_rows(lines: [Str], names: [Text]) -> List<Row> {
  top = lines.find_where(line => line.ends_with("  Code")) else panic("a report has a listing")
  steps_column = lines[top].find_bytes("Steps") else panic("a listing has steps")
  code_column = lines[top].size - "Code".size

  var rows = List<Row>()
  for row in lines[top + 1..] {
    if row.is_empty() { break }
    text = row[steps_column..code_column].trim()
    if text.is_empty() { continue }
    rows.push(Row {
      mark: row[..2].trim(),
      line: row[2..steps_column].trim().to_int() else panic("a row has a line number"),
      text,
      steps: if text == "unknown" { none } else { written.read(text, names) },
    })
  }

  rows
}

// Says how the summary disagrees with the listing below it, if it does.
pub fn Printed.contradiction(self) -> Text? {
  if (@steps is none) != @rows.any(row => row.steps is none) {
    return "the function is unknown without a line that is, or the other way around"
  }

  for row in @rows {
    is_dominant = @dominant.any(term => term.lines.has(row.line))
    mark = if row.steps is none { "?" } else if is_dominant { "*" } else { "" }
    if row.mark != mark { return "line {row.line} has the wrong mark" }
  }

  total = try @steps
  for sum in [total] + @rows.filter_map(row => row.steps) {
    for product in sum.products {
      var left = total.coefficient(product.pieces)
      for row in @rows {
        left = left.sub(row.steps?.coefficient(product.pieces) else whole(0))
      }

      if left.sign() != 0 { return "the lines don't add up to the function" }
    }
  }

  for term in @dominant {
    producers =
      @rows.filter(row => row.steps is some(sum) and sum.coefficient(term.pieces).sign() > 0)
    if producers.map(row => row.line) != term.lines { return "other lines produce {term.text}" }
  }

  terms = if @dominant.is_empty() { "1" } else { @dominant.map(term => term.text).join(" + ") }
  if @rate != "O({terms})" { return "the dominant terms aren't those of {@rate}" }
  none
}

const sample: Str = embed "../test/duplicates.out"

fn contradiction_with(right: Str, wrong: Str) -> Text {
  read(sample.replace(right, wrong), ["n"]).contradiction() else "none"
}

test contradiction_with {
  "O(n^2)", "O(n^2)"                       => "none"
  "O(n^2)", "O(n)"                         => "the dominant terms aren't those of O(n)"
  "n + 3", "n + 2"                         => "the lines don't add up to the function"
  " *     6", "       6"                   => "line 6 has the wrong mark"
  "1/2 n^2 - 1/2 n  ", "1/2 n^2          " => "the lines don't add up to the function"
}
