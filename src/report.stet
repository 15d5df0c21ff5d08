// Writes what was found about a function, for the student to read.
import unicode
import ./analysis { Analysis, LineCost }
import ./formula { Formula }
import ./growth
import ./symbols { Bound, Unknown }
import ./term { Term }
import ./verdict { Verdict }

// `source` has the lines of the exercise.
pub fn write(function: Analysis, source: [Str]) -> Text {
  total = function.total()
  dominant = if total is :at_most(steps) {
    growth.rate(steps).filter(product => not product.is_one())
  } else {
    []
  }

  sections: List<Text> = [
    "{code_at(source, function.signature.line).trim_suffix(":")}\n{summary(function, total, dominant)}",
    listing(function, dominant, source),
    derivations(function, source),
  ]

  sections.filter(section => not section.is_empty()).join("\n")
}

// A line with its indentation, and without its comment.
fn code_at(source: [Str], line: Int) -> Text {
  source[line - 1].cut('#').0.trim_end().replace("\t", "    ")
}

fn summary(function: Analysis, total: Bound, dominant: [Term]) -> Text {
  names = function.signature.size_names()
  var text = match total {
    :at_most(steps) =>
      "  Bound:     {growth.text(dominant, names)}\n  Steps:     at most {steps.text(names)}\n"
    :unknown(_) => "  Bound:     unknown\n"
  }

  for product in dominant {
    lines = verdict.lines_producing(product, function.lines)
    text.add("  Dominant:  {product.text(names)}, from {line_list(lines)}\n")
  }

  for why in reasons(function.lines) { text.add("  Because:   at line {why.line}, {why.reason}\n") }
  if function.target is some(target) {
    outcome = verdict.judge(total, target)
    text.add("  Target:    {comparison(outcome, target, names)}\n")
    if outcome is :missed(_) {
      text.add("  Note:      this is an upper bound, and the marked lines may take fewer steps\n")
    }
  }

  text
}

fn comparison(outcome: Verdict, target: Formula, names: [Text]) -> Text {
  wanted = growth.text(growth.rate(target), names)
  match outcome {
    :met => "{wanted} is met"
    :missed(excess) => "{wanted} is NOT met: this bound has {excess.map(product => product.text(names)).join(" and ")}, which the target doesn't allow"
    :unknown => "{wanted} can't be checked without a bound"
  }
}

fn line_list(lines: [Int]) -> Text {
  numbers = lines.map(line => "{line}")
  last = numbers.size - 1
  if last == 0 {
    "line {numbers[0]}"
  } else {
    "lines {numbers[..last].join(", ")} and {numbers[last]}"
  }
}

fn reasons(lines: [LineCost]) -> List<Unknown> {
  Set.of(lines.filter_map(cost => if cost.steps is :unknown(why) { why } else { none })).keys()
}

fn steps_text(steps: Bound, names: [Text]) -> Text {
  if steps is :at_most(bound) { bound.text(names) } else { "unknown" }
}

// A row for each line, with * on those that produce a dominant term, and ? on those with no bound.
fn listing(function: Analysis, dominant: [Term], source: [Str]) -> Text {
  names = function.signature.size_names()
  marked = Set.of(dominant.flat_map(product => verdict.lines_producing(product, function.lines)))
  costs = Map.of(function.lines, cost => (cost.line, cost.steps))
  first = function.lines[0].line
  margin = code_at(source, first).size - code_at(source, first).trim_start().size

  var rows: List<List<Text>> = [["  ", "Line", "Steps, at most", "Code"]]
  for line in first..=function.lines[function.lines.size - 1].line {
    code = code_at(source, line)
    if code.is_empty() { continue }
    steps = costs.get(line)  // An `else` has none.
    mark = if marked.has(line) { "*" } else if steps is some(:unknown(_)) { "?" } else { "" }
    count = if steps is some(bound) { steps_text(bound, names) } else { "" }
    rows.push([mark, "{line}", count, code[margin..]])
  }

  unicode.format_table(rows, [:right, :right])
}

// Leaves out the lines that are unknown, and those that have one charge and nothing to add up.
fn derivations(function: Analysis, source: [Str]) -> Text {
  var text = function.recursion.map(sentence => "    {sentence}\n").join("")
  for cost in function.lines {
    if cost.steps is :unknown(_) { continue }
    if cost.derivations is [only] and only.working.is_empty() and cost.ending is none { continue }
    text.add("    Line {cost.line}: {code_at(source, cost.line).trim_start()}\n")
    if cost.ending is some(ending) { text.add("      {ending}\n") }
    for derivation in cost.derivations {
      text.add("      {derivation.opening}\n")
      for stage in derivation.working { text.add("        {stage}\n") }
    }

    if cost.derivations.size > 1 {
      text.add("      in all: {steps_text(cost.steps, function.signature.size_names())}\n")
    }
  }

  if text.is_empty() { "" } else { "  Derivation\n{text}" }
}
