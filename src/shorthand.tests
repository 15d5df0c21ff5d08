// Lets a test write a function's body on one line. A semicolon starts a new line, and each space
// after it indents that line by a level.
import ./checks

pub fn function(header: Str, body: Str) -> Text {
  "function {header}:\n {body.replace(";", "\n ")}\n"
}

// Indents each line but the first by one more level, to put the code in a block.
pub fn nested(code: Str) -> Text { code.replace(";", "; ") }

// A function with one parameter of each kind that has a size.
pub fn sample(body: Str) -> Text { function("f(xs: list[n], m: nat, k: int)", body) }

// Returns the sample function's O(...), or why it has none.
pub fn rate(body: Str) -> Text { checks.rate_of(sample(body)) }

// Returns the bound of the sample function's last line, or why it has none.
pub fn last_line(body: Str) -> Text {
  analysis = checks.checked(sample(body))
  checks.bound_text(analysis.lines[analysis.lines.size - 1].steps, analysis)
}
