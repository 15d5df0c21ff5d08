import ./checks
import ./formula

// A semicolon in `body` starts a new line.
fn function(body: Str) -> Text {
  "function f(xs: list[n], m: nat, k: int):\n {body.replace(";", "\n ")}"
}

fn rate(body: Str) -> Text { checks.rate_of(function(body)) }

fn is_endless(body: Str) -> Bool {
  rate(body).ends_with("this `while` loop isn't known to get closer to its end in every pass")
}

test "a test that no pass comes back to is made once" {
  way_out = each("break", "return")
  lines = checks.checked(function("while k in xs:; {way_out}")).lines
  expect lines[0].steps == :at_most(formula.variable(0).plus(1))
}

test "a loop that may run forever has no bound" {
  expect is_endless(
    each("while true:; m += 1", "while m > 0:; print(m)", "while k in xs:; if m > 0:;  break")
  )
}
