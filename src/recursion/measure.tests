import /src/checks { rate_of }

// A semicolon in `body` starts a new line.
fn function(header: Str, target: Str, body: Str) -> Text {
  "function {header}:\n target O({target})\n {body.replace(";", "\n ")}"
}

test "two sizes that fall together each bound the recursion" {
  target = each("n", "m")
  body = "if n == 0 or m == 0:; return;f(n - 1, m - 1)"
  expect rate_of(function("f(n: nat, m: nat)", target, body)) == "O({target})"
}
