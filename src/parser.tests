fn mistake(source: Str) -> Text {
  _ = parse(source) catch e { return "{e.line}: {e.message}" }
  "none"
}

fn body(statements: Str) -> List<Statement> {
  parse("function f():\n{statements}").functions[0].body
}

test "a function has its sizes, its target and its blocks" {
  function = parse("""
    function find(xs: list[n], ys: list, target: int) -> bool:
        target O(n + len(ys))
        for x in xs:
            if x == target:
                return true
            elif x > target:
                break
            else:
                continue
        return false
    """).functions[0]

  expect function.signature.size_names() == ["n", "len(ys)", "target"]
  expect function.target == formula.variable(0).add(formula.variable(1))
  expect function.body.map(statement => statement.line) == [3, 10]
  :repeat(:visit("x", _), [choice]) = function.body[0].action else panic("expected a loop")
  expect choice.action is :choose([_, Arm { line: 6, .. }], [Statement { line: 9, .. }])
}

test "a library has a cost, and may limit its result" {
  library = parse("library zip(a: list[n], b: list[m]) -> list[n + m] costs 2 n").libraries[0]
  expect library.cost.text(["n", "m"]) == "2 n"
  expect library.result_limit == formula.variable(0).add(formula.variable(1))
}

expect body(" xs[i] *= 2 + 1") == body("\txs[i] = xs[i] * (2 + 1)")
expect body(" target = 1")[0].action is :assign("target", _)

expect body(" for i in reverse 0..n by 2:\n  xs.append(i)")[0].action
  is :repeat(:count(Range { is_reversed: true, .. }), [Statement { action: :append("xs", _), .. }])

test "a mistake is reported at its line" {
  expect mistake("x = 1") == "1: expected `function` or `library`, but found `x`"
  expect mistake("function f(n):") == "1: expected `:`, but found `)`"
  expect mistake("function f():\nreturn") == "1: expected an indented block below this line"
  expect mistake("function f():\n  return\n return")
    == "3: this line's indentation doesn't match its block"
  expect mistake("function f():\n else:\n  return") == "2: expected a statement, but found `else`"
  expect mistake("function f():\n for i in 0..9 by 0:\n  return") == "2: a loop can't count by 0"
  expect mistake("function f():\n target O(0)").starts_with("2: a target can't be 0")
  expect mistake("function f():\n target O(1)") == "1: this function has no statements"
  expect mistake("function f():\n x = {"(".repeat(200)}") == "2: this is nested too deeply"
}
