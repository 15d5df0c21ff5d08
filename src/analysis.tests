import ./attempts { analyze }
import ./checks { bound_of, report_on, understated_line }
import ./machine
import ./items

test "making and searching lists is charged by the item" {
  expect bound_of("""
    function f(xs: list[n], ys: list[m]) -> bool:
        both = xs + ys
        both.append(1)
        return 0 in both[2..] or 1 in [1, 2, 3]
    """)
    == "3 n + 3 m + 9"
}

test "both branches are charged, and a size after them is the larger one" {
  expect bound_of("""
    function f(xs: list[n], ys: list[m]) -> bool:
        if n > m:
            chosen = xs
        elif n == m:
            return false
        else:
            chosen = xs[..n / 2]
        return 0 in chosen
    """)
    == "3/2 n + 6"
}

test "a slice between unknown ends is at most the whole list" {
  expect bound_of("function f(xs: list[n]) -> list:\n return xs[xs[0]..xs[1]]") == "n + 1"
}

test "a number too large to follow only matters if it's used as a size" {
  expect bound_of("function f(x: nat) -> nat:\n{" x *= x\n".repeat(40)} return x") == "41"
}

test "the interpreter catches a bound that's too low" {
  source = "function f(xs: list[n]) -> bool:\n return 0 in xs"
  program = machine.load(source)
  arguments: List<machine.Datum> = [:list(items.of([1, 2]))]
  var analysis = copy analyze(program.exercise)[0]
  expect understated_line(program, "f", report_on(analysis, source), arguments) is none
  analysis.lines[0].steps = :at_most(formula.variable(0))
  expect understated_line(program, "f", report_on(analysis, source), arguments)
    == "line 2 took 3 steps, over n"
}
