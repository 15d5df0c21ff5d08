// These tests run the real main on a simulated machine.
import tasks
import server/scenarios { CommandResult, run_command, start_command }
import ./fraction { whole }

const duplicates: Str = embed "../examples/duplicates.algo"
const duplicates_report: Str = embed "../test/duplicates.out"
const sorting: Str = embed "../examples/sorting.algo"
const sorting_report: Str = embed "../test/sorting.out"
const recursion: Str = embed "../examples/recursion.algo"
const readme: Str = embed "../README.md"
const reports = embed "../test/reports/"
const quick = "function f(n: nat):\n\ttarget O(1)\n\treturn  # at once\n"

fn with_tool(scene: fn()) {
  scenarios.run(
    main,
    autostart: false,
    files: [("slow", duplicates), ("quick", quick), ("bad", "\nx")],
    scene,
  )
}

fn report_file(name: Str) -> Text {
  (_, contents) = reports.first_where(file => file.0 == name) else panic("there's no {name}")
  contents.utf8_lossy()
}

// Runs test/reports/NAME.algo, which has to print NAME.out.
fn expect_report(name: Str, exit_code: u8) {
  with_tool(() => {
    expect run_command("", input: report_file("{name}.algo"))
      == CommandResult { exit_code, stdout: report_file("{name}.out") }
  })
}

test "sorting one list and searching it for each item of another meets its target" with scenarios {
  expect_report("common", exit_code: 0)
}

test "a recursion is bounded by its second size, if that meets its target" with scenarios {
  expect_report("halve", exit_code: 0)
}

test "a loop may start at an int that has been tested" with scenarios {
  expect_report("print_from", exit_code: 0)
}

test "a length that has a name may still be written with len" with scenarios {
  expect_report("named_length", exit_code: 0)
}

test "a call's exponential, root or logarithm is rounded closely" with scenarios {
  expect_report("rounding", exit_code: 0)
}

test "a miss says that the bound is an upper one" with scenarios {
  expect_report(each("pairs", "halve_one_base_case"), exit_code: 1)
}

test "counting loops are derived under the student's own names" with scenarios {
  (name, exit_code) = each(("while_pairs", u8(1)), ("while_insertion", u8(0)))
  expect_report(name, exit_code)
}

test "a loop that narrows either of two gaps counts their sum" with scenarios {
  expect_report("while_advance", exit_code: 0)
}

test "a binary search is logarithmic" with scenarios { expect_report("while_search", exit_code: 0) }

test "trial division takes a root, and counting digits a logarithm" with scenarios {
  expect_report("while_digits", exit_code: 0)
}

test "a sliding window is linear" with scenarios { expect_report("while_window", exit_code: 0) }

test "a test's second part bounds its loop, if only that meets the target" with scenarios {
  expect_report("while_find", exit_code: 0)
}

test "loops that may never end are unknown" with scenarios {
  expect_report("while_unknown", exit_code: 1)
}

test "a loop up to a `min` is counted to the argument that meets its target" with scenarios {
  expect_report(each("min_either", "min_window"), exit_code: 0)
}

test "a `min` or a `max` that leaves a constant number of passes is counted so" with scenarios {
  expect_report("min_constant", exit_code: 0)
}

test "a loop up to a stored `max` is counted to the sum" with scenarios {
  expect_report("max_stored", exit_code: 0)
}

test "a `min` may be the limit in a `while` test" with scenarios {
  expect_report("min_while", exit_code: 0)
}

test "an item is passed over in a `min`, and leaves a `max` unknown" with scenarios {
  expect_report("min_items", exit_code: 1)
}

test "a `min` is counted to its first argument, if neither meets the target" with scenarios {
  expect_report("min_missed", exit_code: 1)
}

test "a merge sort may merge back into its own list" with scenarios {
  expect_report("merge_back", exit_code: 0)
}

test "a base case over lo..hi is charged for what its test allows" with scenarios {
  expect_report(each("base_loop", "base_search"), exit_code: 0)
}

test "a block of at most 8 is charged as one of 8" with scenarios {
  expect_report("min_blocks", exit_code: 0)
}

test "a counter may be multiplied by a variable, or go down a heap" with scenarios {
  expect_report("while_climbs", exit_code: 0)
}

test "loops that only look like those keep their reports" with scenarios {
  expect_report("while_near_misses", exit_code: 1)
  expect_report("while_rising", exit_code: 0)
}

test "a cost that falls as a `min` rises isn't charged at the `min`'s constant" with scenarios {
  expect_report("min_falling_cost", exit_code: 0)
}

test "a helper whose indexes are in order is charged by their difference" with scenarios {
  expect_report("range_helper", exit_code: 0)
}

test "a caller falls back on a simpler analysis, if only that meets its target" with scenarios {
  expect_report(each("fallback_basic", "fallback_extremes"), exit_code: 0)
}

test "a knockout's rounds are summed as they halve" with scenarios {
  expect_report("while_knockout", exit_code: 0)
}

test "a loop whose step may be 0 on one path is unknown" with scenarios {
  expect_report("while_ladder", exit_code: 1)
}

test "a branching recursion is exponential, and a mutual one is unknown" with scenarios {
  expect_report("recursion_kinds", exit_code: 1)
}

test "a missed target is explained, and exits with 1" with scenarios {
  with_tool(() => {
    expect run_command("slow") == CommandResult { exit_code: 1, stdout: duplicates_report }
  })
}

test "README.md shows that exercise and its report in full" {
  for shown in [duplicates, duplicates_report] { expect readme.contains("```\n{shown}```") }
}

test "the examples of sorting and recursion" with scenarios {
  with_tool(() => {
    expect run_command("", input: sorting) == CommandResult { exit_code: 1, stdout: sorting_report }
    bounds = run_command("", input: recursion).stdout
      .lines()
      .filter_map(line => line.strip_prefix("  Bound:     "))
    expect bounds == ["O(1.62^n)", "O(log(n))", "O(n)", "unknown"]
  })
}

test "a met target exits with 0, from a file or standard input" with scenarios {
  expected = """
    function f(n: nat)
      Bound:     O(1)
      Steps:     at most 1
      Target:    O(1) is met

        Line  Steps, at most  Code
           3  1               return

    """
  with_tool(() => {
    expect run_command("quick") == CommandResult { stdout: expected }
    expect run_command("", input: "\u{FEFF}{quick.replace("\n", "\r\n")}")
      == CommandResult { stdout: expected }
  })
}

test "an unknown bound says why, and only fails if there's a target" with scenarios {
  source = "function f(n: nat):\n # no target\n while n > 0:\n  n += 1\n return"
  with_tool(() => {
    result = run_command("-", input: source)
    expect result.exit_code == 0
    expect result.stdout.contains(
      "  Because:   at line 3, this `while` loop isn't known to get closer to its end in every pass\n"
    )
    expect result.stdout.contains(" ?     4  unknown ") and result.stdout.contains("       5  1 ")

    judged = run_command("-", input: source.replace("# no target", "target O(2^n)"))
    expect judged.exit_code == 1 and judged.stdout.contains("O(2^n) can't be checked")
    expect not judged.stdout.contains("Note:")
  })
}

test "an unknown line has no derivation, whatever its cause" with scenarios {
  cause = each("for i in 0..x:", "for i in k..n:", "while true:")
  source = "function f(xs: list[n], k: int):\n for x in xs:\n  {cause}\n   a = x in xs"
  with_tool(() => {
    told = run_command("-", input: source).stdout
    expect told.lines().filter(line => line.starts_with("    Line ")).size == 2
    expect told.contains("    Line 2: ") and told.contains(" ?     4  unknown ")
  })
}

test "bad input exits with 2, and the other files are still analyzed" with scenarios {
  with_tool(() => {
    result = run_command("bad missing quick")
    expect result.exit_code == 2 and result.stdout.contains("==> quick <==\nfunction f")
    expect result.stderr.lines() == [
      "growth: bad:2: expected `function` or `library`, but found `x`",
      `growth: "missing": no such file or folder`,
    ]
    expect run_command("", input: "# nothing") == CommandResult {
      exit_code: 2,
      stderr: "growth: <stdin>:1: there's no function to analyze\n",
    }
  })
}

test "each file's report has a heading, and a file with a mistake has neither" with scenarios {
  files: List<(Text, Text)> = [
    ("first.algo", "function f(n: nat):\n    target O(1)\n    return\n"),
    ("typo.algo", "function g(n: nat):\n    print(m)\n"),
    ("last.algo", "function h(n: nat):\n    print(n)\n"),
  ]
  with_tool(() => {
    for (name, source) in files { scenarios.write_file(name, source) }
    expect run_command("first.algo typo.algo last.algo") == CommandResult {
      exit_code: 2,
      stdout: report_file("several_files.out"),
      stderr: "growth: typo.algo:2: `m` may have no value here\n",
    }
  })
}

test "one missed target is enough to exit with 1, wherever it comes" with scenarios {
  with_tool(() => {
    for files in ["slow quick", "quick slow"] { expect run_command(files).exit_code == 1 }
    for source in [duplicates + quick, quick + duplicates] {
      expect run_command("", input: source).exit_code == 1
    }

    for files in ["bad slow", "slow bad"] { expect run_command(files).exit_code == 2 }
  })
}

test "the cost model is published with the library's costs" with scenarios {
  with_tool(() => {
    printed = run_command("--cost-model").stdout
    expect printed.starts_with(cost_model_text) and printed.contains("costs n log n")
    expect run_command("--cost-model quick").exit_code == 2
  })
}

test "a reader that goes away ends the tool with 3" with scenarios {
  with_tool(() => {
    process = start_command("slow")
    process.close_output()
    expect process.wait_for_exit(1m) == 3
  })
}

test "damaged input is analyzed or refused" (position: u16, new_byte: u8?) {
  var input = copy duplicates.bytes
  index = Int(position) % input.size
  if new_byte is some(byte) { input[index] = byte } else { input.truncate(index) }
  _ = tasks.isolated(limits: tasks.Limits { cpu: :total(5s), memory: 1 << 28 }, () => {
    review(input).text.size catch Mistake(_) { 0 }
  })
}

// N stands for a number in each of these.
const formulas_with_numbers: List<Text> = [
  "N n", "n / N", "n^N", "n^N.5", "N^n", "1.N^n", "N^N", "sqrt(N n + N)", "log(N n + N)",
  "log(n)^N",
]

const statements_with_numbers: List<Text> = [
  "for i in N..N * n by N:\n  work(i)",
  "work(N)\n work(N * n)\n work(n / N)\n work(n % N)",
  "if n >= N:\n  f(n - N)\n  f(n - N)",
  "if n > N:\n  f(n / N)\n  f(n - n / N)",
  "if n > 0:\n  for i in 0..N:\n   f(n - 1)",
  "if n > 0:\n  for i in 0..N:\n   f(n / 2)",
]

test "a number of any length is analyzed or refused, wherever it's written" {
  bits = each(List.filled_by(70, bits => bits) + [4097])
  for offset in -1..=1 {
    number = "{whole(2).pow(bits).add(whole(offset))}"
    for cost in formulas_with_numbers {
      source = "library work(n: nat) costs {cost}\nfunction f(n: nat):\n work(n / 3 + 1)"
      _ = review(source.replace("N", number)) catch e { expect e.line == 1 }
    }

    for statement in statements_with_numbers {
      source = "library work(n: nat) costs sqrt(n) log(n) 2^n\nfunction f(n: nat):\n {statement}"
      _ = review(source.replace("N", number)) catch e {
        expect e.message == "a loop can't count by 0"
      }
    }
  }
}
