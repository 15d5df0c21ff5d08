// growth [FILE...]
//
// Prints a bound on the steps of each function in the exercises, and how it was derived.
import cli
import io
import printf
import system
import ./attempts
import ./checker
import ./report
import ./tokens { Mistake }
import ./verdict

const cost_model_text: Str = embed "../COST-MODEL.txt"

// Bounds the steps that each function in an exercise takes, and compares that with its target.
data Options {
  files: List<cli.FileOrDash>,  // exercises to analyze, or else standard input
  cost_model: Bool,             // print the cost model and the standard library
} where not cost_model or files.is_empty(), "--cost-model takes no files"

Options is cli.Cli { files as "FILE" }

const target_not_met: u8 = 1
const bad_input: u8 = 2
const output_lost: u8 = 3

data Reviewed { text: Text, meets_targets: Bool }

fn review(contents: [u8]) -> Reviewed {
  claim if succeeds {
    any attempts.analyze(_) returned functions {
      result.meets_targets == every function in functions { verdict.passes(function) }
    }
  }

  source = contents.utf8_lossy().trim_prefix("\u{FEFF}")
  exercise = checker.load(source)
  if exercise.functions.is_empty() {
    fail Mistake { line: 1, message: "there's no function to analyze" }
  }

  functions = attempts.analyze(exercise)
  lines = source.lines()
  Reviewed {
    text: functions.map(function => report.write(function, lines)).join("\n"),
    meets_targets: functions.all(verdict.passes),
  }
}

// Reads standard input if there's no file. Returns the exit code, and fails if it can't print.
fn review_file(file: cli.File?, heading: Str) -> u8 {
  claim if succeeds {
    (result == 0) == any review(_) returned reviewed { reviewed.meets_targets }
  }

  contents = io.reader_or_stdin(file?.path()).read_all() catch e {
    return io.report(bad_input, "growth: {e}")
  }

  reviewed = review(contents) catch e {
    name = if file is some(named) { named.text() } else { "<stdin>" }
    return io.report(bad_input, "growth: {system.unquoted_line("{name}:{e.line}: {e.message}")}")
  }

  io.write_stdout("{heading}{reviewed.text}")
  if reviewed.meets_targets { 0 } else { target_not_met }
}

fn run(options: Options) -> u8 {
  claim if succeeds {
    every review_file(_, _) returned code { code <= result }
  }

  // No file is skipped.
  claim if succeeds and not options.cost_model {
    review_file.calls.size == max(options.files.size, 1)
  }

  if options.cost_model {
    io.write_stdout("{cost_model_text}\nThe standard library\n\n{checker.standard_library}")
    return 0
  }

  if options.files.is_empty() { return review_file(none, "") }
  var worst: u8 = 0
  for at, file in options.files {
    name = printf.replace_control_chars(file.text())
    heading = if options.files.size == 1 {
      ""
    } else {
      "{if at > 0 { "\n" } else { "" }}==> {name} <==\n"
    }

    worst = max(worst, review_file(file.file(), heading))
  }

  worst
}

fn main() -> u8 {
  claim every run(_) returned code { result == code }

  // Once the command line has been read, only a run that comes to 0 exits with 0.
  claim if result == 0 and cli.report never called { run(_) returned 0 }

  options = cli.read<Options>("growth") catch e { return cli.report(e) }
  run(options) catch e {
    if e.reason is :closed {
      output_lost
    } else {
      io.report(output_lost, "growth: output was lost: {e}")
    }
  }
}
