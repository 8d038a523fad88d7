// oil-verdicts [--all] [--machine NAME] [LOGBOOK]
import cli
import io
import system
import unicode
import ./logbook
import ./report

// Judges the oil samples in a logbook, and shows each machine's latest verdict with its evidence.
data Options {
  logbook: cli.File?,  // read standard input if there's none
  all: Bool,           // show every sample, and not just the latest
  machine: Text?,      // show only this machine
}

Options is cli.Cli {
  logbook as "LOGBOOK", all as "-a --all", machine as "-m --machine NAME"
}

data Failure { exit_code: u8, message: Text }

fn run(options: Options) {
  input = io.reader_or_stdin(options.logbook?.path()).read_all() catch e {
    fail Failure { exit_code: 2, message: "{e}" }
  }

  text = input.utf8() else fail Failure { exit_code: 1, message: "the logbook isn't UTF-8 text" }
  var reviews = logbook.review(text) catch e { fail Failure { exit_code: 1, message: "{e}" } }
  if reviews.is_empty() {
    fail Failure { exit_code: 1, message: "the logbook has no machines" }
  }

  if options.machine is some(name) {
    reviews.retain(review => unicode.name_key(review.name) == unicode.name_key(name))
    if reviews.is_empty() {
      fail Failure { exit_code: 2, message: "no machine is called {name}" }
    }
  }

  output = report.text(reviews, if options.all { :every_sample } else { :latest_sample })
  io.with_stdout(add => add(output)) catch e {
    fail Failure { exit_code: 3, message: "the output is incomplete: {e}" }
  }
}

fn main() -> u8 {
  options = cli.read<Options>("oil-verdicts") catch e { return cli.report(e) }
  run(options) catch failure {
    return io.report(failure.exit_code, "oil-verdicts: {system.unquoted_line(failure.message)}")
  }

  0
}
