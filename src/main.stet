// settle CASE: plays out a civil case many times, and compares an offer with going on.
import cli
import io
import system
import ./audit
import ./casefile
import ./dealing
import ./lawsuit { Case }
import ./report
import ./trials { FutureCount, Sampling }

// Plays out a civil case many times, and shows how an offer compares with going on.
data Options {
  file: cli.FileOrDash,              // the case file, or - for standard input
  futures: FutureCount = 1_000_000,  // how many futures to play
  seed: u32 = 1,                     // another seed plays other futures
  csv: Bool,                         // list each future's closing statement, in place of the report
  plain: Bool,                       // use the slow plain version, which gives the same results
}

Options is cli.Cli { file as "CASE", futures as "-n --futures" }

// Each holds the message for the user.
type Failure = bad_case(Text) | read_failed(Text) | write_failed(Text)

fn read_case(file: cli.FileOrDash) -> Case {
  bytes = io.reader_or_stdin(file.path()).read_all() catch e { fail Failure.read_failed("{e}") }
  text = bytes.utf8() else fail Failure.bad_case("{file.text()}: save this as plain text, in UTF-8")
  casefile.read(text) catch problem {
    place: Text = if problem.line is some(line) { "{file.text()}:{line}" } else { file.text() }
    fail Failure.bad_case("{place}: {problem.message}")
  }
}

fn print(text: [u8]) {
  io.with_stdout(add => add(text)) catch e {
    fail Failure.write_failed("the output is incomplete: {e.text()}")
  }
}

fn run(options: Options) {
  case = dealing.deal(read_case(options.file), options.seed)
  sampling = Sampling {
    futures: options.futures,
    seed: options.seed,
    engine: if options.plain { :plain } else { :lanes },
  }

  if options.csv { audit.write(case, sampling, print) } else { print(report.write(case, sampling)) }
}

fn report_error(exit_code: u8, message: Str) -> u8 {
  io.report(exit_code, "settle: {system.unquoted_line(message)}")
}

fn main() -> u8 {
  options = cli.read<Options>("settle") catch e { return cli.report(e) }
  run(options) catch failure {
    return match failure {
      :bad_case(message) => report_error(1, message)
      :read_failed(message) => report_error(2, message)
      :write_failed(message) => report_error(3, message)
    }
  }

  0
}
