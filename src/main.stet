// ringfinder FILE
//
// Reads review records, and reports the groups of reviewers that seem to act together.
import cli
import io
import system
import ./records

// Finds groups of reviewers whose overlap is too great for a shopping rush to explain.
data Options {
  file: cli.FileOrDash,  // CSV with the columns reviewer, product, time and rating, or - for stdin
}

Options is cli.Cli { file as "FILE" }

// The ways that a run can fail. Each one holds the message for the user.
type Failure = bad_input(Text) | read_failed(Text) | write_failed(Text)

fn read_records(file: cli.FileOrDash) -> records.Records {
  bytes = io.reader_or_stdin(file.path()).read_all() catch e { fail Failure.read_failed("{e}") }
  text = bytes.utf8() else fail Failure.bad_input("the input isn't UTF-8")
  records.parse(text) catch e { fail Failure.bad_input("line {e.line}: {e.reason}") }
}

fn run(options: Options) {
  input = read_records(options.file)
  output = "{input.reviews.size} reviews\n"
  io.with_stdout(printer => printer(output)) catch e {
    fail Failure.write_failed("the output is incomplete: {e.text()}")
  }
}

// Prints the message on standard error, with any control characters escaped, and returns the code.
fn report_error(exit_code: u8, message: Str) -> u8 {
  io.report(exit_code, "ringfinder: {system.unquoted_line(message)}")
}

fn main() -> u8 {
  options = cli.read<Options>("ringfinder") catch e { return cli.report(e) }
  run(options) catch failure {
    return match failure {
      :bad_input(message) => report_error(1, message)
      :read_failed(message) => report_error(2, message)
      :write_failed(message) => report_error(3, message)
    }
  }

  0
}
