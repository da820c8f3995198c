// ringfinder [OPTIONS] FILE
//
// Reads review records, and reports the groups of reviewers that seem to act together.
import cli
import io
import json
import system
import ./groups
import ./links
import ./pairs
import ./reading
import ./records
import ./render
import ./report
import ./weights

// Finds groups of reviewers whose overlap is too great for a shopping rush to explain.
data Options {
  file: cli.FileOrDash,  // CSV with the columns reviewer, product, time and rating, or - for stdin
  window: WindowOption = 72h,  // reviews this far apart aren't evidence
  // a product with N reviews isn't evidence (default: 3 * sqrt(reviewers))
  bestseller: BestsellerSize?,
  min_shared: pairs.MinShared = 3,    // a link needs N shared products that are evidence
  min_links: groups.MinLinks = 3,     // a member needs links to N other members
  shuffles: links.ShuffleCount = 19,  // compare with N shuffled histories
  seed: Int = 1,                      // choose other shuffles
  all_links: Bool,                    // show all of a member's links, and not just the strongest
  json: Bool,                         // print the report as JSON
}

type WindowOption = Duration where it >= 1s, "must be at least 1s"
type BestsellerSize = Int where it >= 1

Options is cli.Cli { file as "FILE" }

fn Options.settings(self, reviewer_count: Size) -> report.Settings {
  report.Settings {
    window_seconds: @window.seconds(),
    bestseller_size: @bestseller else weights.default_bestseller_size(reviewer_count),
    min_shared: @min_shared,
    min_links: @min_links,
    shuffles: @shuffles,
    seed: @seed,
    all_links: @all_links,
  }
}

// The ways that a run can fail. Each one holds the message for the user.
type Failure = bad_input(Text) | read_failed(Text) | write_failed(Text)

fn read_records(file: cli.FileOrDash) -> records.Records {
  bytes = io.reader_or_stdin(file.path()).read_all() catch e { fail Failure.read_failed("{e}") }
  text = bytes.utf8() else fail Failure.bad_input("the input isn't UTF-8")
  reading.parse(text, workers: 4) catch e { fail Failure.bad_input("line {e.line}: {e.reason}") }
}

fn run(options: Options) {
  input = read_records(options.file)
  findings = report.build(input, options.settings(input.reviewer_count), 4)
  output = if options.json { json.encode(findings) + "\n" } else { render.text(findings) }
  io.with_stdout(printer => printer(output)) catch e {
    fail Failure.write_failed("the output is incomplete: {e.text()}")
  }
}

// Prints the message on standard error, with any control characters escaped, and returns the code.
fn report_error(exit_code: u8, message: Str) -> u8 {
  io.report(exit_code, "ringfinder: {system.unquoted_line(message)}")
}

fn main() -> u8 {
  options = cli.read<Options>("ringfinder") catch e { return cli.report(e) }
  run(options) catch failure {
    return match failure {
      :bad_input(message) => report_error(1, message)
      :read_failed(message) => report_error(2, message)
      :write_failed(message) => report_error(3, message)
    }
  }

  0
}
