// ringfinder [OPTIONS] FILE
//
// Reads review records, and reports the groups of reviewers that seem to act together.
import cli
import cores
import io
import json
import system
import ./catalog { Catalog }
import ./cleared { Cleared }
import ./groups
import ./input
import ./links
import ./names { Hasher }
import ./pairs
import ./reading
import ./records
import ./render
import ./report
import ./sheet { BadInput }
import ./weights

// Finds groups of reviewers whose overlap is too great for a shopping rush to explain.
data Options {
  file: cli.FileOrDash,  // CSV with the columns reviewer, product, time and rating, or - for stdin
  catalog: cli.File?,  // CSV with the columns product, category and, optionally, family
  cleared: cli.File?,  // CSV with the column reviewer, of accounts to leave out of the groups
  window: WindowOption = 72h,  // reviews this far apart aren't evidence
  // a product with N reviews isn't evidence (default: 3 * sqrt(reviewers))
  bestseller: BestsellerSize?,
  min_shared: pairs.MinShared = 3,    // a link needs N shared products that are evidence
  min_links: groups.MinLinks = 3,     // a member needs links to N other members
  shuffles: links.ShuffleCount = 19,  // compare with N shuffled histories
  seed: Int = 1,                      // choose other shuffles
  all_links: Bool,                    // show all of a member's links, and not just the strongest
  json: Bool,                         // print the report as JSON
}

type WindowOption = Duration where it >= 1s, "must be at least 1s"
type BestsellerSize = Int where it >= 1

Options is cli.Cli {
  file as "FILE", catalog as "--catalog FILE", cleared as "--cleared FILE"
}

fn Options.settings(self, reviewer_count: Size) -> report.Settings {
  report.Settings {
    window_seconds: @window.seconds(),
    bestseller_size: @bestseller else weights.default_bestseller_size(reviewer_count),
    min_shared: @min_shared,
    min_links: @min_links,
    shuffles: @shuffles,
    seed: @seed,
    all_links: @all_links,
  }
}

// The ways that a run can fail. Each one holds the message for the user.
type Failure = bad_input(Text) | read_failed(Text) | write_failed(Text)

// Reads the catalog or the cleared list, if there is one. A message calls it `label`.
fn read_list<T: Owned>(file: cli.File?, label: Str, parse: fn([u8]) -> T fails BadInput) -> T? {
  bytes = io.reader((try file).path()).read_all() catch e { fail Failure.read_failed("{e}") }
  parse(bytes) catch e { fail Failure.bad_input("{label} line {e.line}: {e.reason}") }
}

fn read_records(file: cli.FileOrDash, workers: Size) -> records.Records {
  hasher = Hasher.new(Random.bytes(8).load_le64(0))
  intakes = input.read(file.path(), hasher, workers) catch failure {
    fail match failure {
      io.Error(e) => Failure.read_failed("{e}")
      reading.NotUtf8(_) => Failure.bad_input("the input isn't UTF-8")
      BadInput(e) => Failure.bad_input("line {e.line}: {e.reason}")
    }
  }

  records.Records.new(intakes, workers)
}

// Each thread has its own history in memory, and its own table of the products.
const max_workers = 10

fn run(options: Options) {
  workers = min(cores.count(), max_workers)
  catalog = read_list(options.catalog, "catalog", Catalog.parse)
  cleared = read_list(options.cleared, "cleared", Cleared.parse)
  all = read_records(options.file, workers)
  findings = report.build(all, options.settings(all.reviewer_count), catalog, cleared, workers)
  output = if options.json { json.encode(findings) + "\n" } else { render.text(findings) }
  io.with_stdout(printer => printer(output)) catch e {
    fail Failure.write_failed("the output is incomplete: {e.text()}")
  }
}

// Prints the message on standard error, with any control characters escaped, and returns the code.
fn report_error(exit_code: u8, message: Str) -> u8 {
  io.report(exit_code, "ringfinder: {system.unquoted_line(message)}")
}

fn main() -> u8 {
  options = cli.read<Options>("ringfinder", reject_repeats: true) catch e { return cli.report(e) }
  run(options) catch failure {
    return match failure {
      :bad_input(message) => report_error(1, message)
      :read_failed(message) => report_error(2, message)
      :write_failed(message) => report_error(3, message)
    }
  }

  0
}
