// These tests run the real main on a simulated machine, to check its options, errors and exit
// codes. Those in end_to_end/ use the same helpers to check what it finds.
import server/scenarios { CommandResult, run_command, start_command, write_file }
import ./samples { Row }

pub const one_review = "reviewer,product,time,rating\nann,mug,2026-11-11,5\n"

// Runs a test's commands on a machine that starts with these files.
pub fn with_tool(scene: fn()) {
  scenarios.run(main, autostart: false, files: [("one.csv", one_review)], scene)
}

pub fn report_on(rows: [Row]) -> Text {
  finished = run_command("-", input: samples.csv_of(rows))
  expect finished.exit_code == 0 and finished.stderr == ""
  finished.stdout
}

pub fn run_with_catalog(listings: Str, input: Str, options: Str = "") -> CommandResult {
  write_file("catalog.csv", listings)
  run_command("{options} --catalog catalog.csv -", input: input)
}

pub fn run_with_cleared(list: Str, input: Str, options: Str = "") -> CommandResult {
  write_file("cleared.csv", list)
  run_command("{options} --cleared cleared.csv -", input: input)
}

test "records come from a file or from standard input" with scenarios {
  with_tool(() => {
    expect run_command("one.csv") == CommandResult {
      stdout: """
        Read 1 review of 1 product by 1 reviewer.
        Set aside 0 bestsellers (3 or more reviews).
        0 pairs overlapped more than comparable pairs did in 19 shuffles.
        Found no groups.

        """,
    }

    expect run_command("-", input: one_review) == run_command("one.csv")
  })
}

test "bad input exits with 1, and a missing file with 2" with scenarios {
  with_tool(() => {
    expect run_command("-", input: "{one_review}bob,mug,1970-01-01,6\n") == CommandResult {
      exit_code: 1,
      stderr: "ringfinder: line 3: the rating must be a whole number from 1 to 5\n",
    }

    write_file("binary", [u8(0xff)])
    expect run_command("binary")
      == CommandResult { exit_code: 1, stderr: "ringfinder: the input isn't UTF-8\n" }
    expect run_command("x")
      == CommandResult { exit_code: 2, stderr: "ringfinder: \"x\": no such file or folder\n" }
  })
}

test "a rating of 4.5 is refused, and an empty line counts towards its line" with scenarios {
  with_tool(() => {
    expect run_command("-", input: "{one_review}\nbob,mug,2026-11-11,4.5\n") == CommandResult {
      exit_code: 1,
      stderr: "ringfinder: line 4: the rating must be a whole number from 1 to 5\n",
    }
  })
}

fn refusal_of_time(line: Int) -> CommandResult {
  rule = "the time must be like 2026-11-11T08:30:00Z, 2026-11-11 or 1794385800"
  CommandResult { exit_code: 1, stderr: "ringfinder: line {line}: {rule}\n" }
}

test "dates without dashes are refused" with scenarios {
  var text = "reviewer,product,time,rating\n"
  for (name, date) in [("ann", 20261001), ("bob", 20261015), ("cat", 20261101), ("dan", 20261115)] {
    for product in 1..=3 { text.add("{name},p{product},{date},5\n") }
  }

  with_tool(() => { expect run_command("-", input: text) == refusal_of_time(2) })
}

test "a number just outside the range of seconds is refused with its line" with scenarios {
  good = "reviewer,product,time,rating\nann,p1,1794385800,5\n"
  with_tool(() => {
    expect run_command("--json -", input: "{good}bob,p1,99999999,4\n") == refusal_of_time(3)
    expect run_command("-", input: "{good}bob,p1,2026-11-11,4\ncat,\"p1\",10000000000,4\n")
      == refusal_of_time(4)
  })
}

test "the first and last seconds are read, and so are dates beyond them" with scenarios {
  input = """
    reviewer,product,time,rating
    ann,p1,100000000,5
    bob,p1,9999999999,4
    cat,p1,1970-01-01,3
    dan,p2,2300-01-01T00:00:00Z,3

    """
  with_tool(() => {
    expect run_command("-", input: input) == CommandResult {
      stdout: """
        Read 4 reviews of 2 products by 4 reviewers.
        Set aside 0 bestsellers (6 or more reviews).
        0 pairs overlapped more than comparable pairs did in 19 shuffles.
        Found no groups.

        """,
    }
  })
}

test "a reader that goes away ends the tool with 141" with scenarios {
  with_tool(() => {
    process = start_command("one.csv")
    process.close_output()
    expect process.wait_for_exit(1m) == 141
  })
}

test "each option reaches the search" with scenarios {
  with_tool(() => {
    options =
      "--window 2h --bestseller 7 --min-shared 4 --min-links 5 --shuffles 6 --seed 8 --all-links"
    expect run_command("one.csv --json {options}").stdout.starts_with(
      `{"settings":{"window_seconds":7200,"bestseller_size":7,"min_shared":4,"min_links":5,`
        + `"shuffles":6,"seed":8,"all_links":true},`
    )
  })
}

test "the size of a bestseller follows the number of reviewers" with scenarios {
  rows = List.filled_by(
    100,
    i => "r{i},{if i < 30 { "hit" } else { "p{i / 20}" }},1970-01-01,5\nr{i},all,1970-01-01,5\n",
  )
  with_tool(() => {
    expect run_command("-", input: "reviewer,product,time,rating\n{rows.join("")}").stdout
      .contains("Set aside 2 bestsellers (30 or more reviews).")
  })
}

test "an option that would weaken the rules is refused" with scenarios {
  option = each("--window 0s", "--bestseller 0", "--min-shared 1", "--min-links 1", "--shuffles 0")
  with_tool(() => {
    refused = run_command("one.csv {option}")
    expect refused.exit_code == 2
      and refused.stdout == ""
      and refused.stderr.contains(option.cut(' ').0)
  })
}

test "a second cleared list or catalog is refused" with scenarios {
  with_tool(() => {
    write_file("old.csv", "reviewer\nann\n")
    write_file("new.csv", "reviewer\nbob\n")
    write_file("a.csv", "product,category\np1,toys\n")
    expect run_command("--cleared old.csv --cleared new.csv -", input: one_review)
      == refusal_of_second("--cleared")
    expect run_command("--catalog a.csv --json --catalog a.csv -", input: one_review)
      == refusal_of_second("--catalog")
  })
}

fn refusal_of_second(option: Str) -> CommandResult {
  CommandResult { exit_code: 2, stderr: "ringfinder: {option} was given twice (see --help)\n" }
}

// None of the files exists, so reading one would give another message.
test "every other option with a value is refused a second time, before any file is read"
    with scenarios {
  (option, value) = each(
    ("--window", "2h"),
    ("--bestseller", "7"),
    ("--min-shared", "4"),
    ("--min-links", "5"),
    ("--shuffles", "6"),
    ("--seed", "1"),
  )
  with_tool(() => {
    expect run_command("{option} {value} --catalog missing.csv missing.csv {option}={value}")
      == refusal_of_second(option)
  })
}

test "a flag may be given twice" with scenarios {
  with_tool(() => {
    expect run_command("--json --all-links --json --all-links one.csv")
      == run_command("--json --all-links one.csv")
  })
}

test "a file with only a header has no groups" with scenarios {
  with_tool(() => {
    expect run_command("-", input: "reviewer,product,time,rating\n").stdout
      .ends_with("Found no groups.\n")
  })
}
