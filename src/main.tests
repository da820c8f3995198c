// These tests run the real main on a simulated machine.
import server/scenarios { CommandResult, run_command, start_command, write_file }

const one_review = "reviewer,product,time,rating\nann,mug,2026-11-11,5\n"

// Runs a test's commands on a machine that starts with these files.
fn with_tool(scene: fn()) {
  scenarios.run(main, autostart: false, files: [("one.csv", one_review)], scene)
}

test "records come from a file or from standard input" with scenarios {
  with_tool(() => {
    expect run_command("one.csv") == CommandResult { stdout: "1 reviews\n" }
    expect run_command("-", input: one_review) == run_command("one.csv")
  })
}

test "bad input exits with 1, and a missing file with 2" with scenarios {
  with_tool(() => {
    expect run_command("-", input: "{one_review}bob,mug,0,6\n") == CommandResult {
      exit_code: 1,
      stderr: "ringfinder: line 3: the rating must be a whole number from 1 to 5\n",
    }

    write_file("binary", [u8(0xff)])
    expect run_command("binary")
      == CommandResult { exit_code: 1, stderr: "ringfinder: the input isn't UTF-8\n" }
    expect run_command("x")
      == CommandResult { exit_code: 2, stderr: "ringfinder: \"x\": no such file or folder\n" }
  })
}

test "a reader that goes away ends the tool with 141" with scenarios {
  with_tool(() => {
    process = start_command("one.csv")
    process.close_output()
    expect process.wait_for_exit(1m) == 141
  })
}
