// These tests run the real main on a simulated machine.
import server/scenarios { CommandResult, run_command, write_file }
import ./samples { daily, sample_calendars }

fn with_tool(scene: fn()) {
  scenarios.run(main, autostart: false, files: [("calendars.csv", sample_calendars)], scene)
}

// Runs a command with these paths as its listing.
fn run_on(command: Str, paths: [Text]) -> CommandResult {
  run_command("{command} --calendars calendars.csv -", input: paths.join("\n"))
}

test "check exits with 1 only for a problem" with scenarios {
  (older, newer) =
    (daily("Day360", "20000101-20000230"), daily("Day360", "20000230-20000230", "v2"))
  with_tool(() => {
    expect run_on("check", [older])
      == CommandResult { stdout: "1 series, 1 usable file, 0 problems\n" }
    expect run_on("check", [older, newer]).exit_code == 0
    expect run_on("check", [older, daily("Day360", "20000303-20000330")]) == CommandResult {
      exit_code: 1,
      stdout: """
        gap: Day360 hist r1 day tas gn, 2000-03-01 to 2000-03-02 (2 steps)
        1 series, 2 usable files, 1 problem

        """,
    }
  })
}

test "several listings are read as one" with scenarios {
  with_tool(() => {
    write_file("a", "{daily("Real", "20000101-20000131")}\r\n")
    write_file("b", "\u{feff}{daily("Real", "20000201-20000229")}")
    expect run_command("check -c calendars.csv a b a")
      == CommandResult { stdout: "1 series, 2 usable files, 0 problems\n" }
  })
}

test "input that can't be read ends the command with 2" with scenarios {
  with_tool(() => {
    no_file = CommandResult { exit_code: 2, stderr: "modelcal: x: no such file or folder\n" }
    expect run_command("check -c calendars.csv x") == no_file
    expect run_command("check -c x -") == no_file
    expect run_command("check -c calendars.csv").exit_code == 2

    write_file("calendars.csv", "model\n")
    expect run_on("check", []) == CommandResult {
      exit_code: 2,
      stderr: "modelcal: calendars.csv: line 1: there's no column named calendar\n",
    }
  })
}
