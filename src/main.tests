// These tests run the real main on a simulated machine. They cover the command line and the
// streams, and those in end_to_end/ cover the counts, with a file for each subject.
import server/scenarios { CommandResult, run_command, start_command }
import ./end_to_end/elections { plant }
import ./end_to_end/tool { expect_refusal }

const plant_report: [u8] = embed "../examples/plant.out"

// Runs the scene on a machine that has the tool, and examples/plant.txt as plant.txt.
pub fn with_tool(scene: fn()) {
  scenarios.run(main, autostart: false, files: [("plant.txt", plant)], scene)
}

test "the example's whole report, from a file or from standard input" with scenarios {
  with_tool(() => {
    expected = CommandResult { stdout: plant_report.utf8_lossy() }
    expect run_command("plant.txt") == expected
    expect run_command("-", input: plant.utf8_lossy()) == expected
  })
}

test "a mistake is named by its line, and nothing is counted" with scenarios {
  expect_refusal("# Plant\nseats 0", "line 2: a council has at least 1 seat")
}

test "a missing file or argument" with scenarios {
  with_tool(() => {
    expect run_command("x")
      == CommandResult { exit_code: 2, stderr: "seatcount: \"x\": no such file or folder\n" }
    expect run_command("").exit_code == 2
    expect run_command("--help").stdout.contains("usage")
    expect run_command("--help").stdout.contains("\nwithdrawn NAME ")
    expect run_command("--help").stdout.contains("\nabsent NAME ")
    expect run_command("--help").stdout.contains("draw stand-in NAME")
    expect run_command("--help").stdout.contains("absent and has no seat")
  })
}

test "the help has an example of a majority election that can be counted" with scenarios {
  with_tool(() => {
    rest = run_command("--help").stdout.cut_text("such a file:\n").1 else ""
    result = run_command("-", input: rest.cut_text("\n\n").0)
    expect result.exit_code == 0 and result.stdout.contains("9  won seat 1 by most votes")
  })
}

test "a reader that goes away ends the tool with 141" with scenarios {
  with_tool(() => {
    process = start_command("plant.txt")
    process.close_output()
    expect process.wait_for_exit(1m) == 141
  })
}
