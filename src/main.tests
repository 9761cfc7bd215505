// These tests run the real main on a simulated machine.
import server/scenarios { CommandResult, run_command, start_command }

const plant: [u8] = embed "../examples/plant.txt"
const plant_report: [u8] = embed "../examples/plant.out"

fn with_tool(scene: fn()) {
  scenarios.run(main, autostart: false, files: [("plant.txt", plant)], scene)
}

test "the example's whole report, from a file or from standard input" with scenarios {
  with_tool(() => {
    expected = CommandResult { stdout: plant_report.utf8_lossy() }
    expect run_command("plant.txt") == expected
    expect run_command("-", input: plant.utf8_lossy()) == expected
  })
}

test "a mistake is named by its line, and nothing is counted" with scenarios {
  with_tool(() => {
    expect run_command("-", input: "# Plant\nseats 0") == CommandResult {
      exit_code: 1,
      stderr: "seatcount: line 2: a council has at least 1 seat\n",
    }
  })
}

test "more votes than workers are pointed out" with scenarios {
  with_tool(() => {
    result = run_command("-", input: plant.utf8_lossy().replace("votes 78", "votes 780"))
    expect result.exit_code == 0
    expect result.stdout.contains("there are 852 votes, which is more than the workforce")
  })
}

test "a missing file or argument" with scenarios {
  with_tool(() => {
    expect run_command("x")
      == CommandResult { exit_code: 2, stderr: "seatcount: \"x\": no such file or folder\n" }
    expect run_command("").exit_code == 2
    expect run_command("--help").stdout.contains("usage")
  })
}

test "a reader that goes away ends the tool with 141" with scenarios {
  with_tool(() => {
    process = start_command("plant.txt")
    process.close_output()
    expect process.wait_for_exit(1m) == 141
  })
}
