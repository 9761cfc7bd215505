// Runs the tool on election files, and checks what it prints.
import server/scenarios { CommandResult, run_command }
import ../main { with_tool }

// Counts each file, from standard input. A test should start the tool's machine just once, by this
// or a helper below, since `--thorough` only tries damaged input on a test's first machine.
pub fn run_counts<n>(files: [Str; n]) -> [CommandResult; n] {
  var results = [CommandResult {}; n]
  with_tool(() => {
    for at, file in files { results[at] = run_command("-", input: file) }
  })

  results
}

pub fn run_count(file: Str) -> CommandResult { run_counts([file])[0] }

pub fn expect_report(file: Str, stdout: Str, exit_code: Int = 0) {
  expect run_count(file) == CommandResult { exit_code, stdout }
}

// The count finishes, and its report has these whole paragraphs.
pub fn expect_section(file: Str, section: Str) {
  result = run_count(file)
  expect result.exit_code == 0
  expect result.stdout.contains("\n\n{section}\n\n")
}

// The `later` lines leave the election's report as it was, and add this ending. If the ending has a
// table of successors, it takes the place of the old one.
pub fn expect_ending(election: Str, later: Str, ending: Str, exit_code: Int = 0) {
  successors = "\nIF ONE MEMBER RESIGNS NEXT"
  [before, after] = run_counts([election, election + later])
  kept: Str = if ending.contains(successors) {
    before.stdout.cut_text(successors).0
  } else {
    before.stdout
  }

  expect after == CommandResult { exit_code, stdout: "{kept}\n{ending}" }
}

pub fn expect_refusal(file: Str, message: Str) {
  expect run_count(file) == CommandResult { exit_code: 1, stderr: "seatcount: {message}\n" }
}

pub fn unneeded_draw(line: Int) -> Text {
  "line {line}: no tie needs this draw. Check the figures, or remove it"
}
