// Ties that stop the count before the council is elected, and the draws that settle them.
import server/scenarios
import ./elections { list_file, plant, small_workforce, three_stand }
import ./tool { expect_refusal, expect_report, run_count, run_counts, unneeded_draw }

// The plant with so few women that they tie for a seat of the minimum. It ends at line 28.
fn tied_plant() -> Text { plant.utf8_lossy().replace("women 70", "women 30") }

test "a tie stops the count until the file has its draw" with scenarios {
  [stopped, resumed] =
    run_counts([tied_plant(), tied_plant() + "draw minimum\nlost women\nwon men"])
  expect stopped.exit_code == 3
  expect stopped.stdout.ends_with("draw minimum\n  won/lost women\n  won/lost men\n")
  expect resumed.exit_code == 0
  expect resumed.stdout.contains("The minimum for women is 1 seat,")
}

test "a draw for the minimum is refused if it doesn't fit the tie" with scenarios {
  expect_refusal(
    tied_plant() + "draw minimum\nwon women\nwon men",
    "line 29: this draw doesn't fit the tie, in which exactly 1 of these must win "
      + "and the rest lose: \"men\", \"women\"",
  )
}

test "a draw for the minimum is refused if there's no tie" with scenarios {
  expect_refusal(plant.utf8_lossy() + "draw minimum\nlost women\nwon men", unneeded_draw(line: 29))
}

test "a tie over the minimum shows the workforce's quotients, and not votes" with scenarios {
  result = run_count(three_stand(9, 8, 7).replace("men 31", "men 48") + "seats 3")
  expect result.exit_code == 3 and result.stdout.contains("  women  16 / 1 = 16.00  tied\n")
}

test "one count can need several draws, and the report names each" with scenarios {
  file = list_file(2, "1 women", "A:30:m B:30:m C:30:m D:5:w E:5:w")
  one_draw = file + "draw seats\nlost A\nwon B\nwon C\n"
  two_draws = one_draw + "draw replacement\nlost B1\nwon C1\n"
  results = run_counts([file, one_draw, two_draws, two_draws + "draw transfer\nlost D\nwon E\n"])
  for at, request in [
    "draw seats\n  won/lost A\n  won/lost B\n  won/lost C\n",
    "draw replacement\n  won/lost B1\n  won/lost C1\n",
    "draw transfer\n  won/lost D\n  won/lost E\n",
  ] {
    stopped = results[at]
    expect stopped.exit_code == 3 and stopped.stdout.ends_with(request)
    expect not stopped.stdout.contains("ELECTED COUNCIL")
  }

  printed = results[3].stdout
  expect printed.contains("won seat 2 with 30 / 1 = 30.00, by draw")
  expect printed.contains("B1  30 / 1 = 30.00  gives up the seat, by draw")
  expect printed.contains("passes to E.\n  Its next quotient, 5 / 1 = 5.00, is tied for the")
}

// Rainer and Jan are the weakest winners, and C and D tie for the seat that one of them gives up.
// It ends at line 16.
const tied_substitution = small_workforce
  + "list A\nvotes 24\nman Otto\nman Rainer\nlist B\nvotes 12\nman Jan\n"
  + "list C\nvotes 5\nwoman Paula\nlist D\nvotes 5\nwoman Tanja\n"

const replacement_drawn_report: [u8] = embed "reports/replacement_drawn.out"
const transfer_drawn_report: [u8] = embed "reports/transfer_drawn.out"

test "the draw for who gives way can be followed by a tie for the transfer" with scenarios {
  file = tied_substitution + "draw replacement\nwon Rainer\nlost Jan\n"
  expect_report(file, replacement_drawn_report.utf8_lossy(), exit_code: 3)
}

test "the seat passes to the list that wins the draw for the transfer" with scenarios {
  draws = "draw replacement\nwon Rainer\nlost Jan\ndraw transfer\nlost C\nwon D\n"
  expect_report(tied_substitution + draws, transfer_drawn_report.utf8_lossy())
}

test "a draw for who gives way is refused if it names someone who isn't tied" with scenarios {
  expect_refusal(
    tied_substitution + "draw replacement\nwon Otto\nlost Jan\n",
    "line 17: this draw doesn't fit the tie, in which exactly 1 of these must win "
      + "and the rest lose: \"Jan\", \"Rainer\"",
  )
}

test "a tie that goes on to need a draw isn't said to decide nothing" with scenarios {
  printed = run_count(list_file(3, "1 women", "A:60:mmw B:30:mw")).stdout
  expect printed.ends_with("draw replacement\n  won/lost A2\n  won/lost B1\n")
  expect not printed.contains("decides nothing")
}

test "a tie stops the count even if the minimum would even it out" with scenarios {
  result = run_count(list_file(1, "1 women", "A:30:m B:30:w"))
  expect result.exit_code == 3
  expect result.stdout.ends_with("draw seats\n  won/lost A\n  won/lost B\n")
}

test "a draw still counts after a correction, if the same names tie" with scenarios {
  (outline, winner) = each(("A:60:mm B:30:mm", "B1"), ("A:30:mm B:60:mm", "B2"))
  result = run_count(list_file(2, "none", outline) + "draw seats\nlost A\nwon B")
  expect result.exit_code == 0 and result.stdout.contains("   2  B: {winner} (man)")
}

test "without a minimum, a draw about substitutions is refused" with scenarios {
  draw = each("draw replacement\nwon A1", "draw transfer\nwon A")
  expect_refusal(list_file(1, "none", "A:9:m") + draw, unneeded_draw(line: 8))
}

test "a majority election refuses a draw that has no tie" with scenarios {
  stage = each("reserved", "seats", "replacement", "transfer")
  minimum = each("proportional", "none", "0 women")
  file = three_stand(9, 9, 9).replace("proportional", minimum) + "draw {stage}\nwon Bo\nlost Cy"
  expect_refusal(file, unneeded_draw(line: 12))
}

test "a draw from the other kind of election is refused, even ahead of a tie" with scenarios {
  (file, line) = each(
    (three_stand(9, 9, 9) + "seats 1\ndraw transfer\nwon Bo\nlost Cy", 13),
    (list_file(1, "1 women", "A:9:w B:9:w") + "draw reserved\nwon A1\nlost B1", 11),
  )
  expect_refusal(file, unneeded_draw(line))
}
