// Resignations, withdrawals and successors.
import server/scenarios
import ./elections { declined, list_file, small_plant, three_stand, tied_runners_up }
import ./tool { expect_ending, expect_refusal, expect_report, run_count, run_counts, unneeded_draw }

const declined_report: [u8] = embed "../../examples/declined.out"

test "a seat stays with its list when the last woman has declined to succeed" with scenarios {
  expect_report(declined.utf8_lossy(), declined_report.utf8_lossy())
}

test "the report says when an empty seat leaves the minimum unmet" with scenarios {
  result = run_count(list_file(1, "1 women", "A:9:w") + "resigned A1")
  expect result.exit_code == 0
  expect result.stdout.contains("no. 2 BetrVG).\n  THE MINIMUM CAN'T BE MET: no woman is waiting")
}

test "lists that tie for a successor stop the count" with scenarios {
  expect run_count(tied_runners_up + "resigned Otto Brandt\n").exit_code == 3
}

test "a successor's draw is asked for, and names the resignation" with scenarios {
  file = list_file(1, "1 women", "A:70:w B:9:m C:9:m") + "resigned a1\n"
  later = "resigned C1\nresigned B1\ndraw successor A1\nwon C\nlost B"
  [stopped, resumed] = run_counts([file, file + later])
  expect stopped.exit_code == 3 and stopped.stdout.contains("ELECTED COUNCIL")
  expect stopped.stdout.ends_with("draw successor A1\n  won/lost B\n  won/lost C\n")
  printed = resumed.stdout
  expect printed.contains("C1 succeeds A1.\n  THE MINIMUM CAN'T BE MET: no woman is waiting")
  expect printed.contains("RESIGNATION OF B1\n\nNobody is left on any list")
}

test "a tie over a resignation that hasn't happened doesn't stop the count" with scenarios {
  result = run_count(list_file(1, "none", "A:70:w B:9:m C:9:m"))
  expect result.exit_code == 0 and result.stdout.ends_with("A1      B1 (B) or C1 (C), by a draw\n")
}

test "a withdrawal leaves an earlier succession standing" with scenarios {
  ending = """
    RESIGNATION OF Paula Neumann

    Tanja Keller succeeds Paula Neumann.
      The minimum calls for a woman.
      Workshop has no woman left, so the seat passes to Sales.
      No other list with votes has one.
      Tanja Keller is the first woman waiting on Sales, at position 2.

    WITHDRAWAL OF Uwe Lorenz

    Uwe Lorenz is struck off Sales, and can't become a successor. No seat changes.

    COUNCIL AFTER THE RESIGNATIONS

    Member                List      Position  Why
    Otto Brandt (man)     Workshop         1  won seat 1 with 30 / 1 = 30.00
    Stefan Haas (man)     Sales            1  won seat 3 with 14 / 1 = 14.00
    Tanja Keller (woman)  Sales            2  succeeds Paula Neumann

    IF ONE MEMBER RESIGNS NEXT

    Member        Successor
    Otto Brandt   Rainer Busch (Workshop)
    Stefan Haas   Rainer Busch (Workshop)
    Tanja Keller  Rainer Busch (Workshop)  the minimum can't be met

    """
  expect_ending(small_plant(), "resigned Paula Neumann\nwithdrawn Uwe Lorenz\n", ending)
}

test "someone who was replaced for the minimum can withdraw" with scenarios {
  election = small_plant().replace("  woman Paula Neumann\n", "")
  ending = """
    WITHDRAWAL OF Stefan Haas

    Stefan Haas is struck off Sales, and can't become a successor. No seat changes.

    IF ONE MEMBER RESIGNS NEXT

    Member        Successor
    Otto Brandt   Uwe Lorenz (Sales)
    Rainer Busch  Uwe Lorenz (Sales)
    Tanja Keller  Uwe Lorenz (Sales)  the minimum can't be met

    """
  expect_ending(election, "withdrawn stefan haas\n", ending)
}

test "someone who has withdrawn takes no part in a tie" with scenarios {
  ending = """
    WITHDRAWAL OF Uwe Lorenz

    Uwe Lorenz is struck off Sales, and can't become a successor. No seat changes.

    RESIGNATION OF Otto Brandt

    Lena Krüger succeeds Otto Brandt.
      Workshop has no candidate left, so the seat passes to Office.
      No other list with votes has one.
      Lena Krüger is the first candidate waiting on Office, at position 2.

    COUNCIL AFTER THE RESIGNATIONS

    Member               List    Position  Why
    Stefan Haas (man)    Sales          1  won seat 2 with 12 / 1 = 12.00
    Jan Vogel (man)      Office         1  won seat 3 with 12 / 1 = 12.00
    Lena Krüger (woman)  Office         2  succeeds Otto Brandt

    IF ONE MEMBER RESIGNS NEXT

    Member       Successor
    Stefan Haas  nobody
    Jan Vogel    nobody
    Lena Krüger  nobody

    """
  expect_ending(tied_runners_up, "withdrawn Uwe Lorenz\nresigned Otto Brandt\n", ending)
}

test "a member can't withdraw, however they came by the seat" with scenarios {
  member = each("Otto Brandt", "Tanja Keller")
  expect_refusal(
    small_plant() + "resigned Paula Neumann\nwithdrawn {member}",
    "line 19: \"{member}\" holds a seat, and gives it up by a \"resigned\" line. "
      + "Someone who declined to succeed goes above that resignation",
  )
}

test "nobody leaves twice, even from a list with no votes" with scenarios {
  election = small_plant() + "list Office\nvotes 0\nman Jan Vogel\n"
  waiting = each("Uwe Lorenz", "Jan Vogel")
  (first, second, name, why) = each(
    ("withdrawn", "withdrawn", waiting, "has already withdrawn"),
    ("withdrawn", "resigned", waiting, "has already withdrawn, and has no seat to resign from"),
    ("resigned", "withdrawn", "Otto Brandt", "has already resigned"),
    ("resigned", "resigned", "Otto Brandt", "has no seat to resign from"),
  )
  expect_refusal(election + "{first} {name}\n{second} {name}", "line 22: \"{name}\" {why}")
}

test "a departure is refused for the same mistakes as in a list election" with scenarios {
  (departures, message) = each(
    ("resigned Cy", `line 13: "Cy" has no seat to resign from`),
    ("withdrawn Cy\nwithdrawn Cy", `line 14: "Cy" has already withdrawn`),
    ("resigned Al\nwithdrawn Al", `line 14: "Al" has already resigned`),
    (
      "resigned Al\nwithdrawn Bo",
      `line 14: "Bo" holds a seat, and gives it up by a "resigned" line. Someone who declined to succeed goes above that resignation`,
    ),
    ("resigned Al\ndraw successor Al\nwon Bo\nlost Cy", unneeded_draw(line: 14)),
  )
  expect_refusal(three_stand(9, 8, each(0, 7)) + "seats 1\n{departures}", message)
}
