// A list election's figures, its seats and its minimum.
import server/scenarios
import ./elections { list_file, plant, small_workforce }
import ./tool { expect_refusal, expect_report, run_count }

test "more votes than workers are pointed out" with scenarios {
  result = run_count(plant.utf8_lossy().replace("votes 78", "votes 780"))
  expect result.exit_code == 0
  expect result.stdout.contains("there are 852 votes, which is more than the workforce")
}

test "a single list is counted in its order, with a warning" with scenarios {
  file = """
    workforce women 8
    workforce men 7
    minimum proportional

    list Workshop
      votes 14
      man Otto Brandt
      woman Paula Neumann
    """
  stdout = """
    WORKS COUNCIL SEAT COUNT

    Workforce: 15 (women 8, men 7)

    List      Votes  Candidates
    Workshop     14           2

    Please check: with a single list, the law calls for a majority election (§ 14 (2) BetrVG).

    The council has 1 seat, for this workforce (§ 9 BetrVG).

    MINIMUM

    There's no minimum with fewer than 3 seats (§ 15 (2) BetrVG).

    SEATS BY HIGHEST QUOTIENTS

    Seat  List and candidate               Division  Quotient
       1  Workshop: Otto Brandt (man)        14 / 1     14.00
       -  Workshop: Paula Neumann (woman)    14 / 2      7.00  next in line

    ELECTED COUNCIL

    Member             List      Position  Why
    Otto Brandt (man)  Workshop         1  won seat 1 with 14 / 1 = 14.00

    IF ONE MEMBER RESIGNS NEXT

    Member       Successor
    Otto Brandt  Paula Neumann (Workshop)

    """
  expect_report(file, stdout)
}

test "a council that can't be filled is refused" with scenarios {
  heading = "workforce men 2\nminimum none\nlist B\nvotes 0\nman Bo\nman Cy\nlist A\nman Al\n"
  (rest, message) = each(
    ("votes 1\nworkforce women 2", "a workforce of fewer than 5 has no council (§ 1 BetrVG)"),
    ("votes 0\nworkforce women 3", "no list has any votes"),
    (
      "votes 1\nworkforce women 30",
      "there are 3 seats, but the lists with votes have only 1 candidate. "
        + "Enter the size of a smaller council (§ 11 BetrVG) in a \"seats\" line",
    ),
  )
  expect_refusal(heading + rest, message)
}

test "the report names the lists that were passed over" with scenarios {
  printed = run_count(list_file(2, "none", "A:90:m B:10:mm C:0:w")).stdout
  expect printed.contains("A has run out of candidates, so its quotients from 90 / 2 = 45.00 on")
  expect printed.contains("C has no votes") and not printed.contains("B has")
}

test "the report doesn't deny the candidates of a list with no votes" with scenarios {
  file = list_file(1, "1 women", "A:9:m B:5:w C:0:ww") + "resigned B1\nresigned A1"
  sentence = each(
    "No other list with votes has one.",
    "no woman is waiting on any list with votes.",
    "Nobody is left on any list with votes,",
  )
  expect run_count(file).stdout.contains(sentence)
}

test "the report says when the minimum can't be met" with scenarios {
  result = run_count(list_file(3, "2 women", "A:90:mmm B:10:w"))
  expect result.exit_code == 0 and result.stdout.contains("B1 replaces A3.")
  expect result.stdout.contains("CAN'T BE MET: the lists with votes have 1 such candidate.")
}

const passed_over_report: [u8] = embed "reports/passed_over.out"

test "lists that have no votes or run out are passed over, even for the minimum" with scenarios {
  file = small_workforce
    + "list A\nvotes 40\nman Otto\nman Rainer\n"
    + "list B\nvotes 7\nman Jan\nman Udo\n"
    + "list C\nvotes 0\nwoman Paula\n"
    + "absent Paula\nabsent Otto\n"
  expect_report(file, passed_over_report.utf8_lossy())
}

const minimum_for_men_report: [u8] = embed "reports/minimum_for_men.out"

test "men who are the minority get a minimum, which can replace a diverse winner" with scenarios {
  file = "workforce women 30\nworkforce men 10\nworkforce diverse 2\nminimum proportional\n"
    + "list A\nvotes 26\nwoman Anna\ndiverse Kim\nman Otto\n"
    + "list B\nvotes 14\nwoman Paula\nman Jan\n"
    + "draw minimum\nlost women\nwon men\n"
  expect_report(file, minimum_for_men_report.utf8_lossy())
}
