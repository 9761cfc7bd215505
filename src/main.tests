// These tests run the real main on a simulated machine.
import server/scenarios { CommandResult, run_command, start_command }
import ./end_to_end/elections {
  declined, few_women, file_of, plant, small_plant, small_workforce, three_stand, tied_runners_up,
}
import ./end_to_end/tool {
  expect_ending, expect_refusal, expect_report, expect_section, run_count, run_counts,
  unneeded_draw,
}

const plant_report: [u8] = embed "../examples/plant.out"
const declined_report: [u8] = embed "../examples/declined.out"
const majority: [u8] = embed "../examples/majority.txt"
const majority_report: [u8] = embed "../examples/majority.out"

// Runs the scene on a machine that has the tool, and examples/plant.txt as plant.txt.
pub fn with_tool(scene: fn()) {
  scenarios.run(main, autostart: false, files: [("plant.txt", plant)], scene)
}

test "the example's whole report, from a file or from standard input" with scenarios {
  with_tool(() => {
    expected = CommandResult { stdout: plant_report.utf8_lossy() }
    expect run_command("plant.txt") == expected
    expect run_command("-", input: plant.utf8_lossy()) == expected
  })
}

test "a mistake is named by its line, and nothing is counted" with scenarios {
  expect_refusal("# Plant\nseats 0", "line 2: a council has at least 1 seat")
}

test "more votes than workers are pointed out" with scenarios {
  result = run_count(plant.utf8_lossy().replace("votes 78", "votes 780"))
  expect result.exit_code == 0
  expect result.stdout.contains("there are 852 votes, which is more than the workforce")
}

test "a single list is counted in its order, with a warning" with scenarios {
  file = """
    workforce women 8
    workforce men 7
    minimum proportional

    list Workshop
      votes 14
      man Otto Brandt
      woman Paula Neumann
    """
  stdout = """
    WORKS COUNCIL SEAT COUNT

    Workforce: 15 (women 8, men 7)

    List      Votes  Candidates
    Workshop     14           2

    Please check: with a single list, the law calls for a majority election (§ 14 (2) BetrVG).

    The council has 1 seat, for this workforce (§ 9 BetrVG).

    MINIMUM

    There's no minimum with fewer than 3 seats (§ 15 (2) BetrVG).

    SEATS BY HIGHEST QUOTIENTS

    Seat  List and candidate               Division  Quotient
       1  Workshop: Otto Brandt (man)        14 / 1     14.00
       -  Workshop: Paula Neumann (woman)    14 / 2      7.00  next in line

    ELECTED COUNCIL

    Member             List      Position  Why
    Otto Brandt (man)  Workshop         1  won seat 1 with 14 / 1 = 14.00

    IF ONE MEMBER RESIGNS NEXT

    Member       Successor
    Otto Brandt  Paula Neumann (Workshop)

    """
  expect_report(file, stdout)
}

test "a council that can't be filled is refused" with scenarios {
  heading = "workforce men 2\nminimum none\nlist B\nvotes 0\nman Bo\nman Cy\nlist A\nman Al\n"
  (rest, message) = each(
    ("votes 1\nworkforce women 2", "a workforce of fewer than 5 has no council (§ 1 BetrVG)"),
    ("votes 0\nworkforce women 3", "no list has any votes"),
    (
      "votes 1\nworkforce women 30",
      "there are 3 seats, but the lists with votes have only 1 candidate. "
        + "Enter the size of a smaller council (§ 11 BetrVG) in a \"seats\" line",
    ),
  )
  expect_refusal(heading + rest, message)
}

// The plant with so few women that they tie for a seat of the minimum. It ends at line 28.
fn tied_plant() -> Text { plant.utf8_lossy().replace("women 70", "women 30") }

test "a tie stops the count until the file has its draw" with scenarios {
  [stopped, resumed] =
    run_counts([tied_plant(), tied_plant() + "draw minimum\nlost women\nwon men"])
  expect stopped.exit_code == 3
  expect stopped.stdout.ends_with("draw minimum\n  won/lost women\n  won/lost men\n")
  expect resumed.exit_code == 0
  expect resumed.stdout.contains("The minimum for women is 1 seat,")
}

test "a draw for the minimum is refused if it doesn't fit the tie" with scenarios {
  expect_refusal(
    tied_plant() + "draw minimum\nwon women\nwon men",
    "line 29: this draw doesn't fit the tie, in which exactly 1 of these must win "
      + "and the rest lose: \"men\", \"women\"",
  )
}

test "a draw for the minimum is refused if there's no tie" with scenarios {
  expect_refusal(plant.utf8_lossy() + "draw minimum\nlost women\nwon men", unneeded_draw(line: 29))
}

test "the report shows why a quotient beats one that prints alike" with scenarios {
  outline = "A:435:{"m".repeat(13)} B:502:{"m".repeat(15)}"
  printed = run_count(file_of(27, "none", outline)).stdout
  expect printed.contains("502 / 15     33.46  above the next: 502 × 13 = 6526 > 435 × 15 = 6525")
  expect printed.contains("435 / 13     33.46  next in line")
}

test "the report shows why a winner gives way to one whose quotient prints alike" with scenarios {
  outline = "A:435:{"m".repeat(13)}w B:502:{"m".repeat(15)}w"
  printed = run_count(file_of(28, "1 women", outline)).stdout
  expect printed.contains(
    "  A13  435 / 13 = 33.46  gives up the seat\n"
      + "  B15  502 / 15 = 33.46  keeps the seat     above the previous: 502 × 13 = 6526 > 435 × 15 = 6525\n"
  )
}

// A's nth quotient is just above B's (n + 1)th, and each election turns on those two.
test "every stage multiplies out the quotients that print alike, and no others" with scenarios {
  n = each(3, 12, 15, 17, 30)
  whole = each(40, 1000)
  (a, b) = (whole * n + 1, whole * (n + 1) + 1)
  men = "m".repeat(n - 1)
  (list_a, list_b, list_c) = ("A:{a}:{men}", "B:{b}:{men}m", "C:{whole + 1}:m")
  close_workforce = file_of(2 * n, "proportional", "A:9:{"w".repeat(2 * n)}")
    .replace("women 900\nworkforce men 2000", "women {a}\nworkforce men {b}")
  (stage, file) = each(
    ("MINIMUM", close_workforce),
    ("SEATS BY", file_of(2 * n, "none", "{list_a}m {list_b}m")),
    ("from the weakest up", file_of(2 * n + 1, "1 women", "{list_a}mw {list_b}mw")),
    ("passes to A", file_of(2 * n, "1 women", "{list_a}w {list_b}w {list_c}")),
    ("RESIGNATION OF", file_of(2 * n, "none", "{list_a}m {list_b}m {list_c}") + "resigned C1"),
    ("FOR A DRAW", file_of(3 * n + 1, "none", "{list_a}m {list_b}m C:{b}:{men}mm")),
  )

  products = "{a} × {n + 1} = {a * (n + 1)} > {b} × {n} = {b * n}"
  print_alike = a * 100 / n == b * 100 / (n + 1)
  rest = run_count(file).stdout.cut_text(stage).1 else panic("the count reaches this stage")
  expect rest.contains(products) == print_alike
}

test "a gender that wins every seat can be next in line too" with scenarios {
  section = """
    Seat  Gender  Division  Quotient
       1  men       44 / 1     44.00
       2  men       44 / 2     22.00
       3  men       44 / 3     14.66
       -  men       44 / 4     11.00  next in line
    """
  expect_section(few_women, section)
}

test "both tables of quotients show all who are tied for next in line" with scenarios {
  file = "workforce women 10\nworkforce men 40\nminimum proportional\n"
    + "list A\nvotes 26\nwoman Anna\nman Otto\n"
    + "list B\nvotes 14\nman Jan\nman Udo\nlist C\nvotes 7\nman Veit\n"
  section = """
    Seat  Gender  Division  Quotient
       1  men       40 / 1     40.00
       2  men       40 / 2     20.00
       3  men       40 / 3     13.33
       -  women     10 / 1     10.00  tied for next in line
       -  men       40 / 4     10.00  tied for next in line

    The minimum for women is 0 seats, by the workforce (§ 5 WO).

    SEATS BY HIGHEST QUOTIENTS

    Seat  List and candidate  Division  Quotient
       1  A: Anna (woman)       26 / 1     26.00
       2  B: Jan (man)          14 / 1     14.00
       3  A: Otto (man)         26 / 2     13.00
       -  B: Udo (man)          14 / 2      7.00  tied for next in line
       -  C: Veit (man)          7 / 1      7.00  tied for next in line
    """
  expect_section(file, section)
}

test "a list with no candidate left isn't next in line, though its quotient is higher"
    with scenarios {
  section = """
    Seat  List and candidate           Division  Quotient
       1  Workshop: Otto Brandt (man)    20 / 1     20.00
       2  Sales: Stefan Haas (man)       12 / 1     12.00  equal to the next, which also wins
       3  Office: Jan Vogel (man)        12 / 1     12.00
       -  Sales: Uwe Lorenz (man)        12 / 2      6.00  tied for next in line
       -  Office: Lena Krüger (woman)    12 / 2      6.00  tied for next in line
    """
  expect_section(tied_runners_up, section)
}

test "a tie that goes on to need a draw isn't said to decide nothing" with scenarios {
  printed = run_count(file_of(3, "1 women", "A:60:mmw B:30:mw")).stdout
  expect printed.ends_with("draw replacement\n  won/lost A2\n  won/lost B1\n")
  expect not printed.contains("decides nothing")
}

test "a draw still counts after a correction, if the same names tie" with scenarios {
  (outline, winner) = each(("A:60:mm B:30:mm", "B1"), ("A:30:mm B:60:mm", "B2"))
  result = run_count(file_of(2, "none", outline) + "draw seats\nlost A\nwon B")
  expect result.exit_code == 0 and result.stdout.contains("   2  B: {winner} (man)")
}

test "a tie stops the count even if the minimum would even it out" with scenarios {
  result = run_count(file_of(1, "1 women", "A:30:m B:30:w"))
  expect result.exit_code == 3
  expect result.stdout.ends_with("draw seats\n  won/lost A\n  won/lost B\n")
}

test "the report names the lists that were passed over" with scenarios {
  printed = run_count(file_of(2, "none", "A:90:m B:10:mm C:0:w")).stdout
  expect printed.contains("A has run out of candidates, so its quotients from 90 / 2 = 45.00 on")
  expect printed.contains("C has no votes") and not printed.contains("B has")
}

test "the report doesn't deny the candidates of a list with no votes" with scenarios {
  file = file_of(1, "1 women", "A:9:m B:5:w C:0:ww") + "resigned B1\nresigned A1"
  sentence = each(
    "No other list with votes has one.",
    "no woman is waiting on any list with votes.",
    "Nobody is left on any list with votes,",
  )
  expect run_count(file).stdout.contains(sentence)
}

test "the report says when the minimum can't be met" with scenarios {
  result = run_count(file_of(3, "2 women", "A:90:mmm B:10:w"))
  expect result.exit_code == 0 and result.stdout.contains("B1 replaces A3.")
  expect result.stdout.contains("CAN'T BE MET: the lists with votes have 1 such candidate.")
}

test "the report says when an empty seat leaves the minimum unmet" with scenarios {
  result = run_count(file_of(1, "1 women", "A:9:w") + "resigned A1")
  expect result.exit_code == 0
  expect result.stdout.contains("no. 2 BetrVG).\n  THE MINIMUM CAN'T BE MET: no woman is waiting")
}

test "one count can need several draws, and the report names each" with scenarios {
  file = file_of(2, "1 women", "A:30:m B:30:m C:30:m D:5:w E:5:w")
  one_draw = file + "draw seats\nlost A\nwon B\nwon C\n"
  two_draws = one_draw + "draw replacement\nlost B1\nwon C1\n"
  results = run_counts([file, one_draw, two_draws, two_draws + "draw transfer\nlost D\nwon E\n"])
  for at, request in [
    "draw seats\n  won/lost A\n  won/lost B\n  won/lost C\n",
    "draw replacement\n  won/lost B1\n  won/lost C1\n",
    "draw transfer\n  won/lost D\n  won/lost E\n",
  ] {
    stopped = results[at]
    expect stopped.exit_code == 3 and stopped.stdout.ends_with(request)
    expect not stopped.stdout.contains("ELECTED COUNCIL")
  }

  printed = results[3].stdout
  expect printed.contains("won seat 2 with 30 / 1 = 30.00, by draw")
  expect printed.contains("B1  30 / 1 = 30.00  gives up the seat, by draw")
  expect printed.contains("passes to E.\n  Its next quotient, 5 / 1 = 5.00, is tied for the")
}

test "without a minimum, a draw about substitutions is refused" with scenarios {
  draw = each("draw replacement\nwon A1", "draw transfer\nwon A")
  expect_refusal(file_of(1, "none", "A:9:m") + draw, unneeded_draw(line: 8))
}

test "a successor's draw is asked for, and names the resignation" with scenarios {
  file = file_of(1, "1 women", "A:70:w B:9:m C:9:m") + "resigned a1\n"
  later = "resigned C1\nresigned B1\ndraw successor A1\nwon C\nlost B"
  [stopped, resumed] = run_counts([file, file + later])
  expect stopped.exit_code == 3 and stopped.stdout.contains("ELECTED COUNCIL")
  expect stopped.stdout.ends_with("draw successor A1\n  won/lost B\n  won/lost C\n")
  printed = resumed.stdout
  expect printed.contains("C1 succeeds A1.\n  THE MINIMUM CAN'T BE MET: no woman is waiting")
  expect printed.contains("RESIGNATION OF B1\n\nNobody is left on any list")
}

test "a seat stays with its list when the last woman has declined to succeed" with scenarios {
  expect_report(declined.utf8_lossy(), declined_report.utf8_lossy())
}

test "a withdrawal leaves an earlier succession standing" with scenarios {
  ending = """
    RESIGNATION OF Paula Neumann

    Tanja Keller succeeds Paula Neumann.
      The minimum calls for a woman.
      Workshop has no woman left, so the seat passes to Sales.
      No other list with votes has one.
      Tanja Keller is the first woman waiting on Sales, at position 2.

    WITHDRAWAL OF Uwe Lorenz

    Uwe Lorenz is struck off Sales, and can't become a successor. No seat changes.

    COUNCIL AFTER THE RESIGNATIONS

    Member                List      Position  Why
    Otto Brandt (man)     Workshop         1  won seat 1 with 30 / 1 = 30.00
    Stefan Haas (man)     Sales            1  won seat 3 with 14 / 1 = 14.00
    Tanja Keller (woman)  Sales            2  succeeds Paula Neumann

    IF ONE MEMBER RESIGNS NEXT

    Member        Successor
    Otto Brandt   Rainer Busch (Workshop)
    Stefan Haas   Rainer Busch (Workshop)
    Tanja Keller  Rainer Busch (Workshop)  the minimum can't be met

    """
  expect_ending(small_plant(), "resigned Paula Neumann\nwithdrawn Uwe Lorenz\n", ending)
}

test "someone who was replaced for the minimum can withdraw" with scenarios {
  election = small_plant().replace("  woman Paula Neumann\n", "")
  ending = """
    WITHDRAWAL OF Stefan Haas

    Stefan Haas is struck off Sales, and can't become a successor. No seat changes.

    IF ONE MEMBER RESIGNS NEXT

    Member        Successor
    Otto Brandt   Uwe Lorenz (Sales)
    Rainer Busch  Uwe Lorenz (Sales)
    Tanja Keller  Uwe Lorenz (Sales)  the minimum can't be met

    """
  expect_ending(election, "withdrawn stefan haas\n", ending)
}

test "lists that tie for a successor stop the count" with scenarios {
  expect run_count(tied_runners_up + "resigned Otto Brandt\n").exit_code == 3
}

test "someone who has withdrawn takes no part in a tie" with scenarios {
  ending = """
    WITHDRAWAL OF Uwe Lorenz

    Uwe Lorenz is struck off Sales, and can't become a successor. No seat changes.

    RESIGNATION OF Otto Brandt

    Lena Krüger succeeds Otto Brandt.
      Workshop has no candidate left, so the seat passes to Office.
      No other list with votes has one.
      Lena Krüger is the first candidate waiting on Office, at position 2.

    COUNCIL AFTER THE RESIGNATIONS

    Member               List    Position  Why
    Stefan Haas (man)    Sales          1  won seat 2 with 12 / 1 = 12.00
    Jan Vogel (man)      Office         1  won seat 3 with 12 / 1 = 12.00
    Lena Krüger (woman)  Office         2  succeeds Otto Brandt

    IF ONE MEMBER RESIGNS NEXT

    Member       Successor
    Stefan Haas  nobody
    Jan Vogel    nobody
    Lena Krüger  nobody

    """
  expect_ending(tied_runners_up, "withdrawn Uwe Lorenz\nresigned Otto Brandt\n", ending)
}

test "a member can't withdraw, however they came by the seat" with scenarios {
  member = each("Otto Brandt", "Tanja Keller")
  expect_refusal(
    small_plant() + "resigned Paula Neumann\nwithdrawn {member}",
    "line 19: \"{member}\" holds a seat, and gives it up by a \"resigned\" line. "
      + "Someone who declined to succeed goes above that resignation",
  )
}

test "nobody leaves twice, even from a list with no votes" with scenarios {
  election = small_plant() + "list Office\nvotes 0\nman Jan Vogel\n"
  waiting = each("Uwe Lorenz", "Jan Vogel")
  (first, second, name, why) = each(
    ("withdrawn", "withdrawn", waiting, "has already withdrawn"),
    ("withdrawn", "resigned", waiting, "has already withdrawn, and has no seat to resign from"),
    ("resigned", "withdrawn", "Otto Brandt", "has already resigned"),
    ("resigned", "resigned", "Otto Brandt", "has no seat to resign from"),
  )
  expect_refusal(election + "{first} {name}\n{second} {name}", "line 22: \"{name}\" {why}")
}

test "one person can't win two seats by another apostrophe or hyphen" with scenarios {
  (name, again) = each(("Sean O'Brien", "Sean O’Brien"), ("Hans-Peter Roth", "Hans–Peter Roth"))
  file = small_plant().replace("Otto Brandt", name).replace("Stefan Haas", again)
  expect_refusal(file, "line 14: there's already a candidate called \"{again}\"")
}

test "nor by the German opening quote, which a word processor puts after a space" with scenarios {
  file = small_workforce
    + "list A\nvotes 30\nwoman Anna\nman Jan van 't Hof\n"
    + "list B\nvotes 17\nman Jan van ‚t Hof\n"
  expect_refusal(file, `line 10: there's already a candidate called "Jan van ‚t Hof"`)
}

test "a member is found by another apostrophe and hyphen, and printed as entered" with scenarios {
  election = small_plant().replace("Otto Brandt", "Hans–Peter O’Brien")
  ending = """
    RESIGNATION OF Hans–Peter O’Brien

    Rainer Busch succeeds Hans–Peter O’Brien.
      Rainer Busch is the first candidate waiting on Workshop, at position 3.

    COUNCIL AFTER THE RESIGNATIONS

    Member                 List      Position  Why
    Paula Neumann (woman)  Workshop         2  won seat 2 with 30 / 2 = 15.00
    Rainer Busch (man)     Workshop         3  succeeds Hans–Peter O’Brien
    Stefan Haas (man)      Sales            1  won seat 3 with 14 / 1 = 14.00

    IF ONE MEMBER RESIGNS NEXT

    Member         Successor
    Paula Neumann  Tanja Keller (Sales)  for the minimum
    Rainer Busch   Tanja Keller (Sales)
    Stefan Haas    Tanja Keller (Sales)

    """
  expect_ending(election, "resigned Hans-Peter O´Brien\n", ending)
}

test "a tie over a resignation that hasn't happened doesn't stop the count" with scenarios {
  result = run_count(file_of(1, "none", "A:70:w B:9:m C:9:m"))
  expect result.exit_code == 0 and result.stdout.ends_with("A1      B1 (B) or C1 (C), by a draw\n")
}

test "a missing file or argument" with scenarios {
  with_tool(() => {
    expect run_command("x")
      == CommandResult { exit_code: 2, stderr: "seatcount: \"x\": no such file or folder\n" }
    expect run_command("").exit_code == 2
    expect run_command("--help").stdout.contains("usage")
    expect run_command("--help").stdout.contains("\nwithdrawn NAME ")
    expect run_command("--help").stdout.contains("\nabsent NAME ")
    expect run_command("--help").stdout.contains("draw stand-in NAME")
    expect run_command("--help").stdout.contains("absent and has no seat")
  })
}

test "the help has an example of a majority election that can be counted" with scenarios {
  with_tool(() => {
    rest = run_command("--help").stdout.cut_text("such a file:\n").1 else ""
    result = run_command("-", input: rest.cut_text("\n\n").0)
    expect result.exit_code == 0 and result.stdout.contains("9  won seat 1 by most votes")
  })
}

test "a reader that goes away ends the tool with 141" with scenarios {
  with_tool(() => {
    process = start_command("plant.txt")
    process.close_output()
    expect process.wait_for_exit(1m) == 141
  })
}

test "a tie for a reserved seat needs no draw if all who are tied are elected" with scenarios {
  file = small_workforce + """

    majority
    ballots 40
    woman Tanja Keller
      votes 24
    man Otto Brandt
      votes 31
    woman Paula Neumann
      votes 24
    man Rainer Busch
      votes 18
    man Stefan Haas
      votes 18

    """
  stdout = """
    WORKS COUNCIL SEAT COUNT

    Workforce: 47 (women 16, men 31)

    Majority election: 40 valid ballots, 5 candidates.

    The council has 3 seats, for this workforce (§ 9 BetrVG).

    MINIMUM

    Seat  Gender  Division  Quotient
       1  men       31 / 1     31.00
       2  women     16 / 1     16.00
       3  men       31 / 2     15.50
       -  men       31 / 3     10.33  next in line

    The minimum for women is 1 seat, by the workforce (§ 5 WO).

    SEATS RESERVED FOR THE MINIMUM

    Seat  Candidate             Votes
       1  Tanja Keller (woman)     24

    The tie for the last reserved seat needs no draw, since all who are tied are elected.

    SEATS BY MOST VOTES

    Seat  Candidate              Votes
       2  Otto Brandt (man)         31
       3  Paula Neumann (woman)     24
       -  Rainer Busch (man)        18
       -  Stefan Haas (man)         18

    ELECTED COUNCIL

    Member                 Votes  Why
    Otto Brandt (man)         31  won seat 2 by most votes
    Tanja Keller (woman)      24  won seat 1, reserved for women
    Paula Neumann (woman)     24  won seat 3 by most votes

    IF ONE MEMBER RESIGNS NEXT

    Member         Successor
    Otto Brandt    Rainer Busch (18 votes) or Stefan Haas (18 votes), by a draw
    Tanja Keller   Rainer Busch (18 votes) or Stefan Haas (18 votes), by a draw
    Paula Neumann  Rainer Busch (18 votes) or Stefan Haas (18 votes), by a draw

    """
  expect_report(file, stdout)
}

// Two women tie for the second reserved seat, and two others have as many votes.
const eight_individuals = """
  workforce women 32
  workforce men 47
  minimum proportional

  majority
  ballots 64
  man Otto Brandt
    votes 51
  woman Paula Neumann
    votes 44
  man Rainer Busch
    votes 38
  woman Tanja Keller
    votes 21
  woman Vera Sommer
    votes 21
  man Stefan Haas
    votes 27
  man Uwe Lorenz
    votes 21
  diverse Kim Berger
    votes 21


  """

// That election's report, as far as the minimum.
const eight_individuals_opening = """
  WORKS COUNCIL SEAT COUNT

  Workforce: 79 (women 32, men 47)

  Majority election: 64 valid ballots, 8 candidates.

  The council has 5 seats, for this workforce (§ 9 BetrVG).

  MINIMUM

  Seat  Gender  Division  Quotient
     1  men       47 / 1     47.00
     2  women     32 / 1     32.00
     3  men       47 / 2     23.50
     4  women     32 / 2     16.00
     5  men       47 / 3     15.66
     -  men       47 / 4     11.75  next in line

  The minimum for women is 2 seats, by the workforce (§ 5 WO).


  """

test "any other tie for a reserved seat stops the count" with scenarios {
  stdout = eight_individuals_opening + """
    THE COUNT IS STOPPED FOR A DRAW

      Paula Neumann  44 votes  ahead of the tie
      Tanja Keller   21 votes  tied
      Vera Sommer    21 votes  tied

    Draw 1 of the 2 who are tied. Whoever is drawn gets a reserved seat.
    Add these lines at the end of the file, with "won" or "lost" on each, and count again:

    draw reserved
      won/lost Tanja Keller
      won/lost Vera Sommer

    """
  expect_report(eight_individuals, stdout, exit_code: 3)
}

test "nobody can have more votes than there are ballots" with scenarios {
  file = small_workforce + """

    majority
    ballots 40
    man Otto Brandt
      votes 31
    man Rainer Busch
      votes 52
    woman Paula Neumann
      votes 12

    """
  expect_refusal(file, "line 10: a candidate can't have more votes than there are ballots (40)")
}

test "a council that the candidates with votes can't fill is refused" with scenarios {
  (file, message) = each(
    (three_stand(0, 0, 0), "no candidate has any votes"),
    (
      three_stand(0, 9, 8),
      "there are 3 seats, but only 2 candidates with votes. "
        + "Enter the size of a smaller council (§ 11 BetrVG) in a \"seats\" line",
    ),
  )
  expect_refusal(file, message)
}

test "a majority election refuses a draw that has no tie" with scenarios {
  stage = each("reserved", "seats", "replacement", "transfer")
  minimum = each("proportional", "none", "0 women")
  file = three_stand(9, 9, 9).replace("proportional", minimum) + "draw {stage}\nwon Bo\nlost Cy"
  expect_refusal(file, unneeded_draw(line: 12))
}

test "a draw from the other kind of election is refused, even ahead of a tie" with scenarios {
  (file, line) = each(
    (three_stand(9, 9, 9) + "seats 1\ndraw transfer\nwon Bo\nlost Cy", 13),
    (file_of(1, "1 women", "A:9:w B:9:w") + "draw reserved\nwon A1\nlost B1", 11),
  )
  expect_refusal(file, unneeded_draw(line))
}

test "the largest tallies are added and multiplied exactly, and printed in plain digits"
    with scenarios {
  most = Int.max_value()
  file = three_stand(most, most, most - 1).replace("ballots 40", "ballots {most}") + "seats 2"
  printed = run_count(file).stdout
  expect printed.contains("Majority election: 9223372036854775807 valid ballots, 3 candidates.")
  expect printed.contains(
    "there are 27670116110564327420 votes, but the ballots allow "
      + "9223372036854775807 × 2 = 18446744073709551614."
  )
  expect printed.ends_with("Bo      Cy (9223372036854775806 votes)\n")
}

test "a successor is whoever is waiting with the most votes, but for the minimum" with scenarios {
  expect_report(majority.utf8_lossy(), majority_report.utf8_lossy())
}

test "a tie for a successor stops the count, whatever an earlier draw said" with scenarios {
  file = eight_individuals + """
    resigned Rainer Busch

    draw reserved
      lost Tanja Keller
      won Vera Sommer

    """
  stdout = eight_individuals_opening + """
    SEATS RESERVED FOR THE MINIMUM

    Seat  Candidate              Votes
       1  Paula Neumann (woman)     44
       2  Vera Sommer (woman)       21  won the draw
       -  Tanja Keller (woman)      21  lost the draw

    SEATS BY MOST VOTES

    Seat  Candidate             Votes
       3  Otto Brandt (man)        51
       4  Rainer Busch (man)       38
       5  Stefan Haas (man)        27
       -  Tanja Keller (woman)     21
       -  Uwe Lorenz (man)         21
       -  Kim Berger (diverse)     21

    ELECTED COUNCIL

    Member                 Votes  Why
    Otto Brandt (man)         51  won seat 3 by most votes
    Paula Neumann (woman)     44  won seat 1, reserved for women
    Rainer Busch (man)        38  won seat 4 by most votes
    Stefan Haas (man)         27  won seat 5 by most votes
    Vera Sommer (woman)       21  won seat 2, reserved for women, by draw

    RESIGNATION OF Rainer Busch

    THE COUNT IS STOPPED FOR A DRAW

      Tanja Keller  21 votes  tied
      Uwe Lorenz    21 votes  tied
      Kim Berger    21 votes  tied

    Draw 1 of the 3 who are tied. Whoever is drawn is the successor.
    Add these lines at the end of the file, with "won" or "lost" on each, and count again:

    draw successor Rainer Busch
      won/lost Tanja Keller
      won/lost Uwe Lorenz
      won/lost Kim Berger

    """
  expect_report(file, stdout, exit_code: 3)
}

test "the draws for a seat and a successor name candidates" with scenarios {
  file = """
    workforce women 8
    workforce men 7
    minimum proportional

    majority
    ballots 14
    man Otto Brandt
      votes 4
    woman Paula Neumann
      votes 4
    man Rainer Busch
      votes 4
    woman Tanja Keller
      votes 1

    resigned Paula Neumann

    draw seats
      lost Otto Brandt
      won Paula Neumann
      lost Rainer Busch

    draw successor Paula Neumann
      lost Otto Brandt
      won Rainer Busch

    """
  stdout = """
    WORKS COUNCIL SEAT COUNT

    Workforce: 15 (women 8, men 7)

    Majority election: 14 valid ballots, 4 candidates.

    The council has 1 seat, for this workforce (§ 9 BetrVG).

    MINIMUM

    There's no minimum with fewer than 3 seats (§ 15 (2) BetrVG).

    SEATS BY MOST VOTES

    Seat  Candidate              Votes
       1  Paula Neumann (woman)      4  won the draw
       -  Otto Brandt (man)          4  lost the draw
       -  Rainer Busch (man)         4  lost the draw
       -  Tanja Keller (woman)       1

    ELECTED COUNCIL

    Member                 Votes  Why
    Paula Neumann (woman)      4  won seat 1 by most votes, by draw

    RESIGNATION OF Paula Neumann

    Rainer Busch succeeds Paula Neumann.
      Rainer Busch has 4 votes, the most of any candidate waiting, and won the draw.

    COUNCIL AFTER THE RESIGNATIONS

    Member              Votes  Why
    Rainer Busch (man)      4  succeeds Paula Neumann

    IF ONE MEMBER RESIGNS NEXT

    Member        Successor
    Rainer Busch  Otto Brandt (4 votes)

    """
  expect_report(file, stdout)
}

test "doubtful figures get warnings, and a candidate with no votes never sits" with scenarios {
  file = """
    workforce women 16
    workforce men 19
    minimum 2 women

    majority
    ballots 36
    man Otto Brandt
      votes 36
    man Rainer Busch
      votes 33
    man Stefan Haas
      votes 30
    woman Paula Neumann
      votes 11
    woman Tanja Keller
      votes 0

    resigned Paula Neumann
    resigned Otto Brandt

    """
  stdout = """
    WORKS COUNCIL SEAT COUNT

    Workforce: 35 (women 16, men 19)

    Majority election: 36 valid ballots, 5 candidates.

    Please check: there are 36 ballots, which is more than the workforce.

    The council has 3 seats, for this workforce (§ 9 BetrVG).

    Please check: there are 110 votes, but the ballots allow 36 × 3 = 108.

    MINIMUM

    The minimum for women is 2 seats, by the committee's rule.

    SEATS RESERVED FOR THE MINIMUM

    Seat  Candidate              Votes
       1  Paula Neumann (woman)     11

    THE MINIMUM CAN'T BE MET: there's no other woman with votes. The other seats are open to all (§ 22 (4) WO).

    SEATS BY MOST VOTES

    Seat  Candidate             Votes
       2  Otto Brandt (man)        36
       3  Rainer Busch (man)       33
       -  Stefan Haas (man)        30
       -  Tanja Keller (woman)      0  not eligible

    ELECTED COUNCIL

    Member                 Votes  Why
    Otto Brandt (man)         36  won seat 2 by most votes
    Rainer Busch (man)        33  won seat 3 by most votes
    Paula Neumann (woman)     11  won seat 1, reserved for women

    RESIGNATION OF Paula Neumann

    Stefan Haas succeeds Paula Neumann.
      THE MINIMUM CAN'T BE MET: no woman with votes is waiting.
      Stefan Haas has 30 votes, the most of any candidate waiting.

    RESIGNATION OF Otto Brandt

    Nobody with votes is left, so the seat stays empty (see § 13 (2) no. 2 BetrVG).
      THE MINIMUM CAN'T BE MET: no woman with votes is waiting.

    COUNCIL AFTER THE RESIGNATIONS

    Member              Votes  Why
    Rainer Busch (man)     33  won seat 3 by most votes
    Stefan Haas (man)      30  succeeds Paula Neumann

    IF ONE MEMBER RESIGNS NEXT

    Member        Successor
    Rainer Busch  nobody     the minimum can't be met
    Stefan Haas   nobody     the minimum can't be met

    """
  expect_report(file, stdout)
}

test "with no reserved seat filled, the report doesn't speak of another woman" with scenarios {
  file = small_workforce
    + "majority\nballots 40\nwoman Paula\nvotes 0\n"
    + "man Otto\nvotes 25\nman Rainer\nvotes 20\nman Udo\nvotes 9\nman Veit\nvotes 8\n"
  section = """
    SEATS RESERVED FOR THE MINIMUM

    Seat  Candidate  Votes

    THE MINIMUM CAN'T BE MET: there's no woman with votes. The other seats are open to all (§ 22 (4) WO).
    """
  expect_section(file, section)
}

test "a departure is refused for the same mistakes as in a list election" with scenarios {
  (departures, message) = each(
    ("resigned Cy", `line 13: "Cy" has no seat to resign from`),
    ("withdrawn Cy\nwithdrawn Cy", `line 14: "Cy" has already withdrawn`),
    ("resigned Al\nwithdrawn Al", `line 14: "Al" has already resigned`),
    (
      "resigned Al\nwithdrawn Bo",
      `line 14: "Bo" holds a seat, and gives it up by a "resigned" line. Someone who declined to succeed goes above that resignation`,
    ),
    ("resigned Al\ndraw successor Al\nwon Bo\nlost Cy", unneeded_draw(line: 14)),
  )
  expect_refusal(three_stand(9, 8, each(0, 7)) + "seats 1\n{departures}", message)
}

test "a tie over the minimum shows the workforce's quotients, and not votes" with scenarios {
  result = run_count(three_stand(9, 8, 7).replace("men 31", "men 48") + "seats 3")
  expect result.exit_code == 3 and result.stdout.contains("  women  16 / 1 = 16.00  tied\n")
}

// On lines 1 to 16.
const two_lists = small_workforce + """

  list Workshop
    votes 30
    man Otto Brandt
    woman Paula Neumann
    man Rainer Busch

  list Sales
    votes 14
    man Stefan Haas
    man Uwe Lorenz
    woman Tanja Keller


  """

const six_individuals = small_workforce + """

  majority
  ballots 40
  man Otto Brandt
    votes 31
  man Rainer Busch
    votes 25
  man Stefan Haas
    votes 20
  man Uwe Lorenz
    votes 18
  woman Paula Neumann
    votes 12
  woman Tanja Keller
    votes 9


  """

test "the stand-ins are shown in the order of the absent lines" with scenarios {
  ending = """
    STAND-INS FOR THE NEXT MEETING

    Absent      Stand-in
    Jan Vogel   Kim Berger (Office)
    Bernd Koch  Dieter Braun (Production)

    """
  expect_ending(plant.utf8_lossy(), "absent Jan Vogel\nabsent Bernd Koch\n", ending)
}

test "a stand-in has the successor's note, however the member's name is typed" with scenarios {
  ending = """
    STAND-INS FOR THE NEXT MEETING

    Absent         Stand-in
    Paula Neumann  Tanja Keller (Sales)  for the minimum

    """
  expect_ending(two_lists, "absent paula  NEUMANN\n", ending)
}

test "an absence refers to the council after all departures, wherever it stands" with scenarios {
  var lines: List<Text> = ["resigned Otto Brandt\n", "withdrawn Uwe Lorenz\n"]
  without = six_individuals + lines.join("")
  lines.insert(each(0..3), "absent Stefan Haas\n")
  ending = """
    STAND-INS FOR THE NEXT MEETING

    Absent       Stand-in
    Stefan Haas  Tanja Keller (9 votes)

    """
  [before, after] = run_counts([without, six_individuals + lines.join("")])
  expect after == CommandResult { stdout: "{before.stdout}\n{ending}" }
}

test "a tie for a stand-in stops the count before the heading" with scenarios {
  ending = """
    THE COUNT IS STOPPED FOR A DRAW

      Stefan Haas  20 votes  tied
      Uwe Lorenz   20 votes  tied

    Draw 1 of the 2 who are tied. Whoever is drawn is the stand-in.
    Add these lines at the end of the file, with "won" or "lost" on each, and count again:

    draw stand-in Rainer Busch
      won/lost Stefan Haas
      won/lost Uwe Lorenz

    """
  expect_ending(
    six_individuals.replace("votes 18", "votes 20"),
    "absent Rainer Busch\n",
    ending,
    exit_code: 3,
  )
}

test "whoever is drawn is the stand-in" with scenarios {
  lines =
    "absent Rainer Busch\n\ndraw stand-in Rainer Busch\n  lost Stefan Haas\n  won Uwe Lorenz\n"
  ending = """
    STAND-INS FOR THE NEXT MEETING

    Absent        Stand-in
    Rainer Busch  Uwe Lorenz (20 votes), by draw

    """
  expect_ending(six_individuals.replace("votes 18", "votes 20"), lines, ending)
}

test "those who have resigned or withdrawn leave nobody to stand in" with scenarios {
  departures = "withdrawn Rainer Busch\nwithdrawn Uwe Lorenz\nresigned Stefan Haas\n"
  ending = """
    STAND-INS FOR THE NEXT MEETING

    Absent       Stand-in
    Otto Brandt  nobody

    """
  expect_ending(two_lists + departures, "absent Otto Brandt\n", ending)
}

test "nobody is passed over for a minimum that a later line's stand-in meets" with scenarios {
  election = small_workforce
    + "list A\nvotes 30\nwoman Anna\nman Carl\nman Dirk\nwoman Fay\n"
    + "list B\nvotes 17\nman Hans\nwoman Jana\n"
  ending = """
    STAND-INS FOR THE NEXT MEETING

    Absent  Stand-in
    Anna    Dirk (A)
    Hans    Jana (B)

    """
  expect_ending(election, "absent Anna\nabsent Hans\n", ending)
}

test "nor when a whole council of five is absent" with scenarios {
  election = "workforce women 20\nworkforce men 70\nminimum proportional\n"
    + "list A\nvotes 36\nman Otto\nman Rainer\nman Udo\nman Veit\n"
    + "list B\nvotes 19\nwoman Anna\nman Bernd\n"
    + "list C\nvotes 17\nwoman Tanja\nman Stefan\nwoman Ute\n"
    + "list D\nvotes 16\nman Jan\nwoman Paula\n"
  absences = "absent Anna\nabsent Tanja\nabsent Jan\nabsent Otto\nabsent Rainer\n"
  ending = """
    STAND-INS FOR THE NEXT MEETING

    Absent  Stand-in
    Anna    Bernd (B)
    Tanja   Stefan (C)
    Jan     Paula (D)
    Otto    Udo (A)
    Rainer  Veit (A)

    """
  expect_ending(election, absences, ending)
}

test "a row says so if only several absences together leave the minimum unmet" with scenarios {
  election = small_workforce
    + "list A\nvotes 28\nwoman Anna\nman Otto\nman Udo\n"
    + "list B\nvotes 17\nwoman Tanja\nman Stefan\n"
  ending = """
    STAND-INS FOR THE NEXT MEETING

    Absent  Stand-in
    Anna    Udo (A)
    Tanja   Stefan (B)  the minimum can't be met

    """
  expect_ending(election, "absent Anna\nabsent Tanja\n", ending)
}

test "a stand-in who is ill too is left out, wherever that line stands" with scenarios {
  member = "Otto    Veit (A)\n"
  stand_in = "Udo     none needed  has no seat\n"
  (absences, rows) = each(
    ("absent Otto\nabsent Udo\n", member + stand_in),
    ("absent Udo\nabsent Otto\n", stand_in + member),
  )
  expect_ending(few_women, absences, "STAND-INS FOR THE NEXT MEETING\n\nAbsent  Stand-in\n{rows}")
}

test "whoever is absent takes no part in a tie, and isn't called for the minimum" with scenarios {
  election = small_workforce
    + "majority\nballots 40\nwoman Paula\nvotes 30\nman Otto\nvotes 25\nman Rainer\nvotes 20\n"
    + "man Udo\nvotes 9\nman Veit\nvotes 9\nman Jan\nvotes 7\nwoman Tanja\nvotes 5\n"
  ending = """
    STAND-INS FOR THE NEXT MEETING

    Absent  Stand-in
    Veit    none needed    has no seat
    Paula   Jan (7 votes)  the minimum can't be met
    Otto    Udo (9 votes)
    Tanja   none needed    has no seat

    """
  expect_ending(election, "absent Veit\nabsent Paula\nabsent Otto\nabsent Tanja\n", ending)
}

const no_votes = "list Office\nvotes 0\nman Jan\n"

test "a candidate with no votes can be absent" with scenarios {
  election = each(two_lists + no_votes, six_individuals + "man Jan\nvotes 0\n")
  ending = """
    STAND-INS FOR THE NEXT MEETING

    Absent  Stand-in
    Jan     none needed  has no seat

    """
  expect_ending(election, "absent Jan\n", ending)
}

test "an absence doesn't cost anyone a seat that falls vacant" with scenarios {
  printed = run_count(few_women + "absent Udo\nresigned Otto\n").stdout
  expect printed.contains("Udo succeeds Otto.") and printed.ends_with("\nUdo     Veit (A)\n")
}

test "nobody can be absent after leaving, or twice" with scenarios {
  (lines, message) = each(
    (
      "absent Otto Brandt\nresigned Otto Brandt\n",
      `line 17: "Otto Brandt" has resigned, and so can't be absent`,
    ),
    (
      "withdrawn Uwe Lorenz\nabsent Uwe Lorenz\n",
      `line 18: "Uwe Lorenz" has withdrawn, and so can't be absent`,
    ),
    (
      no_votes + "absent Jan\nwithdrawn Jan\n",
      `line 20: "Jan" has withdrawn, and so can't be absent`,
    ),
    ("absent Stefan Haas\nabsent stefan haas\n", `line 18: "Stefan Haas" is already absent`),
    ("absent Uwe Lorenz\nabsent Uwe Lorenz\n", `line 18: "Uwe Lorenz" is already absent`),
    (no_votes + "absent Jan\nabsent Jan\n", `line 21: "Jan" is already absent`),
  )
  expect_refusal(two_lists + lines, message)
}

test "there's no stand-in to draw for someone without a seat" with scenarios {
  name = each("Uwe Lorenz", "Jan")
  file = two_lists + no_votes + "absent {name}\ndraw stand-in {name}\nwon Sales\nlost Workshop\n"
  expect_refusal(file, unneeded_draw(line: 21))
}

// Lists B and C tie to provide A1's stand-in. It ends at line 15.
fn tied_stand_ins() -> Text { file_of(1, "1 women", "A:70:w B:9:mw C:9:w") + "absent A1\n" }

const stand_in_draw = "draw stand-in A1\nwon C\nlost B\n"

test "lists draw to provide a stand-in" with scenarios {
  [stopped, resumed] = run_counts([tied_stand_ins(), tied_stand_ins() + stand_in_draw])
  expect stopped.exit_code == 3 and stopped.stdout.contains("is drawn provides the stand-in.\n")
  expect stopped.stdout.ends_with("draw stand-in A1\n  won/lost B\n  won/lost C\n")
  expect resumed.stdout.ends_with("A1      C1 (C), by draw  for the minimum\n")
}

test "a stand-in's draw isn't asked for until the absent lines are right" with scenarios {
  expect_refusal(tied_stand_ins() + "absent A1", `line 16: "A1" is already absent`)
}

test "a stand-in's draw is refused once a withdrawal has ended the tie" with scenarios {
  expect_refusal(tied_stand_ins() + stand_in_draw + "withdrawn B2", unneeded_draw(line: 16))
}
