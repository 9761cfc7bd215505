// Absences, and the stand-ins for the next meeting.
import server/scenarios { CommandResult }
import ./elections { few_women, list_file, plant, small_workforce }
import ./tool { expect_ending, expect_refusal, expect_report, run_count, run_counts, unneeded_draw }

// On lines 1 to 16.
const two_lists = small_workforce + """

  list Workshop
    votes 30
    man Otto Brandt
    woman Paula Neumann
    man Rainer Busch

  list Sales
    votes 14
    man Stefan Haas
    man Uwe Lorenz
    woman Tanja Keller


  """

const six_individuals = small_workforce + """

  majority
  ballots 40
  man Otto Brandt
    votes 31
  man Rainer Busch
    votes 25
  man Stefan Haas
    votes 20
  man Uwe Lorenz
    votes 18
  woman Paula Neumann
    votes 12
  woman Tanja Keller
    votes 9


  """

const no_votes = "list Office\nvotes 0\nman Jan\n"

test "the stand-ins are shown in the order of the absent lines" with scenarios {
  ending = """
    STAND-INS FOR THE NEXT MEETING

    Absent      Stand-in
    Jan Vogel   Kim Berger (Office)
    Bernd Koch  Dieter Braun (Production)

    """
  expect_ending(plant.utf8_lossy(), "absent Jan Vogel\nabsent Bernd Koch\n", ending)
}

test "a stand-in has the successor's note, however the member's name is typed" with scenarios {
  ending = """
    STAND-INS FOR THE NEXT MEETING

    Absent         Stand-in
    Paula Neumann  Tanja Keller (Sales)  for the minimum

    """
  expect_ending(two_lists, "absent paula  NEUMANN\n", ending)
}

test "an absence refers to the council after all departures, wherever it stands" with scenarios {
  var lines: List<Text> = ["resigned Otto Brandt\n", "withdrawn Uwe Lorenz\n"]
  without = six_individuals + lines.join("")
  lines.insert(each(0..3), "absent Stefan Haas\n")
  ending = """
    STAND-INS FOR THE NEXT MEETING

    Absent       Stand-in
    Stefan Haas  Tanja Keller (9 votes)

    """
  [before, after] = run_counts([without, six_individuals + lines.join("")])
  expect after == CommandResult { stdout: "{before.stdout}\n{ending}" }
}

test "those who have resigned or withdrawn leave nobody to stand in" with scenarios {
  departures = "withdrawn Rainer Busch\nwithdrawn Uwe Lorenz\nresigned Stefan Haas\n"
  ending = """
    STAND-INS FOR THE NEXT MEETING

    Absent       Stand-in
    Otto Brandt  nobody

    """
  expect_ending(two_lists + departures, "absent Otto Brandt\n", ending)
}

test "nobody is passed over for a minimum that a later line's stand-in meets" with scenarios {
  election = small_workforce
    + "list A\nvotes 30\nwoman Anna\nman Carl\nman Dirk\nwoman Fay\n"
    + "list B\nvotes 17\nman Hans\nwoman Jana\n"
  ending = """
    STAND-INS FOR THE NEXT MEETING

    Absent  Stand-in
    Anna    Dirk (A)
    Hans    Jana (B)

    """
  expect_ending(election, "absent Anna\nabsent Hans\n", ending)
}

test "nobody is passed over needlessly when a whole council of five is absent" with scenarios {
  election = "workforce women 20\nworkforce men 70\nminimum proportional\n"
    + "list A\nvotes 36\nman Otto\nman Rainer\nman Udo\nman Veit\n"
    + "list B\nvotes 19\nwoman Anna\nman Bernd\n"
    + "list C\nvotes 17\nwoman Tanja\nman Stefan\nwoman Ute\n"
    + "list D\nvotes 16\nman Jan\nwoman Paula\n"
  absences = "absent Anna\nabsent Tanja\nabsent Jan\nabsent Otto\nabsent Rainer\n"
  ending = """
    STAND-INS FOR THE NEXT MEETING

    Absent  Stand-in
    Anna    Bernd (B)
    Tanja   Stefan (C)
    Jan     Paula (D)
    Otto    Udo (A)
    Rainer  Veit (A)

    """
  expect_ending(election, absences, ending)
}

test "a row says so if only several absences together leave the minimum unmet" with scenarios {
  election = small_workforce
    + "list A\nvotes 28\nwoman Anna\nman Otto\nman Udo\n"
    + "list B\nvotes 17\nwoman Tanja\nman Stefan\n"
  ending = """
    STAND-INS FOR THE NEXT MEETING

    Absent  Stand-in
    Anna    Udo (A)
    Tanja   Stefan (B)  the minimum can't be met

    """
  expect_ending(election, "absent Anna\nabsent Tanja\n", ending)
}

test "a stand-in who is ill too is left out, wherever that line stands" with scenarios {
  member = "Otto    Veit (A)\n"
  stand_in = "Udo     none needed  has no seat\n"
  (absences, rows) = each(
    ("absent Otto\nabsent Udo\n", member + stand_in),
    ("absent Udo\nabsent Otto\n", stand_in + member),
  )
  expect_ending(few_women, absences, "STAND-INS FOR THE NEXT MEETING\n\nAbsent  Stand-in\n{rows}")
}

test "whoever is absent takes no part in a tie, and isn't called for the minimum" with scenarios {
  election = small_workforce
    + "majority\nballots 40\nwoman Paula\nvotes 30\nman Otto\nvotes 25\nman Rainer\nvotes 20\n"
    + "man Udo\nvotes 9\nman Veit\nvotes 9\nman Jan\nvotes 7\nwoman Tanja\nvotes 5\n"
  ending = """
    STAND-INS FOR THE NEXT MEETING

    Absent  Stand-in
    Veit    none needed    has no seat
    Paula   Jan (7 votes)  the minimum can't be met
    Otto    Udo (9 votes)
    Tanja   none needed    has no seat

    """
  expect_ending(election, "absent Veit\nabsent Paula\nabsent Otto\nabsent Tanja\n", ending)
}

test "a candidate with no votes can be absent" with scenarios {
  election = each(two_lists + no_votes, six_individuals + "man Jan\nvotes 0\n")
  ending = """
    STAND-INS FOR THE NEXT MEETING

    Absent  Stand-in
    Jan     none needed  has no seat

    """
  expect_ending(election, "absent Jan\n", ending)
}

test "an absence doesn't cost anyone a seat that falls vacant" with scenarios {
  printed = run_count(few_women + "absent Udo\nresigned Otto\n").stdout
  expect printed.contains("Udo succeeds Otto.") and printed.ends_with("\nUdo     Veit (A)\n")
}

test "nobody can be absent after leaving, or twice" with scenarios {
  (lines, message) = each(
    (
      "absent Otto Brandt\nresigned Otto Brandt\n",
      `line 17: "Otto Brandt" has resigned, and so can't be absent`,
    ),
    (
      "withdrawn Uwe Lorenz\nabsent Uwe Lorenz\n",
      `line 18: "Uwe Lorenz" has withdrawn, and so can't be absent`,
    ),
    (
      no_votes + "absent Jan\nwithdrawn Jan\n",
      `line 20: "Jan" has withdrawn, and so can't be absent`,
    ),
    ("absent Stefan Haas\nabsent stefan haas\n", `line 18: "Stefan Haas" is already absent`),
    ("absent Uwe Lorenz\nabsent Uwe Lorenz\n", `line 18: "Uwe Lorenz" is already absent`),
    (no_votes + "absent Jan\nabsent Jan\n", `line 21: "Jan" is already absent`),
  )
  expect_refusal(two_lists + lines, message)
}

test "a tie for a stand-in stops the count before the heading" with scenarios {
  ending = """
    THE COUNT IS STOPPED FOR A DRAW

      Stefan Haas  20 votes  tied
      Uwe Lorenz   20 votes  tied

    Draw 1 of the 2 who are tied. Whoever is drawn is the stand-in.
    Add these lines at the end of the file, with "won" or "lost" on each, and count again:

    draw stand-in Rainer Busch
      won/lost Stefan Haas
      won/lost Uwe Lorenz

    """
  expect_ending(
    six_individuals.replace("votes 18", "votes 20"),
    "absent Rainer Busch\n",
    ending,
    exit_code: 3,
  )
}

test "whoever is drawn is the stand-in" with scenarios {
  lines =
    "absent Rainer Busch\n\ndraw stand-in Rainer Busch\n  lost Stefan Haas\n  won Uwe Lorenz\n"
  ending = """
    STAND-INS FOR THE NEXT MEETING

    Absent        Stand-in
    Rainer Busch  Uwe Lorenz (20 votes), by draw

    """
  expect_ending(six_individuals.replace("votes 18", "votes 20"), lines, ending)
}

// Lists B and C tie to provide A1's stand-in. It ends at line 15.
fn tied_stand_ins() -> Text {
  list_file(1, "1 women", "A:70:w B:9:mw C:9:w") + "absent A1\n"
}

const stand_in_draw = "draw stand-in A1\nwon C\nlost B\n"

test "lists draw to provide a stand-in" with scenarios {
  [stopped, resumed] = run_counts([tied_stand_ins(), tied_stand_ins() + stand_in_draw])
  expect stopped.exit_code == 3 and stopped.stdout.contains("is drawn provides the stand-in.\n")
  expect stopped.stdout.ends_with("draw stand-in A1\n  won/lost B\n  won/lost C\n")
  expect resumed.stdout.ends_with("A1      C1 (C), by draw  for the minimum\n")
}

const stand_in_drawn_report: [u8] = embed "reports/stand_in_drawn.out"

test "the lists that lost the draw for a successor draw again for her stand-in" with scenarios {
  file = "workforce women 20\nworkforce men 20\nseats 1\nminimum proportional\n"
    + "list A\nvotes 16\nwoman Anna\nlist B\nvotes 8\nman Jan\n"
    + "list C\nvotes 8\nwoman Paula\nlist D\nvotes 8\nman Udo\n"
    + "resigned Anna\ndraw successor Anna\nlost B\nwon C\nlost D\n"
    + "absent Paula\ndraw stand-in Paula\nlost B\nwon D\n"
  expect_report(file, stand_in_drawn_report.utf8_lossy())
}

test "a stand-in's draw isn't asked for until the absent lines are right" with scenarios {
  expect_refusal(tied_stand_ins() + "absent A1", `line 16: "A1" is already absent`)
}

test "a stand-in's draw is refused once a withdrawal has ended the tie" with scenarios {
  expect_refusal(tied_stand_ins() + stand_in_draw + "withdrawn B2", unneeded_draw(line: 16))
}

test "there's no stand-in to draw for someone without a seat" with scenarios {
  name = each("Uwe Lorenz", "Jan")
  file = two_lists + no_votes + "absent {name}\ndraw stand-in {name}\nwon Sales\nlost Workshop\n"
  expect_refusal(file, unneeded_draw(line: 21))
}
