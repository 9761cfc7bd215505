// A majority election, from its figures to its successors.
import server/scenarios
import ./elections { small_workforce, three_stand }
import ./tool { expect_refusal, expect_report, expect_section, run_count }

const majority: [u8] = embed "../../examples/majority.txt"
const majority_report: [u8] = embed "../../examples/majority.out"

test "nobody can have more votes than there are ballots" with scenarios {
  file = small_workforce + """

    majority
    ballots 40
    man Otto Brandt
      votes 31
    man Rainer Busch
      votes 52
    woman Paula Neumann
      votes 12

    """
  expect_refusal(file, "line 10: a candidate can't have more votes than there are ballots (40)")
}

test "a council that the candidates with votes can't fill is refused" with scenarios {
  (file, message) = each(
    (three_stand(0, 0, 0), "no candidate has any votes"),
    (
      three_stand(0, 9, 8),
      "there are 3 seats, but only 2 candidates with votes. "
        + "Enter the size of a smaller council (§ 11 BetrVG) in a \"seats\" line",
    ),
  )
  expect_refusal(file, message)
}

test "the largest tallies are added and multiplied exactly, and printed in plain digits"
    with scenarios {
  most = Int.max_value()
  file = three_stand(most, most, most - 1).replace("ballots 40", "ballots {most}") + "seats 2"
  printed = run_count(file).stdout
  expect printed.contains("Majority election: 9223372036854775807 valid ballots, 3 candidates.")
  expect printed.contains(
    "there are 27670116110564327420 votes, but the ballots allow "
      + "9223372036854775807 × 2 = 18446744073709551614."
  )
  expect printed.ends_with("Bo      Cy (9223372036854775806 votes)\n")
}

test "doubtful figures get warnings, and a candidate with no votes never sits" with scenarios {
  file = """
    workforce women 16
    workforce men 19
    minimum 2 women

    majority
    ballots 36
    man Otto Brandt
      votes 36
    man Rainer Busch
      votes 33
    man Stefan Haas
      votes 30
    woman Paula Neumann
      votes 11
    woman Tanja Keller
      votes 0

    resigned Paula Neumann
    resigned Otto Brandt

    """
  stdout = """
    WORKS COUNCIL SEAT COUNT

    Workforce: 35 (women 16, men 19)

    Majority election: 36 valid ballots, 5 candidates.

    Please check: there are 36 ballots, which is more than the workforce.

    The council has 3 seats, for this workforce (§ 9 BetrVG).

    Please check: there are 110 votes, but the ballots allow 36 × 3 = 108.

    MINIMUM

    The minimum for women is 2 seats, by the committee's rule.

    SEATS RESERVED FOR THE MINIMUM

    Seat  Candidate              Votes
       1  Paula Neumann (woman)     11

    THE MINIMUM CAN'T BE MET: there's no other woman with votes. The other seats are open to all (§ 22 (4) WO).

    SEATS BY MOST VOTES

    Seat  Candidate             Votes
       2  Otto Brandt (man)        36
       3  Rainer Busch (man)       33
       -  Stefan Haas (man)        30
       -  Tanja Keller (woman)      0  not eligible

    ELECTED COUNCIL

    Member                 Votes  Why
    Otto Brandt (man)         36  won seat 2 by most votes
    Rainer Busch (man)        33  won seat 3 by most votes
    Paula Neumann (woman)     11  won seat 1, reserved for women

    RESIGNATION OF Paula Neumann

    Stefan Haas succeeds Paula Neumann.
      THE MINIMUM CAN'T BE MET: no woman with votes is waiting.
      Stefan Haas has 30 votes, the most of any candidate waiting.

    RESIGNATION OF Otto Brandt

    Nobody with votes is left, so the seat stays empty (see § 13 (2) no. 2 BetrVG).
      THE MINIMUM CAN'T BE MET: no woman with votes is waiting.

    COUNCIL AFTER THE RESIGNATIONS

    Member              Votes  Why
    Rainer Busch (man)     33  won seat 3 by most votes
    Stefan Haas (man)      30  succeeds Paula Neumann

    IF ONE MEMBER RESIGNS NEXT

    Member        Successor
    Rainer Busch  nobody     the minimum can't be met
    Stefan Haas   nobody     the minimum can't be met

    """
  expect_report(file, stdout)
}

test "with no reserved seat filled, the report doesn't speak of another woman" with scenarios {
  file = small_workforce
    + "majority\nballots 40\nwoman Paula\nvotes 0\n"
    + "man Otto\nvotes 25\nman Rainer\nvotes 20\nman Udo\nvotes 9\nman Veit\nvotes 8\n"
  section = """
    SEATS RESERVED FOR THE MINIMUM

    Seat  Candidate  Votes

    THE MINIMUM CAN'T BE MET: there's no woman with votes. The other seats are open to all (§ 22 (4) WO).
    """
  expect_section(file, section)
}

test "a tie for a reserved seat needs no draw if all who are tied are elected" with scenarios {
  file = small_workforce + """

    majority
    ballots 40
    woman Tanja Keller
      votes 24
    man Otto Brandt
      votes 31
    woman Paula Neumann
      votes 24
    man Rainer Busch
      votes 18
    man Stefan Haas
      votes 18

    """
  stdout = """
    WORKS COUNCIL SEAT COUNT

    Workforce: 47 (women 16, men 31)

    Majority election: 40 valid ballots, 5 candidates.

    The council has 3 seats, for this workforce (§ 9 BetrVG).

    MINIMUM

    Seat  Gender  Division  Quotient
       1  men       31 / 1     31.00
       2  women     16 / 1     16.00
       3  men       31 / 2     15.50
       -  men       31 / 3     10.33  next in line

    The minimum for women is 1 seat, by the workforce (§ 5 WO).

    SEATS RESERVED FOR THE MINIMUM

    Seat  Candidate             Votes
       1  Tanja Keller (woman)     24

    The tie for the last reserved seat needs no draw, since all who are tied are elected.

    SEATS BY MOST VOTES

    Seat  Candidate              Votes
       2  Otto Brandt (man)         31
       3  Paula Neumann (woman)     24
       -  Rainer Busch (man)        18
       -  Stefan Haas (man)         18

    ELECTED COUNCIL

    Member                 Votes  Why
    Otto Brandt (man)         31  won seat 2 by most votes
    Tanja Keller (woman)      24  won seat 1, reserved for women
    Paula Neumann (woman)     24  won seat 3 by most votes

    IF ONE MEMBER RESIGNS NEXT

    Member         Successor
    Otto Brandt    Rainer Busch (18 votes) or Stefan Haas (18 votes), by a draw
    Tanja Keller   Rainer Busch (18 votes) or Stefan Haas (18 votes), by a draw
    Paula Neumann  Rainer Busch (18 votes) or Stefan Haas (18 votes), by a draw

    """
  expect_report(file, stdout)
}

// Two women tie for the second reserved seat, and two others have as many votes.
const eight_individuals = """
  workforce women 32
  workforce men 47
  minimum proportional

  majority
  ballots 64
  man Otto Brandt
    votes 51
  woman Paula Neumann
    votes 44
  man Rainer Busch
    votes 38
  woman Tanja Keller
    votes 21
  woman Vera Sommer
    votes 21
  man Stefan Haas
    votes 27
  man Uwe Lorenz
    votes 21
  diverse Kim Berger
    votes 21


  """

// That election's report, as far as the minimum.
const eight_individuals_opening = """
  WORKS COUNCIL SEAT COUNT

  Workforce: 79 (women 32, men 47)

  Majority election: 64 valid ballots, 8 candidates.

  The council has 5 seats, for this workforce (§ 9 BetrVG).

  MINIMUM

  Seat  Gender  Division  Quotient
     1  men       47 / 1     47.00
     2  women     32 / 1     32.00
     3  men       47 / 2     23.50
     4  women     32 / 2     16.00
     5  men       47 / 3     15.66
     -  men       47 / 4     11.75  next in line

  The minimum for women is 2 seats, by the workforce (§ 5 WO).


  """

test "a tie for a reserved seat stops the count if someone could go without" with scenarios {
  stdout = eight_individuals_opening + """
    THE COUNT IS STOPPED FOR A DRAW

      Paula Neumann  44 votes  ahead of the tie
      Tanja Keller   21 votes  tied
      Vera Sommer    21 votes  tied

    Draw 1 of the 2 who are tied. Whoever is drawn gets a reserved seat.
    Add these lines at the end of the file, with "won" or "lost" on each, and count again:

    draw reserved
      won/lost Tanja Keller
      won/lost Vera Sommer

    """
  expect_report(eight_individuals, stdout, exit_code: 3)
}

test "a tie for a successor stops the count, whatever an earlier draw said" with scenarios {
  file = eight_individuals + """
    resigned Rainer Busch

    draw reserved
      lost Tanja Keller
      won Vera Sommer

    """
  stdout = eight_individuals_opening + """
    SEATS RESERVED FOR THE MINIMUM

    Seat  Candidate              Votes
       1  Paula Neumann (woman)     44
       2  Vera Sommer (woman)       21  won the draw
       -  Tanja Keller (woman)      21  lost the draw

    SEATS BY MOST VOTES

    Seat  Candidate             Votes
       3  Otto Brandt (man)        51
       4  Rainer Busch (man)       38
       5  Stefan Haas (man)        27
       -  Tanja Keller (woman)     21
       -  Uwe Lorenz (man)         21
       -  Kim Berger (diverse)     21

    ELECTED COUNCIL

    Member                 Votes  Why
    Otto Brandt (man)         51  won seat 3 by most votes
    Paula Neumann (woman)     44  won seat 1, reserved for women
    Rainer Busch (man)        38  won seat 4 by most votes
    Stefan Haas (man)         27  won seat 5 by most votes
    Vera Sommer (woman)       21  won seat 2, reserved for women, by draw

    RESIGNATION OF Rainer Busch

    THE COUNT IS STOPPED FOR A DRAW

      Tanja Keller  21 votes  tied
      Uwe Lorenz    21 votes  tied
      Kim Berger    21 votes  tied

    Draw 1 of the 3 who are tied. Whoever is drawn is the successor.
    Add these lines at the end of the file, with "won" or "lost" on each, and count again:

    draw successor Rainer Busch
      won/lost Tanja Keller
      won/lost Uwe Lorenz
      won/lost Kim Berger

    """
  expect_report(file, stdout, exit_code: 3)
}

const both_seats_drawn_report: [u8] = embed "reports/both_seats_drawn.out"

test "whoever loses the draw for a reserved seat can have to draw for another" with scenarios {
  file = small_workforce
    + "majority\nballots 40\nman Otto\nvotes 30\n"
    + "woman Paula\nvotes 12\nwoman Tanja\nvotes 12\nman Udo\nvotes 12\n"
    + "draw reserved\nlost Paula\nwon Tanja\ndraw seats\nlost Paula\nwon Udo\n"
  expect_report(file, both_seats_drawn_report.utf8_lossy())
}

test "a successor is whoever is waiting with the most votes, but for the minimum" with scenarios {
  expect_report(majority.utf8_lossy(), majority_report.utf8_lossy())
}

test "the draws for a seat and a successor name candidates" with scenarios {
  file = """
    workforce women 8
    workforce men 7
    minimum proportional

    majority
    ballots 14
    man Otto Brandt
      votes 4
    woman Paula Neumann
      votes 4
    man Rainer Busch
      votes 4
    woman Tanja Keller
      votes 1

    resigned Paula Neumann

    draw seats
      lost Otto Brandt
      won Paula Neumann
      lost Rainer Busch

    draw successor Paula Neumann
      lost Otto Brandt
      won Rainer Busch

    """
  stdout = """
    WORKS COUNCIL SEAT COUNT

    Workforce: 15 (women 8, men 7)

    Majority election: 14 valid ballots, 4 candidates.

    The council has 1 seat, for this workforce (§ 9 BetrVG).

    MINIMUM

    There's no minimum with fewer than 3 seats (§ 15 (2) BetrVG).

    SEATS BY MOST VOTES

    Seat  Candidate              Votes
       1  Paula Neumann (woman)      4  won the draw
       -  Otto Brandt (man)          4  lost the draw
       -  Rainer Busch (man)         4  lost the draw
       -  Tanja Keller (woman)       1

    ELECTED COUNCIL

    Member                 Votes  Why
    Paula Neumann (woman)      4  won seat 1 by most votes, by draw

    RESIGNATION OF Paula Neumann

    Rainer Busch succeeds Paula Neumann.
      Rainer Busch has 4 votes, the most of any candidate waiting, and won the draw.

    COUNCIL AFTER THE RESIGNATIONS

    Member              Votes  Why
    Rainer Busch (man)      4  succeeds Paula Neumann

    IF ONE MEMBER RESIGNS NEXT

    Member        Successor
    Rainer Busch  Otto Brandt (4 votes)

    """
  expect_report(file, stdout)
}
