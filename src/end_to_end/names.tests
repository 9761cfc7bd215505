// Names that are typed with another apostrophe or hyphen.
import server/scenarios
import ./elections { small_plant, small_workforce }
import ./tool { expect_ending, expect_refusal }

test "one person can't win two seats by another apostrophe or hyphen" with scenarios {
  (name, again) = each(("Sean O'Brien", "Sean O’Brien"), ("Hans-Peter Roth", "Hans–Peter Roth"))
  file = small_plant().replace("Otto Brandt", name).replace("Stefan Haas", again)
  expect_refusal(file, "line 14: there's already a candidate called \"{again}\"")
}

// A word processor puts this mark for an apostrophe that follows a space.
test "one person can't win two seats by the German opening quote" with scenarios {
  file = small_workforce
    + "list A\nvotes 30\nwoman Anna\nman Jan van 't Hof\n"
    + "list B\nvotes 17\nman Jan van ‚t Hof\n"
  expect_refusal(file, `line 10: there's already a candidate called "Jan van ‚t Hof"`)
}

test "a member is found by another apostrophe and hyphen, and printed as entered" with scenarios {
  election = small_plant().replace("Otto Brandt", "Hans–Peter O’Brien")
  ending = """
    RESIGNATION OF Hans–Peter O’Brien

    Rainer Busch succeeds Hans–Peter O’Brien.
      Rainer Busch is the first candidate waiting on Workshop, at position 3.

    COUNCIL AFTER THE RESIGNATIONS

    Member                 List      Position  Why
    Paula Neumann (woman)  Workshop         2  won seat 2 with 30 / 2 = 15.00
    Rainer Busch (man)     Workshop         3  succeeds Hans–Peter O’Brien
    Stefan Haas (man)      Sales            1  won seat 3 with 14 / 1 = 14.00

    IF ONE MEMBER RESIGNS NEXT

    Member         Successor
    Paula Neumann  Tanja Keller (Sales)  for the minimum
    Rainer Busch   Tanja Keller (Sales)
    Stefan Haas    Tanja Keller (Sales)

    """
  expect_ending(election, "resigned Hans-Peter O´Brien\n", ending)
}
