import ./fixtures { drawn, lists_of, member_names }
import ./ranking { DrawNeeded }

fn elected(outline: Str, seats: Seats, draw: Draw? = none) -> Text {
  member_names(elect(lists_of(outline), seats, draw).0)
}

test "the highest quotients win, in each list's order" {
  expect elected("A:100:mmmmm B:80:wwwww C:30:mw D:20:w", 8) == "A1 A2 A3 A4 B1 B2 B3 C1"
}

test "seats that a list can't fill go to the following quotients" {
  expect elected("A:900:m B:50:mmm C:30:mm", 4) == "A1 B1 B2 C1"
}

test "a list with no votes gets no seat" { expect elected("A:0:w B:1:mm", 2) == "B1 B2" }

test "one vote decides among the largest tallies" {
  expect elected("A:9223372036854775806:mm B:9223372036854775807:mm", 3) == "A1 B1 B2"
}

test "a tie for the last seat is drawn" {
  expect elected("A:60:mm B:30:m", 2) fails DrawNeeded { stage: :seats, .. }
  expect elected("A:60:mm B:30:m", 2, drawn("A", "B")) == "A1 A2"
  expect elected("A:60:mm B:30:m", 2, drawn("B", "A")) == "A1 B1"
}

test "a list that has run out of candidates takes no part in a tie" {
  expect elected("A:60:m B:30:m", 2) == "A1 B1"
}
