import ./council { nominate }
import ./fixtures { drawn, lists_of, member_names }
import ./ranking { DrawNeeded, WrongDraw }

// Gives those in the reserved seats, and then all the members. Each candidate is a list of one.
fn elected(
  outline: Str,
  seats: Seats,
  women: Size,
  reserved: Draw? = none,
  open: Draw? = none,
) -> Text {
  var lists = lists_of(outline)
  for edit list in lists { list.name = list.candidates[0].name }
  var council = nominate(lists)
  _ = reserve_seats(edit council, Guarantee { gender: :woman, seats: women }, seats, reserved)
  first = member_names(council)
  _ = fill_open_seats(edit council, seats, open)
  "{first} | {member_names(council)}"
}

test "the minimum's seats are filled first, and the others are open to any gender" {
  outline = "A:5:w B:9:m C:7:w D:8:d E:6:m"
  expect elected(outline, 2, 0) == " | B1 D1"
  expect elected(outline, 2, 1) == "C1 | B1 C1"
  expect elected(outline, 2, 2) == "A1 C1 | A1 C1"
  expect elected("A:9:w B:8:w C:7:m", 2, 1) == "A1 | A1 B1"
}

test "seats that the protected gender can't fill are open to all" {
  expect elected("A:9:m B:8:m C:7:m D:1:w E:0:w", 3, 2) == "D1 | A1 B1 D1"
  expect elected("A:9:m B:8:m E:0:w", 1, 1) == " | A1"
}

test "a tie for a reserved seat is drawn if one of those who are tied could go without" {
  outline = each("A:5:w B:5:w C:9:m", "A:5:w B:5:w C:5:m")
  expect elected(outline, 2, 1) fails DrawNeeded { stage: :reserved, .. }
  expect elected(outline, 2, 1, drawn("B1", "A1 C1")) fails WrongDraw { tie: some(_), .. }
}

test "whoever loses the draw for a reserved seat still competes for the other seats" {
  (outline, reserved) = ("A:5:w B:5:w C:5:m", drawn("B1", "A1"))
  expect elected(outline, 2, 1, reserved) fails DrawNeeded { stage: :seats, .. }
  expect elected(outline, 2, 1, reserved, drawn("A1", "C1")) == "B1 | A1 B1"
  expect elected(outline, 2, 1, reserved, drawn("C1", "A1")) == "B1 | B1 C1"
}

test "a tie among those who are all elected anyway needs no draw, and can't have one" {
  outline = "A:5:m B:5:w C:5:w D:4:m"
  expect elected(outline, 3, 1) == "B1 | A1 B1 C1"
  expect elected(outline, 3, 1, drawn("C1", "B1")) fails WrongDraw { tie: none, .. }
}

test "a draw among those with fewer votes doesn't bring on one for a reserved seat" {
  outline = "A:5:w B:5:w C:4:m D:4:m"
  expect elected(outline, 3, 1) fails DrawNeeded { stage: :seats, .. }
  expect elected(outline, 3, 1, open: drawn("D1", "C1")) == "A1 | A1 B1 D1"
}

test "one vote decides among the largest tallies" {
  expect elected("A:9223372036854775806:w B:9223372036854775807:w", 1, each(0, 1)).ends_with("| B1")
}
