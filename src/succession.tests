import ./council { elect }
import ./election { Seats }
import ./fixtures { drawn, lists_of, member_names }
import ./ranking { DrawNeeded, WrongDraw }

// The members who are left when those named have resigned in turn.
fn after_resigning(
  outline: Str,
  seats: Seats,
  women: Size,
  names: Str,
  draw: Draw? = none,
) -> Text {
  var council = elect(lists_of(outline), seats, none).0
  guarantee = Guarantee { gender: :woman, seats: women }
  for name in names.words() {
    resignation = Departure { line: 9, name, kind: :resigned }
    _ = resign(edit council, resignation, guarantee, draw)
  }

  member_names(council)
}

test "the next on the member's list succeeds, whatever their gender" {
  expect after_resigning("A:70:mwwm B:40:mm", 3, 1, "A1") == "A2 A3 B1"
  expect after_resigning("A:70:wwmw B:40:mm", 3, 1, "A1") == "A2 A3 B1"
}

test "a woman succeeds where the minimum needs one" {
  expect after_resigning("A:70:mwmw B:40:mm", 3, 1, "A2") == "A1 A4 B1"
  expect after_resigning("A:70:mwm B:40:mmw C:21:w", 3, 1, "A2") == "A1 B1 C1"
}

test "with no woman left anywhere, the seat stays with its list" {
  expect after_resigning("A:70:mwm B:40:mm", 3, 1, "A2") == "A1 A3 B1"
}

test "an exhausted list's seats pass on by the next quotients" {
  expect after_resigning("A:70:mm B:40:mmm C:19:m", 3, 0, "A1") == "A2 B1 B2"
  expect after_resigning("A:70:mm B:40:mmm C:19:m", 3, 0, "A1 A2") == "B1 B2 C1"
}

test "a successor can resign too, and nobody comes back" {
  expect after_resigning("A:70:mmm", 2, 0, "A1 A3") == "A2"
  expect after_resigning("A:70:mmm", 2, 0, "A1 A3 A2") == ""
}

test "only a member can resign" {
  expect after_resigning("A:70:mmm", 2, 0, each("A3", "A1 A1")) fails Mistake { line: 9, .. }
}

test "lists that tie for the successor draw" {
  outline = "A:70:m B:9:m C:9:m"
  expect after_resigning(outline, 1, 0, "A1") fails DrawNeeded { stage: :successor("A1"), .. }
  expect after_resigning(outline, 1, 0, "A1", drawn("C", "B")) == "C1"
  expect after_resigning(each("A:70:mm", "A:70:m"), 1, 0, "A1", drawn("C", "B")) fails WrongDraw {
    ..,
  }
}

fn outlook(outline: Str, seats: Seats, women: Size) -> Text {
  council = elect(lists_of(outline), seats, none).0
  prospects(council, Guarantee { gender: :woman, seats: women })
    .map(each => "{each.member.name}>{each.successors.map(person => person.name).join("/")}")
    .join(" ")
}

test outlook {
  "A:70:mwmw B:40:mm", 3, 1         => "A1>A3 A2>A4 B1>B2"
  "A:70:m B:9:m C:8:m D:9:mm", 1, 0 => "A1>B1/D1"
  "A:70:m", 1, 0                    => "A1>"
}
