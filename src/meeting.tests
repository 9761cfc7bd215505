import ./council { elect }
import ./election { Seats }
import ./fixtures { drawn, lists_of }
import ./ranking { DrawNeeded }

// The stand-ins for those who are named, with a * if they're there for the minimum. Someone
// without a seat gets a -.
fn stand_ins(
  outline: Str,
  seats: Seats,
  women: Size,
  names: Str,
  draws: Map<Stage, Draw> = Map(),
) -> Text {
  council = elect(lists_of(outline), seats, none).0
  absences = names.words().map(name => Absence { line: 9, name })
  name_stand_ins(council, [], absences, Guarantee { gender: :woman, seats: women }, draws)
    .map(row => {
      outcome = row.outcome else return "-"
      mark = if outcome.need is :gender(_) { "*" } else { "" }
      "{outcome.handover?.incoming.name else "nobody"}{mark}"
    })
    .join(" ")
}

test "nobody stands in for two members, and the earlier line is served first" {
  expect stand_ins("A:70:mmmm", 2, 0, each("A1 A2", "A2 A1")) == "A3 A4"
  expect stand_ins("A:70:m B:40:mm C:9:m", 2, 0, each("A1 B1", "B1 A1")) == "B2 C1"
}

test "one absent member doesn't stand in for another" {
  expect stand_ins("A:70:mmm", 2, 0, "A1 A2") == "A3 nobody"
}

test "absences that only together fall short of the minimum bring in a woman" {
  expect stand_ins("A:70:wmw B:60:wmw", 2, 1, "B1") == "B2"
  expect stand_ins("A:70:wmw B:60:wmw", 2, 1, "A1 B1") == "A2 B3*"
}

test "the loser of one draw can stand in for the next member, and the winner can't" {
  draws = Map.of_pairs([(Stage.stand_in("A1"), drawn("C", "B"))])
  expect stand_ins("A:70:mm B:9:m C:9:m", 2, 0, "A1 A2") fails DrawNeeded {
    stage: :stand_in("A1"),
    ..,
  }

  expect stand_ins("A:70:mm B:9:m C:9:m", 2, 0, "A1 A2", draws) == "C1 B1"
}

test "the next on each list stands in, with no note, as long as the minimum is kept" {
  expect stand_ins("A:70:ww B:60:ww", 2, 1, "A1 B1") == "A2 B2"
  expect stand_ins("A:70:wm B:60:wm C:50:mw", 3, 1, "A1 B1 C1") == "A2 B2 C2"
}

test "the protected gender's seats are filled last, unless its minimum is 0" {
  expect stand_ins("A:70:wmww", 2, 1, "A1 A2") == "A4 A3"
  expect stand_ins("A:70:wmww", 2, 0, "A1 A2") == "A3 A4"
}

test "the draws are asked for in the order that the seats are filled" {
  outline = "A:70:wm B:9:w C:9:w"
  expect stand_ins(outline, 2, 1, "A1 A2") fails DrawNeeded { stage: :stand_in("A2"), .. }
  expect stand_ins(outline, 2, 0, "A1 A2") fails DrawNeeded { stage: :stand_in("A1"), .. }
}

test "nobody is passed over for a minimum that an earlier stand-in has met" {
  expect stand_ins("A:70:mw B:60:wmw", 2, 1, "B1") == "B3*"
  expect stand_ins("A:70:mw B:60:wmw", 2, 1, "A1 B1") == "A2 B2"
  expect stand_ins("A:70:mw B:60:wm C:40:w", 2, 1, "A1 B1") == "A2 B2"
  expect stand_ins("A:70:mw B:70:wm C:80:mmw", 3, 1, "A1 B1 C1") == "A2 B2 C2"
}

test "a list doesn't gain two seats by one quotient" {
  expect stand_ins("A:70:mw B:20:mw C:15:w", 2, 1, "A2") == "B2*"
  expect stand_ins("A:70:mw B:20:mw C:15:w", 2, 1, "A1 A2") == "B1 C1*"
}

test "no draw is held that could leave the meeting short of the minimum" {
  expect stand_ins("A:16:wm B:16:w C:9:m D:9:w", 2, 1, "B1") fails DrawNeeded { .. }
  expect stand_ins("A:16:wm B:16:w C:9:m D:9:w", 2, 1, "A1 B1") == "A2 D1*"
}

test "someone who is absent without a seat stands in for nobody, even for the minimum" {
  expect stand_ins("A:70:mm B:9:m", 1, 0, "A1 A2") == "B1 -"
  expect stand_ins("A:70:mm", 1, 0, "A2 A1") == "- nobody"
  expect stand_ins("A:70:wmww", 1, 1, "A1 A3") == "A4* -"
  expect stand_ins("A:70:wmw", 1, 1, "A1 A3") == "A2 -"
}
