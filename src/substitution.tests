import ./council { elect }
import ./election { Seats }
import ./fixtures { drawn, lists_of }
import ./ranking { DrawNeeded }

// Gives each substitution in order, as "outgoing>incoming".
fn swaps(
  outline: Str,
  seats: Seats,
  women: Size,
  replacement: Draw? = none,
  transfer: Draw? = none,
) -> Text {
  var council = elect(lists_of(outline), seats, none).0
  shortfall = find_shortfall(council, Guarantee { gender: :woman, seats: women })
  replaceable = rank_replaceable(council, shortfall, replacement)
  handovers = substitute(edit council, :woman, replaceable.losers(), transfer)
  handovers.map(each => "{each.outgoing.name}>{each.incoming.name}").join(" ")
}

test "nobody is replaced once the minimum is met" {
  expect swaps("A:70:wmww B:40:wm", 3, each(0, 1, 2)) == ""
}

test "the weakest winner gives way to the first woman waiting on the same list" {
  expect swaps("A:70:mmmww B:40:mw", 3, 1) == "A2>A4"
  expect swaps("A:70:mmmww B:40:mw", 3, 3) == "A2>A4 B1>B2 A1>A5"
}

test "a woman with the weakest quotient stays, and a diverse winner can be replaced" {
  expect swaps("A:70:mww B:40:dw", 3, 2) == "B1>B2"
}

test "a seat passes to the highest unused quotient of a list that has a woman" {
  expect swaps("A:90:mmm B:29:m C:20:mw D:11:w", 3, 1) == "A3>C2"
  expect swaps("A:90:mmm B:29:m C:20:mww D:11:w", 3, 3) == "A3>C2 A2>D1 A1>C3"
}

test "a list that gave its last woman to another's seat then loses its own" {
  expect swaps("A:50:mm B:45:mw C:5:w", 3, 2) == "A2>B2 B1>C1"
}

test "the stronger winners stay when the women run out" {
  expect swaps("A:90:mmm B:10:w C:0:w", 3, 3) == "A3>B1"
  expect swaps("A:90:mmm", 3, 2) == ""
}

test "equally weak winners draw only if one of them stays" {
  expect swaps("A:60:mmw B:30:mw", 3, 1) fails DrawNeeded { stage: :replacement, .. }
  expect swaps("A:60:mmw B:30:mw", 3, 1, replacement: drawn("A2", "B1")) == "B1>B2"
  expect swaps("A:60:mmw B:30:mw", 3, 1, replacement: drawn("B1", "A2")) == "A2>A3"
  expect swaps("A:60:mmw B:30:mw", 3, 2) == "B1>B2 A2>A3"
}

test "lists with equal unused quotients draw only if one of them goes without" {
  expect swaps("A:90:mmm B:9:w C:9:w", 3, 1) fails DrawNeeded { stage: :transfer, .. }
  expect swaps("A:90:mmm B:9:w C:9:w", 3, 1, transfer: drawn("C", "B")) == "A3>C1"
  expect swaps("A:90:mmm B:9:w C:9:w", 3, 2) == "A3>B1 A2>C1"
}

test "no draw is needed where the same women are seated either way" {
  expect swaps("A:50:mm B:40:mw C:20:w", 3, 2) == "A2>B2 B1>C1"
}
