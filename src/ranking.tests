import ./fixtures { drawn }

// A is ahead, B, C and D tie, and E is behind.
fn field() -> List<Contender> {
  rows = [("E", 9, 1), ("B", 20, 2), ("A", 31, 3), ("C", 10, 1), ("D", 30, 3)]
  rows.map(((name, tally, divisor)) => {
    Contender { id: 0, name, quotient: Quotient { tally, divisor } }
  })
}

fn winners_of(places: Size, draw: Draw?) -> Text {
  award(:seats, field(), places, draw).winners().map(each => each.name).join("")
}

test "a tie that decides nothing needs no draw" {
  expect winners_of(0, none) == ""
  expect winners_of(1, none) == "A"
  expect winners_of(4, none) == "ABCD"
  expect winners_of(5, none) == "ABCDE"
}

test "a deciding tie waits for its draw" {
  expect winners_of(each(2, 3), none) fails DrawNeeded { stage: :seats, .. }
  expect winners_of(2, drawn("D", "B C")) == "AD"
  expect winners_of(3, drawn("D C", "B")) == "ACD"
}

test "a draw has to be among exactly those who are tied" {
  (won, lost) = each(
    ("D", "B"),
    ("D C", "B"),
    ("D", "B C E"),
    ("E", "B C"),
    ("", "B C D"),
    ("D", "B B"),
    ("D", "D B"),
    ("A", "B C"),
  )
  expect winners_of(2, drawn(won, lost)) fails WrongDraw { line: 7, tie: some(_) }
}

test "a draw without a deciding tie is refused" {
  expect winners_of(each(0, 1, 4, 5), drawn("D", "B C")) fails WrongDraw { line: 7, tie: none }
}
