import ./fixtures { drawn }
import ./quotient { Tally }
import ./ranking { DrawNeeded, WrongDraw }

fn share(women: Tally, men: Tally, seats: Seats, draw: Draw? = none) -> Guarantee? {
  find_minimum(:proportional, Workforce { women, men, diverse: 1 }, seats, draw).guarantee()
}

test "the smaller gender gets its share" {
  expect share(70, 90, 7) == Guarantee { gender: :woman, seats: 3 }
  expect share(120, 40, 9) == Guarantee { gender: :man, seats: 2 }
  expect share(each(0, 3), 97, 5) == Guarantee { gender: :woman, seats: 0 }
}

test "there's no minimum without a minority, or with fewer than three seats" {
  expect share(50, 50, 5) is none and share(0, 0, 5) is none
  expect share(9, 10, each(1, 2)) is none
}

test "a tie for the last seat is drawn" {
  expect share(10, 30, 3) fails DrawNeeded { stage: :minimum, .. }
  expect share(10, 30, 3, drawn("women", "men")) == Guarantee { gender: :woman, seats: 1 }
  expect share(10, 30, 3, drawn("men", "women")) == Guarantee { gender: :woman, seats: 0 }
}

test "a draw is refused where no share is worked out" {
  expect share(50, 50, 5, drawn("men", "women")) fails WrongDraw { tie: none, .. }
}

test "a fixed minimum has to fit the council" {
  guarantee = Guarantee { gender: :diverse, seats: 2 }
  workforce = Workforce { women: 5, men: 5 }
  expect find_minimum(:fixed(guarantee), workforce, 2, none).guarantee() == guarantee
  expect find_minimum(:fixed(guarantee), workforce, 1, none) fails Mistake { .. }
}
