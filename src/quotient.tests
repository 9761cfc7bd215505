fn of(tally: Tally, divisor: Divisor) -> Quotient { Quotient { tally, divisor } }

test "quotients that print alike still differ" {
  expect of(435, 13).decimal() == "33.46" and of(502, 15).decimal() == "33.46"
  expect of(502, 15).beats(of(435, 13)) and not of(435, 13).beats(of(502, 15))
  expect not of(502, 15).ties(of(435, 13))
}

test "equal fractions tie" {
  expect of(100, 3).ties(of(200, 6)) and not of(100, 3).beats(of(200, 6))
}

test "the largest tallies are compared exactly" {
  most = Int.max_value()
  expect of(most, 3).beats(of(most - 1, 3))
  expect of(most - 1, most - 2).beats(of(most, most - 1))
}

test "decimals are cut off, and never rounded up" {
  expect of(200, 3).equation() == "200 / 3 = 66.66"
  expect of(1, 20).decimal() == "0.05"
  expect of(Int.max_value() - 1, Int.max_value()).decimal() == "0.99"
}
