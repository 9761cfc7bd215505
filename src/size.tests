test statutory_seats {
  4      => none
  5      => 1
  9000   => 35
  9001   => 37
  12_000 => 37
  12_001 => 39
}

test "each step of § 9 BetrVG" {
  (first, seats) = each(
    (21, 3),
    (51, 5),
    (101, 7),
    (201, 9),
    (401, 11),
    (701, 13),
    (1001, 15),
    (1501, 17),
    (2001, 19),
    (2501, 21),
    (3001, 23),
    (3501, 25),
    (4001, 27),
    (4501, 29),
    (5001, 31),
    (6001, 33),
    (7001, 35),
  )
  expect statutory_seats(first) == seats and statutory_seats(first - 1) == seats - 2
}

test "the largest workforce has a size" {
  expect statutory_seats(i128(Int.max_value()) * 3) == 18_446_744_073_709_581
}
