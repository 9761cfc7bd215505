// What the report says of quotients that print alike, and of those next in line.
import server/scenarios
import ./elections { few_women, list_file, tied_runners_up }
import ./tool { expect_report, expect_section, run_count }

test "the report shows why a quotient beats one that prints alike" with scenarios {
  outline = "A:435:{"m".repeat(13)} B:502:{"m".repeat(15)}"
  printed = run_count(list_file(27, "none", outline)).stdout
  expect printed.contains("502 / 15     33.46  above the next: 502 × 13 = 6526 > 435 × 15 = 6525")
  expect printed.contains("435 / 13     33.46  next in line")
}

const print_alike_report: [u8] = embed "reports/print_alike.out"

test "the last seat goes without a draw to the higher of two that print alike" with scenarios {
  file = list_file(20, "proportional", "A:109:{"m".repeat(10)} B:120:{"w".repeat(11)}")
    .replace("women 900\nworkforce men 2000", "women 130\nworkforce men 130")
  expect_report(file, print_alike_report.utf8_lossy())
}

test "the report shows why a winner gives way to one whose quotient prints alike" with scenarios {
  outline = "A:435:{"m".repeat(13)}w B:502:{"m".repeat(15)}w"
  printed = run_count(list_file(28, "1 women", outline)).stdout
  expect printed.contains(
    "  A13  435 / 13 = 33.46  gives up the seat\n"
      + "  B15  502 / 15 = 33.46  keeps the seat     above the previous: 502 × 13 = 6526 > 435 × 15 = 6525\n"
  )
}

// A's nth quotient is just above B's (n + 1)th, and each election turns on those two.
test "every stage multiplies out the quotients that print alike, and no others" with scenarios {
  n = each(3, 12, 15, 17, 30)
  whole = each(40, 1000)
  (a, b) = (whole * n + 1, whole * (n + 1) + 1)
  men = "m".repeat(n - 1)
  (list_a, list_b, list_c) = ("A:{a}:{men}", "B:{b}:{men}m", "C:{whole + 1}:m")
  close_workforce = list_file(2 * n, "proportional", "A:9:{"w".repeat(2 * n)}")
    .replace("women 900\nworkforce men 2000", "women {a}\nworkforce men {b}")
  (stage, file) = each(
    ("MINIMUM", close_workforce),
    ("SEATS BY", list_file(2 * n, "none", "{list_a}m {list_b}m")),
    ("from the weakest up", list_file(2 * n + 1, "1 women", "{list_a}mw {list_b}mw")),
    ("passes to A", list_file(2 * n, "1 women", "{list_a}w {list_b}w {list_c}")),
    ("RESIGNATION OF", list_file(2 * n, "none", "{list_a}m {list_b}m {list_c}") + "resigned C1"),
    ("FOR A DRAW", list_file(3 * n + 1, "none", "{list_a}m {list_b}m C:{b}:{men}mm")),
  )

  products = "{a} × {n + 1} = {a * (n + 1)} > {b} × {n} = {b * n}"
  print_alike = a * 100 / n == b * 100 / (n + 1)
  rest = run_count(file).stdout.cut_text(stage).1 else panic("the count reaches this stage")
  expect rest.contains(products) == print_alike
}

test "a gender that wins every seat can be next in line too" with scenarios {
  section = """
    Seat  Gender  Division  Quotient
       1  men       44 / 1     44.00
       2  men       44 / 2     22.00
       3  men       44 / 3     14.66
       -  men       44 / 4     11.00  next in line
    """
  expect_section(few_women, section)
}

test "both tables of quotients show all who are tied for next in line" with scenarios {
  file = "workforce women 10\nworkforce men 40\nminimum proportional\n"
    + "list A\nvotes 26\nwoman Anna\nman Otto\n"
    + "list B\nvotes 14\nman Jan\nman Udo\nlist C\nvotes 7\nman Veit\n"
  section = """
    Seat  Gender  Division  Quotient
       1  men       40 / 1     40.00
       2  men       40 / 2     20.00
       3  men       40 / 3     13.33
       -  women     10 / 1     10.00  tied for next in line
       -  men       40 / 4     10.00  tied for next in line

    The minimum for women is 0 seats, by the workforce (§ 5 WO).

    SEATS BY HIGHEST QUOTIENTS

    Seat  List and candidate  Division  Quotient
       1  A: Anna (woman)       26 / 1     26.00
       2  B: Jan (man)          14 / 1     14.00
       3  A: Otto (man)         26 / 2     13.00
       -  B: Udo (man)          14 / 2      7.00  tied for next in line
       -  C: Veit (man)          7 / 1      7.00  tied for next in line
    """
  expect_section(file, section)
}

test "a list with no candidate left isn't next in line, though its quotient is higher"
    with scenarios {
  section = """
    Seat  List and candidate           Division  Quotient
       1  Workshop: Otto Brandt (man)    20 / 1     20.00
       2  Sales: Stefan Haas (man)       12 / 1     12.00  equal to the next, which also wins
       3  Office: Jan Vogel (man)        12 / 1     12.00
       -  Sales: Uwe Lorenz (man)        12 / 2      6.00  tied for next in line
       -  Office: Lena Krüger (woman)    12 / 2      6.00  tied for next in line
    """
  expect_section(tied_runners_up, section)
}
