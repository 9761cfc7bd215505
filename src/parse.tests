import random

const heading = "workforce women 40\nworkforce men 60\nminimum none\n"
const one_list = "list A\nvotes 5\nwoman Jördis\n"

fn mistake_in(text: Str) -> Text {
  _ = read_election(text) catch e { return "{e.line else 0}: {e.message}" }
  "no mistake"
}

test "comments, blank lines, indents, CR LF and a byte-order mark don't matter" {
  read = read_election(
    "\u{feff}# Plant 2\r\nworkforce\twomen  4\r\n\r\nworkforce men 6\r\nworkforce diverse 1\r\n"
      + "seats 3\r\nminimum 1 women\r\nlist Liste #1 \r\n  diverse Kim Lê\r\n  votes 9\r\n  man Bo"
  )

  expect read.workforce == Workforce { women: 4, men: 6, diverse: 1 } and read.seats == 3
  expect read.rule == :fixed(Guarantee { gender: :woman, seats: 1 })
  candidates: List<Candidate> = [
    Candidate { name: "Kim Lê", gender: :diverse },
    Candidate { name: "Bo", gender: :man },
  ]

  expect read.lists == [CandidateList { name: "Liste #1", votes: 9, candidates }]
}

test "a draw's names are matched to those that were entered" {
  read = read_election(heading + one_list + "man Bo\ndraw replacement\nlost JÖRDIS\nwon bo")
  expect read.draws.get(:replacement) == Draw { line: 8, won: ["Bo"], lost: ["Jördis"] }
}

test mistake_in {
  ""                                     => `0: there's no "workforce women" line`
  "workforce women 1"                    => `0: there's no "workforce men" line`
  "workforce women 1\nworkforce men 1"   => `0: there's no "minimum" line`
  heading                                => `0: there's no "list" line, and no "majority" line`
  "Votes 3"                              => `1: a line can't begin with "Votes". See --help`
  "workforce kids 3"                     => `1: expected women, men or diverse, but found "kids"`
  "workforce men 1.200"                  => `1: expected a whole number in plain digits, but found "1.200"`
  "workforce men -1"                     => `1: expected a whole number in plain digits, but found "-1"`
  "workforce men"                        => `1: expected a whole number in plain digits, but found ""`
  "seats 9223372036854775808"            => "1: 9223372036854775808 is too large"
  "seats 0"                              => "1: a council has at least 1 seat"
  "seats 1\nseats 1"                     => `2: "seats" is given twice`
  heading + "workforce men 1"            => `4: "workforce men" is given twice`
  heading + "minimum none"               => `4: "minimum" is given twice`
  "minimum 2"                            => `1: expected proportional, none, or a number and a gender, as in "minimum 2 women"`
  "votes 1"                              => `1: votes belong below a "list" line`
  one_list + "seats 1\nman Bo"           => `5: a candidate belongs below a "list" line`
  "list"                                 => `1: expected a name after "list"`
  "list A\u{1b}[2J"                      => "1: a name can't hold a tab or another control character"
  "list A\nvotes 1"                      => "1: this list has no candidates"
  "list A\nman Bo\nlist B"               => `1: this list has no "votes" line`
  one_list + "votes 5"                   => "4: this list's votes are given twice"
  one_list + "list a"                    => `4: there's already a list called "a"`
  one_list + "list B\nman jo\u{308}rdis" => "5: there's already a candidate called \"jo\u{308}rdis\""
  "won A"                                => `1: "won" belongs below a "draw" line`
  "draw seats\ndraw seats"               => `2: "draw seats" is given twice`
  one_list + "draw seats\nwon B"         => `5: no list above this line is called "B"`
  "draw seats\nwon/lost A"               => `2: write either "won" or "lost" here, as the draw came out`
  "draw"                                 => `1: expected minimum, seats, replacement, transfer, successor or stand-in after "draw"`
  one_list + "resigned Bo"               => `4: no candidate above this line is called "Bo"`
  one_list + "withdrawn Bo"              => `4: no candidate above this line is called "Bo"`
  one_list + "withdrawn"                 => `4: expected a name after "withdrawn"`
  one_list + "withdrawn Jördis\nman Bo"  => `5: a candidate belongs below a "list" line`
  one_list + "draw successor"            => `4: expected a name after "successor"`
  one_list + "draw successor Jördis"     => `4: no line above this one says that "Jördis" resigned`
}

const majority = "majority\nballots 5\nwoman Jördis\nvotes 5\n"

test "in a majority election, each candidate stands alone, and the draws name candidates" {
  candidates = each(
    majority + "man Bo\nvotes 0\n",
    "majority\nwoman Jördis\nvotes 5\nman Bo\nvotes 0\nballots 5\n",
  )
  (words, stage) = each(
    ("reserved", Stage.reserved),
    ("seats", Stage.seats),
    ("replacement", Stage.replacement),
    ("transfer", Stage.transfer),
    ("successor bo", Stage.successor("Bo")),
  )
  read = read_election("{heading}{candidates}resigned Bo\ndraw {words}\nwon BO\nlost jördis")
  expect read.voting == :majority(5)
    and read.lists == [
      CandidateList {
        name: "Jördis",
        votes: 5,
        candidates: [Candidate { name: "Jördis", gender: :woman }],
      },
      CandidateList { name: "Bo", votes: 0, candidates: [Candidate { name: "Bo", gender: :man }] },
    ]
  expect read.draws.get(stage) == Draw { line: 11, won: ["Bo"], lost: ["Jördis"] }
}

fn majority_mistake(text: Str) -> Text { mistake_in(text) }

test majority_mistake {
  majority + "list A"                    => `5: a file can't have both "list" and "majority" lines`
  majority + "seats 1\nlist A"           => `6: a file can't have both "list" and "majority" lines`
  "majority\nlist A"                     => `2: a file can't have both "list" and "majority" lines`
  "list A\nmajority"                     => `2: a file can't have both "list" and "majority" lines`
  one_list + "seats 1\nmajority"         => `5: a file can't have both "list" and "majority" lines`
  "majority\nmajority"                   => `2: "majority" is given twice`
  majority + "seats 1\nmajority"         => `6: "majority" is given twice`
  "majority 40"                          => `1: expected nothing after "majority"`
  "ballots 5"                            => `1: ballots belong below a "majority" line`
  one_list + "ballots 5"                 => `4: ballots belong below a "majority" line`
  majority + "ballots 5"                 => `5: "ballots" is given twice`
  "majority\nballots many"               => `2: expected a whole number in plain digits, but found "many"`
  "majority\nman Bo\nvotes 1"            => `1: this majority election has no "ballots" line`
  "majority\nballots 5"                  => "1: this majority election has no candidates"
  "majority\nballots 5\nvotes 1"         => "3: votes belong below a candidate"
  majority + "seats 1\nvotes 1"          => "6: votes belong below a candidate"
  majority + "seats 1\nman Bo"           => `6: a candidate belongs below a "majority" line`
  majority + "man Bo"                    => `5: this candidate has no "votes" line`
  majority + "man Bo\nman Cy\nvotes 1"   => `5: this candidate has no "votes" line`
  majority + "votes 5"                   => "5: this candidate's votes are given twice"
  majority + "man Bo\nvotes 6"           => "6: a candidate can't have more votes than there are ballots (5)"
  "majority\nman Bo\nvotes 6\nballots 5" => "3: a candidate can't have more votes than there are ballots (5)"
  majority + "man JÖRDIS"                => `5: there's already a candidate called "JÖRDIS"`
  majority + "draw seats\nwon Bo"        => `6: no candidate above this line is called "Bo"`
  majority + "draw"                      => `5: expected minimum, reserved, seats, successor or stand-in after "draw"`
}

test "a withdrawal has no successor to draw for" {
  expect mistake_in(one_list + "withdrawn Jördis\ndraw successor Jördis")
    == `5: no line above this one says that "Jördis" resigned`
}

test "absences keep their order, and a stand-in's draw names lists or else candidates" {
  (candidates, drawn) =
    each((one_list + "man Bo\n\n\n", "A"), (majority + "man Bo\nvotes 1\n", "Jördis"))
  read = read_election(
    "{heading}{candidates}absent BO\nabsent jördis\ndraw stand-in bo\nwon {unicode.lower(drawn)}"
  )
  expect read.absences == [Absence { line: 10, name: "Bo" }, Absence { line: 11, name: "Jördis" }]
  expect read.draws.get(Stage.stand_in("Bo")) == Draw { line: 12, won: [drawn], lost: [] }
}

fn absence_mistake(lines: Str) -> Text { mistake_in(one_list + "man Bo\n" + lines) }

test absence_mistake {
  "absent"                                        => `5: expected a name after "absent"`
  "absent Cy"                                     => `5: no candidate above this line is called "Cy"`
  "absent Bo\nman Cy"                             => `6: a candidate belongs below a "list" line`
  "absent Bo\ndraw stand-in"                      => `6: expected a name after "stand-in"`
  "draw stand-in Bo\nabsent Bo"                   => `5: no line above this one says that "Bo" is absent`
  "resigned Bo\ndraw stand-in Bo"                 => `6: no line above this one says that "Bo" is absent`
  "absent Bo\ndraw successor Bo"                  => `6: no line above this one says that "Bo" resigned`
  "absent Bo\ndraw stand-in Bo\ndraw stand-in bo" => `7: "draw stand-in Bo" is given twice`
}

test "one person can't stand on two lists under names that read the same" {
  again = each("Mira  Yılmaz", "Mira\u{a0}Yılmaz", "Mira Yıl\u{ad}maz", "MIRA YILMAZ")
  expect mistake_in("{heading}list A\nvotes 5\nwoman Mira Yılmaz\nlist B\nvotes 4\nwoman {again}")
    == "9: there's already a candidate called \"{again}\""
}

const apostrophes =
  "\u{27}\u{60}\u{b4}\u{2b9}\u{2bc}\u{2018}\u{2019}\u{201a}\u{201b}\u{2032}\u{ff07}"

const hyphens = "\u{2d}\u{2010}\u{2011}\u{2012}\u{2013}\u{2014}\u{2015}\u{2212}"

// Unicode defines the Greek varia, oxia and numeral sign as other ways to type `, ´ and ʹ.
const greek_apostrophes = "\u{1fef}\u{1ffd}\u{374}"

// Types a name again, in ways that don't change whom a reader takes it for.
fn retyped(edit rng: random.Rng, name: Str) -> Text {
  spaces = [" ", "  ", "\u{a0}", "\u{202f}", " \u{200b} ", "\u{3000}"]
  unseen = ["\u{ad}", "\u{200b}", "\u{200c}", "\u{2060}", "\u{fe0f}", "\u{feff}"]
  var typed = ""
  for char in name.chars {
    var piece = "{char}"
    if char == ' ' { piece = spaces[rng.below(spaces.size)] }
    for marks in [apostrophes.char_list(), hyphens.char_list()] {
      if marks.has(char) { piece = "{marks[rng.below(marks.size)]}" }
    }

    if char == 'i' and rng.below(4) == 0 { piece = "İ" }
    if rng.below(4) == 0 { piece = unicode.upper(piece) }
    if rng.below(4) == 0 { piece = unicode.nfd(piece) }
    if rng.below(8) == 0 { piece.add(unseen[rng.below(unseen.size)]) }
    typed.add(piece)
  }

  typed
}

test "however names are typed, they match exactly if they read the same" (seed: u32) {
  names = [
    "Mira Yılmaz",
    "Jördis Weiß",
    "Jordis Weiß",
    "Jo Ann Lê",
    "Joann Lê",
    "Jo-Ann Lê",
    "Jo'Ann Lê",
    "Jo-Ann D'Arcy-O'Brien",
  ]
  var rng = random.new(seed)
  for first in names {
    for second in names {
      (one, other) = (retyped(edit rng, first), retyped(edit rng, second))
      file = "{heading}list {one}\nvotes 5\nwoman {one}\n"
      for declaration in ["woman {other}", "list {other}\nvotes 4\nman Bo"] {
        expect mistake_in(file + declaration).contains("there's already") == (first == second)
      }

      for mention in [
        "resigned {other}",
        "withdrawn {other}",
        "absent {other}",
        "draw seats\nwon {other}",
      ] {
        expect (mistake_in(file + mention) == "no mistake") == (first == second)
      }
    }
  }
}

// A list and its candidate have the name `entered`, and every later line calls them `given`.
fn file_naming(entered: Str, given: Str) -> Text {
  "{heading}list {entered}\nvotes 5\nman {entered}\nwithdrawn {given}\nresigned {given}\n"
    + "absent {given}\n"
    + ["seats", "replacement", "transfer", "successor {given}", "stand-in {given}"]
      .map(stage => "draw {stage}\nwon {given}\nlost {given}\n")
      .join("")
}

test "on every line, any apostrophe matches any other, and so do hyphens, but no other look-alikes" {
  groups: List<Text> = [apostrophes + greek_apostrophes, hyphens]
    + "A\u{410}\u{2bb}\u{2016}\u{201e}\u{2033}\u{ff0d}".char_list().map(char => "{char}")
  marks = groups.join("").char_list()
  for one in marks {
    for other in marks {
      (entered, given) = ("O{one}Brien", "O{other}Brien")
      is_same = groups.any(group => group.contains("{one}") and group.contains("{other}"))
      for again in ["man {given}", "list {given}"] {
        mistake = mistake_in("list {entered}\nvotes 5\nman {entered}\n{again}")
        expect (entered, given, mistake.contains("there's already")) == (entered, given, is_same)
      }

      if is_same {
        expect read_election(file_naming(entered, given))
          == read_election(file_naming(entered, entered))
      } else {
        expect read_election(file_naming(entered, given)) fails Mistake { line: 7, .. }
      }
    }
  }
}

test "of all characters, exactly the listed ones match an apostrophe or a hyphen" {
  (plain, listed) = each(("'", apostrophes + greek_apostrophes), ("-", hyphens))
  key = key_of(plain)
  var matching = List<Char>()
  for code in 0..=0x10ffff {
    if Char.of(u32(code)) is some(char) and key_of("{char}") == key { matching.push(char) }
  }

  expect matching == listed.char_list().sorted()
}

test "marks of text direction in a name are refused" {
  mark = each(
    "\u{61c}\u{200e}\u{200f}\u{202a}\u{202b}\u{202c}\u{202d}\u{202e}\u{2066}\u{2067}\u{2068}\u{2069}".char_list()
  )
  keyword = each("list", "man", "resigned", "withdrawn", "absent")
  name = each("{mark}Jördis", "Jör{mark}dis", "Jördis{mark}")
  expect mistake_in("{one_list}{keyword} {name}")
    == "4: a name can't hold a tab or another control character"
}

test "an invisible name is no name" {
  expect mistake_in(heading + one_list + "man \u{200b}") == `7: expected a name after "man"`
}

test "a comment that ends in a lone CR doesn't swallow the next candidate" {
  expect mistake_in(heading + "list A\nvotes 5\n# As filed\rwoman Jördis\nman Bo")
    == "6: this line holds an unusual line break. Replace it with an ordinary one"
}

test "whatever ends a line, the file is read in full or refused" {
  file = (heading + one_list + "man Bo\nresigned Jördis\nseats 1\n").replace("\n", "\n# Checked\n")
  ending = each("\r\n", "\r", "\u{b}", "\u{c}", "\u{85}", "\u{2028}", "\u{2029}")
  changed = each(0..file.lines().size)
  var text = ""
  for index, line in file.lines() {
    text.add(line + if index == changed { ending } else { "\n" })
  }

  read = read_election(text) catch e {
    expect ending != "\r\n" and e.line == changed + 1
    return
  }

  expect read == read_election(file)
}

test "a file in another encoding is refused" {
  expect read_election([0x6d, 0xfc]) fails Mistake { line: none, .. }
}
