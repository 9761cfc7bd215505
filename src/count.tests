import random
import ./election { Mistake }
import ./fixtures { member_names }
import ./model { Ballot, Spot }
import ./parse { read_election }
import ./ranking { DrawNeeded, WrongDraw }
import ./report

// Most of these share quotients, so that ties are common.
const tallies: List<Int> = [0, 6, 6, 12, 12, 18, 24, 24, 25, 36, 60]

fn pick<T: Copy>(edit rng: random.Rng, choices: [T]) -> T { choices[rng.below(choices.size)] }

fn random_ballot(edit rng: random.Rng) -> Ballot {
  var votes = List<Int>(), genders = List<Text>(), eligible = 0
  for list in 0..1 + rng.below(5) {
    votes.push(pick(edit rng, tallies[if list == 0 { 1 } else { 0 }..]))
    mix = pick(edit rng, ["m", "mmw", "mmwwd", "w"])
    var letters = ""
    for _ in 0..1 + rng.below(6) { letters.push_char(Char(pick(edit rng, mix.bytes))) }
    if votes[list] > 0 { eligible += letters.size }
    genders.push(letters)
  }

  seats = 1 + rng.below(min(eligible, 9))
  fixed = (pick(edit rng, "wwwmd".bytes), rng.below(seats + 1))
  var resignations = List<Spot>()
  for _ in 0..rng.below(4) {
    list = rng.below(votes.size)
    resignations.push_unique(Spot { list, index: rng.below(min(genders[list].size, 2)) })
  }

  Ballot {
    women: pick(edit rng, tallies),
    men: pick(edit rng, tallies),
    seats,
    fixed_minimum: if rng.below(2) == 0 { fixed } else { none },
    votes,
    genders,
    resignations,
  }
}

table gender_words(letter: u8) -> (Str, Str) {
  'w'  => ("woman", "women")
  'm'  => ("man", "men")
  else => ("diverse", "diverse")
}

fn file_of(ballot: Ballot) -> Text {
  var text = "workforce women {ballot.women}\nworkforce men {ballot.men}\nseats {ballot.seats}\n"
  text.add(match ballot.fixed_minimum {
    some((letter, seats)) => "minimum {seats} {gender_words(letter).1}\n"
    none => "minimum proportional\n"
  })

  for list, genders in ballot.genders {
    text.add("list List {list}\nvotes {ballot.votes[list]}\n")
    for index, letter in genders.bytes {
      text.add("{gender_words(letter).0} {Spot { list, index }.name()}\n")
    }
  }

  for spot in ballot.resignations { text.add("resigned {spot.name()}\n") }
  text
}

fn history_of(steps: [Step]) -> Text {
  var history = ""
  for step in steps {
    match step {
      :minimum(minimum) => history.add("{minimum.guarantee()?.seats else 0}; ")
      :seats(council, _) | :elected(council) => history.add("{member_names(council)}; ")
      :succession(outcome) => {
        history.add("{outcome.handover.map(each => "{each.incoming.name}") else "nobody"}; ")
      }
      :prospects(all) => history.add(
        all
          .map(each => {
            "{each.member.name}>{each.successors.map(person => person.name).join(" ")}"
          })
          .join(", ")
      )
      else => {}
    }
  }

  history
}

// The lines for each result that the draw can have.
fn possible_draws(needed: DrawNeeded) -> List<Text> {
  winners = needed.ranking.tied_winners()
  tied = winners + needed.ranking.tied_losers()
  var draws = List<Text>()
  for bits in 0..1 << tied.size {
    var lines = "draw {needed.stage.words()}\n", won = 0
    for at, contender in tied {
      bit = (bits >> at) & 1
      lines.add("{if bit == 1 { "won" } else { "lost" }} {contender.name}\n")
      won += bit
    }

    if won == winners.size { draws.push(lines) }
  }

  draws
}

// Counts the file, once for each result of each draw that the program asks for.
fn program_histories(file: Str) -> List<Text> {
  var histories = List<Text>(), files: List<Text> = [file]
  while files.pop() is some(text) {
    election = read_election(text)
    var steps = List<Step>()
    run(election, edit steps) catch e {
      match e {
        DrawNeeded(needed) => for draw in possible_draws(needed) { files.push(text + draw) }
        Mistake(_) => histories.push("{history_of(steps)}refused; ")
        WrongDraw(_) => histories.push("a draw that was asked for is refused")
      }

      continue
    }

    _ = report.of(election, steps)  // Wording it mustn't panic.
    histories.push(history_of(steps))
  }

  histories.sorted()
}

// A tie that the program settled itself would leave a history out, and a draw that decided nothing
// would give one twice.
test "the count takes exactly the courses that the statute allows" (seed: u32) {
  var rng = random.new(seed)
  for _ in 0..50 {
    ballot = random_ballot(edit rng)
    file = file_of(ballot)
    expect (file, program_histories(file)) == (file, ballot.histories())
  }
}

const plant: [u8] = embed "../examples/plant.txt"

test "a damaged file is counted or refused, and never panics" (position: u16, new_byte: u8?) {
  var input = copy plant
  index = Int(position) % input.size
  if new_byte is some(byte) { input[index] = byte } else { input.truncate(index) }
  election = read_election(input) catch _ { return }
  var steps = List<Step>()
  run(election, edit steps) catch _ {}
  expect report.of(election, steps).starts_with("WORKS COUNCIL")
}
