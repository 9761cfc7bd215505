import random
import ./ballots { file_of, random_ballot }
import ./election { Mistake }
import ./fixtures { member_names }
import ./parse { read_election }
import ./ranking { DrawNeeded, WrongDraw }
import ./report

fn history_of(steps: [Step]) -> Text {
  var history = ""
  for step in steps {
    match step {
      :size(seats) => history.add("{seats}; ")
      :minimum(minimum) => history.add("{minimum.guarantee()?.seats else 0}; ")
      :seats(council, _) | :elected(council) => history.add("{member_names(council)}; ")
      :succession(outcome) => {
        history.add("{outcome.handover.map(each => "{each.incoming.name}") else "nobody"}; ")
      }
      :prospects(all) => history.add(
        all
          .map(each => {
            "{each.member.name}>{each.successors.map(person => person.name).join(" ")}"
          })
          .join(", ")
      )
      else => {}
    }
  }

  history
}

// The lines for each result that the draw can have.
fn possible_draws(needed: DrawNeeded) -> List<Text> {
  winners = needed.ranking.tied_winners()
  tied = winners + needed.ranking.tied_losers()
  var draws = List<Text>()
  for bits in 0..1 << tied.size {
    var lines = "draw {needed.stage.words()}\n", won = 0
    for at, contender in tied {
      bit = (bits >> at) & 1
      lines.add("{if bit == 1 { "won" } else { "lost" }} {contender.name}\n")
      won += bit
    }

    if won == winners.size { draws.push(lines) }
  }

  draws
}

// Counts the file, once for each result of each draw that the program asks for.
fn program_histories(file: Str) -> List<Text> {
  var histories = List<Text>(), files: List<Text> = [file]
  while files.pop() is some(text) {
    election = read_election(text)
    var steps = List<Step>()
    run(election, edit steps) catch e {
      match e {
        DrawNeeded(needed) => for draw in possible_draws(needed) { files.push(text + draw) }
        Mistake(_) => histories.push("{history_of(steps)}refused; ")
        WrongDraw(_) => histories.push("a draw that was asked for is refused")
      }

      continue
    }

    _ = report.of(election, steps)  // Wording it mustn't panic.
    histories.push(history_of(steps))
  }

  histories.sorted()
}

// A tie that the program settled itself would leave a history out, and a draw that decided nothing
// would give one twice.
test "the count takes exactly the courses that the statute allows" (seed: u32) {
  var rng = random.new(seed)
  for _ in 0..50 {
    ballot = random_ballot(edit rng)
    file = file_of(ballot)
    expect (file, program_histories(file)) == (file, ballot.histories())
  }
}

test "substitutes and successors from far down a list resign in the generated elections" {
  var rng = random.new(1), substitutes = 0, successors = 0
  for _ in 0..300 {
    election = read_election(file_of(random_ballot(edit rng)))
    var steps = List<Step>()
    run(election, edit steps) catch _ { continue }
    for step in steps {
      if step is :substitution(handover) and handover.incoming.position > 2 {
        substitutes += election.resignations.count(each => each.name == handover.incoming.name)
      }

      if step is :succession(outcome)
          and outcome.handover is some(handover)
          and handover.incoming.position > 2 {
        successors += election.resignations.count(each => each.name == handover.incoming.name)
      }
    }
  }

  expect substitutes > 0 and successors > 0
}

const plant: [u8] = embed "../examples/plant.txt"

test "a damaged file is counted or refused, and never panics" (position: u16, new_byte: u8?) {
  var input = copy plant
  index = Int(position) % input.size
  if new_byte is some(byte) { input[index] = byte } else { input.truncate(index) }
  election = read_election(input) catch _ { return }
  var steps = List<Step>()
  run(election, edit steps) catch _ {}
  expect report.of(election, steps).starts_with("WORKS COUNCIL")
}
