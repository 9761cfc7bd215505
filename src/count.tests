import random
import ./audit { history_told }
import ./generator {
  election_file, individual_lines, random_list_election, random_majority_election,
}
import ./generator { random_meeting_election }
import ./election { Mistake }
import ./fixtures { member_names }
import ./model { ModelElection }
import ./parse { read_election }
import ./ranking { DrawNeeded, WrongDraw }
import ./report

fn stand_in_of(row: StandIn) -> Text {
  outcome = row.outcome else return "none"
  outcome.handover?.incoming.name else "nobody"
}

fn history_of(steps: [Step]) -> Text {
  var history = ""
  for step in steps {
    match step {
      :size(seats) => history.add("{seats}; ")
      :minimum(minimum) => history.add("{minimum.guarantee()?.seats else 0}; ")
      :seats(council, _) | :elected(council) => history.add("{member_names(council)}; ")
      :reserved(reservation) => {
        history.add("{reservation.ranking.winners().map(each => each.name).sorted().join(" ")}; ")
      }
      :succession(outcome) => {
        history.add("{outcome.handover.map(each => "{each.incoming.name}") else "nobody"}; ")
      }
      :prospects(all) => history.add(
        all
            .map(each => {
              "{each.member.name}>{each.successors.map(person => person.name).join(" ")}"
            })
            .join(", ")
          + "; "
      )
      :stand_ins(rows) => for row in rows { history.add("{stand_in_of(row)}; ") }
      else => {}
    }
  }

  history
}

data Answers { fitting: List<Text> = [], unfitting: List<Text> = [] }

// Fills in the lines that the printed request asks for, in every way. It also spoils a fitting
// answer, by leaving out a name or giving it a second time.
fn answers_to(request: Str) -> Answers {
  (_, some(form)) = request.cut_text("and count again:\n\n") else panic("a request has a form")
  lines = form.lines()
  tied = lines[1..]
  var answers = Answers {}
  for bits in 0..1 << tied.size {
    var draw = "{lines[0]}\n", won = 0
    for at, line in tied {
      bit = (bits >> at) & 1
      draw.add("{line.replace("won/lost", if bit == 1 { "won" } else { "lost" })}\n")
      won += bit
    }

    fits = request.contains("Draw {won} of the {tied.size} who are tied.")
    if fits { answers.fitting.push(draw) } else { answers.unfitting.push(draw) }
  }

  fitting = answers.fitting[0]
  for lot in fitting.lines()[1..] { answers.unfitting.push(fitting.replace("{lot}\n", "")) }
  for line in tied {
    for word in ["won", "lost"] {
      answers.unfitting.push(fitting + line.replace("won/lost", word))
    }
  }

  answers
}

fn count_file(text: Str) {
  var steps = List<Step>()
  run(read_election(text), edit steps)
}

// Counts the election and audits its report, once for each result of each draw that the program
// asks for.
fn program_histories(election: ModelElection) -> List<Text> {
  var histories = List<Text>(), files: List<Text> = [election_file(election)]
  while files.pop() is some(text) {
    entered = read_election(text)
    var steps = List<Step>()
    run(entered, edit steps) catch e {
      match e {
        DrawNeeded(needed) => {
          printed = report.of(entered, steps) + report.draw_request(entered, needed)
          expect history_told(printed, election, text) fails :asks_for_a_draw
          answers = answers_to(printed)
          for draw in answers.fitting { files.push(text + draw) }
          for draw in answers.unfitting {
            expect count_file(text + draw) fails WrongDraw { tie: some(_), .. }
          }
        }
        Mistake(_) => histories.push("{history_of(steps)}refused; ")
        WrongDraw(_) => histories.push("a draw that was asked for is refused")
      }

      continue
    }

    told = history_told(report.of(entered, steps), election, text) catch finding { "{finding}" }
    expect (text, told) == (text, history_of(steps))
    histories.push(told)
  }

  histories.sorted()
}

// A tie that the program settled itself would leave a history out, and a draw that decided nothing
// would give one twice.
test "the count takes exactly the courses that the statute allows, and reports them truly" (
  seed: u32,
) {
  var rng = random.new(seed)
  for _ in 0..50 {
    election = random_list_election(edit rng)
    file = election_file(election)
    expect (file, program_histories(election)) == (file, election.histories())
  }
}

test "so does a majority election" (seed: u32) {
  var rng = random.new(seed)
  for _ in 0..20 {
    election = random_majority_election(edit rng)
    file = election_file(election)
    expect (file, program_histories(election)) == (file, election.histories())
  }
}

test "so does a meeting that members of several lists will miss" (seed: u32) {
  var rng = random.new(seed)
  for _ in 0..20 {
    election = random_meeting_election(edit rng)
    file = election_file(election)
    expect (file, program_histories(election)) == (file, election.histories())
  }
}

// Who sits after each stage, or else the draw that stops the count, with the names in order.
fn course_of(text: Str) -> (List<List<Text>>, Text?) {
  election = read_election(text)
  var steps = List<Step>(), request: Text? = none
  run(election, edit steps) catch e {
    if e is DrawNeeded(needed) { request = report.draw_request(election, needed) }
  }

  var course = List<List<Text>>()
  for step in steps {
    match step {
      :elected(council) | :remaining(council) => {
        course.push(council.members().map(member => member.name).sorted())
      }
      :succession(outcome) => course.push([outcome.handover?.incoming.name else "nobody"])
      :stand_ins(rows) => for row in rows { course.push([stand_in_of(row)]) }
      else => {}
    }
  }

  if request is some(printed) {
    course.push(
      printed.lines()
        .filter(line => not line.contains("ahead of"))
        .map(line => line.words().list().join(" "))
        .sorted()
    )
  }

  (course, request)
}

test "the order of a majority election's candidates never decides who sits, or who draws" (
  seed: u32,
) {
  var rng = random.new(seed)
  for _ in 0..20 {
    election = random_majority_election(edit rng)
    var lines = List.filled_by(election.genders[0].size, index => individual_lines(election, index))
    entered = lines.join("")
    rng.shuffle(edit lines)
    var text = election_file(election)
    loop {
      (course, request) = course_of(text)
      expect (text, course_of(text.replace(entered, lines.join(""))).0) == (text, course)
      some(printed) = request else break
      answers = answers_to(printed).fitting
      text.add(answers[rng.below(answers.size)])
    }
  }
}

test "the generated majority elections reach each kind of tie and warning" {
  var rng = random.new(1), printed = ""
  for _ in 0..500 {
    election = read_election(election_file(random_majority_election(edit rng)))
    var steps = List<Step>()
    run(election, edit steps) catch e {
      if e is DrawNeeded(needed) { printed.add(report.draw_request(election, needed)) }
    }

    printed.add(report.of(election, steps))
  }

  for words in [
    "draw minimum",
    "draw reserved",
    "draw seats",
    "draw successor",
    "draw stand-in",
    "none needed",
    "needs no draw",
    "by a draw",
    "no other woman",
    "there's no woman",
    "there's no man",
    "there's no diverse person",
    "calls for a woman",
    "stays empty",
    "not eligible",
    "more than the workforce",
    "the ballots allow",
  ] {
    expect (words, printed.contains(words)) == (words, true)
  }
}

test "substitutes and successors from far down a list resign in the generated elections" {
  var rng = random.new(1), substitutes = 0, successors = 0
  for _ in 0..300 {
    election = read_election(election_file(random_list_election(edit rng)))
    var steps = List<Step>()
    run(election, edit steps) catch _ { continue }
    resigned = election.departures.filter(each => each.kind is :resigned)
    for step in steps {
      if step is :substitution(handover) and handover.incoming.position > 2 {
        substitutes += resigned.count(each => each.name == handover.incoming.name)
      }

      if step is :succession(outcome)
          and outcome.handover is some(handover)
          and handover.incoming.position > 2 {
        successors += resigned.count(each => each.name == handover.incoming.name)
      }
    }
  }

  expect substitutes > 0 and successors > 0
}

test "the replaced, and candidates with no votes, withdraw in the generated elections" {
  var rng = random.new(1), replaced = 0, ineligible = 0
  for _ in 0..300 {
    election = read_election(election_file(random_list_election(edit rng)))
    var steps = List<Step>()
    run(election, edit steps) catch _ { continue }
    for step in steps {
      :withdrawal(name, _) = step else continue
      replaced += steps.count(
        each => each is :substitution(handover) and handover.outgoing.name == name
      )
      ineligible += election.lists.count(
        list => list.votes == 0 and list.candidates.any(each => each.name == name)
      )
    }
  }

  expect replaced > 0 and ineligible > 0
}

// The report, as far as the count gets.
fn report_on(text: Str) -> Text {
  election = read_election(text)
  var steps = List<Step>()
  run(election, edit steps) catch _ {}
  report.of(election, steps)
}

test "absences change nothing above their table, where nobody has two seats or comes back" (
  seed: u32,
) {
  var rng = random.new(seed)
  for round in 0..20 {
    election = if round % 2 == 0 {
      random_list_election(edit rng)
    } else {
      random_majority_election(edit rng)
    }

    printed = report_on(election_file(election))
    (above, below) = printed.cut_text("\nSTAND-INS FOR THE NEXT MEETING\n\n")
    expect above == report_on(election_file(ModelElection { ..election, absent: [] }))
    rows = below else continue
    invited = rows.lines()[1..]
      .filter_map(row => row.words().get(1))
      .filter(name => name is not "nobody" | "none")
    expect Set.of(invited).size == invited.size
    for spot in election.absent { expect not invited.has(spot.name()) }
    for event in election.events {
      if event is :resigns(spot) | :withdraws(spot) { expect not invited.has(spot.name()) }
    }
  }
}

const plant: [u8] = embed "../examples/plant.txt"
const small_firm: [u8] = embed "../examples/majority.txt"

test "a damaged file is counted or refused, and never panics" (position: u16, new_byte: u8?) {
  var input = copy each(plant, small_firm)
  index = Int(position) % input.size
  if new_byte is some(byte) { input[index] = byte } else { input.truncate(index) }
  election = read_election(input) catch _ { return }
  var steps = List<Step>()
  run(election, edit steps) catch _ {}
  expect report.of(election, steps).starts_with("WORKS COUNCIL")
}
