import random
import ./audit { history_told }
import ./election { Mistake }
import ./fixtures { member_names }
import ./generator { election_file, individual_lines }
import ./generator { random_list_election, random_majority_election, random_meeting_election }
import ./model { ModelElection }
import ./parse { read_election }
import ./ranking { DrawNeeded, WrongDraw }
import ./report

type Ending = finished | mistake | wrong_draw(WrongDraw) | draw_needed(DrawNeeded)

// A count, as far as it got.
data Attempt { election: Election, steps: List<Step>, ending: Ending }

// This fails only if the file can't be read.
fn count_file(file: [u8]) -> Attempt {
  election = read_election(file)
  var steps = List<Step>(), ending = Ending.finished
  run(election, edit steps) catch e {
    ending = match e {
      Mistake(_) => :mistake
      WrongDraw(draw) => :wrong_draw(draw)
      DrawNeeded(needed) => :draw_needed(needed)
    }
  }

  Attempt { election, steps, ending }
}

fn Attempt.report(self) -> Text { report.of(@election, @steps) }

fn Attempt.request(self) -> Text? {
  if @ending is :draw_needed(needed) { report.draw_request(@election, needed) } else { none }
}

// The report, followed by any request for a draw.
fn Attempt.printed(self) -> Text { @report() + (@request() else "") }

fn stand_in_of(row: StandIn) -> Text {
  outcome = row.outcome else return "none"
  outcome.handover?.incoming.name else "nobody"
}

fn history_of(steps: [Step]) -> Text {
  var history = ""
  for step in steps {
    match step {
      :size(seats) => history.add("{seats}; ")
      :minimum(minimum) => history.add("{minimum.guarantee()?.seats else 0}; ")
      :seats(council, _) | :elected(council) => history.add("{member_names(council)}; ")
      :reserved(reservation) => {
        history.add("{reservation.ranking.winners().map(each => each.name).sorted().join(" ")}; ")
      }
      :succession(outcome) => {
        history.add("{outcome.handover.map(each => "{each.incoming.name}") else "nobody"}; ")
      }
      :prospects(all) => history.add(
        all
            .map(each => {
              "{each.member.name}>{each.successors.map(person => person.name).join(" ")}"
            })
            .join(", ")
          + "; "
      )
      :stand_ins(rows) => for row in rows { history.add("{stand_in_of(row)}; ") }
      else => {}
    }
  }

  history
}

data Answers { fitting: List<Text> = [], unfitting: List<Text> = [] }

// Fills in the lines that the printed request asks for, in every way. It also spoils a fitting
// answer, by leaving out a name or giving it a second time.
fn answers_to(request: Str) -> Answers {
  (_, some(form)) = request.cut_text("and count again:\n\n") else panic("a request has a form")
  lines = form.lines()
  tied = lines[1..]
  var answers = Answers {}
  for bits in 0..1 << tied.size {
    var draw = "{lines[0]}\n", won = 0
    for at, line in tied {
      bit = (bits >> at) & 1
      draw.add("{line.replace("won/lost", if bit == 1 { "won" } else { "lost" })}\n")
      won += bit
    }

    fits = request.contains("Draw {won} of the {tied.size} who are tied.")
    if fits { answers.fitting.push(draw) } else { answers.unfitting.push(draw) }
  }

  fitting = answers.fitting[0]
  for lot in fitting.lines()[1..] { answers.unfitting.push(fitting.replace("{lot}\n", "")) }
  for line in tied {
    for word in ["won", "lost"] {
      answers.unfitting.push(fitting + line.replace("won/lost", word))
    }
  }

  answers
}

// Counts the election and audits its report, once for each result of each draw that the program
// asks for.
fn program_histories(election: ModelElection) -> List<Text> {
  var histories = List<Text>(), files: List<Text> = [election_file(election)]
  while files.pop() is some(text) {
    attempt = count_file(text)
    match attempt.ending {
      :finished => {
        told = history_told(attempt.printed(), election, text) catch finding { "{finding}" }
        expect (text, told) == (text, history_of(attempt.steps))
        histories.push(told)
      }
      :draw_needed(_) => {
        printed = attempt.printed()
        expect history_told(printed, election, text) fails :asks_for_a_draw
        answers = answers_to(printed)
        for draw in answers.fitting { files.push(text + draw) }
        for draw in answers.unfitting {
          expect count_file(text + draw).ending is :wrong_draw(WrongDraw { tie: some(_), .. })
        }
      }
      :mistake => histories.push("{history_of(attempt.steps)}refused; ")
      :wrong_draw(_) => histories.push("a draw that was asked for is refused")
    }
  }

  histories.sorted()
}

// Each count takes exactly the courses that the statute allows, and reports them truly. A tie that
// the program settled itself would leave a history out, and a draw that decided nothing would give
// one twice.
fn compare_with_model(seed: u32, rounds: Int, generate: fn(edit random.Rng) -> ModelElection) {
  var rng = random.new(seed)
  for _ in 0..rounds {
    election = generate(edit rng)
    file = election_file(election)
    expect (file, program_histories(election)) == (file, election.histories())
  }
}

test "a list election follows the statute, and is reported truly" (seed: u32) {
  compare_with_model(seed, 50, random_list_election)
}

test "a majority election follows the statute, and is reported truly" (seed: u32) {
  compare_with_model(seed, 20, random_majority_election)
}

test "the stand-ins for several lists follow the statute, and are reported truly" (seed: u32) {
  compare_with_model(seed, 20, random_meeting_election)
}

// Who sits after each stage, or else the draw that stops the count, with the names in order.
fn Attempt.course(self) -> List<List<Text>> {
  var course = List<List<Text>>()
  for step in @steps {
    match step {
      :elected(council) | :remaining(council) => {
        course.push(council.members().map(member => member.name).sorted())
      }
      :succession(outcome) => course.push([outcome.handover?.incoming.name else "nobody"])
      :stand_ins(rows) => for row in rows { course.push([stand_in_of(row)]) }
      else => {}
    }
  }

  if @request() is some(printed) {
    course.push(
      printed.lines()
        .filter(line => not line.contains("ahead of"))
        .map(line => line.words().list().join(" "))
        .sorted()
    )
  }

  course
}

test "the order of a majority election's candidates never decides who sits, or who draws" (
  seed: u32,
) {
  var rng = random.new(seed)
  for _ in 0..20 {
    election = random_majority_election(edit rng)
    var lines = election.spots().map(spot => individual_lines(election, spot))
    entered = lines.join("")
    rng.shuffle(edit lines)
    var text = election_file(election)
    loop {
      attempt = count_file(text)
      shuffled = count_file(text.replace(entered, lines.join("")))
      expect (text, shuffled.course()) == (text, attempt.course())
      some(printed) = attempt.request() else break
      answers = answers_to(printed).fitting
      text.add(answers[rng.below(answers.size)])
    }
  }
}

test "the generated majority elections reach each kind of tie and warning" {
  var rng = random.new(1), printed = ""
  for _ in 0..500 {
    printed.add(count_file(election_file(random_majority_election(edit rng))).printed())
  }

  for words in [
    "draw minimum",
    "draw reserved",
    "draw seats",
    "draw successor",
    "draw stand-in",
    "none needed",
    "needs no draw",
    "by a draw",
    "no other woman",
    "there's no woman",
    "there's no man",
    "there's no diverse person",
    "calls for a woman",
    "stays empty",
    "not eligible",
    "more than the workforce",
    "the ballots allow",
  ] {
    expect (words, printed.contains(words)) == (words, true)
  }
}

test "substitutes and successors from far down a list resign in the generated elections" {
  var rng = random.new(1), substitutes = 0, successors = 0
  for _ in 0..300 {
    Attempt { election, steps, ending } = count_file(election_file(random_list_election(edit rng)))
    if ending is not :finished { continue }
    resigned = election.departures.filter(each => each.kind is :resigned)
    for step in steps {
      if step is :substitution(handover) and handover.incoming.position > 2 {
        substitutes += resigned.count(each => each.name == handover.incoming.name)
      }

      if step is :succession(outcome)
          and outcome.handover is some(handover)
          and handover.incoming.position > 2 {
        successors += resigned.count(each => each.name == handover.incoming.name)
      }
    }
  }

  expect substitutes > 0 and successors > 0
}

test "the replaced, and candidates with no votes, withdraw in the generated elections" {
  var rng = random.new(1), replaced = 0, ineligible = 0
  for _ in 0..300 {
    Attempt { election, steps, ending } = count_file(election_file(random_list_election(edit rng)))
    if ending is not :finished { continue }
    for step in steps {
      :withdrawal(name, _) = step else continue
      replaced += steps.count(
        each => each is :substitution(handover) and handover.outgoing.name == name
      )
      ineligible += election.lists.count(
        list => list.votes == 0 and list.candidates.any(each => each.name == name)
      )
    }
  }

  expect replaced > 0 and ineligible > 0
}

test "absences change nothing above their table, where nobody has two seats or comes back" (
  seed: u32,
) {
  var rng = random.new(seed)
  for round in 0..20 {
    election = if round % 2 == 0 {
      random_list_election(edit rng)
    } else {
      random_majority_election(edit rng)
    }

    printed = count_file(election_file(election)).report()
    (above, below) = printed.cut_text("\nSTAND-INS FOR THE NEXT MEETING\n\n")
    all_present = ModelElection { ..election, absent: [] }
    expect above == count_file(election_file(all_present)).report()
    rows = below else continue
    invited = rows.lines()[1..]
      .filter_map(row => row.words().get(1))
      .filter(name => name is not "nobody" | "none")
    expect Set.of(invited).size == invited.size
    for spot in election.absent { expect not invited.has(spot.name()) }
    for event in election.events {
      if event is :resigns(spot) | :withdraws(spot) { expect not invited.has(spot.name()) }
    }
  }
}

const plant: [u8] = embed "../examples/plant.txt"
const small_firm: [u8] = embed "../examples/majority.txt"

test "a damaged file is counted or refused, and never panics" (position: u16, new_byte: u8?) {
  var input = copy each(plant, small_firm)
  index = Int(position) % input.size
  if new_byte is some(byte) { input[index] = byte } else { input.truncate(index) }
  attempt = count_file(input) catch _ { return }
  expect attempt.report().starts_with("WORKS COUNCIL")
}
