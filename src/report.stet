// Words the count for the committee.
import unicode
import ./count { Step }
import ./election { Election, Guarantee, Mistake, Seats }
import ./minimum { Minimum }
import ./ranking { Contender, DrawNeeded, Ranking, Stage, WrongDraw }

pub fn of(election: Election, steps: [Step]) -> Text {
  var text = figures(election)
  for step in steps {
    text.add(match step {
      :size(seats) => council_size(election, seats)
      :minimum(minimum) => "\nMINIMUM\n\n{minimum_and_reason(minimum)}"
    })
  }

  text
}

fn figures(election: Election) -> Text {
  workforce = election.workforce
  var text = "WORKS COUNCIL SEAT COUNT\n\n"
  text.add("Workforce: {workforce.total()} (women {workforce.women}, men {workforce.men}")
  text.add(if workforce.diverse > 0 { ", diverse {workforce.diverse})\n\n" } else { ")\n\n" })
  var rows: List<List<Text>> = [["List", "Votes", "Candidates"]]
  for list in election.lists {
    rows.push([list.name, "{list.votes}", "{list.candidates.size}"])
  }

  text.add(unicode.format_table(rows, [:left, :right, :right]))
  votes = election.lists.sum(list => i128(list.votes))
  if votes > workforce.total() {
    text.add("\nPlease check: there are {votes} votes, which is more than the workforce.\n")
  }

  text
}

fn council_size(election: Election, seats: Seats) -> Text {
  source = if election.seats is none { "for this workforce (§ 9 BetrVG)" } else { "as entered" }
  "\nThe council has {seats.with_noun("seat")}, {source}.\n"
}

fn at_least(guarantee: Guarantee) -> Text {
  "The minimum for {guarantee.gender.plural} is {guarantee.seats.with_noun("seat")}"
}

fn minimum_and_reason(minimum: Minimum) -> Text {
  match minimum {
    :not_asked_for => "There's no minimum, by the committee's rule.\n"
    :council_too_small => "There's no minimum with fewer than 3 seats (§ 15 (2) BetrVG).\n"
    :no_minority => "There's no minimum, since there are as many women as men.\n"
    :fixed(guarantee) => "{at_least(guarantee)}, by the committee's rule.\n"
    :proportional(guarantee, shares) => {
      "{quotient_table(shares, "Gender")}\n{at_least(guarantee)}, by the workforce (§ 5 WO).\n"
    }
  }
}

// Says how a contender compares with the next, wherever the printed decimals don't show it.
fn close_call(ranking: Ranking, at: Size, tie_note: Str) -> Text {
  contender = ranking.order[at]
  if ranking.is_tied(contender) { return tie_note }
  next = ranking.order.get(at + 1) else return ""
  (mine, theirs) = (contender.quotient, next.quotient)
  if mine.decimal() != theirs.decimal() { return "" }
  if mine.ties(theirs) { return "equal to the next, which decides nothing" }
  (higher, lower) = mine.cross_products(theirs)
  "above the next: {mine.tally} × {theirs.divisor} = {higher} > "
    + "{theirs.tally} × {mine.divisor} = {lower}"
}

fn quotient_row(place: Str, contender: Contender, note: Str) -> List<Text> {
  [place, contender.name, contender.quotient.fraction(), contender.quotient.decimal(), note]
}

fn format_quotients(heading: Str, take rows: List<List<Text>>) -> Text {
  rows.insert(0, ["Seat", heading, "Division", "Quotient"])
  unicode.format_table(rows, [:right, :left, :right, :right])
}

// Shows the winners, and then the runner-up or all who lost the draw.
fn quotient_table(ranking: Ranking, heading: Str) -> Text {
  var rows = List<List<Text>>()
  for at, winner in ranking.winners() {
    rows.push(quotient_row("{at + 1}", winner, close_call(ranking, at, "won the draw")))
  }

  for at, loser in ranking.losers() {
    if ranking.is_tied(loser) {
      rows.push(quotient_row("-", loser, "lost the draw"))
    } else if at == 0 {
      rows.push(quotient_row("-", loser, "next in line"))
    }
  }

  format_quotients(heading, rows)
}

// What the winners of a draw get.
table prize(stage: Stage) -> Str {
  :minimum     => "gets the last seat when the minimum is worked out"
  :seats       => "gets a seat"
  :replacement => "keeps a seat, which the others give up for the minimum"
  :transfer    => "gets a seat that passes between lists for the minimum"
  :successor   => "provides the successor"
}

pub fn draw_request(needed: DrawNeeded) -> Text {
  ranking = needed.ranking
  tied = ranking.tied_winners() + ranking.tied_losers()
  var text = "\nTHE COUNT IS STOPPED FOR A DRAW\n\nThese quotients are exactly equal:\n\n"
  var rows = List<List<Text>>()
  for contender in tied {
    rows.push(["  {contender.name}", contender.quotient.equation()])
  }

  text.add(unicode.format_table(rows, []))
  text.add("\nDraw {ranking.tied_winners().size} of these {tied.size} by lot. ")
  text.add("Whoever is drawn {prize(needed.stage)}.\n")
  text.add("Add these lines at the end of the file, with \"won\" or \"lost\" on each, ")
  text.add("and count again:\n\ndraw {needed.stage.name}\n")
  for contender in tied { text.add("  won/lost {contender.name}\n") }
  text
}

pub fn wrong_draw(draw: WrongDraw) -> Mistake {
  ranking = draw.tie else return Mistake {
    line: draw.line,
    message: "no tie needs this draw. Check the figures, or remove it",
  }

  winners = ranking.tied_winners()
  names = (winners + ranking.tied_losers()).map(each => "\"{each.name}\"").sorted().join(", ")
  Mistake {
    line: draw.line,
    message: "this draw doesn't fit the tie, in which exactly {winners.size} of these must win "
      + "and the rest lose: {names}",
  }
}
