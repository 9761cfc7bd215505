// Words the count for the committee.
part tallies

import unicode
import ./council { Council, Handover, Person, Transfer }
import ./count { Step, is_true_account }
import ./election { Election, Gender, Guarantee, Mistake, Seats, Voting }
import ./majority { Reservation }
import ./meeting { StandIn }
import ./minimum { Minimum }
import ./quotient { Quotient, Tally }
import ./ranking { Contender, DrawNeeded, Ranking, Stage, WrongDraw }
import ./substitution { Shortfall }
import ./succession { Need, Prospect, Succession }

pub fn of(election: Election, steps: [Step]) -> Text {
  proved require is_true_account(election, steps)

  var text = figures(election), reasons = Map<Text, Text>()
  for step in steps {
    note_reasons(step, edit reasons)
    text.add(match step {
      :size(seats) => council_size(election, seats) + excess_votes(election, seats)
      :minimum(minimum) => "\nMINIMUM\n\n{minimum_and_reason(minimum)}"
      :seats(council, ranking) => seats_by_quotient(election, council, ranking)
      :shortfall(shortfall) => "\nMEETING THE MINIMUM\n\n{shortfall_summary(shortfall)}"
      :replaceable(ranking) => weakest_winners(ranking)
      :substitution(handover) => substitution(handover)
      :reserved(reservation) => reserved_seats(reservation)
      :most_votes(council, ranking) => seats_by_most_votes(election, council, ranking)
      :elected(council) => "\nELECTED COUNCIL\n\n{member_table(election, council, reasons)}"
      :resignation(name) => "\nRESIGNATION OF {name}\n"
      :succession(outcome) => succession(election, outcome)
      :withdrawal(name, _) => withdrawal(election, name)
      :remaining(council) =>
        "\nCOUNCIL AFTER THE RESIGNATIONS\n\n{member_table(election, council, reasons)}"
      :prospects(prospects) => prospect_table(election, prospects)
      :stand_ins(stand_ins) => stand_in_table(election, stand_ins)
    })
  }

  text
}

fn with_gender(name: Str, gender: Gender) -> Text { "{name} ({gender.name})" }

fn by_draw(is_by_draw: Bool) -> Str {
  if is_by_draw { ", by draw" } else { "" }
}

// How a contender fared in a ranking for seats. `seat` is the seat's number, or a dash.
data Placing { seat: Text, has_won: Bool, is_by_draw: Bool }

fn placing_in(ranking: Ranking, at: Size, first_seat: Int = 1) -> Placing {
  has_won = at < ranking.places
  seat: Text = if has_won { "{first_seat + at}" } else { "-" }
  Placing { seat, has_won, is_by_draw: ranking.is_tied(ranking.order[at]) }
}

fn Placing.draw_note(self) -> Text {
  if not @is_by_draw { return "" }
  if @has_won { "won the draw" } else { "lost the draw" }
}

fn Placing.reason(self, how: Str) -> Text { "won seat {@seat}{how}{by_draw(@is_by_draw)}" }

// Records, under their name, why each person whom this step seats has that seat.
fn note_reasons(step: Step, edit reasons: Map<Text, Text>) {
  match step {
    :size(_) | :minimum(_) | :shortfall(_) | :replaceable(_) | :elected(_) => {}
    :resignation(_) | :withdrawal(..) | :remaining(_) | :prospects(_) | :stand_ins(_) => {}
    :seats(council, ranking) => for at, winner in ranking.winners() {
      how = " with {winner.quotient.equation()}"
      reasons[council.people[winner.id].name] = placing_in(ranking, at).reason(how)
    }
    :substitution(handover) => {
      reasons[handover.incoming.name] = "replaces {handover.outgoing.name} for the minimum"
    }
    :reserved(reservation) => for at, winner in reservation.ranking.winners() {
      how = ", reserved for {reservation.guarantee.gender.plural}"
      reasons[winner.name] = reserved_placing(reservation, at).reason(how)
    }
    :most_votes(council, ranking) => {
      first_seat = first_open_seat(council, ranking)
      for at, winner in ranking.winners() {
        reasons[winner.name] = placing_in(ranking, at, first_seat).reason(" by most votes")
      }
    }
    :succession(outcome) => if outcome.handover is some(handover) {
      reasons[handover.incoming.name] = "succeeds {handover.outgoing.name}"
    }
  }
}

fn figures(election: Election) -> Text {
  workforce = election.workforce
  var text = "WORKS COUNCIL SEAT COUNT\n\n"
  text.add("Workforce: {workforce.total()} (women {workforce.women}, men {workforce.men}")
  text.add(if workforce.diverse > 0 { ", diverse {workforce.diverse})\n\n" } else { ")\n\n" })
  if election.voting is :majority(ballots) { return text + ballots_cast(election, ballots) }
  var rows: List<List<Text>> = [["List", "Votes", "Candidates"]]
  for list in election.lists {
    rows.push([list.name, "{list.votes}", "{list.candidates.size}"])
  }

  text.add(unicode.format_table(rows, [:left, :right, :right]))
  cast = election.total_votes()
  if cast > workforce.total() {
    text.add("\nPlease check: there are {cast} votes, which is more than the workforce.\n")
  }

  if election.lists.size == 1 {
    text.add("\nPlease check: with a single list, the law calls for a majority election ")
    text.add("(§ 14 (2) BetrVG).\n")
  }

  text
}

fn council_size(election: Election, seats: Seats) -> Text {
  source = if election.seats is none { "for this workforce (§ 9 BetrVG)" } else { "as entered" }
  "\nThe council has {seats.with_noun("seat")}, {source}.\n"
}

fn at_least(guarantee: Guarantee) -> Text {
  "The minimum for {guarantee.gender.plural} is {guarantee.seats.with_noun("seat")}"
}

fn minimum_and_reason(minimum: Minimum) -> Text {
  match minimum {
    :not_asked_for => "There's no minimum, by the committee's rule.\n"
    :council_too_small => "There's no minimum with fewer than 3 seats (§ 15 (2) BetrVG).\n"
    :no_minority => "There's no minimum, since there are as many women as men.\n"
    :fixed(guarantee) => "{at_least(guarantee)}, by the committee's rule.\n"
    :proportional(guarantee, shares) => {
      quotients = quotient_table(shares, "Gender", share => share.name)
      "{quotients}\n{at_least(guarantee)}, by the workforce (§ 5 WO).\n"
    }
  }
}

// Multiplies out two different quotients, if their printed decimals don't show which is higher.
fn hidden_lead(higher: Quotient, lower: Quotient) -> Text? {
  if higher.ties(lower) or higher.decimal() != lower.decimal() { return none }
  (more, less) = higher.cross_products(lower)
  "{higher.tally} × {lower.divisor} = {more} > {lower.tally} × {higher.divisor} = {less}"
}

// Shows a contender's hidden lead over the one ranked below, which the table calls `neighbor`.
fn close_call(ranking: Ranking, at: Size, neighbor: Str) -> Text {
  weaker = ranking.order.get(at + 1) else return ""
  products = hidden_lead(ranking.order[at].quotient, weaker.quotient) else return ""
  "above {neighbor}: {products}"
}

// Shows the winners, and then all who are next in line or lost the draw.
fn quotient_table(ranking: Ranking, heading: Str, label: fn(Contender) -> Text) -> Text {
  var rows: List<List<Text>> = [["Seat", heading, "Division", "Quotient"]]
  runners_up = ranking.strongest_losers()
  for at, contender in ranking.winners() + runners_up {
    placing = placing_in(ranking, at)
    note: Text = if placing.is_by_draw {
      placing.draw_note()
    } else if not placing.has_won {
      if runners_up.size > 1 { "tied for next in line" } else { "next in line" }
    } else if ranking.order.get(at + 1) is some(next) and next.quotient.ties(contender.quotient) {
      "equal to the next, which also wins"
    } else {
      close_call(ranking, at, "the next")
    }

    quotient = contender.quotient
    rows.push([placing.seat, label(contender), quotient.fraction(), quotient.decimal(), note])
  }

  unicode.format_table(rows, [:right, :left, :right, :right])
}

fn seats_by_quotient(election: Election, council: Council, ranking: Ranking) -> Text {
  var text = "\nSEATS BY HIGHEST QUOTIENTS\n\n"
  text.add(quotient_table(ranking, "List and candidate", contender => {
    person = council.people[contender.id]
    "{contender.name}: {with_gender(person.name, person.gender)}"
  }))

  weakest = ranking.winners().last() else panic("a council has at least one seat")
  for list in election.lists {
    unused = Quotient { tally: list.votes, divisor: list.candidates.size + 1 }
    if not list.is_eligible() {
      text.add("\n{list.name} has no votes, so none of its candidates is eligible.\n")
    } else if not weakest.quotient.beats(unused) {
      text.add("\n{list.name} has run out of candidates, so its quotients from ")
      text.add("{unused.equation()} on are passed over (§ 15 (3) WO).\n")
    }
  }

  text
}

fn shortfall_summary(shortfall: Shortfall) -> Text {
  guarantee = shortfall.guarantee
  won = "{at_least(guarantee)}, and the quotients gave them {shortfall.held}."
  if shortfall.missing() == 0 { return "{won} Nobody is replaced.\n" }
  if shortfall.replacements() == shortfall.missing() { return "{won}\n" }
  candidates = shortfall.held + shortfall.waiting
  "{won}\nTHE MINIMUM CAN'T BE MET: the lists with votes have "
    + "{candidates.with_noun("such candidate")}. The other seats stay where they are "
    + "(§ 15 (5) no. 5 WO).\n"
}

// Shows who gives up a seat, and the weakest who keeps one or all who do so by the draw.
fn weakest_winners(ranking: Ranking) -> Text {
  if ranking.losers().is_empty() { return "" }
  var rows = List<List<Text>>()
  for at, member in reverse ranking.order {
    if at < ranking.places - 1 and not ranking.is_tied(member) { break }
    fate = if at < ranking.places { "keeps the seat" } else { "gives up the seat" }
    note = fate + by_draw(ranking.is_tied(member))
    lead = close_call(ranking, at, "the previous")
    rows.push(["  {member.name}", member.quotient.equation(), note, lead])
  }

  "The other winners, from the weakest up:\n\n" + unicode.format_table(rows, [])
}

fn transfer_reason(transfer: Transfer) -> Text {
  quotient = "Its next quotient, {transfer.quotient.equation()},"
  if transfer.is_by_draw {
    return "{quotient} is tied for the highest, and it won the draw."
  }

  other = transfer.runner_up else return "No other list with votes has one."
  rival = "{other.name}'s {other.quotient.equation()}"
  if transfer.quotient.ties(other.quotient) {
    "{quotient} equals {rival}, but the same people are seated either way."
  } else if hidden_lead(transfer.quotient, other.quotient) is some(products) {
    "{quotient} beats {rival}, since {products}."
  } else {
    "{quotient} beats {rival}."
  }
}

// Says where the incoming member comes from. `sought` is the kind of person that was looked for.
fn origin(handover: Handover, sought: Str) -> Text {
  (outgoing, incoming) = (handover.outgoing, handover.incoming)
  first = "  {incoming.name} is the first {sought} waiting on {incoming.list}, "
    + "at position {incoming.position}.\n"
  transfer = handover.transfer else return first
  "  {outgoing.list} has no {sought} left, so the seat passes to {incoming.list}.\n"
    + "  {transfer_reason(transfer)}\n{first}"
}

fn substitution(handover: Handover) -> Text {
  "\n{handover.incoming.name} replaces {handover.outgoing.name}.\n"
    + origin(handover, handover.incoming.gender.singular)
}

fn succession(election: Election, outcome: Succession) -> Text {
  (waiting, left) = if election.is_by_majority() {
    ("with votes is waiting", "with votes is left")
  } else {
    ("is waiting on any list with votes", "is left on any list with votes")
  }

  need: Text = match outcome.need {
    :nothing => ""
    :gender(gender) => "  The minimum calls for a {gender.singular}.\n"
    :cannot_be_met(gender) => {
      "  THE MINIMUM CAN'T BE MET: no {gender.singular} {waiting}.\n"
    }
  }

  empty = "Nobody {left}, so the seat stays empty (see § 13 (2) no. 2 BetrVG)."
  handover = outcome.handover else return "\n{empty}\n{need}"
  sought = outcome.need.wanted()?.singular else "candidate"
  why = if election.is_by_majority() {
    most_waiting(handover, sought)
  } else {
    origin(handover, sought)
  }

  "\n{handover.incoming.name} succeeds {handover.outgoing.name}.\n{need}{why}"
}

fn withdrawal(election: Election, name: Str) -> Text {
  list = election.lists.first_where(
    each => each.candidates.any(candidate => candidate.name == name)
  ) else panic("only a candidate can withdraw")
  from: Text = if election.is_by_majority() { "" } else { " {list.name}" }
  "\nWITHDRAWAL OF {name}\n\n"
    + "{name} is struck off{from}, and can't become a successor. No seat changes.\n"
}

fn reason_of(member: Person, reasons: Map<Text, Text>) -> Text {
  reasons.get(member.name) else panic("an earlier step seated each member")
}

fn member_table(election: Election, council: Council, reasons: Map<Text, Text>) -> Text {
  if election.is_by_majority() { return members_by_votes(council, reasons) }
  var rows: List<List<Text>> = [["Member", "List", "Position", "Why"]]
  for member in council.members() {
    name = with_gender(member.name, member.gender)
    rows.push([name, member.list, "{member.position}", reason_of(member, reasons)])
  }

  unicode.format_table(rows, [:left, :left, :right])
}

fn with_backing(election: Election, person: Person) -> Text {
  backing = if election.is_by_majority() { votes(person.list_votes) } else { person.list }
  "{person.name} ({backing})"
}

table need_note(need: Need) -> Str {
  :nothing          => ""
  :gender(_)        => "for the minimum"
  :cannot_be_met(_) => "the minimum can't be met"
}

fn prospect_table(election: Election, prospects: [Prospect]) -> Text {
  if prospects.is_empty() { return "" }
  var rows: List<List<Text>> = [["Member", "Successor"]]
  var order = copy prospects
  if election.is_by_majority() { order.sort_by(each => -each.member.list_votes) }
  for Prospect { member, need, successors } in order {
    names = successors.map(person => with_backing(election, person)).join(" or ")
    successor: Text = match successors.size {
      0 => "nobody"
      1 => names
      else => "{names}, by a draw"
    }

    rows.push([member.name, successor, need_note(need)])
  }

  "\nIF ONE MEMBER RESIGNS NEXT\n\n{unicode.format_table(rows, [])}"
}

fn stand_in_table(election: Election, stand_ins: [StandIn]) -> Text {
  if stand_ins.is_empty() { return "" }
  var rows: List<List<Text>> = [["Absent", "Stand-in"]]
  for row in stand_ins {
    some(outcome) = row.outcome else {
      rows.push([row.absent, "none needed", "has no seat"])
      continue
    }

    stand_in: Text = if outcome.handover is some(handover) {
      with_backing(election, handover.incoming) + by_draw(handover.is_by_draw())
    } else {
      "nobody"
    }

    rows.push([row.absent, stand_in, need_note(outcome.need)])
  }

  "\nSTAND-INS FOR THE NEXT MEETING\n\n{unicode.format_table(rows, [])}"
}

// What the winners of a draw get.
table prize(stage: Stage, voting: Voting) -> Str {
  :minimum       | _            => "gets the last seat when the minimum is worked out"
  :reserved      | _            => "gets a reserved seat"
  :seats         | _            => "gets a seat"
  :replacement   | _            => "keeps a seat, which the others give up for the minimum"
  :transfer      | _            => "gets a seat that passes between lists for the minimum"
  :successor(..) | :by_list     => "provides the successor"
  :successor(..) | :majority(_) => "is the successor"
  :stand_in(..)  | :by_list     => "provides the stand-in"
  :stand_in(..)  | :majority(_) => "is the stand-in"
}

pub fn draw_request(election: Election, needed: DrawNeeded) -> Text {
  ranking = needed.ranking
  tied = ranking.tied_winners() + ranking.tied_losers()
  is_by_votes = election.is_by_majority() and needed.stage is not :minimum
  var text = "\nTHE COUNT IS STOPPED FOR A DRAW\n\n", rows = List<List<Text>>()
  for at, contender in ranking.winners() + ranking.tied_losers() {
    note: Text = if ranking.is_tied(contender) { "tied" } else { "ahead of the tie" }
    lead: Text = if ranking.is_tied(contender) { "" } else { close_call(ranking, at, "the next") }
    quotient = contender.quotient
    strength = if is_by_votes { votes(quotient.tally) } else { quotient.equation() }
    rows.push(["  {contender.name}", strength, note, lead])
  }

  text.add(unicode.format_table(rows, []))
  text.add("\nDraw {ranking.tied_winners().size} of the {tied.size} who are tied. ")
  text.add("Whoever is drawn {prize(needed.stage, election.voting)}.\n")
  text.add("Add these lines at the end of the file, with \"won\" or \"lost\" on each, ")
  text.add("and count again:\n\ndraw {needed.stage.words()}\n")
  for contender in tied { text.add("  won/lost {contender.name}\n") }
  text
}

pub fn wrong_draw(draw: WrongDraw) -> Mistake {
  ranking = draw.tie else return Mistake {
    line: draw.line,
    message: "no tie needs this draw. Check the figures, or remove it",
  }

  winners = ranking.tied_winners()
  names = (winners + ranking.tied_losers()).map(each => "\"{each.name}\"").sorted().join(", ")
  Mistake {
    line: draw.line,
    message: "this draw doesn't fit the tie, in which exactly {winners.size} of these must win "
      + "and the rest lose: {names}",
  }
}
