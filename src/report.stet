// Words the count for the committee. This file has what both kinds of election share, and each kind
// has a part with its own sections and its `Wording`.
part report/by_list, report/by_majority

import unicode
import ./council { Council, Handover, Person, Transfer }
import ./count { Step, is_true_account }
import ./election { Election, Gender, Guarantee, Mistake, Seats }
import ./majority { Reservation }
import ./meeting { StandIn }
import ./minimum { Minimum }
import ./quotient { Quotient, Tally }
import ./ranking { Contender, DrawNeeded, Ranking, Stage, WrongDraw }
import ./substitution { Shortfall }
import ./succession { Need, Prospect, Succession }

// What each kind of election puts in its own way, in the sections that both have.
trait Wording {
  // The figures below the workforce, with any warnings on them.
  votes_cast(self, election: Election) -> Text

  // Any warning that there are too many votes for a council of this size.
  excess_votes(self, election: Election, seats: Seats) -> Text

  member_table(self, council: Council, reasons: Map<Text, Text>) -> Text

  // Puts the prospects in the order of that table.
  in_member_order(self, prospects: [Prospect]) -> List<Prospect>

  // The clause "subject verb", narrowed so that it speaks only of those who are eligible.
  of_the_eligible(self, subject: Str, verb: Str) -> Text

  // Says why the incoming member is next. `sought` is the kind of person that was looked for.
  why_next(self, handover: Handover, sought: Str) -> Text

  // The clause that says that this candidate is struck off.
  struck_off(self, election: Election, name: Str) -> Text

  // What goes in brackets after a successor's or a stand-in's name.
  backing(self, person: Person) -> Text

  // What a contender for a seat brings to a tie.
  strength(self, quotient: Quotient) -> Text

  // What the winner of a draw for this role gets. The role is "successor" or "stand-in".
  role_prize(self, role: Str) -> Text
}

pub fn of(election: Election, steps: [Step]) -> Text {
  proved require is_true_account(election, steps)

  match election.voting {
    :by_list => sections(ByList {}, election, steps)
    :majority(ballots) => sections(ByMajority { ballots }, election, steps)
  }
}

fn sections(wording: any Wording, election: Election, steps: [Step]) -> Text {
  var text = opening(election) + wording.votes_cast(election), reasons = Map<Text, Text>()
  for step in steps {
    note_reasons(step, edit reasons)
    text.add(match step {
      :size(seats) => size_and_source(election, seats) + wording.excess_votes(election, seats)
      :minimum(minimum) => "\nMINIMUM\n\n{minimum_and_reason(minimum)}"
      :seats(council, ranking) => seats_by_quotient(election, council, ranking)
      :shortfall(shortfall) => "\nMEETING THE MINIMUM\n\n{shortfall_summary(shortfall)}"
      :replaceable(ranking) => weakest_winners(ranking)
      :substitution(handover) => substitution(handover)
      :reserved(reservation) => reserved_seats(reservation)
      :most_votes(council, ranking) => seats_by_most_votes(election, council, ranking)
      :elected(council) => "\nELECTED COUNCIL\n\n{wording.member_table(council, reasons)}"
      :resignation(name) => "\nRESIGNATION OF {name}\n"
      :succession(outcome) => succession(wording, outcome)
      :withdrawal(name, _) => withdrawal(wording, election, name)
      :remaining(council) =>
        "\nCOUNCIL AFTER THE RESIGNATIONS\n\n{wording.member_table(council, reasons)}"
      :prospects(prospects) => prospect_table(wording, prospects)
      :stand_ins(stand_ins) => stand_in_table(wording, stand_ins)
    })
  }

  text
}

fn with_gender(name: Str, gender: Gender) -> Text { "{name} ({gender.name})" }

fn by_draw(is_by_draw: Bool) -> Str {
  if is_by_draw { ", by draw" } else { "" }
}

// How a contender fared in a ranking for seats. `seat` is the seat's number, or a dash.
data Placing { seat: Text, has_won: Bool, is_by_draw: Bool }

fn placing_in(ranking: Ranking, at: Size, first_seat: Int = 1) -> Placing {
  has_won = at < ranking.places
  seat: Text = if has_won { "{first_seat + at}" } else { "-" }
  Placing { seat, has_won, is_by_draw: ranking.is_tied(ranking.order[at]) }
}

fn Placing.draw_note(self) -> Text {
  if not @is_by_draw { return "" }
  if @has_won { "won the draw" } else { "lost the draw" }
}

fn Placing.reason(self, how: Str) -> Text { "won seat {@seat}{how}{by_draw(@is_by_draw)}" }

// Records, under their name, why each person whom this step seats has that seat.
fn note_reasons(step: Step, edit reasons: Map<Text, Text>) {
  match step {
    :size(_) | :minimum(_) | :shortfall(_) | :replaceable(_) | :elected(_) => {}
    :resignation(_) | :withdrawal(..) | :remaining(_) | :prospects(_) | :stand_ins(_) => {}
    :seats(council, ranking) => for at, winner in ranking.winners() {
      how = " with {winner.quotient.equation()}"
      reasons[council.people[winner.id].name] = placing_in(ranking, at).reason(how)
    }
    :substitution(handover) => {
      reasons[handover.incoming.name] = "replaces {handover.outgoing.name} for the minimum"
    }
    :reserved(reservation) => for at, winner in reservation.ranking.winners() {
      how = ", reserved for {reservation.guarantee.gender.plural}"
      reasons[winner.name] = reserved_placing(reservation, at).reason(how)
    }
    :most_votes(council, ranking) => {
      first_seat = first_open_seat(council, ranking)
      for at, winner in ranking.winners() {
        reasons[winner.name] = placing_in(ranking, at, first_seat).reason(" by most votes")
      }
    }
    :succession(outcome) => if outcome.handover is some(handover) {
      reasons[handover.incoming.name] = "succeeds {handover.outgoing.name}"
    }
  }
}

fn opening(election: Election) -> Text {
  workforce = election.workforce
  var text = "WORKS COUNCIL SEAT COUNT\n\n"
  text.add("Workforce: {workforce.total()} (women {workforce.women}, men {workforce.men}")
  text.add(if workforce.diverse > 0 { ", diverse {workforce.diverse})\n\n" } else { ")\n\n" })
  text
}

fn size_and_source(election: Election, seats: Seats) -> Text {
  source = if election.seats is none { "for this workforce (§ 9 BetrVG)" } else { "as entered" }
  "\nThe council has {seats.with_noun("seat")}, {source}.\n"
}

fn at_least(guarantee: Guarantee) -> Text {
  "The minimum for {guarantee.gender.plural} is {guarantee.seats.with_noun("seat")}"
}

fn minimum_and_reason(minimum: Minimum) -> Text {
  match minimum {
    :not_asked_for => "There's no minimum, by the committee's rule.\n"
    :council_too_small => "There's no minimum with fewer than 3 seats (§ 15 (2) BetrVG).\n"
    :no_minority => "There's no minimum, since there are as many women as men.\n"
    :fixed(guarantee) => "{at_least(guarantee)}, by the committee's rule.\n"
    :proportional(guarantee, shares) => {
      quotients = quotient_table(shares, "Gender", share => share.name)
      "{quotients}\n{at_least(guarantee)}, by the workforce (§ 5 WO).\n"
    }
  }
}

// Multiplies out two different quotients, if their printed decimals don't show which is higher.
fn hidden_lead(higher: Quotient, lower: Quotient) -> Text? {
  if higher.ties(lower) or higher.decimal() != lower.decimal() { return none }
  (more, less) = higher.cross_products(lower)
  "{higher.tally} × {lower.divisor} = {more} > {lower.tally} × {higher.divisor} = {less}"
}

// Shows a contender's hidden lead over the one ranked below, which the table calls `neighbor`.
fn close_call(ranking: Ranking, at: Size, neighbor: Str) -> Text {
  weaker = ranking.order.get(at + 1) else return ""
  products = hidden_lead(ranking.order[at].quotient, weaker.quotient) else return ""
  "above {neighbor}: {products}"
}

// Shows the winners, and then all who are next in line or lost the draw.
fn quotient_table(ranking: Ranking, heading: Str, label: fn(Contender) -> Text) -> Text {
  var rows: List<List<Text>> = [["Seat", heading, "Division", "Quotient"]]
  runners_up = ranking.strongest_losers()
  for at, contender in ranking.winners() + runners_up {
    placing = placing_in(ranking, at)
    note: Text = if placing.is_by_draw {
      placing.draw_note()
    } else if not placing.has_won {
      if runners_up.size > 1 { "tied for next in line" } else { "next in line" }
    } else if ranking.order.get(at + 1) is some(next) and next.quotient.ties(contender.quotient) {
      "equal to the next, which also wins"
    } else {
      close_call(ranking, at, "the next")
    }

    quotient = contender.quotient
    rows.push([placing.seat, label(contender), quotient.fraction(), quotient.decimal(), note])
  }

  unicode.format_table(rows, [:right, :left, :right, :right])
}

fn succession(wording: any Wording, outcome: Succession) -> Text {
  need: Text = match outcome.need {
    :nothing => ""
    :gender(gender) => "  The minimum calls for a {gender.singular}.\n"
    :cannot_be_met(gender) => {
      lack = wording.of_the_eligible("no {gender.singular}", "is waiting")
      "  THE MINIMUM CAN'T BE MET: {lack}.\n"
    }
  }

  some(handover) = outcome.handover else {
    lack = wording.of_the_eligible("Nobody", "is left")
    return "\n{lack}, so the seat stays empty (see § 13 (2) no. 2 BetrVG).\n{need}"
  }

  why = wording.why_next(handover, outcome.need.wanted()?.singular else "candidate")
  "\n{handover.incoming.name} succeeds {handover.outgoing.name}.\n{need}{why}"
}

fn withdrawal(wording: any Wording, election: Election, name: Str) -> Text {
  "\nWITHDRAWAL OF {name}\n\n"
    + "{wording.struck_off(election, name)}, and can't become a successor. No seat changes.\n"
}

fn reason_of(member: Person, reasons: Map<Text, Text>) -> Text {
  reasons.get(member.name) else panic("an earlier step seated each member")
}

fn with_backing(wording: any Wording, person: Person) -> Text {
  "{person.name} ({wording.backing(person)})"
}

table need_note(need: Need) -> Str {
  :nothing          => ""
  :gender(_)        => "for the minimum"
  :cannot_be_met(_) => "the minimum can't be met"
}

fn prospect_table(wording: any Wording, prospects: [Prospect]) -> Text {
  if prospects.is_empty() { return "" }
  var rows: List<List<Text>> = [["Member", "Successor"]]
  for Prospect { member, need, successors } in wording.in_member_order(prospects) {
    names = successors.map(person => with_backing(wording, person)).join(" or ")
    successor: Text = match successors.size {
      0 => "nobody"
      1 => names
      else => "{names}, by a draw"
    }

    rows.push([member.name, successor, need_note(need)])
  }

  "\nIF ONE MEMBER RESIGNS NEXT\n\n{unicode.format_table(rows, [])}"
}

fn stand_in_table(wording: any Wording, stand_ins: [StandIn]) -> Text {
  if stand_ins.is_empty() { return "" }
  var rows: List<List<Text>> = [["Absent", "Stand-in"]]
  for row in stand_ins {
    some(outcome) = row.outcome else {
      rows.push([row.absent, "none needed", "has no seat"])
      continue
    }

    stand_in: Text = if outcome.handover is some(handover) {
      with_backing(wording, handover.incoming) + by_draw(handover.is_by_draw())
    } else {
      "nobody"
    }

    rows.push([row.absent, stand_in, need_note(outcome.need)])
  }

  "\nSTAND-INS FOR THE NEXT MEETING\n\n{unicode.format_table(rows, [])}"
}

// What the winners of a draw get.
fn prize(wording: any Wording, stage: Stage) -> Text {
  match stage {
    :minimum => "gets the last seat when the minimum is worked out"
    :reserved => "gets a reserved seat"
    :seats => "gets a seat"
    :replacement => "keeps a seat, which the others give up for the minimum"
    :transfer => "gets a seat that passes between lists for the minimum"
    :successor(_) => wording.role_prize("successor")
    :stand_in(_) => wording.role_prize("stand-in")
  }
}

pub fn draw_request(election: Election, needed: DrawNeeded) -> Text {
  match election.voting {
    :by_list => tie_and_form(ByList {}, needed)
    :majority(ballots) => tie_and_form(ByMajority { ballots }, needed)
  }
}

// Shows the tie, and the lines that the committee has to fill in.
fn tie_and_form(wording: any Wording, needed: DrawNeeded) -> Text {
  ranking = needed.ranking
  tied = ranking.tied_winners() + ranking.tied_losers()
  var text = "\nTHE COUNT IS STOPPED FOR A DRAW\n\n", rows = List<List<Text>>()
  for at, contender in ranking.winners() + ranking.tied_losers() {
    note: Text = if ranking.is_tied(contender) { "tied" } else { "ahead of the tie" }
    lead: Text = if ranking.is_tied(contender) { "" } else { close_call(ranking, at, "the next") }
    quotient = contender.quotient

    // The minimum goes by the workforce's quotients in either kind of election.
    strength = if needed.stage is :minimum {
      quotient.equation()
    } else {
      wording.strength(quotient)
    }

    rows.push(["  {contender.name}", strength, note, lead])
  }

  text.add(unicode.format_table(rows, []))
  text.add("\nDraw {ranking.tied_winners().size} of the {tied.size} who are tied. ")
  text.add("Whoever is drawn {prize(wording, needed.stage)}.\n")
  text.add("Add these lines at the end of the file, with \"won\" or \"lost\" on each, ")
  text.add("and count again:\n\ndraw {needed.stage.words()}\n")
  for contender in tied { text.add("  won/lost {contender.name}\n") }
  text
}

pub fn wrong_draw(draw: WrongDraw) -> Mistake {
  ranking = draw.tie else return Mistake {
    line: draw.line,
    message: "no tie needs this draw. Check the figures, or remove it",
  }

  winners = ranking.tied_winners()
  names = (winners + ranking.tied_losers()).map(each => "\"{each.name}\"").sorted().join(", ")
  Mistake {
    line: draw.line,
    message: "this draw doesn't fit the tie, in which exactly {winners.size} of these must win "
      + "and the rest lose: {names}",
  }
}
