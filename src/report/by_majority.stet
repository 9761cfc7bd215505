// A majority election's wording, and the sections that only its report has.
part of report

type ByMajority { ballots: Tally }

ByMajority is Wording {
  fn votes_cast(self, election: Election) -> Text {
    var text = "Majority election: {number_of(@ballots, "valid ballot")}, "
    text.add("{number_of(election.lists.size, "candidate")}.\n")
    if @ballots > election.workforce.total() {
      text.add("\nPlease check: there are {@ballots} ballots, which is more than the workforce.\n")
    }

    text
  }

  // Each ballot can give as many votes as there are seats.
  fn excess_votes(self, election: Election, seats: Seats) -> Text {
    (cast, allowed) = (election.total_votes(), i128(@ballots) * seats)
    if cast <= allowed { return "" }
    "\nPlease check: there are {cast} votes, "
      + "but the ballots allow {@ballots} × {seats} = {allowed}.\n"
  }

  fn member_table(self, council: Council, reasons: Map<Text, Text>) -> Text {
    var rows: List<List<Text>> = [["Member", "Votes", "Why"]]
    for member in council.members().sorted_by(each => -each.list_votes) {
      name = with_gender(member.name, member.gender)
      rows.push([name, "{member.list_votes}", reason_of(member, reasons)])
    }

    unicode.format_table(rows, [:left, :right])
  }

  fn in_member_order(self, prospects: [Prospect]) -> List<Prospect> {
    prospects.sorted_by(each => -each.member.list_votes)
  }

  fn of_the_eligible(self, subject: Str, verb: Str) -> Text { "{subject} with votes {verb}" }

  fn why_next(self, handover: Handover, sought: Str) -> Text {
    incoming = handover.incoming
    by_draw = if handover.is_by_draw() { ", and won the draw" } else { "" }
    "  {incoming.name} has {votes(incoming.list_votes)}, the most of any {sought} waiting{by_draw}.\n"
  }

  fn struck_off(self, _election: Election, name: Str) -> Text { "{name} is struck off" }

  fn backing(self, person: Person) -> Text { votes(person.list_votes) }

  fn strength(self, quotient: Quotient) -> Text { votes(quotient.tally) }

  fn role_prize(self, role: Str) -> Text { "is the {role}" }
}

// Unlike with_noun, this puts no comma in 1200, which a German reader would take for a decimal.
fn number_of(count: Int, noun: Str) -> Text { "{count} {noun}{if count == 1 { "" } else { "s" }}" }

fn votes(count: Tally) -> Text { number_of(count, "vote") }

fn vote_table(rows: [List<Text>]) -> Text {
  heading: List<List<Text>> = [["Seat", "Candidate", "Votes"]]
  unicode.format_table(heading + rows, [:right, :left, :right])
}

fn vote_row(contender: Contender, gender: Gender, placing: Placing) -> List<Text> {
  name = with_gender(contender.name, gender)
  [placing.seat, name, "{contender.quotient.tally}", placing.draw_note()]
}

// Unlike any other deciding tie, one for a reserved seat may have needed no draw.
fn reserved_placing(reservation: Reservation, at: Size) -> Placing {
  placing = placing_in(reservation.ranking, at)
  Placing { ..placing, is_by_draw: placing.is_by_draw and reservation.is_by_draw }
}

fn reserved_seats(reservation: Reservation) -> Text {
  Reservation { guarantee, ranking, is_by_draw } = reservation
  shown = ranking.places + if is_by_draw { ranking.tied_losers().size } else { 0 }
  rows = List.filled_by(shown, at => {
    vote_row(ranking.order[at], guarantee.gender, reserved_placing(reservation, at))
  })

  var text = "\nSEATS RESERVED FOR THE MINIMUM\n\n{vote_table(rows)}"
  if ranking.places < guarantee.seats {
    other = if ranking.places > 0 { "other " } else { "" }
    text.add(
      "\nTHE MINIMUM CAN'T BE MET: there's no {other}{guarantee.gender.singular} with votes. "
    )
    text.add("The other seats are open to all (§ 22 (4) WO).\n")
  } else if not is_by_draw and ranking.deciding_tie() is not none {
    text.add("\nThe tie for the last reserved seat needs no draw, ")
    text.add("since all who are tied are elected.\n")
  }

  text
}

// The reserved seats have the first numbers.
fn first_open_seat(council: Council, ranking: Ranking) -> Int {
  council.seats_filled() - ranking.places + 1
}

fn seats_by_most_votes(election: Election, council: Council, ranking: Ranking) -> Text {
  first_seat = first_open_seat(council, ranking)
  var rows = List<List<Text>>()
  for at, contender in ranking.order {
    gender = council.people[contender.id].gender
    rows.push(vote_row(contender, gender, placing_in(ranking, at, first_seat)))
  }

  for list in election.lists {
    if list.is_eligible() { continue }
    for candidate in list.candidates {
      rows.push(["-", with_gender(candidate.name, candidate.gender), "0", "not eligible"])
    }
  }

  "\nSEATS BY MOST VOTES\n\n{vote_table(rows)}"
}
