// A list election's wording, and the sections that only its report has.
part of report

type ByList {}

ByList is Wording {
  fn votes_cast(self, election: Election) -> Text {
    var rows: List<List<Text>> = [["List", "Votes", "Candidates"]]
    for list in election.lists {
      rows.push([list.name, "{list.votes}", "{list.candidates.size}"])
    }

    var text = unicode.format_table(rows, [:left, :right, :right])
    cast = election.total_votes()
    if cast > election.workforce.total() {
      text.add("\nPlease check: there are {cast} votes, which is more than the workforce.\n")
    }

    if election.lists.size == 1 {
      text.add("\nPlease check: with a single list, the law calls for a majority election ")
      text.add("(§ 14 (2) BetrVG).\n")
    }

    text
  }

  // Each ballot has one vote, however many seats there are.
  fn excess_votes(self, _election: Election, _seats: Seats) -> Text { "" }

  fn member_table(self, council: Council, reasons: Map<Text, Text>) -> Text {
    var rows: List<List<Text>> = [["Member", "List", "Position", "Why"]]
    for member in council.members() {
      name = with_gender(member.name, member.gender)
      rows.push([name, member.list, "{member.position}", reason_of(member, reasons)])
    }

    unicode.format_table(rows, [:left, :left, :right])
  }

  fn in_member_order(self, prospects: [Prospect]) -> List<Prospect> { prospects }

  fn of_the_eligible(self, subject: Str, verb: Str) -> Text {
    "{subject} {verb} on any list with votes"
  }

  fn why_next(self, handover: Handover, sought: Str) -> Text { origin(handover, sought) }

  fn struck_off(self, election: Election, name: Str) -> Text {
    list = election.lists.first_where(
      each => each.candidates.any(candidate => candidate.name == name)
    ) else panic("only a candidate can withdraw")
    "{name} is struck off {list.name}"
  }

  fn backing(self, person: Person) -> Text { person.list }

  fn strength(self, quotient: Quotient) -> Text { quotient.equation() }

  fn role_prize(self, role: Str) -> Text { "provides the {role}" }
}

fn seats_by_quotient(election: Election, council: Council, ranking: Ranking) -> Text {
  var text = "\nSEATS BY HIGHEST QUOTIENTS\n\n"
  text.add(quotient_table(ranking, "List and candidate", contender => {
    person = council.people[contender.id]
    "{contender.name}: {with_gender(person.name, person.gender)}"
  }))

  weakest = ranking.winners().last() else panic("a council has at least one seat")
  for list in election.lists {
    unused = Quotient { tally: list.votes, divisor: list.candidates.size + 1 }
    if not list.is_eligible() {
      text.add("\n{list.name} has no votes, so none of its candidates is eligible.\n")
    } else if not weakest.quotient.beats(unused) {
      text.add("\n{list.name} has run out of candidates, so its quotients from ")
      text.add("{unused.equation()} on are passed over (§ 15 (3) WO).\n")
    }
  }

  text
}

fn shortfall_summary(shortfall: Shortfall) -> Text {
  guarantee = shortfall.guarantee
  won = "{at_least(guarantee)}, and the quotients gave them {shortfall.held}."
  if shortfall.missing() == 0 { return "{won} Nobody is replaced.\n" }
  if shortfall.replacements() == shortfall.missing() { return "{won}\n" }
  candidates = shortfall.held + shortfall.waiting
  "{won}\nTHE MINIMUM CAN'T BE MET: the lists with votes have "
    + "{candidates.with_noun("such candidate")}. The other seats stay where they are "
    + "(§ 15 (5) no. 5 WO).\n"
}

// Shows who gives up a seat, and the weakest who keeps one or all who do so by the draw.
fn weakest_winners(ranking: Ranking) -> Text {
  if ranking.losers().is_empty() { return "" }
  var rows = List<List<Text>>()
  for at, member in reverse ranking.order {
    if at < ranking.places - 1 and not ranking.is_tied(member) { break }
    fate = if at < ranking.places { "keeps the seat" } else { "gives up the seat" }
    note = fate + by_draw(ranking.is_tied(member))
    lead = close_call(ranking, at, "the previous")
    rows.push(["  {member.name}", member.quotient.equation(), note, lead])
  }

  "The other winners, from the weakest up:\n\n" + unicode.format_table(rows, [])
}

fn transfer_reason(transfer: Transfer) -> Text {
  quotient = "Its next quotient, {transfer.quotient.equation()},"
  if transfer.is_by_draw {
    return "{quotient} is tied for the highest, and it won the draw."
  }

  other = transfer.runner_up else return "No other list with votes has one."
  rival = "{other.name}'s {other.quotient.equation()}"
  if transfer.quotient.ties(other.quotient) {
    "{quotient} equals {rival}, but the same people are seated either way."
  } else if hidden_lead(transfer.quotient, other.quotient) is some(products) {
    "{quotient} beats {rival}, since {products}."
  } else {
    "{quotient} beats {rival}."
  }
}

// Says where the incoming member comes from. `sought` is the kind of person that was looked for.
fn origin(handover: Handover, sought: Str) -> Text {
  (outgoing, incoming) = (handover.outgoing, handover.incoming)
  first = "  {incoming.name} is the first {sought} waiting on {incoming.list}, "
    + "at position {incoming.position}.\n"
  transfer = handover.transfer else return first
  "  {outgoing.list} has no {sought} left, so the seat passes to {incoming.list}.\n"
    + "  {transfer_reason(transfer)}\n{first}"
}

fn substitution(handover: Handover) -> Text {
  "\n{handover.incoming.name} replaces {handover.outgoing.name}.\n"
    + origin(handover, handover.incoming.gender.singular)
}
