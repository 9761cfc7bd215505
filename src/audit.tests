// Reads a report as a suspicious committee would, and checks each line against the election and the
// lines above it. It sees only the printed text, and shares no code with the program.
import ./generator { gender_words }
import ./model { ModelElection, Slate, Spot, value }

pub type Finding = untrue(Text) | ends_early | asks_for_a_draw

data Audit {
  election: ModelElection,
  file: Text,
  unread: List<Text>,  // From the last line up, without blank lines or padding.
  protected: u8 = '-',
  minimum: Int = 0,
  reasons: Map<Spot, Text> = Map(),  // Why each member has their seat.
  gone: List<Spot> = [],             // Those who have resigned or withdrawn.
  promised: List<Spot> = [],         // Those whose tie for a reserved seat is said to need no draw.
  history: Text = "",
}

fn Audit.next_line(self) -> Text { @unread.last() else fail Finding.ends_early }

// Reads past the next line if it's this one.
fn Audit.says(edit self, line: Str) -> Bool {
  is_next = @next_line() == line.trim()
  if is_next { _ = @unread.pop() }
  is_next
}

fn Audit.must_say(edit self, line: Str) {
  if not @says(line) {
    fail Finding.untrue("\"{@next_line()}\" should be \"{line}\"")
  }
}

fn Audit.check_end(self) {
  if @unread.last() is some(line) { fail Finding.untrue("\"{line}\" is left over") }
}

// Finds the one of these people whom the next line begins with.
fn Audit.subject(self, among: [Spot]) -> Spot {
  line = @next_line()
  among.first_where(spot => line.starts_with("{spot.name()} "))
    else fail Finding.untrue("\"{line}\" names someone who isn't in line")
}

// "won" or "lost", if the file's draw for this stage has the name.
fn Audit.lot(self, stage: Str, name: Str) -> Text {
  lots = (@file.cut_text("draw {stage}\n").1 else "").cut_text("draw ").0
  ["won", "lost"].first_where(word => lots.contains("{word} {name}\n")) else "was not in"
}

fn plural(count: Int, noun: Str) -> Text { "{count} {noun}{if count == 1 { "" } else { "s" }}" }

fn person_noun(letter: u8) -> Text {
  if letter == 'd' { "diverse person" } else { gender_words(letter).0 }
}

// A row of a table of quotients. A draw calls it by `name`.
data Share { name: Text, label: Text = "", tally: Int, divisor: Int }

fn Share.worth(self) -> Int { value(@tally, @divisor) }

fn Share.decimal(self) -> Text {
  cents = @tally * 100 / @divisor
  "{cents / 100}.{cents / 10 % 10}{cents % 10}"
}

fn Share.equation(self) -> Text { "{@tally} / {@divisor} = {@decimal()}" }

fn Audit.is_majority(self) -> Bool { @election.contest is :majority(..) }

// Whether this quotient is found both among the first `places` and among the rest.
fn is_drawn(share: Share, order: [Share], places: Int) -> Bool {
  order[..places].any(other => other.worth() == share.worth())
    and order[places..].any(other => other.worth() == share.worth())
}

fn Audit.rank(self, stage: Str, share: Share) -> (Int, Bool) {
  (-share.worth(), @lot(stage, share.name) != "won")
}

// If the count stops here, checks that it asks for the draw that would settle these places.
fn Audit.check_any_request(edit self, stage: Str, prize: Str, order: [Share], places: Int) {
  if not @says("THE COUNT IS STOPPED FOR A DRAW") { return }
  for at, share in order {
    figure = if @is_majority() and stage != "minimum" {
      plural(share.tally, "vote")
    } else {
      share.equation()
    }

    if is_drawn(share, order, places) {
      @must_say("{share.name} {figure} tied")
    } else if at < places {
      @must_say("{share.name} {figure} ahead of the tie")
    }
  }

  tied = order.filter(share => is_drawn(share, order, places))
  open = order[..places].count(share => tied.has(share))
  @must_say("Draw {open} of the {tied.size} who are tied. Whoever is drawn {prize}.")
  @must_say(
    `Add these lines at the end of the file, with "won" or "lost" on each, and count again:`
  )
  @must_say("draw {stage}")
  for share in tied { @must_say("won/lost {share.name}") }
  @check_end()
  fail Finding.asks_for_a_draw
}

fn Audit.eligible(self) -> List<Spot> {
  @election.spots().filter(spot => @election.votes_for(spot) > 0)
}

fn Audit.members(self) -> List<Spot> { @eligible().filter(spot => @reasons.has(spot)) }

fn Audit.is_protected(self, spot: Spot) -> Bool { @election.gender(spot) == @protected }

fn Audit.own_share(self, spot: Spot) -> Share {
  name = "List {spot.list}"
  label = "{name}: {spot.name()} ({gender_words(@election.gender(spot)).0})"
  Share { name, label, tally: @election.votes_for(spot), divisor: spot.index + 1 }
}

// The first who is waiting on each list, or in a majority election, all who are waiting.
fn Audit.first_in_line(self, only_protected: Bool) -> List<Spot> {
  var waiting = @eligible().filter(spot => not @reasons.has(spot) and not @gone.has(spot))
  if only_protected { waiting.retain(spot => @is_protected(spot)) }
  if not @is_majority() { waiting.dedup_by(spot => spot.list) }
  waiting
}

fn Audit.check_lists(edit self, slates: [Slate], workers: Int) {
  @must_say("List Votes Candidates")
  for list, slate in slates { @must_say("List {list} {slate.votes} {slate.genders.size}") }
  cast = slates.sum(slate => slate.votes)
  if cast > workers {
    @must_say("Please check: there are {cast} votes, which is more than the workforce.")
  }

  if slates.size == 1 {
    @must_say(
      "Please check: with a single list, the law calls for a majority election (§ 14 (2) BetrVG)."
    )
  }
}

fn Audit.check_ballots(edit self, ballots: Int, candidates: Int, workers: Int) {
  figures = "{plural(ballots, "valid ballot")}, {plural(candidates, "candidate")}"
  @must_say("Majority election: {figures}.")
  if ballots > workers {
    @must_say("Please check: there are {ballots} ballots, which is more than the workforce.")
  }
}

fn Audit.check_figures(edit self) {
  election = @election
  workers = election.women + election.men + election.diverse
  diverse: Text = if election.diverse > 0 { ", diverse {election.diverse}" } else { "" }
  @must_say("WORKS COUNCIL SEAT COUNT")
  @must_say("Workforce: {workers} (women {election.women}, men {election.men}{diverse})")
  match election.contest {
    :lists(slates) => @check_lists(slates, workers)
    :majority(ballots, individuals) => @check_ballots(ballots, individuals.size, workers)
  }

  source = if election.seats is none { "for this workforce (§ 9 BetrVG)" } else { "as entered" }
  @must_say("The council has {plural(election.size(), "seat")}, {source}.")
  if election.contest is :majority(ballots, individuals) {
    (cast, allowed) = (individuals.sum(each => each.votes), ballots * election.size())
    if cast > allowed {
      product = "{ballots} × {election.size()} = {allowed}"
      @must_say("Please check: there are {cast} votes, but the ballots allow {product}.")
    }
  }

  @history.add("{election.size()}; ")
}

fn Audit.check_quotients(edit self, stage: Str, heading: Str, order: [Share]) {
  seats = @election.size()
  unused = order[seats..].map(share => share.worth())
  @must_say("Seat {heading} Division Quotient")
  for at, share in order {
    var note = ""
    if is_drawn(share, order, seats) {
      note = "{@lot(stage, share.name)} the draw"
    } else if at >= seats {
      if share.worth() != unused.max() { continue }
      is_alone = unused.count(worth => worth == share.worth()) == 1
      note = if is_alone { "next in line" } else { "tied for next in line" }
    } else if order.get(at + 1) is some(next) and next.decimal() == share.decimal() {
      note = "above the next: {share.tally} × {next.divisor} = {share.tally * next.divisor} > "
        + "{next.tally} × {share.divisor} = {next.tally * share.divisor}"

      // A later stage may need a draw between them, so the note can speak only for this table.
      if next.worth() == share.worth() and at + 1 < seats {
        note = "equal to the next, which also wins"
      }
    }

    seat: Text = if at < seats { "{at + 1}" } else { "-" }
    @must_say("{seat} {share.label} {share.tally} / {share.divisor} {share.decimal()} {note}")
  }
}

fn Audit.guarantee(self) -> Text {
  "The minimum for {gender_words(@protected).1} is {plural(@minimum, "seat")}"
}

fn Audit.check_minimum(edit self) {
  election = @election
  var order = List<Share>()
  for (name, tally) in [("women", election.women), ("men", election.men)] {
    // A gender never runs out of quotients, so these go well beyond the largest council.
    for divisor in 1..=12 { order.push(Share { name, label: name, tally, divisor }) }
  }

  order.sort_by(share => @rank("minimum", share))
  prize = "gets the last seat when the minimum is worked out"
  @check_any_request("minimum", prize, order, election.size())
  @must_say("MINIMUM")
  if election.rule is :fixed(protected, minimum) {
    (@protected, @minimum) = (protected, minimum)
    @must_say("{@guarantee()}, by the committee's rule.")
  } else if election.rule is :no_minimum {
    @must_say("There's no minimum, by the committee's rule.")
  } else if election.size() < 3 {
    @must_say("There's no minimum with fewer than 3 seats (§ 15 (2) BetrVG).")
  } else if election.women == election.men {
    @must_say("There's no minimum, since there are as many women as men.")
  } else {
    @check_quotients("minimum", "Gender", order)
    @protected = if election.women < election.men { 'w' } else { 'm' }
    @minimum = order[..election.size()].count(share => share.name == gender_words(@protected).1)
    @must_say("{@guarantee()}, by the workforce (§ 5 WO).")
  }

  @history.add("{@minimum}; ")
}

fn Audit.note_members(edit self) {
  @history.add("{@members().map(spot => spot.name()).join(" ")}; ")
}

fn Audit.check_seats(edit self, slates: [Slate]) {
  election = @election
  seats = election.size()
  spots = @eligible().sorted_by(spot => @rank("seats", @own_share(spot)))
  order = spots.map(spot => @own_share(spot))
  @check_any_request("seats", "gets a seat", order, seats)
  @must_say("SEATS BY HIGHEST QUOTIENTS")
  @check_quotients("seats", "List and candidate", order)
  for at, share in order[..seats] {
    by_draw = if is_drawn(share, order, seats) { ", by draw" } else { "" }
    @reasons[spots[at]] = "won seat {at + 1} with {share.equation()}{by_draw}"
  }

  for list, slate in slates {
    unused = Share { name: "List {list}", tally: slate.votes, divisor: slate.genders.size + 1 }
    if slate.votes == 0 {
      @must_say("{unused.name} has no votes, so none of its candidates is eligible.")
    } else if unused.worth() >= order[seats - 1].worth() {
      @must_say(
        "{unused.name} has run out of candidates, so its quotients from {unused.equation()} on "
          + "are passed over (§ 15 (3) WO)."
      )
    }
  }

  @note_members()
}

// What someone who is waiting contends with.
fn Audit.next_share(self, spot: Spot) -> Share {
  if @is_majority() { return @tally_of(spot) }
  Share { ..@own_share(spot), divisor: @members().count(member => member.list == spot.list) + 1 }
}

// Checks why a seat passed to this list and not a rival's. Returns those who are said to be seated
// either way.
fn Audit.check_transfer(edit self, stage: Str, incoming: Spot, rivals: [Spot]) -> List<Spot> {
  some(best) = rivals.map(spot => @next_share(spot).worth()).max() else {
    @must_say("No other list with votes has one.")
    return []
  }

  own = @next_share(incoming)
  opening = "Its next quotient, {own.equation()},"
  closest = rivals.filter(spot => @next_share(spot).worth() == best)
  for rival in closest.map(spot => @next_share(spot)) {
    theirs = "{rival.name}'s {rival.equation()}"
    if own.worth() > best and @says("{opening} beats {theirs}.") { return [] }
    if own.worth() != best { continue }
    has_won = @lot(stage, own.name) == "won" and @lot(stage, rival.name) == "lost"
    if has_won and @says("{opening} is tied for the highest, and it won the draw.") { return [] }
    if @says("{opening} equals {theirs}, but the same people are seated either way.") {
      return closest
    }
  }

  fail Finding.untrue("\"{@next_line()}\" isn't why the seat passed to {own.name}")
}

fn Audit.check_most_waiting(edit self, stage: Str, incoming: Spot, rivals: [Spot], sought: Str) {
  votes = @election.votes_for(incoming)
  has_drawn = rivals.any(spot => @election.votes_for(spot) == votes)
  line = "{incoming.name()} has {plural(votes, "vote")}, the most of any {sought} waiting"
    + if has_drawn { ", and won the draw." } else { "." }
  @must_say(line)
  if rivals.any(spot => @election.votes_for(spot) > votes)
      or (has_drawn and @lot(stage, incoming.name()) != "won") {
    fail Finding.untrue(line)
  }
}

// Checks the lines on where the incoming member is from. Returns those who are said to be seated
// either way.
fn Audit.check_origin(
  edit self,
  stage: Str,
  outgoing: Spot,
  incoming: Spot,
  only_protected: Bool,
) -> List<Spot> {
  sought: Text = if only_protected { person_noun(@protected) } else { "candidate" }
  rivals = @first_in_line(only_protected).filter(spot => spot != incoming)
  if @is_majority() {
    @check_most_waiting(stage, incoming, rivals, sought)
    return []
  }

  var promised = List<Spot>()
  if incoming.list != outgoing.list {
    passing =
      "List {outgoing.list} has no {sought} left, so the seat passes to List {incoming.list}."
    @must_say(passing)
    if rivals.any(spot => spot.list == outgoing.list) { fail Finding.untrue(passing) }
    promised = @check_transfer(stage, incoming, rivals)
  }

  @must_say(
    "{incoming.name()} is the first {sought} waiting on List {incoming.list}, "
      + "at position {incoming.index + 1}."
  )
  promised
}

// Returns those who give up their seats, from the weakest up.
fn Audit.check_weakest(edit self, count: Int) -> List<Spot> {
  if count == 0 { return [] }
  spots = @members()
    .filter(spot => not @is_protected(spot))
    .sorted_by(spot => @rank("replacement", Share { ..@own_share(spot), name: spot.name() }))
  order = spots.map(spot => Share { ..@own_share(spot), name: spot.name() })
  staying = spots.size - count
  prize = "keeps a seat, which the others give up for the minimum"
  @check_any_request("replacement", prize, order, staying)
  @must_say("The other winners, from the weakest up:")
  for at, share in reverse order {
    fate = if at < staying { "keeps the seat" } else { "gives up the seat" }
    row = "{spots[at].name()} {share.equation()} {fate}"
    if is_drawn(share, order, staying) {
      @must_say("{row}, by draw")
    } else if at >= staying - 1 {
      @must_say(row)
    }
  }

  spots[staying..].reversed()
}

// The seats that lists can't refill go to the unused quotients of those with candidates to spare.
fn Audit.check_any_transfer_request(edit self, slates: [Slate], outgoing: [Spot]) {
  var order = List<Share>(), passing = 0
  for list, slate in slates {
    held = @members().count(spot => spot.list == list)
    waiting = @eligible()
      .count(spot => spot.list == list and @is_protected(spot) and not @reasons.has(spot))
    spare = waiting - outgoing.count(spot => spot.list == list)
    passing += max(-spare, 0)
    for nth in 1..=spare {
      order.push(Share { name: "List {list}", tally: slate.votes, divisor: held + nth })
    }
  }

  order.sort_by(share => -share.worth())
  prize = "gets a seat that passes between lists for the minimum"
  @check_any_request("transfer", prize, order, passing)
}

fn Audit.check_substitutions(edit self, slates: [Slate]) {
  held = @members().count(spot => @is_protected(spot))
  candidates = @eligible().count(spot => @is_protected(spot))
  verdict = if held >= @minimum { "Nobody is replaced." } else { "" }
  @must_say("MEETING THE MINIMUM")
  @must_say("{@guarantee()}, and the quotients gave them {held}. {verdict}")
  if candidates < @minimum {
    @must_say(
      "THE MINIMUM CAN'T BE MET: the lists with votes have {plural(candidates, "such candidate")}. "
        + "The other seats stay where they are (§ 15 (5) no. 5 WO)."
    )
  }

  weakest = @check_weakest(max(min(@minimum, candidates) - held, 0))
  @check_any_transfer_request(slates, weakest)
  var promised = List<Spot>()
  for outgoing in weakest {
    incoming = @subject(@first_in_line(true))
    @must_say("{incoming.name()} replaces {outgoing.name()}.")
    promised.append(@check_origin("transfer", outgoing, incoming, true))
    _ = @reasons.swap_remove(outgoing)
    @reasons[incoming] = "replaces {outgoing.name()} for the minimum"
  }

  if promised.first_where(spot => not @reasons.has(spot)) is some(spot) {
    fail Finding.untrue("{spot.name()} isn't seated either way")
  }
}

// A candidate's own votes, in a majority election.
fn Audit.tally_of(self, spot: Spot) -> Share {
  label = "{spot.name()} ({gender_words(@election.gender(spot)).0})"
  Share { name: spot.name(), label, tally: @election.votes_for(spot), divisor: 1 }
}

fn Audit.by_votes(self, stage: Str, spots: [Spot]) -> List<Spot> {
  spots.sorted_by(spot => @rank(stage, @tally_of(spot)))
}

fn Audit.check_reserved(edit self) {
  spots = @by_votes("reserved", @first_in_line(true))
  order = spots.map(spot => @tally_of(spot))
  places = min(@minimum, order.size)
  @check_any_request("reserved", "gets a reserved seat", order, places)
  @must_say("SEATS RESERVED FOR THE MINIMUM")
  @must_say("Seat Candidate Votes")
  has_draw = @file.contains("draw reserved\n")
  for at, share in order {
    has_drawn = has_draw and is_drawn(share, order, places)
    note: Text = if has_drawn { "{@lot("reserved", share.name)} the draw" } else { "" }
    if at < places {
      @must_say("{at + 1} {share.label} {share.tally} {note}")
      by_draw = if has_drawn { ", by draw" } else { "" }
      @reasons[spots[at]] = "won seat {at + 1}, reserved for {gender_words(@protected).1}{by_draw}"
    } else if has_drawn {
      @must_say("- {share.label} {share.tally} {note}")
    }
  }

  if places < @minimum {
    other = if @members().any(spot => @is_protected(spot)) { "other " } else { "" }
    @must_say(
      "THE MINIMUM CAN'T BE MET: there's no {other}{person_noun(@protected)} with votes. "
        + "The other seats are open to all (§ 22 (4) WO)."
    )
  }

  if not has_draw {
    @promised = spots.filter(spot => is_drawn(@tally_of(spot), order, places))
  }

  if not @promised.is_empty() {
    @must_say(
      "The tie for the last reserved seat needs no draw, since all who are tied are elected."
    )
  }

  @note_members()
}

fn Audit.check_most_votes(edit self) {
  reserved = @members().size
  spots = @by_votes("seats", @first_in_line(false))
  order = spots.map(spot => @tally_of(spot))
  places = @election.size() - reserved
  @check_any_request("seats", "gets a seat", order, places)
  @must_say("SEATS BY MOST VOTES")
  @must_say("Seat Candidate Votes")
  for at, share in order {
    has_drawn = is_drawn(share, order, places)
    note: Text = if has_drawn { "{@lot("seats", share.name)} the draw" } else { "" }
    seat: Text = if at < places { "{reserved + at + 1}" } else { "-" }
    @must_say("{seat} {share.label} {share.tally} {note}")
    if at < places {
      @reasons[spots[at]] =
        "won seat {seat} by most votes{if has_drawn { ", by draw" } else { "" }}"
    }
  }

  for spot in @election.spots().filter(each => @election.votes_for(each) == 0) {
    @must_say("- {@tally_of(spot).label} 0 not eligible")
  }

  if @promised.first_where(spot => not @reasons.has(spot)) is some(spot) {
    fail Finding.untrue("{spot.name()} was tied, and isn't elected")
  }
}

// The members, in the order that the report's tables have them.
fn Audit.members_shown(self) -> List<Spot> {
  @members().sorted_by(spot => if @is_majority() { -@election.votes_for(spot) } else { 0 })
}

fn Audit.check_members(edit self, heading: Str) {
  @must_say(heading)
  if @is_majority() {
    @must_say("Member Votes Why")
    for spot in @members_shown() {
      @must_say("{@tally_of(spot).label} {@election.votes_for(spot)} {@reasons[spot]}")
    }

    return
  }

  @must_say("Member List Position Why")
  for spot in @members() {
    gender = gender_words(@election.gender(spot)).0
    @must_say("{spot.name()} ({gender}) List {spot.list} {spot.index + 1} {@reasons[spot]}")
  }
}

// Those who contend for a member's seat. `is_short` is whether the other members fall short of the
// minimum, and `only_protected` is whether that narrows the choice.
data Queue { spots: List<Spot>, is_short: Bool, only_protected: Bool }

fn Queue.note(self) -> Text {
  if not @is_short { return "" }
  if @only_protected { "for the minimum" } else { "the minimum can't be met" }
}

fn Audit.in_line_for(self, member: Spot) -> Queue {
  is_short = @members().count(spot => spot != member and @is_protected(spot)) < @minimum
  only_protected = is_short and not @first_in_line(true).is_empty()
  var spots = @first_in_line(only_protected)
  if not @is_majority() and spots.any(spot => spot.list == member.list) {
    spots.retain(spot => spot.list == member.list)
  }

  Queue { spots, is_short, only_protected }
}

fn Audit.check_resignation(edit self, member: Spot) {
  Queue { spots, is_short, only_protected } = @in_line_for(member)
  (with_votes, on_lists, prize) = if @is_majority() {
    (" with votes", "", "is the successor")
  } else {
    ("", " on any list with votes", "provides the successor")
  }

  unmet = "THE MINIMUM CAN'T BE MET: no {person_noun(@protected)}{with_votes} is waiting{on_lists}."
  @must_say("RESIGNATION OF {member.name()}")
  offers = spots.map(spot => @next_share(spot))
  order = offers.sorted_by(share => -share.worth())
  @check_any_request("successor {member.name()}", prize, order, 1)
  if spots.is_empty() {
    @must_say(
      "Nobody{with_votes} is left{on_lists}, so the seat stays empty (see § 13 (2) no. 2 BetrVG)."
    )
    if is_short { @must_say(unmet) }
    @history.add("nobody; ")
  } else {
    incoming = @subject(spots)
    @must_say("{incoming.name()} succeeds {member.name()}.")
    if only_protected {
      @must_say("The minimum calls for a {person_noun(@protected)}.")
    } else if is_short {
      @must_say(unmet)
    }

    promised = @check_origin("successor {member.name()}", member, incoming, only_protected)
    if not promised.is_empty() { fail Finding.untrue("a tie for one seat always decides it") }
    @reasons[incoming] = "succeeds {member.name()}"
    @history.add("{incoming.name()}; ")
  }

  _ = @reasons.swap_remove(member)
  @gone.push(member)
}

fn Audit.check_withdrawal(edit self, candidate: Spot) {
  @must_say("WITHDRAWAL OF {candidate.name()}")
  list: Text = if @is_majority() { "" } else { " List {candidate.list}" }
  @must_say(
    "{candidate.name()} is struck off{list}, and can't become a successor. " + "No seat changes."
  )
  @gone.push(candidate)
}

fn Audit.backing(self, spot: Spot) -> Text {
  if @is_majority() { plural(@election.votes_for(spot), "vote") } else { "List {spot.list}" }
}

fn Audit.strongest(self, spots: [Spot]) -> List<Spot> {
  best = spots.map(spot => @next_share(spot).worth()).max()
  spots.filter(spot => @next_share(spot).worth() == best)
}

fn Audit.check_prospects(edit self) {
  if not @members().is_empty() {
    @must_say("IF ONE MEMBER RESIGNS NEXT")
    @must_say("Member Successor")
  }

  var outlook = List<Text>()
  for member in @members_shown() {
    queue = @in_line_for(member)
    next = @strongest(queue.spots)
    var row = next.map(spot => "{spot.name()} ({@backing(spot)})").join(" or ")
    if next.is_empty() { row = "nobody" } else if next.size > 1 { row.add(", by a draw") }
    @must_say("{member.name()} {row} {queue.note()}")
    outlook.push("{member.name()}>{next.map(spot => spot.name()).join(" ")}")
  }

  @history.add("{outlook.sorted().join(", ")}; ")
}

// The strongest of those in line, or the one who won their draw. If the file has no such draw, the
// report has to ask for it.
fn Audit.stand_in_for(edit self, member: Spot, in_line: [Spot]) -> Spot? {
  next = @strongest(in_line)
  if next.size <= 1 { return next.first() }
  stage = "stand-in {member.name()}"
  if next.first_where(spot => @lot(stage, @next_share(spot).name) == "won") is some(winner) {
    return winner
  }

  prize = if @is_majority() { "is the stand-in" } else { "provides the stand-in" }
  order = in_line.map(spot => @next_share(spot)).sorted_by(share => -share.worth())
  @check_any_request(stage, prize, order, 1)
  fail Finding.untrue("the tie for {member.name()}'s stand-in doesn't stop the count")
}

fn Audit.check_stand_ins(edit self) {
  election = @election
  if election.absent.is_empty() { return }
  var rows = Map<Spot, Text>()
  for spot in election.absent {
    if @reasons.has(spot) { continue }
    rows[spot] = "none needed has no seat"
    @gone.push(spot)
  }

  members = election.absent.filter(spot => @reasons.has(spot))
  for member in members.sorted_by(spot => @minimum > 0 and @is_protected(spot)) {
    queue = @in_line_for(member)
    by_draw = if @strongest(queue.spots).size > 1 { ", by draw" } else { "" }
    if @stand_in_for(member, queue.spots) is some(spot) {
      rows[member] = "{spot.name()} ({@backing(spot)}){by_draw} {queue.note()}"
      @reasons[spot] = "stands in"
    } else {
      rows[member] = "nobody {queue.note()}"
    }

    _ = @reasons.swap_remove(member)
    @gone.push(member)
  }

  @must_say("STAND-INS FOR THE NEXT MEETING")
  @must_say("Absent Stand-in")
  for spot in election.absent {
    @must_say("{spot.name()} {rows[spot]}")
    @history.add("{rows[spot].cut(' ').0}; ")
  }
}

// Only the lists with votes are searched, so no line may speak for the others.
fn Audit.check_sweeping_statements(self) {
  :lists(slates) = @election.contest else return
  if slates.all(slate => slate.votes > 0) { return }
  for line in @unread {
    is_sweeping =
      ["any list", "other list", "no list"].any(words => line.lower_ascii().contains(words))
    if is_sweeping and not line.contains("with votes") { fail Finding.untrue(line) }
  }
}

// Returns the course of the count as the report tells it, in the form of the model's histories.
pub fn history_told(report: Str, election: ModelElection, file: Str) -> Text {
  lines =
    report.lines().filter(line => not line.is_blank()).map(line => line.words().list().join(" "))
  var audit = Audit { election, file, unread: lines.reversed() }
  audit.check_sweeping_statements()
  audit.check_figures()
  audit.check_minimum()
  match election.contest {
    :lists(slates) => {
      audit.check_seats(slates)
      if audit.protected != '-' { audit.check_substitutions(slates) }
    }
    :majority(..) => {
      if audit.minimum > 0 { audit.check_reserved() }
      audit.check_most_votes()
    }
  }

  audit.check_members("ELECTED COUNCIL")
  audit.note_members()
  for event in election.events {
    match event {
      :resigns(member) => audit.check_resignation(member)
      :withdraws(candidate) => audit.check_withdrawal(candidate)
    }
  }

  if election.events.any(event => event is :resigns(_)) {
    audit.check_members("COUNCIL AFTER THE RESIGNATIONS")
  }

  audit.check_prospects()
  audit.check_stand_ins()
  audit.check_end()
  audit.history
}
