// § 25 BetrVG: who takes the seat of a member who resigns, and who no longer can.
part proofs/successors

import ./council { Council, Handover, Person, Transfer }
import ./election { Departure, Gender, Guarantee, Mistake }
import ./majority { follows_votes, stand_alone }
import ./ranking { Contender, Draw, Stage, award, refuse_unneeded, strongest_first }
import ./ranking { is_drawn_over, lead, lead_carries_over }

// What the minimum asks of a successor.
pub type Need = nothing | gender(Gender) | cannot_be_met(Gender)

pub fn Need.wanted(self) -> Gender? {
  if self is :gender(gender) { gender } else { none }
}

// The protected gender, if the other members leave it short and one of its candidates is waiting.
spec fn required_gender(council: Council, member: Person, guarantee: Guarantee?) -> Gender? {
  some(Guarantee { gender, seats }) = guarantee else return none
  held = council.people.count(person => person.standing is :seated and person.gender == gender)
  is_short = held - Int(member.gender == gender) < seats
  has_candidate =
    council.people.any(person => person.standing is :waiting and person.gender == gender)
  if is_short and has_candidate { gender } else { none }
}

// The person is first in line on the member's list. If that has nobody, they're first in line on a
// list whose next quotient no other list with such a person beats.
spec fn is_next(council: Council, member: Person, wanted: Gender?, person: Person) -> Bool {
  council.is_first_in_line(person, wanted)
    and (person.list == member.list or every other in council.people {
      if other.can_step_in(wanted) {
        other.list != member.list and council.next_lead(person, other) >= 0
      }
    })
}

// Both a real resignation and the outlook for one are held to this.
spec fn may_succeed(
  council: Council,
  member: Person,
  guarantee: Guarantee?,
  person: Person,
) -> Bool {
  council.people.has(person)
    and is_next(council, member, required_gender(council, member, guarantee), person)
}

fn need_without(council: Council, member: Person, guarantee: Guarantee?) -> Need {
  claim result.wanted() == required_gender(council, member, guarantee)

  some(Guarantee { gender, seats }) = guarantee else return :nothing
  remaining = council.seats_held_by(gender) - Int(member.gender == gender)
  if remaining >= seats { return :nothing }
  if council.waiting_of(gender) > 0 { :gender(gender) } else { :cannot_be_met(gender) }
}

// Where a successor comes from. A member's own list goes first.
type Source = own_list(Size) | other_lists(List<Contender>) | nowhere

spec fn is_open_to_offers(
  council: Council,
  member: Person,
  wanted: Gender?,
  offers: [Contender],
) -> Bool {
  offers.size > 0
    and council.are_all_offers(offers, wanted)
    and not council.people.any(person => person.can_step_in(wanted) and person.list == member.list)
}

proof fn highest_offers_are_next(
  council: Council,
  member: Person,
  wanted: Gender?,
  order: [Contender],
) {
  require is_open_to_offers(council, member, wanted, order)
  require every offer in order { lead(order[0], offer) >= 0 }
  claim every offer in order {
    is_next(council, member, wanted, council.people[offer.id]) == (lead(order[0], offer) == 0)
  } by {
    prove every other in order {
      if lead(order[0], offer) == 0 { lead(offer, other) >= 0 }
    } by {
      lead_carries_over(offer, order[0], other)
    }

    prove every other in order {
      lead(offer, other) == council.next_lead(council.people[offer.id], council.people[other.id])
    }
  }

  claim every id, person in council.people {
    if is_next(council, member, wanted, person) { order.any(offer => offer.id == id) }
  }
}

fn find_source(council: Council, member: Person, wanted: Gender?) -> Source {
  claim match result {
    :own_list(id) => id < council.people.size and every i, person in council.people {
      is_next(council, member, wanted, person) == (i == id)
    }
    :other_lists(offers) => is_open_to_offers(council, member, wanted, offers)
    :nowhere => not council.people.any(person => person.can_step_in(wanted))
  }

  if council.first_waiting(member.list, wanted) is some(id) { return :own_list(id) }
  offers = council.offers(wanted)
  if offers.is_empty() { :nowhere } else { :other_lists(offers) }
}

// It has no handover if the seat stays empty. `council` is the one that it leaves.
pub data Succession { need: Need, handover: Handover?, council: ProofOnly<Council> }

pub spec fn Succession.brings_in(self, gender: Gender) -> Bool {
  @handover is some(handover) and handover.incoming.gender == gender
}

// Whoever takes the member's seat may succeed, and won the draw against any other who may.
spec fn Succession.seats_the_next(
  self,
  council: Council,
  member: Person,
  guarantee: Guarantee?,
  draw: Draw?,
) -> Bool {
  handover = @handover else return not council.people.any(person => person.standing is :waiting)
  successor = Person { ..handover.incoming, standing: :waiting }
  handover.outgoing.is_same_as(member)
    and may_succeed(council, member, guarantee, successor)
    and every other in council.people {
      if other != successor and may_succeed(council, member, guarantee, other) {
        is_drawn_over(draw, successor.list, other.list)
      }
    }
}

// The member has resigned, the successor whom this names is seated, and nothing else has changed.
spec fn Succession.accounts_for(self, name: Str, before: Council, after: Council) -> Bool {
  after.has_people_of(before) and every id, person in before.people {
    if person.name == name {
      after.people[id].standing is :struck_off
    } else if @handover is some(handover) and handover.incoming.name == person.name {
      after.people[id].is_seated()
    } else {
      after.people[id] == person
    }
  }
}

// All that holds once the member with this name has resigned from the council `before`.
pub spec fn Succession.is_right(
  self,
  before: Council,
  name: Str,
  guarantee: Guarantee?,
  draw: Draw?,
) -> Bool {
  opaque
  before.people.any(member => member.name == name and member.is_seated())
    and @accounts_for(name, before, @council)
    and (every member in before.people {
      if member.name == name { @seats_the_next(before, member, guarantee, draw) }
    })
    and if guarantee is some(promised) and before.honors(promised) { @council.honors(promised) }
}

// A tie asks for the draw of this `stage`.
pub fn resign(
  edit council: Council,
  resignation: Departure,
  guarantee: Guarantee?,
  stage: Stage,
  draw: Draw?,
) -> Succession {
  spec before = (old council).people
  claim if guarantee is some(promised) and (old council).honors(promised) {
    council.honors(promised)
  }

  // The seat is filled again unless nobody is waiting.
  claim if succeeds {
    council.seats_filled()
      == (old council).seats_filled() - Int(not before.any(person => person.standing is :waiting))
  }

  claim if succeeds and guarantee is some(Guarantee { gender, .. }) {
    council.waiting_of(gender) == (old council).waiting_of(gender) - Int(result.brings_in(gender))
      and every member in before {
        if member.name == resignation.name {
          council.seats_held_by(gender)
            == (old council).seats_held_by(gender)
              - Int(member.gender == gender)
              + Int(result.brings_in(gender))
        }
      }
  }

  // The minimum is said to be unmet exactly if it is, and to call for someone only if it's then
  // just met, in the place of one of that gender.
  claim if succeeds {
    match guarantee {
      none => result.need is :nothing
      some(promised) => if (old council).honors(promised) {
        held = council.seats_held_by(promised.gender)
        (result.need is :cannot_be_met(_)) == (held < promised.seats)
          and if result.need is :gender(_) {
            held == promised.seats
              and held > 0
              and before.any(
                member => member.name == resignation.name and member.gender == promised.gender
              )
          }
      }
    }
  }

  // Nobody else loses a seat, and nobody who was struck off comes back.
  claim council.has_people_of(old council)
  claim every i, person in before {
    if person.standing is :struck_off or (person.is_seated() and person.name != resignation.name) {
      council.people[i] == person
    }
  }

  claim if succeeds {
    any i, person in before {
      person.name == resignation.name
        and person.is_seated()
        and council.people[i].standing is :struck_off
    }
  }

  claim if succeeds {
    result.council == council and result.is_right(old council, resignation.name, guarantee, draw)
  }

  name = resignation.name
  id = council.people.find_where(person => person.is_seated() and person.name == name)
    else fail Mistake { line: resignation.line, message: "\"{name}\" has no seat to resign from" }

  prove every i, person in before { (person.name == name) == (i == id) }
  need = need_without(council, council.people[id], guarantee)
  handover: Handover? = match find_source(council, council.people[id], need.wanted()) {
    :own_list(colleague) => {
      refuse_unneeded(draw)
      council.hand_over(id, colleague, none)
    }
    :other_lists(offers) => {
      ranking = award(stage, offers, 1, draw)
      proof highest_offers_are_next(council, council.people[id], need.wanted(), ranking.order)
      best = ranking.order[0]
      is_by_draw = ranking.is_tied(best)
      transfer = Transfer { quotient: best.quotient, runner_up: ranking.order.get(1), is_by_draw }
      council.hand_over(id, best.id, transfer)
    }
    :nowhere => {
      refuse_unneeded(draw)
      none
    }
  }

  council.strike_off(id)
  Succession { need, handover, council: proof_only(council) }
}

// Whoever has this name had no seat and is struck off, and nothing else has changed.
pub spec fn is_withdrawal(name: Str, before: Council, after: Council) -> Bool {
  after.has_people_of(before) and every id, person in before.people {
    if person.name == name {
      not person.is_seated() and after.people[id].standing is :struck_off
    } else {
      after.people[id] == person
    }
  }
}

pub fn withdraw(edit council: Council, withdrawal: Departure) {
  claim if succeeds { is_withdrawal(withdrawal.name, old council, council) }

  // A candidate of a list with no votes was never in line.
  name = withdrawal.name
  id = council.people.find_where(person => person.name == name) else return
  if council.people[id].is_seated() {
    fail Mistake {
      line: withdrawal.line,
      message: "\"{name}\" holds a seat, and gives it up by a \"resigned\" line. "
        + "Someone who declined to succeed goes above that resignation",
    }
  }

  council.strike_off(id)
}

// Nobody withdraws after leaving, or leaves after withdrawing. The council can't tell, since it
// doesn't have the lists with no votes.
pub fn refuse_repeat(departure: Departure, earlier: [Departure]) {
  first = earlier.first_where(each => each.name == departure.name) else return
  already = "\"{departure.name}\" has already {first.kind.name}"
  message = match (first.kind, departure.kind) {
    (_, :withdrawn) => already
    (:withdrawn, :resigned) => "{already}, and has no seat to resign from"
    (:resigned, :resigned) => return  // `resign` refuses this.
  }

  fail Mistake { line: departure.line, message }
}

// Who would succeed a member who resigned next. Several successors would have to draw lots.
pub data Prospect { member: Person, need: Need, successors: List<Person> }

spec fn Prospect.names_the_next(self, council: Council, guarantee: Guarantee?) -> Bool {
  every person: Person {
    @successors.has(person) == may_succeed(council, @member, guarantee, person)
  }
}

fn prospect(council: Council, member: Person, guarantee: Guarantee?) -> Prospect {
  claim result.member == member and result.names_the_next(council, guarantee)

  need = need_without(council, member, guarantee)
  successors: List<Person> = match find_source(council, member, need.wanted()) {
    :own_list(colleague) => [council.people[colleague]]
    :other_lists(offers) => {
      order = strongest_first(offers, none)
      proof highest_offers_are_next(council, member, need.wanted(), order)
      order
        .filter(offer => offer.quotient.ties(order[0].quotient))
        .map(tied => council.people[tied.id])
    }
    :nowhere => []
  }

  Prospect { member, need, successors }
}

// Each member has one prospect, which names exactly those who may succeed them.
pub spec fn are_prospects_of(shown: [Prospect], council: Council, guarantee: Guarantee?) -> Bool {
  shown.map(each => each.member) == council.people.filter(person => person.is_seated())
    and every each in shown { each.names_the_next(council, guarantee) }
}

// A tie here doesn't stop the count, since it decides nothing until that member resigns.
pub fn prospects(council: Council, guarantee: Guarantee?) -> List<Prospect> {
  claim are_prospects_of(result, council, guarantee)

  council.members().map(member => prospect(council, member, guarantee))
}

// A resignation seats the successor who was shown for it, or of several the one who wins the draw.
// The seat stays empty only if nobody was shown.
pub proof fn the_successor_shown_is_seated(
  council: Council,
  guarantee: Guarantee?,
  shown: Prospect,
  outcome: Succession,
  draw: Draw?,
) {
  require shown.names_the_next(council, guarantee)
  require outcome.seats_the_next(council, shown.member, guarantee, draw)
  claim shown.successors.is_empty() == (outcome.handover is none)
  claim if outcome.handover is some(handover) {
    shown.successors.any(person => person.is_same_as(handover.incoming))
      and every other in shown.successors {
        other.is_same_as(handover.incoming)
          or is_drawn_over(draw, handover.incoming.list, other.list)
      }
  }
}
