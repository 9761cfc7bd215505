// § 25 BetrVG: who takes the seat of a member who resigns, and who no longer can.
part proofs/succession_rules, proofs/successors

import ./council { Council, Handover, Person, Transfer }
import ./election { Departure, Gender, Guarantee, Mistake }
import ./majority { follows_votes, stand_alone }
import ./ranking { Contender, Draw, Stage, award, refuse_unneeded, strongest_first }
import ./ranking { is_drawn_over, lead, lead_carries_over }

// What the minimum asks of a successor.
pub type Need = nothing | gender(Gender) | cannot_be_met(Gender)

pub fn Need.wanted(self) -> Gender? {
  if self is :gender(gender) { gender } else { none }
}

fn need_without(council: Council, member: Person, guarantee: Guarantee?) -> Need {
  claim result.wanted() == required_gender(council, member, guarantee)

  some(Guarantee { gender, seats }) = guarantee else return :nothing
  remaining = council.seats_held_by(gender) - Int(member.gender == gender)
  if remaining >= seats { return :nothing }
  if council.waiting_of(gender) > 0 { :gender(gender) } else { :cannot_be_met(gender) }
}

// Where a successor comes from. A member's own list goes first.
type Source = own_list(Size) | other_lists(List<Contender>) | nowhere

fn find_source(council: Council, member: Person, wanted: Gender?) -> Source {
  claim match result {
    :own_list(id) => id < council.people.size and every i, person in council.people {
      is_next(council, member, wanted, person) == (i == id)
    }
    :other_lists(offers) => is_open_to_offers(council, member, wanted, offers)
    :nowhere => not council.people.any(person => person.can_step_in(wanted))
  }

  if council.first_waiting(member.list, wanted) is some(id) { return :own_list(id) }
  offers = council.offers(wanted)
  if offers.is_empty() { :nowhere } else { :other_lists(offers) }
}

// It has no handover if the seat stays empty. `council` is the one that it leaves.
pub data Succession { need: Need, handover: Handover?, council: ProofOnly<Council> }

// Strikes off the member with this id, and gives the seat to whoever is next. A tie asks for the
// draw of this `stage`.
pub fn pass_seat_on(
  edit council: Council,
  id: Size,
  guarantee: Guarantee?,
  stage: Stage,
  draw: Draw?,
) -> Succession {
  spec before = old council
  proved require id < council.people.size and council.people[id].is_seated()
  spec member = before.people[id]
  claim council == if succeeds { result.council } else { before }
  claim if succeeds and guarantee is some(Guarantee { gender, .. }) {
    result.keeps_count_of(gender, before, member)
  }

  claim if succeeds { result.is_right(before, member.name, guarantee, draw) }
  claim if succeeds { result.has_true_need(before, member.name, guarantee) }

  // The seat is filled again unless nobody is waiting.
  claim if succeeds {
    stays_empty = not before.people.any(person => person.standing is :waiting)
    council.seats_filled() == before.seats_filled() - Int(stays_empty)
  }

  prove every i, person in before.people { (person.name == member.name) == (i == id) }
  need = need_without(council, council.people[id], guarantee)
  handover: Handover? = match find_source(council, council.people[id], need.wanted()) {
    :own_list(colleague) => {
      refuse_unneeded(draw)
      council.hand_over(id, colleague, none)
    }
    :other_lists(offers) => {
      ranking = award(stage, offers, 1, draw)
      proof highest_offers_are_next(council, council.people[id], need.wanted(), ranking.order)
      best = ranking.order[0]
      is_by_draw = ranking.is_tied(best)
      transfer = Transfer { quotient: best.quotient, runner_up: ranking.order.get(1), is_by_draw }
      council.hand_over(id, best.id, transfer)
    }
    :nowhere => {
      refuse_unneeded(draw)
      none
    }
  }

  council.strike_off(id)
  Succession { need, handover, council: proof_only(council) }
}

pub fn resign(
  edit council: Council,
  resignation: Departure,
  guarantee: Guarantee?,
  draw: Draw?,
) -> Succession {
  claim council == if succeeds { result.council } else { old council }
  claim if succeeds {
    result.is_right(old council, resignation.name, guarantee, draw)
  }

  claim if succeeds {
    result.has_true_need(old council, resignation.name, guarantee)
  }

  name = resignation.name
  id = council.find_member(name)
    else fail Mistake { line: resignation.line, message: "\"{name}\" has no seat to resign from" }
  pass_seat_on(edit council, id, guarantee, Stage.successor(name), draw)
}

pub fn withdraw(edit council: Council, withdrawal: Departure) {
  claim if succeeds { is_withdrawal(withdrawal.name, old council, council) }

  // A candidate of a list with no votes was never in line.
  name = withdrawal.name
  id = council.people.find_where(person => person.name == name) else return
  if council.people[id].is_seated() {
    fail Mistake {
      line: withdrawal.line,
      message: "\"{name}\" holds a seat, and gives it up by a \"resigned\" line. "
        + "Someone who declined to succeed goes above that resignation",
    }
  }

  council.strike_off(id)
}

// Nobody withdraws after leaving, or leaves after withdrawing. The council can't tell, since it
// doesn't have the lists with no votes.
pub fn refuse_repeat(departure: Departure, earlier: [Departure]) {
  first = earlier.first_where(each => each.name == departure.name) else return
  already = "\"{departure.name}\" has already {first.kind.name}"
  message = match (first.kind, departure.kind) {
    (_, :withdrawn) => already
    (:withdrawn, :resigned) => "{already}, and has no seat to resign from"
    (:resigned, :resigned) => return  // `resign` refuses this.
  }

  fail Mistake { line: departure.line, message }
}

// Who would succeed a member who resigned next. Several successors would have to draw lots.
pub data Prospect { member: Person, need: Need, successors: List<Person> }

fn prospect(council: Council, member: Person, guarantee: Guarantee?) -> Prospect {
  claim result.member == member and result.names_the_next(council, guarantee)

  need = need_without(council, member, guarantee)
  successors: List<Person> = match find_source(council, member, need.wanted()) {
    :own_list(colleague) => [council.people[colleague]]
    :other_lists(offers) => {
      order = strongest_first(offers, none)
      proof highest_offers_are_next(council, member, need.wanted(), order)
      order
        .filter(offer => offer.quotient.ties(order[0].quotient))
        .map(tied => council.people[tied.id])
    }
    :nowhere => []
  }

  Prospect { member, need, successors }
}

// A tie here doesn't stop the count, since it decides nothing until that member resigns.
pub fn prospects(council: Council, guarantee: Guarantee?) -> List<Prospect> {
  claim are_prospects_of(result, council, guarantee)

  council.members().map(member => prospect(council, member, guarantee))
}
