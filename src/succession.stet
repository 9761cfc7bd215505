// § 25 BetrVG: who takes the seat of a member who resigns.
import ./council { Council, Handover, Person, Transfer }
import ./election { Gender, Guarantee, Mistake, Resignation }
import ./ranking { Contender, Draw, Stage, award, refuse_unneeded, strongest_first }

// What the minimum asks of a successor.
pub type Need = nothing | gender(Gender) | cannot_be_met(Gender)

pub fn Need.wanted(self) -> Gender? {
  if self is :gender(gender) { gender } else { none }
}

fn need_without(council: Council, member: Person, guarantee: Guarantee?) -> Need {
  some(Guarantee { gender, seats }) = guarantee else return :nothing
  remaining = council.seats_held_by(gender) - Int(member.gender == gender)
  if remaining >= seats { return :nothing }
  if council.waiting_of(gender) > 0 { :gender(gender) } else { :cannot_be_met(gender) }
}

// Where a successor comes from. A member's own list goes first.
type Source = own_list(Size) | other_lists(List<Contender>) | nowhere

fn find_source(council: Council, member: Person, wanted: Gender?) -> Source {
  if council.first_waiting(member.list, wanted) is some(id) { return :own_list(id) }
  offers = council.offers(wanted)
  if offers.is_empty() { :nowhere } else { :other_lists(offers) }
}

// It has no handover if the seat stays empty.
pub data Succession { need: Need, handover: Handover? }

pub fn resign(
  edit council: Council,
  resignation: Resignation,
  guarantee: Guarantee?,
  draw: Draw?,
) -> Succession {
  spec before = (old council).people
  claim if guarantee is some(promised) and (old council).honors(promised) {
    council.honors(promised)
  }

  // The seat is filled again unless nobody is waiting.
  claim if succeeds {
    council.seats_filled()
      == (old council).seats_filled() - Int(not before.any(person => person.standing is :waiting))
  }

  // Nobody else loses a seat, and nobody who resigned comes back.
  claim council.has_people_of(old council)
  claim every i, person in before {
    if person.standing is :resigned or (person.is_seated() and person.name != resignation.name) {
      council.people[i] == person
    }
  }

  claim if succeeds {
    any i, person in before {
      person.name == resignation.name
        and person.is_seated()
        and council.people[i].standing is :resigned
    }
  }

  name = resignation.name
  id = council.people.find_where(person => person.is_seated() and person.name == name)
    else fail Mistake { line: resignation.line, message: "\"{name}\" has no seat to resign from" }

  need = need_without(council, council.people[id], guarantee)
  handover: Handover? = match find_source(council, council.people[id], need.wanted()) {
    :own_list(colleague) => {
      refuse_unneeded(draw)
      council.hand_over(id, colleague, none)
    }
    :other_lists(offers) => {
      ranking = award(Stage.successor(name), offers, 1, draw)
      best = ranking.order[0]
      is_by_draw = ranking.is_tied(best)
      transfer = Transfer { quotient: best.quotient, runner_up: ranking.order.get(1), is_by_draw }
      council.hand_over(id, best.id, transfer)
    }
    :nowhere => {
      refuse_unneeded(draw)
      none
    }
  }

  council.strike_off(id)
  Succession { need, handover }
}

// Who would succeed a member who resigned next. Several successors would have to draw lots.
pub data Prospect { member: Person, need: Need, successors: List<Person> }

fn prospect(council: Council, member: Person, guarantee: Guarantee?) -> Prospect {
  need = need_without(council, member, guarantee)
  successors: List<Person> = match find_source(council, member, need.wanted()) {
    :own_list(colleague) => [council.people[colleague]]
    :other_lists(offers) => {
      order = strongest_first(offers, none)
      order
        .filter(offer => offer.quotient.ties(order[0].quotient))
        .map(tied => council.people[tied.id])
    }
    :nowhere => []
  }

  Prospect { member, need, successors }
}

// A tie here doesn't stop the count, since it decides nothing until that member resigns.
pub fn prospects(council: Council, guarantee: Guarantee?) -> List<Prospect> {
  council.members().map(member => prospect(council, member, guarantee))
}
