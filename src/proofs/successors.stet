// Why the highest offers are next, and what follows from the rules of succession.
part of succession

spec fn is_open_to_offers(
  council: Council,
  member: Person,
  wanted: Gender?,
  offers: [Contender],
) -> Bool {
  offers.size > 0
    and council.are_all_offers(offers, wanted)
    and not council.people.any(person => person.can_step_in(wanted) and person.list == member.list)
}

proof fn highest_offers_are_next(
  council: Council,
  member: Person,
  wanted: Gender?,
  order: [Contender],
) {
  require is_open_to_offers(council, member, wanted, order)
  require every offer in order { lead(order[0], offer) >= 0 }
  claim every offer in order {
    is_next(council, member, wanted, council.people[offer.id]) == (lead(order[0], offer) == 0)
  } by {
    prove every other in order {
      if lead(order[0], offer) == 0 { lead(offer, other) >= 0 }
    } by {
      lead_carries_over(offer, order[0], other)
    }

    prove every other in order {
      lead(offer, other) == council.next_lead(council.people[offer.id], council.people[other.id])
    }
  }

  claim every id, person in council.people {
    if is_next(council, member, wanted, person) { order.any(offer => offer.id == id) }
  }
}

// A resignation seats the successor who was shown for it, or of several the one who wins the draw.
// The seat stays empty only if nobody was shown.
pub proof fn the_successor_shown_is_seated(
  council: Council,
  guarantee: Guarantee?,
  shown: Prospect,
  outcome: Succession,
  draw: Draw?,
) {
  require shown.names_the_next(council, guarantee)
  require outcome.seats_the_next(council, shown.member, guarantee, draw)
  claim shown.successors.is_empty() == (outcome.handover is none)
  claim if outcome.handover is some(handover) {
    shown.successors.any(person => person.is_same_as(handover.incoming))
      and every other in shown.successors {
        other.is_same_as(handover.incoming)
          or is_drawn_over(draw, handover.incoming.list, other.list)
      }
  }
}

// The rest is what those rules come to in a majority election, where each list has one candidate.

// Those who may succeed, in a resignation or in the outlook for one, are exactly those who are
// waiting with the most votes. Only the protected gender counts, if it's required.
pub proof fn most_votes_succeed(council: Council, member: Person, guarantee: Guarantee?) {
  require stand_alone(council.people) and council.people.has(member) and member.is_seated()

  spec wanted = required_gender(council, member, guarantee)
  claim every person in council.people {
    may_succeed(council, member, guarantee, person)
      == (person.can_step_in(wanted) and every other in council.people {
        if other.can_step_in(wanted) { other.list_votes <= person.list_votes }
      })
  }

  prove every person in council.people {
    if person.standing is :waiting {
      person.list != member.list and council.seats_of(person.list) == 0
    }
  }
}

proof fn seats_change_hands(
  before: [Person],
  after: [Person],
  gender: Gender,
  out: Int,
  into: Int,
) {
  require before.size == after.size
  require every id, person in before {
    after[id].gender == person.gender
      and after[id].is_seated() == (id == into or (id != out and person.is_seated()))
  }

  spec lost = before.get(out) is some(person)
    and out != into
    and person.is_seated()
    and person.gender == gender
  spec gained =
    before.get(into) is some(person) and not person.is_seated() and person.gender == gender
  claim after.count(person => person.standing is :seated and person.gender == gender)
    == before.count(person => person.standing is :seated and person.gender == gender)
      - Int(lost)
      + Int(gained)

  if before.size > 0 {
    seats_change_hands(before[..before.size - 1], after[..after.size - 1], gender, out, into)
  }
}

pub proof fn resignation_follows_votes(
  before: Council,
  name: Str,
  guarantee: Guarantee?,
  draw: Draw?,
  outcome: Succession,
) {
  require stand_alone(before.people) and follows_votes(before, guarantee)
  require outcome.is_right(before, name, guarantee, draw)
  claim stand_alone(outcome.council.people) and follows_votes(outcome.council, guarantee)

  spec after: Council = outcome.council
  spec out = before.people.find_where(person => person.name == name) else -1
  prove out >= 0 and before.people[out].is_seated()
  prove every id, person in before.people { (person.name == name) == (id == out) }
  most_votes_succeed(before, before.people[out], guarantee)
  if outcome.handover is some(handover) {
    spec into = before.people.find_where(person => person.name == handover.incoming.name) else -1
    prove into >= 0 and may_succeed(before, before.people[out], guarantee, before.people[into])
    prove every id, person in before.people {
      (person.name == handover.incoming.name) == (id == into)
    }

    if guarantee is some(promised) {
      seats_change_hands(before.people, after.people, promised.gender, out, into)
    }
  }
}

pub proof fn withdrawal_follows_votes(
  before: Council,
  name: Str,
  guarantee: Guarantee?,
  after: Council,
) {
  require stand_alone(before.people) and follows_votes(before, guarantee)
  require is_withdrawal(name, before, after)
  claim stand_alone(after.people) and follows_votes(after, guarantee)
}
