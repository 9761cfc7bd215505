// § 15 (5) WO: replaces the weakest winners until the minimum is met.
part proofs/transfers

import ./council { Council, Handover, Person, Transfer, is_no_weaker }
import ./election { Gender, Guarantee }
import ./quotient { Divisor, Quotient }
import ./ranking { Contender, Draw, Ranking, award, strongest_first }
import ./ranking { can_be_drawn, is_drawn_over, is_not_behind, outranks, rank_carries_over }

// How the protected gender stands once the quotients are counted.
pub data Shortfall { guarantee: Guarantee, held: Size, waiting: Size }

pub fn find_shortfall(council: Council, guarantee: Guarantee) -> Shortfall {
  gender = guarantee.gender
  Shortfall { guarantee, held: council.seats_held_by(gender), waiting: council.waiting_of(gender) }
}

pub fn Shortfall.missing(self) -> Size { Size(max(@guarantee.seats - @held, 0)) }

// Once the candidates run out, the other seats stay where they are (no. 5).
pub fn Shortfall.replacements(self) -> Size { min(@missing(), @waiting) }

// The contenders are different members outside the gender, with their own names and quotients.
pub spec fn are_replaceable(council: Council, gender: Gender, contenders: [Contender]) -> Bool {
  (every each in contenders {
    each.id < council.people.size
      and council.people[each.id].is_seated()
      and council.people[each.id].gender != gender
      and each.name == council.people[each.id].name
      and each.quotient == council.people[each.id].quotient()
  })
    and every j in 0..contenders.size {
      every i in 0..j { contenders[i].id != contenders[j].id }
    }
}

// The one who stays has the higher quotient, or an equal one and won the draw against the other.
spec fn outlasts(staying: Person, going: Person, draw: Draw?) -> Bool {
  is_no_weaker(staying, going)
    and if is_no_weaker(going, staying) { is_drawn_over(draw, staying.name, going.name) }
}

// Whoever loses a seat is outside the gender, and is outlasted by each other such member who stays.
pub spec fn unseats_the_weakest(
  before: Council,
  after: Council,
  gender: Gender,
  draw: Draw?,
) -> Bool {
  before.people.size == after.people.size and every id, member in before.people {
    if member.is_seated() and not after.people[id].is_seated() {
      member.gender != gender and every other in after.people {
        if other.is_seated() and other.gender != gender { outlasts(other, member, draw) }
      }
    }
  }
}

// Ranks the members outside the protected gender. The ranking's losers give up their seats.
pub fn rank_replaceable(council: Council, shortfall: Shortfall, draw: Draw?) -> Ranking {
  spec gender = shortfall.guarantee.gender
  claim if succeeds { result.losers().size == shortfall.replacements() }
  claim if succeeds { are_replaceable(council, gender, result.losers()) }

  // Nobody is chosen to give up a seat while a weaker member who could be replaced keeps theirs.
  claim if succeeds {
    every id, person in council.people {
      if person.is_seated()
          and person.gender != gender
          and not result.losers().any(loser => loser.id == id) {
        every loser in result.losers() { outlasts(person, council.people[loser.id], draw) }
      }
    }
  }

  var members = List<Contender>()
  for id, person in council.people {
    invariant are_replaceable(council, gender, members) and every each in members { each.id < id }

    invariant every i in 0..id {
      if council.people[i].is_seated() and council.people[i].gender != gender {
        members.any(each => each.id == i)
      }
    }

    if person.is_seated() and person.gender != shortfall.guarantee.gender {
      members.push(Contender { id, name: person.name, quotient: person.quotient() })
    }
  }

  award(:replacement, members, members.size - shortfall.replacements(), draw)
}

// Looks ahead at all the seats that will pass between lists, since a tie for one of them decides
// nothing if each tied list gets a seat in the end. A candidate whose own list is going to need
// them is seated either way, so only the others contend.
fn rank_transfers(council: Council, gender: Gender, outgoing: [Contender], draw: Draw?) -> Ranking {
  proved require are_replaceable(council, gender, outgoing)
  spec vacated = vacated_lists(council, outgoing)
  claim if succeeds {
    Plan { start: council, gender, vacated, ranking: result, draw }.is_sound()
  }

  var vacancies = Map<Text, Int>(), seats = council.seats_by_list(), contenders = List<Contender>()
  for at, member in outgoing {
    invariant vacancies.values().sum() == at
    invariant every list: Text { (vacancies.get(list) else 0) == vacated[..at].count_of(list) }

    vacancies.increment(council.people[member.id].list)
  }

  for id, person in council.people {
    invariant contenders.size - vacancies.values().sum()
      == council.people[..id].count(each => each.can_step_in(gender)) - outgoing.size
    invariant every list: Text {
      spare = waiting_on(council.people[..id], gender, list) - vacated.count_of(list)
      (vacancies.get(list) else 0) == max(-spare, 0)
        and (seats.get(list) else 0) == council.seats_of(list) + max(spare, 0)
    }

    invariant every each in contenders {
      is_unused_quotient(council, each) and each.quotient.divisor <= (seats.get(each.name) else 0)
    }

    invariant can_be_drawn(contenders)
    invariant every list: Text {
      every held: Int {
        if held >= council.seats_of(list) {
          count_beyond(contenders, list, held) == max((seats.get(list) else 0) - held, 0)
        }
      }
    }

    if not person.can_step_in(gender) { continue }
    edit own_vacancies = vacancies.get_or_insert(person.list, 0)
    if own_vacancies > 0 {
      own_vacancies -= 1
    } else {
      seats.increment(person.list)
      quotient = Quotient { tally: person.list_votes, divisor: seats[person.list] }
      contenders.push(Contender { id, name: person.list, quotient })
    }
  }

  award(:transfer, contenders, vacancies.values().sum(), draw)
}

// Whoever gains a seat was waiting, is of the gender, and leaves nobody of it waiting above them.
pub spec fn brings_in_by_list_order(before: Council, after: Council, gender: Gender) -> Bool {
  before.people.size == after.people.size and every id, person in after.people {
    if not before.people[id].is_seated() and person.standing != before.people[id].standing {
      person.is_seated() and after.is_first_in_line(before.people[id], gender)
    }
  }
}

// The last seat of the person's list has a higher quotient than the next of the other's list, or an
// equal one that won the draw against it.
spec fn holds_seat_against(council: Council, person: Person, other: Person, draw: Draw?) -> Bool {
  lead = person.list_votes * (council.seats_of(other.list) + 1)
    - other.list_votes * council.seats_of(person.list)
  lead > 0 or (lead == 0 and is_drawn_over(draw, person.list, other.list))
}

// A list that still has someone of the gender waiting has lost no seat, and had no better right to
// one than any list that gained one.
pub spec fn passes_by_highest_quotients(
  before: Council,
  after: Council,
  gender: Gender,
  draw: Draw?,
) -> Bool {
  every other in after.people {
    if other.can_step_in(gender) {
      after.seats_of(other.list) >= before.seats_of(other.list) and every person in before.people {
        if after.seats_of(person.list) > before.seats_of(person.list) {
          holds_seat_against(after, person, other, draw)
        }
      }
    }
  }
}

// Replaces the outgoing members, who are given from the strongest down, beginning with the weakest.
pub fn substitute(
  edit council: Council,
  gender: Gender,
  outgoing: [Contender],
  draw: Draw?,
) -> List<Handover> {
  proved require are_replaceable(council, gender, outgoing)
  proved require outgoing.size <= council.waiting_of(gender)
  claim if succeeds {
    council.seats_held_by(gender) == (old council).seats_held_by(gender) + outgoing.size
  }

  claim if succeeds {
    council.waiting_of(gender) == (old council).waiting_of(gender) - outgoing.size
  }

  claim council.seats_filled() == (old council).seats_filled()

  claim council.has_people_of(old council)

  // The outgoing members give way to those of the gender who are first in line.
  claim if succeeds {
    every each in outgoing { council.people[each.id].standing is :waiting }
  }

  claim brings_in_by_list_order(old council, council, gender)

  // Seats pass between lists by highest quotients, and only the draw settles a deciding tie.
  claim if succeeds {
    passes_by_highest_quotients(old council, council, gender, draw)
  }

  // Only the outgoing members lose their seats.
  claim every id, person in (old council).people {
    if person.is_seated() and not outgoing.any(each => each.id == id) {
      council.people[id] == person
    }
  }

  transfers = rank_transfers(council, gender, outgoing, draw)
  spec plan = Plan {
    start: council,
    gender,
    vacated: vacated_lists(council, outgoing),
    ranking: transfers,
    draw,
  }

  var handovers = List<Handover>()
  for at, member in reverse outgoing {
    invariant are_replaceable(council, gender, outgoing[..at])
    invariant council.seats_held_by(gender)
      == (old council).seats_held_by(gender) + outgoing.size - at
    invariant council.seats_filled() == (old council).seats_filled()
    invariant council.has_people_of(old council)
    invariant plan.is_followed(council, at)
    invariant every i in at..outgoing.size { council.people[outgoing[i].id].standing is :waiting }
    invariant brings_in_by_list_order(old council, council, gender)

    spec before = council
    if council.first_waiting(council.people[member.id].list, gender) is some(colleague) {
      handovers.push(council.hand_over(member.id, colleague, none))  // No. 1
      proof handover_follows_plan(plan, before, council, at, member.id, colleague)
    } else {
      offers = strongest_first(council.offers(gender), draw)  // No. 2
      prove offers.size > 0  // The minimum is never met just because the count would panic.
      proof best_offer_outranks_losers(plan, council, at + 1, council.people[member.id], offers)
      best = offers[0]
      is_by_draw = transfers.is_tied(best)
      transfer = Transfer { quotient: best.quotient, runner_up: offers.get(1), is_by_draw }
      handovers.push(council.hand_over(member.id, best.id, transfer))
      proof handover_follows_plan(plan, before, council, at, member.id, best.id)
    }
  }

  proof plan_is_carried_out(plan, council)
  handovers
}
