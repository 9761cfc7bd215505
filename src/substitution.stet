// § 15 (5) WO: replaces the weakest winners until the minimum is met.
import ./council { Council, Handover, Transfer }
import ./election { Gender, Guarantee }
import ./quotient { Quotient }
import ./ranking { Contender, Draw, Ranking, award, strongest_first }

// How the protected gender stands once the quotients are counted.
pub data Shortfall { guarantee: Guarantee, held: Size, waiting: Size }

pub fn find_shortfall(council: Council, guarantee: Guarantee) -> Shortfall {
  gender = guarantee.gender
  Shortfall { guarantee, held: council.seats_held_by(gender), waiting: council.waiting_of(gender) }
}

pub fn Shortfall.missing(self) -> Size { Size(max(@guarantee.seats - @held, 0)) }

// Once the candidates run out, the other seats stay where they are (no. 5).
pub fn Shortfall.replacements(self) -> Size { min(@missing(), @waiting) }

// Ranks the members outside the protected gender. The ranking's losers give up their seats.
pub fn rank_replaceable(council: Council, shortfall: Shortfall, draw: Draw?) -> Ranking {
  var members = List<Contender>()
  for id, person in council.people {
    if person.is_seated() and person.gender != shortfall.guarantee.gender {
      members.push(Contender { id, name: person.name, quotient: person.quotient() })
    }
  }

  award(:replacement, members, members.size - shortfall.replacements(), draw)
}

// Looks ahead at all the seats that will pass between lists, since a tie for one of them decides
// nothing if each tied list gets a seat in the end. A candidate whose own list is going to need
// them is seated either way, so only the others contend.
fn rank_transfers(council: Council, gender: Gender, outgoing: [Contender], draw: Draw?) -> Ranking {
  var vacancies = Map<Text, Int>(), seats = council.seats_by_list(), contenders = List<Contender>()
  for member in outgoing { vacancies.increment(council.people[member.id].list) }
  for id, person in council.people {
    if not person.can_step_in(gender) { continue }
    edit own_vacancies = vacancies.get_or_insert(person.list, 0)
    if own_vacancies > 0 {
      own_vacancies -= 1
    } else {
      seats.increment(person.list)
      quotient = Quotient { tally: person.list_votes, divisor: seats[person.list] }
      contenders.push(Contender { id, name: person.list, quotient })
    }
  }

  award(:transfer, contenders, vacancies.values().sum(), draw)
}

// Replaces the outgoing members, who are given from the strongest down, beginning with the weakest.
pub fn substitute(
  edit council: Council,
  gender: Gender,
  outgoing: [Contender],
  draw: Draw?,
) -> List<Handover> {
  transfers = rank_transfers(council, gender, outgoing, draw)
  var handovers = List<Handover>()
  for member in reverse outgoing {
    if council.first_waiting(council.people[member.id].list, gender) is some(colleague) {
      handovers.push(council.hand_over(member.id, colleague, none))  // No. 1
    } else {
      offers = strongest_first(council.offers(gender), draw)  // No. 2
      best = offers[0]
      is_by_draw = transfers.is_tied(best)
      transfer = Transfer { quotient: best.quotient, runner_up: offers.get(1), is_by_draw }
      handovers.push(council.hand_over(member.id, best.id, transfer))
    }
  }

  handovers
}
