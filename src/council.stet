// Who holds a seat, and who is waiting for one.
import ./election { CandidateList, Gender, Seats }
import ./quotient { Divisor, Quotient, Tally }
import ./ranking { Contender, Draw, Ranking, award }

pub type Standing = waiting | seated | resigned

pub data Person {
  name: Text,
  gender: Gender,
  list: Text,
  list_votes: Tally,
  position: Divisor,  // The first on a list has position 1.
  standing: Standing = :waiting,
}

// A list's nth quotient belongs to its nth candidate.
pub fn Person.quotient(self) -> Quotient { Quotient { tally: @list_votes, divisor: @position } }

pub fn Person.is_seated(self) -> Bool { @standing is :seated }

// With no gender wanted, anyone who is waiting will do.
pub fn Person.can_step_in(self, wanted: Gender?) -> Bool {
  @standing is :waiting and (wanted is none or wanted == @gender)
}

// `people` has every eligible candidate, in the order entered. A person's id is their index in it.
pub type Council { pub readonly people: List<Person> }

fn eligible_people(lists: [CandidateList]) -> List<Person> {
  var people = List<Person>()
  for list in lists {
    if not list.is_eligible() { continue }
    for index, candidate in list.candidates {
      people.push(Person {
        name: candidate.name,
        gender: candidate.gender,
        list: list.name,
        list_votes: list.votes,
        position: index + 1,
      })
    }
  }

  people
}

// § 15 (1) to (4) WO: the highest quotients win. A list has no more quotients than candidates, so
// the seats that it can't fill go to the following quotients of the others.
pub fn elect(lists: [CandidateList], seats: Seats, draw: Draw?) -> (Council, Ranking) {
  var people = eligible_people(lists), contenders = List<Contender>()
  for id, person in people {
    contenders.push(Contender { id, name: person.list, quotient: person.quotient() })
  }

  ranking = award(:seats, contenders, seats, draw)
  for winner in ranking.winners() { people[winner.id].standing = :seated }
  (Council { people }, ranking)
}

pub fn Council.members(self) -> List<Person> { @people.filter(person => person.is_seated()) }

pub fn Council.seats_held_by(self, gender: Gender) -> Size {
  @people.count(person => person.is_seated() and person.gender == gender)
}

pub fn Council.waiting_of(self, gender: Gender) -> Size {
  @people.count(person => person.can_step_in(gender))
}

pub fn Council.seats_by_list(self) -> Map<Text, Int> {
  var seats = Map<Text, Int>()
  for person in @people {
    if person.is_seated() { seats.increment(person.list) }
  }

  seats
}

pub fn Council.first_waiting(self, list: Str, wanted: Gender?) -> Size? {
  @people.find_where(person => person.can_step_in(wanted) and person.list == list)
}

// For each list that has someone to step in, the first such person and the list's next quotient.
pub fn Council.offers(self, wanted: Gender?) -> List<Contender> {
  seats = @seats_by_list()
  var offers = List<Contender>(), lists_seen = Set<Text>()
  for id, person in @people {
    if person.can_step_in(wanted) and lists_seen.add(person.list) {
      quotient = Quotient { tally: person.list_votes, divisor: (seats.get(person.list) else 0) + 1 }
      offers.push(Contender { id, name: person.list, quotient })
    }
  }

  offers
}

// Why a seat passed to one list and not another.
pub data Transfer { quotient: Quotient, runner_up: Contender?, is_by_draw: Bool }

// A seat that changed hands. It has no transfer if it stayed with its list.
pub data Handover { outgoing: Person, incoming: Person, transfer: Transfer? }

pub fn Council.hand_over(
  edit self,
  outgoing: Size,
  incoming: Size,
  transfer: Transfer?,
) -> Handover {
  require @people[outgoing].is_seated(), @people[incoming].standing is :waiting

  @people[outgoing].standing = :waiting
  @people[incoming].standing = :seated
  Handover { outgoing: @people[outgoing], incoming: @people[incoming], transfer }
}

pub fn Council.strike_off(edit self, id: Size) { @people[id].standing = :resigned }
