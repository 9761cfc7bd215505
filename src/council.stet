// Who holds a seat, and who is waiting for one.
import ./election { CandidateList, Gender, Seats }
import ./quotient { Divisor, Quotient, Tally }
import ./ranking { Contender, Draw, Ranking, award }

pub type Standing = waiting | seated

pub data Person {
  name: Text,
  gender: Gender,
  list: Text,
  list_votes: Tally,
  position: Divisor,  // The first on a list has position 1.
  standing: Standing = :waiting,
}

// A list's nth quotient belongs to its nth candidate.
pub fn Person.quotient(self) -> Quotient { Quotient { tally: @list_votes, divisor: @position } }

pub fn Person.is_seated(self) -> Bool { @standing is :seated }

// `people` has every eligible candidate, in the order entered. A person's id is their index in it.
pub type Council { pub readonly people: List<Person> }

fn eligible_people(lists: [CandidateList]) -> List<Person> {
  var people = List<Person>()
  for list in lists {
    if not list.is_eligible() { continue }
    for index, candidate in list.candidates {
      people.push(Person {
        name: candidate.name,
        gender: candidate.gender,
        list: list.name,
        list_votes: list.votes,
        position: index + 1,
      })
    }
  }

  people
}

// § 15 (1) to (4) WO: the highest quotients win. A list has no more quotients than candidates, so
// the seats that it can't fill go to the following quotients of the others.
pub fn elect(lists: [CandidateList], seats: Seats, draw: Draw?) -> (Council, Ranking) {
  var people = eligible_people(lists), contenders = List<Contender>()
  for id, person in people {
    contenders.push(Contender { id, name: person.list, quotient: person.quotient() })
  }

  ranking = award(:seats, contenders, seats, draw)
  for winner in ranking.winners() { people[winner.id].standing = :seated }
  (Council { people }, ranking)
}

pub fn Council.members(self) -> List<Person> { @people.filter(person => person.is_seated()) }
