// Who holds a seat, and who is waiting for one.
import ./election { CandidateList, Gender, Guarantee, Seats, have_distinct_names }
import ./quotient { Divisor, Quotient, Tally }
import ./ranking { Contender, Draw, Ranking, award, is_drawn_over, lead }

// Someone who has resigned or withdrawn is struck off.
pub type Standing = waiting | seated | struck_off

pub data Person {
  name: Text,
  gender: Gender,
  list: Text,
  list_votes: Tally,
  position: Divisor,  // The first on a list has position 1.
  standing: Standing = :waiting,
}

// A list's nth quotient belongs to its nth candidate.
pub fn Person.quotient(self) -> Quotient { Quotient { tally: @list_votes, divisor: @position } }

pub fn Person.is_seated(self) -> Bool { @standing is :seated }

pub spec fn is_no_weaker(a: Person, b: Person) -> Bool {
  a.list_votes * b.position >= b.list_votes * a.position
}

pub spec fn Person.is_above(self, other: Person) -> Bool {
  @list == other.list and @position < other.position
}

// This is the list's candidate at the person's position, with the list's name and votes.
pub spec fn Person.is_entered_on(self, list: CandidateList) -> Bool {
  @list == list.name
    and @list_votes == list.votes
    and list.candidates.get(@position - 1) is some(candidate)
    and @name == candidate.name
    and @gender == candidate.gender
}

// They differ in nothing but their standing.
pub spec fn Person.is_same_as(self, other: Person) -> Bool {
  self == Person { ..other, standing: @standing }
}

// With no gender wanted, anyone who is waiting will do.
pub fn Person.can_step_in(self, wanted: Gender?) -> Bool {
  @standing is :waiting and (wanted is none or wanted == @gender)
}

// `people` has every eligible candidate, in the order entered. A person's id is their index in it.
pub type Council { pub readonly people: List<Person> }
  claim is_roll(@people)

// Nobody is there twice. Those of one list are in its order, and have the same votes, above zero.
spec fn is_roll(people: [Person]) -> Bool {
  every j, later in people {
    later.list_votes > 0 and every i in 0..j {
      people[i].name != later.name
        and if people[i].list == later.list {
          people[i].list_votes == later.list_votes and people[i].position < later.position
        }
    }
  }
}

// The people are the candidates of the lists that have votes: all of them, and no others.
pub spec fn are_candidates_of(people: [Person], lists: [CandidateList]) -> Bool {
  (every person in people {
    any list in lists { list.votes > 0 and person.is_entered_on(list) }
  })
    and every list in lists {
      if list.votes > 0 { includes_first(people, list, list.candidates.size) }
    }
}

spec fn includes_first(people: [Person], list: CandidateList, count: Int) -> Bool {
  every index, candidate in list.candidates {
    if index < count {
      any person in people {
        person.name == candidate.name
          and person.position == index + 1
          and person.is_entered_on(list)
      }
    }
  }
}

pub spec fn Council.has_people_of(self, other: Council) -> Bool {
  @people.size == other.people.size
    and every id, person in @people { person.is_same_as(other.people[id]) }
}

// A member has someone waiting above them on their list only if the member is of the protected
// gender and the other isn't.
pub spec fn Council.keeps_list_order(self, protected: Gender?) -> Bool {
  every member in @people {
    every other in @people {
      if member.is_seated() and other.standing is :waiting and other.is_above(member) {
        protected == member.gender and protected != other.gender
      }
    }
  }
}

fn eligible_people(lists: [CandidateList]) -> List<Person> {
  proved require have_distinct_names(lists)
  claim are_candidates_of(result, lists) and is_roll(result)
  claim every person in result { person.standing is :waiting }

  var people = List<Person>()
  for at, list in lists {
    // The lists so far are there in full.
    invariant are_candidates_of(people, lists[..at]) and is_roll(people)

    if not list.is_eligible() { continue }
    spec earlier = people
    for index, candidate in list.candidates {
      invariant every id, person in earlier { people[id] == person }
      invariant every id in earlier.size..people.size {
        people[id].is_entered_on(list) and people[id].position == id - earlier.size + 1
      }

      invariant includes_first(people, list, index)

      people.push(Person {
        name: candidate.name,
        gender: candidate.gender,
        list: list.name,
        list_votes: list.votes,
        position: index + 1,
      })
    }
  }

  people
}

// Everyone who is eligible, before any seat is filled.
pub fn nominate(lists: [CandidateList]) -> Council {
  proved require have_distinct_names(lists)
  claim are_candidates_of(result.people, lists)
  claim every person in result.people { person.standing is :waiting }

  Council { people: eligible_people(lists) }
}

// The winners are seated, and nothing else has changed.
pub spec fn Council.has_seated(self, winners: [Contender], before: Council) -> Bool {
  @has_people_of(before) and every id, person in @people {
    person.standing
      == if winners.any(winner => winner.id == id) { :seated } else { before.people[id].standing }
  }
}

pub fn Council.seat(edit self, winners: [Contender]) {
  proved require winners.all_distinct(winner => winner.id)
  proved require every winner in winners {
    @people.get(winner.id) is some(person) and person.standing is :waiting
  }

  claim @has_seated(winners, old self)
    and @seats_filled() == (old self).seats_filled() + winners.size

  for winner in winners { @people[winner.id].standing = :seated }
}

// The seats are filled from the lists as entered, each in its order. Nobody who is left waiting has
// a higher quotient than a member, or an equal one unless their list lost the draw to the member's.
pub spec fn Council.is_elected_from(self, lists: [CandidateList], seats: Int, draw: Draw?) -> Bool {
  are_candidates_of(@people, lists)
    and @seats_filled() == seats
    and @keeps_list_order(none)
    and @has_nobody_struck_off()
    and every member in @people {
      every other in @people {
        if member.is_seated() and not other.is_seated() {
          is_no_weaker(member, other)
            and if is_no_weaker(other, member) { is_drawn_over(draw, member.list, other.list) }
        }
      }
    }
}

// The ranking has everyone once, from the highest quotient down, and its winners are the members.
pub spec fn Council.is_shown_by(self, ranking: Ranking) -> Bool {
  ranking.order.size == @people.size and every at, each in ranking.order {
    @people.get(each.id) is some(person)
      and each.name == person.list
      and each.quotient == Quotient { tally: person.list_votes, divisor: person.position }
      and (person.standing is :seated) == (at < ranking.places)
      and every i in 0..at {
        ranking.order[i].id != each.id and lead(ranking.order[i], each) >= 0
      }
  }
}

pub spec fn Council.has_nobody_struck_off(self) -> Bool {
  every person in @people { person.standing is not :struck_off }
}

// § 15 (1) to (4) WO: the highest quotients win. A list has no more quotients than candidates, so
// the seats that it can't fill go to the following quotients of the others.
pub fn elect(lists: [CandidateList], seats: Seats, draw: Draw?) -> (Council, Ranking) {
  proved require have_distinct_names(lists)
  claim if succeeds { result.0.is_elected_from(lists, seats, draw) }
  claim if succeeds { result.0.is_shown_by(result.1) }

  var people = eligible_people(lists), contenders = List<Contender>()
  for id, person in people {
    invariant contenders.size == id
    invariant every i, each in contenders {
      each.id == i and each.name == people[i].list and each.quotient == people[i].quotient()
    }

    contenders.push(Contender { id, name: person.list, quotient: person.quotient() })
  }

  ranking = award(:seats, contenders, seats, draw)
  spec before = people
  spec order = ranking.order
  proof permutation_has_same_items(order, contenders)

  prove every j in 0..order.size {
    every i in 0..j { order[i].id != order[j].id }
  }

  prove every id in 0..before.size {
    any at in 0..order.size { order[at].id == id }
  }

  for at, winner in ranking.winners() {
    invariant people.size == before.size and people.count(person => person.is_seated()) == at
    invariant every i, each in order { people[each.id].is_seated() == (i < at) }
    invariant every id, person in people { person.is_same_as(before[id]) }

    people[winner.id].standing = :seated
  }

  (Council { people }, ranking)
}

pub fn Council.members(self) -> List<Person> { @people.filter(person => person.is_seated()) }

pub fn Council.find_member(self, name: Str) -> Size? {
  @people.find_where(person => person.is_seated() and person.name == name)
}

pub fn Council.seats_filled(self) -> Size { @people.count(person => person.is_seated()) }

pub fn Council.seats_held_by(self, gender: Gender) -> Size {
  @people.count(person => person.is_seated() and person.gender == gender)
}

pub fn Council.waiting_of(self, gender: Gender) -> Size {
  @people.count(person => person.can_step_in(gender))
}

// Nobody of the protected gender is kept waiting while it has fewer seats than its minimum.
pub spec fn Council.honors(self, guarantee: Guarantee) -> Bool {
  gender = guarantee.gender
  @people.count(person => person.standing is :seated and person.gender == gender) >= guarantee.seats
    or every person in @people {
      not (person.standing is :waiting and person.gender == gender)
    }
}

pub spec fn Council.seats_of(self, list: Str) -> Int {
  @people.count(person => person.is_seated() and person.list == list)
}

// Above zero if the next quotient of a's list is higher than that of b's, and zero if they're
// equal.
pub spec fn Council.next_lead(self, a: Person, b: Person) -> Int {
  a.list_votes * (@seats_of(b.list) + 1) - b.list_votes * (@seats_of(a.list) + 1)
}

pub fn Council.seats_by_list(self) -> Map<Text, Int> {
  claim every list: Text { (result.get(list) else 0) == @seats_of(list) }

  var seats = Map<Text, Int>()
  for id, person in @people {
    invariant every list: Text {
      (seats.get(list) else 0)
        == @people[..id].count(each => each.is_seated() and each.list == list)
    }

    if person.is_seated() { seats.increment(person.list) }
  }

  seats
}

// The person can step in, and nobody above them on their list can.
pub spec fn Council.is_first_in_line(self, person: Person, wanted: Gender?) -> Bool {
  person.can_step_in(wanted)
    and every other in @people { not (other.can_step_in(wanted) and other.is_above(person)) }
}

pub fn Council.first_waiting(self, list: Str, wanted: Gender?) -> Size? {
  claim if result is some(id) { id < @people.size and @is_first_in_line(@people[id], wanted) }

  @people.find_where(person => person.can_step_in(wanted) and person.list == list)
}

pub spec fn Council.is_offer(self, offer: Contender, wanted: Gender?) -> Bool {
  @people.get(offer.id) is some(person)
    and @is_first_in_line(person, wanted)
    and offer.name == person.list
    and offer.quotient.tally == person.list_votes
    and offer.quotient.divisor == @seats_of(person.list) + 1
}

pub spec fn Council.are_all_offers(self, offers: [Contender], wanted: Gender?) -> Bool {
  (every offer in offers { @is_offer(offer, wanted) }) and every person in @people {
    if person.can_step_in(wanted) { offers.any(offer => offer.name == person.list) }
  }
}

// For each list that has someone to step in, the first such person and the list's next quotient.
pub fn Council.offers(self, wanted: Gender?) -> List<Contender> {
  claim @are_all_offers(result, wanted)
  claim result.is_empty() == not @people.any(person => person.can_step_in(wanted))

  seats = @seats_by_list()
  var offers = List<Contender>(), lists_seen = Set<Text>()
  for id, person in @people {
    invariant every list in lists_seen { offers.any(offer => offer.name == list) }
    invariant offers.is_empty() == not @people[..id].any(each => each.can_step_in(wanted))
    invariant every i in 0..id {
      if @people[i].can_step_in(wanted) { lists_seen.has(@people[i].list) }
    }

    if person.can_step_in(wanted) and lists_seen.add(person.list) {
      quotient = Quotient { tally: person.list_votes, divisor: (seats.get(person.list) else 0) + 1 }
      offers.push(Contender { id, name: person.list, quotient })
    }
  }

  offers
}

// Why a seat passed to one list and not another.
pub data Transfer { quotient: Quotient, runner_up: Contender?, is_by_draw: Bool }

// A seat that changed hands. It has no transfer if it stayed with its list.
pub data Handover { outgoing: Person, incoming: Person, transfer: Transfer? }

pub fn Handover.is_by_draw(self) -> Bool { @transfer is some(transfer) and transfer.is_by_draw }

pub fn Council.hand_over(
  edit self,
  outgoing: Size,
  incoming: Size,
  transfer: Transfer?,
) -> Handover {
  proved require outgoing < @people.size and @people[outgoing].is_seated()
  proved require incoming < @people.size and @people[incoming].standing is :waiting

  @people[outgoing].standing = :waiting
  @people[incoming].standing = :seated
  Handover { outgoing: @people[outgoing], incoming: @people[incoming], transfer }
}

pub fn Council.strike_off(edit self, id: Size) { @people[id].standing = :struck_off }
