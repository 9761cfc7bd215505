// What it means for a succession, a withdrawal and the prospects to be right. None of it runs.
part of succession

// The protected gender, if the other members leave it short and one of its candidates is waiting.
spec fn required_gender(council: Council, member: Person, guarantee: Guarantee?) -> Gender? {
  some(Guarantee { gender, seats }) = guarantee else return none
  held = council.people.count(person => person.standing is :seated and person.gender == gender)
  is_short = held - Int(member.gender == gender) < seats
  has_candidate =
    council.people.any(person => person.standing is :waiting and person.gender == gender)
  if is_short and has_candidate { gender } else { none }
}

// The person is first in line on the member's list. If that has nobody, they're first in line on a
// list whose next quotient no other list with such a person beats.
spec fn is_next(council: Council, member: Person, wanted: Gender?, person: Person) -> Bool {
  council.is_first_in_line(person, wanted)
    and (person.list == member.list or every other in council.people {
      if other.can_step_in(wanted) {
        other.list != member.list and council.next_lead(person, other) >= 0
      }
    })
}

// Both a real resignation and the outlook for one are held to this.
spec fn may_succeed(
  council: Council,
  member: Person,
  guarantee: Guarantee?,
  person: Person,
) -> Bool {
  council.people.has(person)
    and is_next(council, member, required_gender(council, member, guarantee), person)
}

// Whoever takes the member's seat may succeed, and won the draw against any other who may.
spec fn Succession.seats_the_next(
  self,
  council: Council,
  member: Person,
  guarantee: Guarantee?,
  draw: Draw?,
) -> Bool {
  handover = @handover else return not council.people.any(person => person.standing is :waiting)
  successor = Person { ..handover.incoming, standing: :waiting }
  handover.outgoing.is_same_as(member)
    and may_succeed(council, member, guarantee, successor)
    and every other in council.people {
      if other != successor and may_succeed(council, member, guarantee, other) {
        is_drawn_over(draw, successor.list, other.list)
      }
    }
}

// The member has resigned, the successor whom this names is seated, and nothing else has changed.
spec fn Succession.accounts_for(self, name: Str, before: Council, after: Council) -> Bool {
  after.has_people_of(before) and every id, person in before.people {
    if person.name == name {
      after.people[id].standing is :struck_off
    } else if @handover is some(handover) and handover.incoming.name == person.name {
      after.people[id].is_seated()
    } else {
      after.people[id] == person
    }
  }
}

// All that holds once the member with this name has resigned from the council `before`.
pub spec fn Succession.is_right(
  self,
  before: Council,
  name: Str,
  guarantee: Guarantee?,
  draw: Draw?,
) -> Bool {
  opaque
  before.people.any(member => member.name == name and member.is_seated())
    and @accounts_for(name, before, @council)
    and (every member in before.people {
      if member.name == name { @seats_the_next(before, member, guarantee, draw) }
    })
    and if guarantee is some(promised) and before.honors(promised) { @council.honors(promised) }
}

// The minimum is said to be unmet exactly if it is, and to call for someone only if it's then just
// met, in the place of one of that gender.
spec fn Succession.has_true_need(self, before: Council, name: Str, guarantee: Guarantee?) -> Bool {
  some(promised) = guarantee else return @need is :nothing
  after: Council = @council
  held = after.seats_held_by(promised.gender)
  if before.honors(promised) {
    (@need is :cannot_be_met(_)) == (held < promised.seats)
      and if @need is :gender(_) {
        held == promised.seats
          and held > 0
          and before.people.any(member => member.name == name and member.gender == promised.gender)
      }
  }
}

// A gender's seats, and the number of it who are waiting, change only by the member and the
// successor. That's why a stand-in's note on the minimum is still true after the later turns.
spec fn Succession.keeps_count_of(self, gender: Gender, before: Council, member: Person) -> Bool {
  after: Council = @council
  gained = Int(@handover is some(handover) and handover.incoming.gender == gender)
  lost = Int(member.gender == gender)
  after.waiting_of(gender) == before.waiting_of(gender) - gained
    and after.seats_held_by(gender) == before.seats_held_by(gender) - lost + gained
}

// Whoever has this name had no seat and is struck off, and nothing else has changed.
pub spec fn is_withdrawal(name: Str, before: Council, after: Council) -> Bool {
  after.has_people_of(before) and every id, person in before.people {
    if person.name == name {
      not person.is_seated() and after.people[id].standing is :struck_off
    } else {
      after.people[id] == person
    }
  }
}

spec fn Prospect.names_the_next(self, council: Council, guarantee: Guarantee?) -> Bool {
  every person: Person {
    @successors.has(person) == may_succeed(council, @member, guarantee, person)
  }
}

// Each member has one prospect, which names exactly those who may succeed them.
pub spec fn are_prospects_of(shown: [Prospect], council: Council, guarantee: Guarantee?) -> Bool {
  shown.map(each => each.member) == council.people.filter(person => person.is_seated())
    and every each in shown { each.names_the_next(council, guarantee) }
}
