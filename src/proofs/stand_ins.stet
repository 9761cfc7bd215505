// What it means for the stand-ins to be right. None of it runs.
part of meeting

spec fn StandIn.person(self) -> Person? {
  handover = try @outcome.handover
  Person { ..handover.incoming, standing: :waiting }
}

pub spec fn StandIn.invites(self, name: Str) -> Bool {
  @outcome.handover is some(handover) and handover.incoming.name == name
}

// The row has what the member's resignation from this council would come to.
spec fn StandIn.succeeds_in(
  self,
  council: Council,
  guarantee: Guarantee?,
  draws: Map<Stage, Draw>,
) -> Bool {
  @outcome.is_right(council, @absent, guarantee, draws.get(Stage.stand_in(@absent)))
}

spec fn succeed_in_turn(
  rows: [StandIn],
  council: Council,
  guarantee: Guarantee?,
  draws: Map<Stage, Draw>,
) -> Bool {
  every at, row in rows {
    if at == 0 {
      row.succeeds_in(council, guarantee, draws)
    } else {
      row.succeeds_in(rows[at - 1].outcome.council, guarantee, draws)
    }
  }
}

// The person with this name is of a gender that has a minimum of at least one seat.
spec fn is_protected(name: Str, council: Council, guarantee: Guarantee?) -> Bool {
  guarantee is some(Guarantee { gender, seats })
    and seats > 0
    and council.people.any(person => person.name == name and person.gender == gender)
}

spec fn turns_of(rows: [StandIn], council: Council, guarantee: Guarantee?) -> [StandIn] {
  rows.filter(row => not is_protected(row.absent, council, guarantee))
    + rows.filter(row => is_protected(row.absent, council, guarantee))
}

// Each absence is a member's, and has its row. Each stand-in was waiting, and holds just one seat.
spec fn cover(rows: [StandIn], council: Council, absences: [Absence]) -> Bool {
  rows.size == absences.size and every at, row in rows {
    row.absent == absences[at].name
      and council.people.any(member => member.is_seated() and member.name == row.absent)
      and if row.person() is some(person) {
        council.people.has(person)
          and every earlier in 0..at { not rows[earlier].invites(person.name) }
      }
  }
}

// The person is a member who isn't absent, or a stand-in.
spec fn attends(person: Person, rows: [StandIn]) -> Bool {
  (person.is_seated() and not rows.any(row => row.absent == person.name))
    or rows.any(row => row.invites(person.name))
}

// How many more of the protected gender attend than its minimum. It's below zero if they're short.
spec fn surplus(rows: [StandIn], council: Council, guarantee: Guarantee) -> Int {
  council.people.count(person => person.gender == guarantee.gender and attends(person, rows))
    - guarantee.seats
}

// If any member is absent, a row says that the minimum can't be met exactly when it isn't.
spec fn warn_of_a_shortfall(rows: [StandIn], council: Council, guarantee: Guarantee?) -> Bool {
  is_short = guarantee is some(promised) and surplus(rows, council, promised) < 0
  rows.is_empty() or rows.any(row => row.outcome.need is :cannot_be_met(_)) == is_short
}

// Those at the meeting make up the minimum, or else all of that gender who were waiting are there.
spec fn keep_the_minimum(rows: [StandIn], council: Council, guarantee: Guarantee?) -> Bool {
  some(promised) = guarantee else return true
  surplus(rows, council, promised) >= 0 or every person in council.people {
    if person.can_step_in(promised.gender) { attends(person, rows) }
  }
}

// Nobody stands in for the minimum at a meeting that has more than it.
spec fn call_nobody_needlessly(rows: [StandIn], council: Council, guarantee: Guarantee?) -> Bool {
  if rows.any(row => row.outcome.need is :gender(_)) {
    guarantee is some(promised) and surplus(rows, council, promised) <= 0
  }
}

// All that's proved of the stand-ins.
pub spec fn are_stand_ins(
  rows: [StandIn],
  council: Council,
  absences: [Absence],
  guarantee: Guarantee?,
  draws: Map<Stage, Draw>,
) -> Bool {
  cover(rows, council, absences)
    and keep_the_minimum(rows, council, guarantee)
    and call_nobody_needlessly(rows, council, guarantee)
    and warn_of_a_shortfall(rows, council, guarantee)
    and succeed_in_turn(turns_of(rows, council, guarantee), council, guarantee, draws)
}
