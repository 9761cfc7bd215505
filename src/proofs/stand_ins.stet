// What it means for the stand-ins to be right. None of it runs.
part of meeting

pub spec fn StandIn.invites(self, name: Str) -> Bool {
  @outcome is some(outcome)
    and outcome.handover is some(handover)
    and handover.incoming.name == name
}

spec fn is_absent(name: Str, absences: [Absence]) -> Bool {
  absences.any(absence => absence.name == name)
}

spec fn is_member(name: Str, council: Council) -> Bool {
  council.people.any(person => person.name == name and person.is_seated())
}

// Nobody is absent twice, or after leaving.
spec fn are_distinct_and_not_departed(absences: [Absence], departures: [Departure]) -> Bool {
  absences.all_distinct(absence => absence.name)
    and every departure in departures { not is_absent(departure.name, absences) }
}

// Each absence has its row, with an outcome if it's a member's.
spec fn answer_each_absence(rows: [StandIn], council: Council, absences: [Absence]) -> Bool {
  rows.size == absences.size and every at, row in rows {
    row.absent == absences[at].name and (row.outcome is not none) == is_member(row.absent, council)
  }
}

// Each stand-in was waiting, isn't absent, and holds just one seat.
spec fn invite_only_the_available(rows: [StandIn], council: Council, absences: [Absence]) -> Bool {
  every at, row in rows {
    if row.outcome is some(outcome) and outcome.handover is some(handover) {
      council.people.has(Person { ..handover.incoming, standing: :waiting })
        and not is_absent(handover.incoming.name, absences)
        and every earlier in 0..at { not rows[earlier].invites(handover.incoming.name) }
    }
  }
}

// The person is a member who isn't absent, or a stand-in.
spec fn attends(person: Person, rows: [StandIn]) -> Bool {
  (person.is_seated() and not rows.any(row => row.absent == person.name))
    or rows.any(row => row.invites(person.name))
}

// How many more of the protected gender attend than its minimum. It's below zero if they're short.
spec fn surplus(rows: [StandIn], council: Council, guarantee: Guarantee) -> Int {
  council.people.count(person => person.gender == guarantee.gender and attends(person, rows))
    - guarantee.seats
}

// If any member is absent, a row says that the minimum can't be met exactly when it isn't.
spec fn warn_of_a_shortfall(rows: [StandIn], council: Council, guarantee: Guarantee?) -> Bool {
  is_short = guarantee is some(promised) and surplus(rows, council, promised) < 0
  if rows.any(row => is_member(row.absent, council)) {
    rows.any(row => row.outcome?.need is some(:cannot_be_met(_))) == is_short
  }
}

// Those at the meeting make up the minimum, or else all of that gender who were waiting are there
// or absent.
spec fn keep_the_minimum(
  rows: [StandIn],
  council: Council,
  absences: [Absence],
  guarantee: Guarantee?,
) -> Bool {
  some(promised) = guarantee else return true
  surplus(rows, council, promised) >= 0 or every person in council.people {
    if person.can_step_in(promised.gender) {
      attends(person, rows) or is_absent(person.name, absences)
    }
  }
}

// Nobody stands in for the minimum at a meeting that has more than it.
spec fn call_nobody_needlessly(rows: [StandIn], council: Council, guarantee: Guarantee?) -> Bool {
  if rows.any(row => row.outcome?.need is some(:gender(_))) {
    guarantee is some(promised) and surplus(rows, council, promised) <= 0
  }
}

// Those who are waiting but absent are struck off, and nothing else has changed.
spec fn leaves_out(start: Council, council: Council, absences: [Absence]) -> Bool {
  start.has_people_of(council) and every id, person in council.people {
    is_left_out = person.standing is :waiting and is_absent(person.name, absences)
    start.people[id].standing == if is_left_out { :struck_off } else { person.standing }
  }
}

spec type Group = without_seat | unprotected | protected

// A minimum of 0 seats protects nobody.
spec fn group_of(name: Str, council: Council, guarantee: Guarantee?) -> Group {
  if not is_member(name, council) { return :without_seat }
  some(Guarantee { gender, seats }) = guarantee else return :unprotected
  is_of_gender = council.people.any(person => person.name == name and person.gender == gender)
  if seats > 0 and is_of_gender { :protected } else { :unprotected }
}

// The members' rows, in the order that their seats are filled.
spec fn turns_of(rows: [StandIn], council: Council, guarantee: Guarantee?) -> [StandIn] {
  rows.filter(row => group_of(row.absent, council, guarantee) == :unprotected)
    + rows.filter(row => group_of(row.absent, council, guarantee) == :protected)
}

// Each has what the member's resignation would come to, after those before it.
spec fn succeed_in_turn(
  turns: [StandIn],
  start: Council,
  guarantee: Guarantee?,
  draws: Map<Stage, Draw>,
) -> Bool {
  every at, turn in turns {
    draw = draws.get(Stage.stand_in(turn.absent))
    turn.outcome is some(outcome)
      and if at == 0 {
        outcome.is_right(start, turn.absent, guarantee, draw)
      } else {
        turns[at - 1].outcome is some(earlier)
          and outcome.is_right(earlier.council, turn.absent, guarantee, draw)
      }
  }
}

// All that's proved of the stand-ins.
pub spec fn are_stand_ins(
  rows: [StandIn],
  council: Council,
  departures: [Departure],
  absences: [Absence],
  guarantee: Guarantee?,
  draws: Map<Stage, Draw>,
) -> Bool {
  are_distinct_and_not_departed(absences, departures)
    and answer_each_absence(rows, council, absences)
    and invite_only_the_available(rows, council, absences)
    and keep_the_minimum(rows, council, absences, guarantee)
    and call_nobody_needlessly(rows, council, guarantee)
    and warn_of_a_shortfall(rows, council, guarantee)
    and any start: Council {
      leaves_out(start, council, absences)
        and succeed_in_turn(turns_of(rows, council, guarantee), start, guarantee, draws)
    }
}
