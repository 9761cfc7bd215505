// Why filling the seats in turn gives the right stand-ins.
part of meeting

spec fn in_group(
  group: Group,
  absences: [Absence],
  council: Council,
  guarantee: Guarantee?,
) -> [Absence] {
  absences.filter(each => group_of(each.name, council, guarantee) == group)
}

// They're the absences of different members, with the protected gender's last.
spec fn are_in_turn(absences: [Absence], council: Council, guarantee: Guarantee?) -> Bool {
  every j, later in absences {
    is_member(later.name, council) and every i in 0..j {
      absences[i].name != later.name
        and if group_of(absences[i].name, council, guarantee) is :protected {
          group_of(later.name, council, guarantee) is :protected
        }
    }
  }
}

// Each absence has had its turn, and `now` is `start` with the stand-ins in those members' places.
spec fn have_taken_turns(
  turns: [StandIn],
  start: Council,
  now: Council,
  absences: [Absence],
) -> Bool {
  turns.size == absences.size
    and (every at, turn in turns {
      turn.absent == absences[at].name
        and turn.outcome is some(outcome)
        and if outcome.handover is some(handover) {
          start.people.has(Person { ..handover.incoming, standing: :waiting })
            and every earlier in 0..at { not turns[earlier].invites(handover.incoming.name) }
        }
    })
    and now.has_people_of(start)
    and every id, person in start.people {
      now.people[id].standing
        == if is_absent(person.name, absences) {
          :struck_off
        } else if turns.any(turn => turn.invites(person.name)) {
          :seated
        } else {
          person.standing
        }
    }
}

// The minimum is kept as far as it can be, and the notes so far are still true of the meeting.
spec fn have_true_notes(turns: [StandIn], now: Council, guarantee: Guarantee?) -> Bool {
  is_warned = turns.any(turn => turn.outcome?.need is some(:cannot_be_met(_)))
  is_called = turns.any(turn => turn.outcome?.need is some(:gender(_)))
  some(promised) = guarantee else return not is_warned and not is_called
  held = now.seats_held_by(promised.gender)
  now.honors(promised)
    and (turns.size == 0 or is_warned == (held < promised.seats))
    and if is_called { held <= promised.seats }
}

proof fn one_more_turn(
  turns: [StandIn],
  start: Council,
  before: Council,
  absences: [Absence],
  outcome: Succession,
  guarantee: Guarantee?,
  draw: Draw?,
) {
  require absences.size == turns.size + 1

  spec name = absences[turns.size].name

  require have_taken_turns(turns, start, before, absences[..turns.size])
  require outcome.is_right(before, name, guarantee, draw)

  claim have_taken_turns(
    turns + [StandIn { absent: name, outcome }],
    start,
    outcome.council,
    absences,
  )
}

proof fn turns_can_begin(
  council: Council,
  start: Council,
  absences: [Absence],
  member_absences: [Absence],
  guarantee: Guarantee?,
) {
  require absences.all_distinct(absence => absence.name), leaves_out(start, council, absences)
  require member_absences
    == in_group(:unprotected, absences, council, guarantee)
      + in_group(:protected, absences, council, guarantee)
  require if guarantee is some(promised) { council.honors(promised) }
  claim if guarantee is some(promised) { start.honors(promised) }
  claim are_in_turn(member_absences, council, guarantee)
  claim are_in_turn(member_absences, start, guarantee)
  claim every name: Text {
    is_absent(name, member_absences) == (is_absent(name, absences) and is_member(name, council))
  }

  prove every name: Text { is_member(name, start) == is_member(name, council) }
}

spec fn have_names_of(rows: [StandIn], absences: [Absence]) -> Bool {
  rows.size == absences.size and every at, row in rows { row.absent == absences[at].name }
}

proof fn groups_agree(
  group: Group,
  rows: [StandIn],
  absences: [Absence],
  council: Council,
  guarantee: Guarantee?,
) {
  require have_names_of(rows, absences)
  claim have_names_of(
    rows.filter(row => group_of(row.absent, council, guarantee) == group),
    in_group(group, absences, council, guarantee),
  )

  if rows.size > 0 {
    groups_agree(group, rows[..rows.size - 1], absences[..rows.size - 1], council, guarantee)
  }
}

// A member's row is their turn, and any other is empty.
spec fn are_turns_by_line(rows: [StandIn], turns: [StandIn], council: Council) -> Bool {
  every row in rows {
    if is_member(row.absent, council) { turns.has(row) } else { row.outcome is none }
  }
}

proof fn rows_are_the_turns(
  rows: [StandIn],
  turns: [StandIn],
  council: Council,
  absences: [Absence],
  member_absences: [Absence],
  guarantee: Guarantee?,
) {
  require member_absences
    == in_group(:unprotected, absences, council, guarantee)
      + in_group(:protected, absences, council, guarantee)
  require are_in_turn(member_absences, council, guarantee)
  require have_names_of(rows, absences), have_names_of(turns, member_absences)
  require are_turns_by_line(rows, turns, council)
  claim turns_of(rows, council, guarantee) == turns
  claim every turn in turns { rows.has(turn) }

  groups_agree(:unprotected, rows, absences, council, guarantee)
  groups_agree(:protected, rows, absences, council, guarantee)
  spec sorted = turns_of(rows, council, guarantee)
  prove every row in sorted { rows.has(row) and turns.has(row) }
}

proof fn rows_tell_who_attends(
  rows: [StandIn],
  turns: [StandIn],
  council: Council,
  start: Council,
  meeting: Council,
  absences: [Absence],
  member_absences: [Absence],
  guarantee: Guarantee?,
) {
  require absences.all_distinct(absence => absence.name), leaves_out(start, council, absences)
  require every name: Text {
    is_absent(name, member_absences) == (is_absent(name, absences) and is_member(name, council))
  }

  require have_names_of(rows, absences), are_turns_by_line(rows, turns, council)
  require every turn in turns { rows.has(turn) }
  require have_taken_turns(turns, start, meeting, member_absences),
    have_true_notes(turns, meeting, guarantee)
  claim answer_each_absence(rows, council, absences)
  claim invite_only_the_available(rows, council, absences)
  claim keep_the_minimum(rows, council, absences, guarantee)
  claim call_nobody_needlessly(rows, council, guarantee)
  claim warn_of_a_shortfall(rows, council, guarantee)

  // The rows tell who is seated at the meeting, so what holds of the meeting holds of them.
  prove every id, person in council.people {
    meeting.people[id].is_seated() == attends(person, rows)
  }

  if guarantee is some(promised) {
    attendance_is_counted(council.people, meeting.people, rows, promised.gender)
  }
}

proof fn attendance_is_counted(
  people: [Person],
  meeting: [Person],
  rows: [StandIn],
  gender: Gender,
) {
  require people.size == meeting.size
  require every id, person in people {
    meeting[id].gender == person.gender and meeting[id].is_seated() == attends(person, rows)
  }

  claim people.count(person => person.gender == gender and attends(person, rows))
    == meeting.count(person => person.is_seated() and person.gender == gender)

  if people.size > 0 {
    attendance_is_counted(people[..people.size - 1], meeting[..people.size - 1], rows, gender)
  }
}
