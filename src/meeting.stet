// § 25 (1) BetrVG: who holds the seats of the members who'll miss the next meeting.
part proofs/stand_ins, proofs/turns

import ./council { Council, Person }
import ./election { Absence, Departure, Gender, Guarantee, Mistake }
import ./ranking { Draw, Stage, refuse_unneeded }
import ./succession { Succession, pass_seat_on }

// A member's outcome says who has their seat for the meeting. Someone without a seat has none.
pub data StandIn { absent: Text, outcome: Succession? }

// Fails unless each line names someone else, who has neither resigned nor withdrawn.
fn absent_names(absences: [Absence], departures: [Departure]) -> Set<Text> {
  claim fails == not are_distinct_and_not_departed(absences, departures)
  claim if succeeds {
    every name: Text { result.has(name) == is_absent(name, absences) }
  }

  var names = Set<Text>()
  for at, Absence { line, name } in absences {
    invariant every other: Text { names.has(other) == is_absent(other, absences[..at]) }

    if departures.first_where(each => each.name == name) is some(departure) {
      fail Mistake { line, message: "\"{name}\" has {departure.kind.name}, and so can't be absent" }
    }

    if not names.add(name) {
      fail Mistake { line, message: "\"{name}\" is already absent" }
    }
  }

  names
}

// Whoever is absent can't stand in, as if they had withdrawn.
fn without_the_absent(council: Council, absent: Set<Text>) -> Council {
  claim result.has_people_of(council) and every id, person in council.people {
    is_left_out = person.standing is :waiting and absent.has(person.name)
    result.people[id].standing == if is_left_out { :struck_off } else { person.standing }
  }

  var meeting = copy council
  for id, person in council.people {
    if person.standing is :waiting and absent.has(person.name) { meeting.strike_off(id) }
  }

  meeting
}

fn is_protected(member: Person, guarantee: Guarantee?) -> Bool {
  guarantee is some(Guarantee { gender, seats }) and seats > 0 and member.gender == gender
}

// The members' absences. Those of the protected gender go last, since the others' stand-ins may
// meet its minimum.
fn in_turn(council: Council, absences: [Absence], guarantee: Guarantee?) -> List<Absence> {
  claim result
    == in_group(:unprotected, absences, council, guarantee)
      + in_group(:protected, absences, council, guarantee)

  members = council.members()
  seated = Set.of(members.map(member => member.name))
  last =
    Set.of(members.filter(member => is_protected(member, guarantee)).map(member => member.name))
  proof {
    prove every name: Text { seated.has(name) == is_member(name, council) }
    prove every name: Text {
      last.has(name) == (group_of(name, council, guarantee) is :protected)
    }
  }

  absences.filter(each => seated.has(each.name) and not last.has(each.name))
    + absences.filter(each => last.has(each.name))
}

// Each stand-in counts as a member when the later seats are filled.
fn seat_stand_ins(
  edit meeting: Council,
  absences: [Absence],
  guarantee: Guarantee?,
  draws: Map<Stage, Draw>,
) -> List<StandIn> {
  spec start = old meeting
  proved require if guarantee is some(promised) { meeting.honors(promised) }
  proved require are_in_turn(absences, start, guarantee)
  claim if succeeds {
    have_taken_turns(result, start, meeting, absences)
      and succeed_in_turn(result, start, guarantee, draws)
      and have_true_notes(result, meeting, guarantee)
  }

  var turns = List<StandIn>()
  for at, Absence { name, .. } in absences {
    invariant have_taken_turns(turns, start, meeting, absences[..at])
    invariant succeed_in_turn(turns, start, guarantee, draws)
    invariant if at == 0 {
      meeting == start
    } else {
      turns[at - 1].outcome is some(last) and meeting == last.council
    }

    invariant have_true_notes(turns, meeting, guarantee)
    invariant every i, turn in turns {
      if turn.outcome?.need is some(:gender(_)) {
        group_of(absences[i].name, start, guarantee) is :protected
      }
    }

    spec before = meeting
    stage = Stage.stand_in(name)
    id = meeting.find_member(name) else panic("only a member has a turn, and just one")
    outcome = pass_seat_on(edit meeting, id, guarantee, stage, draws.get(stage))
    proof {
      one_more_turn(turns, start, before, absences[..at + 1], outcome, guarantee, draws.get(stage))
    }

    turns.push(StandIn { absent: name, outcome })
  }

  turns
}

// Each absence has a row, in the order of the lines.
pub fn name_stand_ins(
  council: Council,
  departures: [Departure],
  absences: [Absence],
  guarantee: Guarantee?,
  draws: Map<Stage, Draw>,
) -> List<StandIn> {
  proved require if guarantee is some(promised) { council.honors(promised) }
  claim if succeeds {
    are_stand_ins(result, council, departures, absences, guarantee, draws)
  }

  var meeting = without_the_absent(council, absent_names(absences, departures))
  member_absences = in_turn(council, absences, guarantee)
  for absence in absences {
    if not member_absences.has(absence) { refuse_unneeded(draws.get(Stage.stand_in(absence.name))) }
  }

  spec start = meeting
  proof turns_can_begin(council, start, absences, member_absences, guarantee)
  turns = seat_stand_ins(edit meeting, member_absences, guarantee, draws)
  rows = absences.map(absence => {
    turns.first_where(turn => turn.absent == absence.name)
      else StandIn { absent: absence.name, outcome: none }
  })

  proof {
    rows_are_the_turns(rows, turns, council, absences, member_absences, guarantee)
    rows_tell_who_attends(
      rows, turns, council, start, meeting, absences, member_absences, guarantee,
    )
  }

  rows
}
