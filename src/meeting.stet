// § 25 (1) BetrVG: who holds the seats of the members who'll miss the next meeting.
part proofs/stand_ins

import ./council { Council, Person }
import ./election { Absence, Departure, Guarantee, Mistake }
import ./ranking { Draw, Stage, refuse_unneeded }
import ./succession { Succession, resign }

// A member's outcome is that of a resignation which never happened. Someone without a seat has
// none.
pub data StandIn { absent: Text, outcome: Succession? }

// Fails unless each line names someone else, who has neither resigned nor withdrawn.
fn names_of(absences: [Absence], departures: [Departure]) -> Set<Text> {
  var names = Set<Text>()
  for Absence { line, name } in absences {
    if departures.first_where(each => each.name == name) is some(departure) {
      fail Mistake { line, message: "\"{name}\" has {departure.kind.name}, and so can't be absent" }
    }

    if not names.add(name) {
      fail Mistake { line, message: "\"{name}\" is already absent" }
    }
  }

  names
}

// Whoever is absent can't stand in, as if they had withdrawn.
fn without_the_absent(council: Council, absent: Set<Text>) -> Council {
  var meeting = copy council
  for id, person in council.people {
    if person.standing is :waiting and absent.has(person.name) { meeting.strike_off(id) }
  }

  meeting
}

// The members' absences. Those of the protected gender go last, since the others' stand-ins may
// meet its minimum.
fn in_turn(council: Council, absences: [Absence], guarantee: Guarantee?) -> List<Absence> {
  var first = Set<Text>(), last = Set<Text>()
  for member in council.members() {
    if guarantee is some(Guarantee { gender, seats }) and seats > 0 and member.gender == gender {
      _ = last.add(member.name)
    } else {
      _ = first.add(member.name)
    }
  }

  absences.filter(each => first.has(each.name)) + absences.filter(each => last.has(each.name))
}

// Each stand-in counts as a member when the later seats are filled.
fn fill_seats(
  edit meeting: Council,
  absences: [Absence],
  guarantee: Guarantee?,
  draws: Map<Stage, Draw>,
) -> List<StandIn> {
  var turns = List<StandIn>()
  for Absence { line, name } in absences {
    stage = Stage.stand_in(name)
    as_if = Departure { line, name, kind: :resigned }
    outcome = resign(edit meeting, as_if, guarantee, stage, draws.get(stage))
    turns.push(StandIn { absent: name, outcome })
  }

  turns
}

// Each absence has a row, in the order of the lines.
pub fn name_stand_ins(
  council: Council,
  departures: [Departure],
  absences: [Absence],
  guarantee: Guarantee?,
  draws: Map<Stage, Draw>,
) -> List<StandIn> {
  proved require if guarantee is some(promised) { council.honors(promised) }
  claim if succeeds {
    are_stand_ins(result, council, departures, absences, guarantee, draws)
  }

  var meeting = without_the_absent(council, names_of(absences, departures))
  members = in_turn(council, absences, guarantee)
  for absence in absences {
    if not members.has(absence) { refuse_unneeded(draws.get(Stage.stand_in(absence.name))) }
  }

  turns = fill_seats(edit meeting, members, guarantee, draws)
  absences.map(absence => {
    turns.first_where(turn => turn.absent == absence.name)
      else StandIn { absent: absence.name, outcome: none }
  })
}
