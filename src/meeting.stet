// § 25 (1) BetrVG: who holds the seats of the members who'll miss the next meeting.
part proofs/stand_ins

import ./council { Council, Person }
import ./election { Absence, Departure, Gender, Guarantee, Mistake }
import ./ranking { Draw, Stage }
import ./succession { Succession, resign }

// The outcome is that of a resignation which never happened.
pub data StandIn { absent: Text, outcome: Succession }

// Fails unless each line names a different member.
fn refuse_mistakes(council: Council, absences: [Absence]) {
  var seen = Set<Text>()
  for Absence { line, name } in absences {
    if not seen.add(name) {
      fail Mistake { line, message: "\"{name}\" is already absent" }
    }

    if not council.people.any(person => person.is_seated() and person.name == name) {
      fail Mistake {
        line,
        message: "\"{name}\" has no seat to be absent from, after all resignations and withdrawals",
      }
    }
  }
}

fn stand_in(
  edit meeting: Council,
  absence: Absence,
  guarantee: Guarantee?,
  draws: Map<Stage, Draw>,
) -> StandIn {
  stage = Stage.stand_in(absence.name)
  as_if = Departure { line: absence.line, name: absence.name, kind: :resigned }
  StandIn {
    absent: absence.name,
    outcome: resign(edit meeting, as_if, guarantee, stage, draws.get(stage)),
  }
}

// The protected gender's seats are filled last, since the other stand-ins may meet its minimum.
fn in_turn(council: Council, absences: [Absence], guarantee: Guarantee?) -> List<Absence> {
  protected: Gender? = if guarantee is some(promised) and promised.seats > 0 {
    promised.gender
  } else {
    none
  }

  last = Set.of(
    council.members().filter(member => member.gender == protected).map(member => member.name)
  )
  absences.filter(absence => not last.has(absence.name))
    + absences.filter(absence => last.has(absence.name))
}

// Each stand-in counts as a member when the later seats are filled. The rows are in the order of
// the lines.
pub fn name_stand_ins(
  council: Council,
  absences: [Absence],
  guarantee: Guarantee?,
  draws: Map<Stage, Draw>,
) -> List<StandIn> {
  proved require if guarantee is some(promised) { council.honors(promised) }
  claim if succeeds { are_stand_ins(result, council, absences, guarantee, draws) }

  refuse_mistakes(council, absences)
  var meeting = copy council, turns = List<StandIn>()
  for absence in in_turn(council, absences, guarantee) {
    turns.push(stand_in(edit meeting, absence, guarantee, draws))
  }

  absences.map(absence => {
    turns.first_where(turn => turn.absent == absence.name) else panic("each absence has its turn")
  })
}
