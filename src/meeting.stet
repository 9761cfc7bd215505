// § 25 (1) BetrVG: who holds the seats of the members who'll miss the next meeting.
import ./council { Council, Person }
import ./election { Absence, Departure, Guarantee, Mistake }
import ./ranking { Draw, Stage }
import ./succession { Succession, resign }

// The outcome is that of a resignation which never happened.
pub data StandIn { absent: Text, outcome: Succession }

fn refuse_mistakes(council: Council, absences: [Absence]) {
  for at, Absence { line, name } in absences {
    if not council.people.any(person => person.is_seated() and person.name == name) {
      fail Mistake {
        line,
        message: "\"{name}\" has no seat to be absent from, after all resignations and withdrawals",
      }
    }

    if absences[..at].any(earlier => earlier.name == name) {
      fail Mistake { line, message: "\"{name}\" is already absent" }
    }
  }
}

pub fn name_stand_ins(
  council: Council,
  absences: [Absence],
  guarantee: Guarantee?,
  draws: Map<Stage, Draw>,
) -> List<StandIn> {
  refuse_mistakes(council, absences)
  var meeting = copy council, rows = List<StandIn>()
  for Absence { line, name } in absences {
    stage = Stage.stand_in(name)
    as_if = Departure { line, name, kind: :resigned }
    outcome = resign(edit meeting, as_if, guarantee, stage, draws.get(stage))
    rows.push(StandIn { absent: name, outcome })
  }

  rows
}
