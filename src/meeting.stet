// § 25 (1) BetrVG: who holds the seats of the members who'll miss the next meeting.
part proofs/stand_ins

import ./council { Council, Person }
import ./election { Absence, Departure, Gender, Guarantee, Mistake }
import ./ranking { Draw, Stage }
import ./succession { Prospect, Succession, prospect, resign }

// The outcome is that of a resignation which never happened.
pub data StandIn { absent: Text, outcome: Succession }

// Fails unless each line names a different member.
fn prospects_of_absent(
  council: Council,
  absences: [Absence],
  guarantee: Guarantee?,
) -> List<Prospect> {
  claim if succeeds { are_prospects_for(result, council, absences, guarantee) }

  var shown = List<Prospect>()
  for Absence { line, name } in absences {
    if shown.any(earlier => earlier.member.name == name) {
      fail Mistake { line, message: "\"{name}\" is already absent" }
    }

    member = council.people.first_where(person => person.is_seated() and person.name == name)
      else fail Mistake {
        line,
        message: "\"{name}\" has no seat to be absent from, after all resignations and withdrawals",
      }

    shown.push(prospect(council, member, guarantee))
  }

  shown
}

// Two seats could go to one person, or pass to one list by the same quotient.
fn overlap(shown: [Prospect]) -> Bool {
  claim result or share_nobody(shown)

  var people = Set<Text>(), gaining_lists = Set<Text>()
  for at, Prospect { member, successors, .. } in shown {
    invariant every i in 0..at {
      every one in shown[i].successors { people.has(one.name) }
    }

    spec earlier = people
    for index, person in successors {
      invariant every name in earlier { people.has(name) }
      invariant every one in successors[..index] {
        people.has(one.name) and not earlier.has(one.name)
      }

      if not people.add(person.name) { return true }
      if person.list != member.list and not gaining_lists.add(person.list) { return true }
    }
  }

  false
}

// A successor is further down their list than someone who could be left waiting.
fn pass_someone_over(council: Council, shown: [Prospect]) -> Bool {
  left = council.people.filter(person => {
    person.standing is :waiting
      and not shown.any(each => each.successors is [only] and only == person)
  })

  shown.any(each => each.successors.any(person => {
    left.any(other => other.list == person.list and other.position < person.position)
  }))
}

// However a draw falls, the successor is of this gender.
fn is_sure_to_be(gender: Gender, each: Prospect) -> Bool {
  not each.successors.is_empty() and each.successors.all(person => person.gender == gender)
}

// Each successor is right for one absence. Together they clash if they'd break a rule, for some
// result of their draws.
fn clash(council: Council, shown: [Prospect], guarantee: Guarantee?) -> Bool {
  claim result or can_sit_together(council, shown, guarantee)

  if overlap(shown) { return true }
  some(Guarantee { gender, seats }) = guarantee else return false
  present = council.seats_held_by(gender) - shown.count(each => each.member.gender == gender)
  fewest = shown.count(each => is_sure_to_be(gender, each))
  if present + fewest < seats and fewest < council.waiting_of(gender) { return true }

  // Only the minimum is a reason to pass someone over.
  most = shown.count(each => each.successors.any(person => person.gender == gender))
  present + most > seats and pass_someone_over(council, shown)
}

fn stand_in(
  edit meeting: Council,
  absence: Absence,
  guarantee: Guarantee?,
  draws: Map<Stage, Draw>,
) -> StandIn {
  stage = Stage.stand_in(absence.name)
  as_if = Departure { line: absence.line, name: absence.name, kind: :resigned }
  StandIn {
    absent: absence.name,
    outcome: resign(edit meeting, as_if, guarantee, stage, draws.get(stage)),
  }
}

// Each seat is filled as if no other member were absent.
fn name_singly(
  council: Council,
  absences: [Absence],
  guarantee: Guarantee?,
  draws: Map<Stage, Draw>,
  shown: ProofOnly<List<Prospect>>,
) -> List<StandIn> {
  proved require are_prospects_for(shown, council, absences, guarantee)
  proved require can_sit_together(council, shown, guarantee)
  claim if succeeds { are_stand_ins(result, council, absences, guarantee, draws) }

  var rows = List<StandIn>()
  for at, absence in absences {
    invariant rows.size == at
    invariant every i, row in rows {
      row.absent == absences[i].name
        and row.succeeds_in(council, guarantee, draws)
        and if row.person() is some(person) {
          shown[i].successors.has(person) and council.people.has(person)
        }
    }

    invariant if guarantee is some(Guarantee { gender, .. }) {
      rows.count(row => row.outcome.brings_in(gender))
          >= shown[..at].count(each => is_sure_to_be(gender, each))
        and absent_of(gender, council, absences[..at])
          == shown[..at].count(each => each.member.gender == gender)
    }

    var meeting = copy council
    row = stand_in(edit meeting, absence, guarantee, draws)
    prove if row.person() is some(person) { shown[at].successors.has(person) }
    prove if shown[at].successors.size > 0 {
      shown[at].successors.has(shown[at].successors[0]) and row.outcome.handover is not none
    }

    prove if guarantee is some(Guarantee { gender, .. }) and is_sure_to_be(gender, shown[at]) {
      row.outcome.brings_in(gender)
    }

    rows.push(row)
  }

  rows
}

// Each stand-in counts as a member when the later seats are filled.
fn name_in_turn(
  council: Council,
  absences: [Absence],
  guarantee: Guarantee?,
  draws: Map<Stage, Draw>,
) -> List<StandIn> {
  proved require if guarantee is some(promised) { council.honors(promised) }
  proved require every absence in absences {
    council.people.any(member => member.is_seated() and member.name == absence.name)
  }

  claim if succeeds { are_stand_ins(result, council, absences, guarantee, draws) }

  var meeting = copy council, rows = List<StandIn>()
  for at, absence in absences {
    invariant cover(rows, council, absences[..at])
    invariant succeed_in_turn(rows, council, guarantee, draws)
    invariant if at == 0 { meeting == council } else { meeting == rows[at - 1].outcome.council }
    invariant every id, person in meeting.people {
      if person.standing is :waiting {
        council.people[id] == person and every row in rows { not row.invites(person.name) }
      }
    }

    invariant if guarantee is some(promised) { meeting.honors(promised) }
    invariant if guarantee is some(Guarantee { gender, .. }) {
      invited = rows.count(row => row.outcome.brings_in(gender))
      meeting.waiting_of(gender) == council.waiting_of(gender) - invited
        and meeting.seats_held_by(gender)
          == council.seats_held_by(gender) - absent_of(gender, council, absences[..at]) + invited
    }

    rows.push(stand_in(edit meeting, absence, guarantee, draws))
  }

  rows
}

// Each stand-in is the member's successor, unless those clash.
pub fn name_stand_ins(
  council: Council,
  absences: [Absence],
  guarantee: Guarantee?,
  draws: Map<Stage, Draw>,
) -> List<StandIn> {
  proved require if guarantee is some(promised) { council.honors(promised) }
  claim if succeeds { are_stand_ins(result, council, absences, guarantee, draws) }

  shown = prospects_of_absent(council, absences, guarantee)
  if clash(council, shown, guarantee) {
    name_in_turn(council, absences, guarantee, draws)
  } else {
    name_singly(council, absences, guarantee, draws, proof_only(shown))
  }
}
