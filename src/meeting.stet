// § 25 (1) BetrVG: who holds the seats of the members who'll miss the next meeting.
import ./council { Council, Person }
import ./election { Absence, Departure, Guarantee, Mistake }
import ./ranking { Draw, Stage }
import ./succession { Prospect, Succession, prospect, resign }

// The outcome is that of a resignation which never happened.
pub data StandIn { absent: Text, outcome: Succession }

// Fails unless each line names another member.
fn prospects_of_absent(
  council: Council,
  absences: [Absence],
  guarantee: Guarantee?,
) -> List<Prospect> {
  var shown = List<Prospect>()
  for Absence { line, name } in absences {
    if shown.any(earlier => earlier.member.name == name) {
      fail Mistake { line, message: "\"{name}\" is already absent" }
    }

    member = council.people.first_where(person => person.is_seated() and person.name == name)
      else fail Mistake {
        line,
        message: "\"{name}\" has no seat to be absent from, after all resignations and withdrawals",
      }

    shown.push(prospect(council, member, guarantee))
  }

  shown
}

// Two seats could go to one person, or pass to one list by the same quotient.
fn overlap(shown: [Prospect]) -> Bool {
  var people = Set<Text>(), gaining_lists = Set<Text>()
  for Prospect { member, successors, .. } in shown {
    for person in successors {
      if not people.add(person.name) { return true }
      if person.list != member.list and not gaining_lists.add(person.list) { return true }
    }
  }

  false
}

// A successor is further down their list than someone who could be left waiting.
fn pass_someone_over(council: Council, shown: [Prospect]) -> Bool {
  left = council.people.filter(person => {
    person.standing is :waiting
      and not shown.any(each => each.successors is [only] and only == person)
  })

  shown.any(each => each.successors.any(person => {
    left.any(other => other.list == person.list and other.position < person.position)
  }))
}

// Each successor is right for one absence. Together they clash if they'd break a rule, for some
// result of their draws.
fn clash(council: Council, shown: [Prospect], guarantee: Guarantee?) -> Bool {
  if overlap(shown) { return true }
  some(Guarantee { gender, seats }) = guarantee else return false
  present = council.seats_held_by(gender) - shown.count(each => each.member.gender == gender)
  fewest = shown.count(each => {
    not each.successors.is_empty() and each.successors.all(person => person.gender == gender)
  })

  if present + fewest < seats and fewest < council.waiting_of(gender) { return true }

  // Only the minimum is a reason to pass someone over.
  most = shown.count(each => each.successors.any(person => person.gender == gender))
  present + most > seats and pass_someone_over(council, shown)
}

// Each stand-in is the member's successor. If those clash, the seats are filled in turn, so that
// each stand-in counts as a member for the later ones.
pub fn name_stand_ins(
  council: Council,
  absences: [Absence],
  guarantee: Guarantee?,
  draws: Map<Stage, Draw>,
) -> List<StandIn> {
  is_in_turn = clash(council, prospects_of_absent(council, absences, guarantee), guarantee)
  var meeting = copy council, rows = List<StandIn>()
  for Absence { line, name } in absences {
    if not is_in_turn { meeting = council }
    stage = Stage.stand_in(name)
    as_if = Departure { line, name, kind: :resigned }
    outcome = resign(edit meeting, as_if, guarantee, stage, draws.get(stage))
    rows.push(StandIn { absent: name, outcome })
  }

  rows
}
