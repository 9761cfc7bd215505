// What it means for the steps to be a true account of an election. `run` claims this of the steps
// that it records, and the report accepts no others. None of it runs.
part of count

type Phase =
  | start
  | sized
  | minimum_known
  | seats_awarded
  | sitting
  | resigning
  | settled
  | prospects_shown
  | finished

// What the steps so far have established.
spec data Progress {
  phase: Phase = :start,
  seats: Int = 0,
  guarantee: Guarantee? = none,
  council: Council? = none,
  departures: Int = 0,
}

spec fn Progress.after(self, step: Step) -> Progress {
  match step {
    :size(seats) => Progress { ..self, phase: :sized, seats }
    :minimum(minimum) => Progress { ..self, phase: :minimum_known, guarantee: minimum.guarantee() }
    :seats(council, _) => Progress { ..self, phase: :seats_awarded, council }
    :shortfall(_) | :replaceable(_) | :substitution(_) | :reserved(_) | :most_votes(..) => self
    :elected(council) => Progress { ..self, phase: :sitting, council }
    :resignation(_) => Progress { ..self, phase: :resigning }
    :succession(outcome) => {
      Progress { ..self, phase: :sitting, council: outcome.council, departures: @departures + 1 }
    }
    :withdrawal(_, council) => Progress { ..self, council, departures: @departures + 1 }
    :remaining(_) => Progress { ..self, phase: :settled }
    :prospects(_) => Progress { ..self, phase: :prospects_shown }
    :stand_ins(_) => Progress { ..self, phase: :finished }
  }
}

// The step comes in its turn, and keeps its stage's rules for the size, the guarantee and the
// council that the earlier steps give.
spec fn Progress.allows(self, step: Step, election: Election) -> Bool {
  council = @council else return match step {
    :size(seats) => @phase is :start and (election.seats is none or election.seats == seats)
    :minimum(minimum) => @phase is :sized
      and minimum.follows(election.rule, election.workforce, @seats, election.draws.get(:minimum))
    :seats(winners, ranking) => {
      @phase is :minimum_known
        and election.voting is :by_list
        and winners.is_elected_from(election.lists, @seats, election.draws.get(:seats))
        and winners.is_shown_by(ranking)
    }
    // The next two only explain how the elected council came about, and the rest of what they say
    // is only tested.
    :reserved(reservation) =>
      @phase is :minimum_known and election.is_by_majority() and @guarantee == reservation.guarantee
    :most_votes(..) => @phase is :minimum_known and election.is_by_majority()
    :elected(elected) => @phase is :minimum_known
      and election.is_by_majority()
      and is_elected_by_majority(elected, election, @seats, @guarantee)
    else => false
  }

  next = election.departures.get(@departures)
  match step {
    :size(_) | :minimum(_) | :seats(..) | :reserved(_) | :most_votes(..) => false
    :shortfall(shortfall) => @phase is :seats_awarded and @guarantee == shortfall.guarantee
    // These only explain how the elected council came about, and what they say is only tested.
    :replaceable(_) | :substitution(_) => @phase is :seats_awarded
    :elected(elected) => @phase is :seats_awarded and match @guarantee {
      some(guarantee) => meets_minimum(council, elected, guarantee, election.draws)
      none => elected == council
    }
    :resignation(name) =>
      @phase is :sitting and next is some(due) and due.kind is :resigned and due.name == name
    :succession(outcome) => {
      @phase is :resigning
        and next is some(due)
        and outcome.is_right(
          council,
          due.name,
          @guarantee,
          election.draws.get(Stage.successor(due.name)),
        )
    }
    :withdrawal(name, after) => {
      @phase is :sitting
        and next is some(due)
        and due.kind is :withdrawn
        and due.name == name
        and is_withdrawal(name, council, after)
    }
    :remaining(remaining) => @phase is :sitting and next is none and remaining == council
    :prospects(shown) => {
      has_resignations = election.departures.any(departure => departure.kind is :resigned)
      (@phase is :settled or (@phase is :sitting and not has_resignations))
        and next is none
        and are_prospects_of(shown, council, @guarantee)
    }
    :stand_ins(rows) => @phase is :prospects_shown
      and are_stand_ins(
        rows, council, election.departures, election.absences, @guarantee, election.draws,
      )
  }
}

spec fn progress(steps: [Step]) -> Progress {
  last = steps.last() else return Progress {}
  progress(steps[..steps.size - 1]).after(last)
}

pub spec fn is_true_account(election: Election, steps: [Step]) -> Bool {
  last = steps.last() else return true
  earlier = steps[..steps.size - 1]
  is_true_account(election, earlier) and progress(earlier).allows(last, election)
}

// Whatever the stages do, no printed council has a stranger in it, overlooks a candidate, or keeps
// the protected gender waiting below the printed minimum. The elected one fills the printed size.
pub proof fn printed_councils_are_lawful(election: Election, steps: [Step]) {
  require is_true_account(election, steps)
  claim every step in steps {
    if step is :elected(council) | :remaining(council) {
      are_candidates_of(council.people, election.lists)
        and steps.get(0) is some(:size(seats))
        and (step is :remaining(_) or council.seats_filled() == seats)
        and steps.get(1) is some(:minimum(minimum))
        and if minimum.guarantee() is some(guarantee) { council.honors(guarantee) }
    }
  }

  if steps.size > 0 {
    printed_councils_are_lawful(election, steps[..steps.size - 1])
    progress_is_lawful(election, steps[..steps.size - 1])
  }
}

proof fn progress_is_lawful(election: Election, steps: [Step]) {
  require is_true_account(election, steps)

  spec now = progress(steps)
  claim (now.phase is :start) == steps.is_empty() and (now.phase is :sized) == (steps.size == 1)
  claim (now.council is none) == (now.phase is :start | :sized | :minimum_known)
  claim if steps.size > 0 { steps[0] is :size(seats) and seats == now.seats }
  claim if steps.size > 1 {
    steps[1] is :minimum(minimum) and minimum.guarantee() == now.guarantee
  }

  claim if now.council is some(council) {
    are_candidates_of(council.people, election.lists)
      and if now.phase is :seats_awarded {
        council.seats_filled() == now.seats
      } else {
        if now.guarantee is some(guarantee) { council.honors(guarantee) }
      }
  }

  if steps.size > 0 { progress_is_lawful(election, steps[..steps.size - 1]) }
}

// The step gives the person with this name a seat, shows them in one or puts them in line for one,
// or it lists them as absent, even without a seat.
spec fn Step.counts_on(self, name: Str) -> Bool {
  match self {
    :reserved(reservation) => reservation.ranking.winners().any(winner => winner.name == name)
    :seats(council, _) | :most_votes(council, _) | :elected(council) | :remaining(council) => {
      council.people.any(person => person.is_seated() and person.name == name)
    }
    :substitution(handover) => handover.incoming.name == name
    :succession(outcome) => outcome.handover is some(handover) and handover.incoming.name == name
    :prospects(shown) => shown.any(each => {
      each.member.name == name or each.successors.any(person => person.name == name)
    })
    :stand_ins(rows) => rows.any(row => row.absent == name or row.invites(name))
    else => false
  }
}

// Whoever has withdrawn never takes a seat afterwards, and a withdrawal changes nobody's seat.
pub proof fn withdrawals_are_final(election: Election, steps: [Step]) {
  require is_true_account(election, steps)
  claim every at, step in steps {
    if step is :withdrawal(name, after) {
      (every later in at..steps.size { not steps[later].counts_on(name) })
        and progress(steps[..at]).council is some(before)
        and after.has_people_of(before)
        and every id, person in before.people { after.people[id].is_seated() == person.is_seated() }
    }
  }

  if steps.size > 0 {
    withdrawals_are_final(election, steps[..steps.size - 1])
    only_those_who_left_are_struck_off(election, steps[..steps.size - 1])
  }
}

// After each resignation, the protected gender has its minimum, or else a seat for each of its
// candidates whom the file doesn't say has resigned or withdrawn by then. This speaks of the last
// step, since the steps up to any earlier one are a true account too.
pub proof fn those_who_remain_meet_the_minimum(election: Election, steps: [Step]) {
  require is_true_account(election, steps)
  require steps.last() is some(:succession(_))

  spec now = progress(steps)
  claim now.council is some(council)
    and if now.guarantee is some(Guarantee { gender, seats }) {
      council.seats_held_by(gender) >= seats or every person in council.people {
        if person.gender == gender {
          person.is_seated() or has_left(election, now.departures, person.name)
        }
      }
    }

  progress_is_lawful(election, steps)
  only_those_who_left_are_struck_off(election, steps)
}

// Whoever the file says has resigned or withdrawn, on any line, is never a stand-in.
pub proof fn those_who_left_never_stand_in(election: Election, steps: [Step]) {
  require is_true_account(election, steps)
  claim every step in steps {
    if step is :stand_ins(rows) {
      every departure in election.departures { not rows.any(row => row.invites(departure.name)) }
    }
  }

  if steps.size > 0 {
    those_who_left_never_stand_in(election, steps[..steps.size - 1])
    only_those_who_left_are_struck_off(election, steps[..steps.size - 1])
  }
}

// One of the first `count` departures in the file has this name.
spec fn has_left(election: Election, count: Int, name: Str) -> Bool {
  any at, departure in election.departures { at < count and departure.name == name }
}

proof fn only_those_who_left_are_struck_off(election: Election, steps: [Step]) {
  require is_true_account(election, steps)

  spec now = progress(steps)
  claim now.departures >= 0
  claim if now.phase is :prospects_shown { now.departures >= election.departures.size }
  claim if now.council is none or now.phase is :seats_awarded { now.departures == 0 }
  claim if now.council is some(council) {
    every person in council.people {
      (person.standing is :struck_off) == has_left(election, now.departures, person.name)
    }
  }

  claim every step in steps {
    if step is :withdrawal(name, _) { has_left(election, now.departures, name) }
  }

  if steps.size > 0 {
    only_those_who_left_are_struck_off(election, steps[..steps.size - 1])
  }
}

// In a majority election, nobody holds a seat while someone with more votes is waiting, unless the
// minimum needs them. That's so after the count and after each departure, since the steps up to any
// earlier one are a true account too.
pub proof fn seats_follow_the_votes(election: Election, steps: [Step]) {
  require is_true_account(election, steps) and election.is_by_majority()

  spec now = progress(steps)
  claim now.phase is not :seats_awarded
  claim if now.council is some(council) {
    stand_alone(council.people) and follows_votes(council, now.guarantee)
  }

  if steps.last() is some(last) {
    seats_follow_the_votes(election, steps[..steps.size - 1])
    spec earlier = progress(steps[..steps.size - 1])
    if earlier.council is some(before)
        and election.departures.get(earlier.departures) is some(due) {
      if last is :succession(outcome) {
        spec draw = election.draws.get(Stage.successor(due.name))
        resignation_follows_votes(before, due.name, earlier.guarantee, draw, outcome)
      } else if last is :withdrawal(name, after) {
        withdrawal_follows_votes(before, name, earlier.guarantee, after)
      }
    }
  }
}
