// Runs the stages of the count in order.
import ./council { Council, Handover, elect }
import ./election { Election, Guarantee, Seats }
import ./minimum { Minimum, find_minimum }
import ./ranking { Draw, Ranking, Stage, refuse_unneeded }
import ./size { council_size }
import ./substitution { Shortfall, find_shortfall, rank_replaceable, substitute }
import ./succession { Prospect, Succession, prospects, resign }

// What a stage decided, with all that the report needs to explain it.
pub type Step =
  | size(Seats)
  | minimum(Minimum)
  | seats(Council, Ranking)
  | shortfall(Shortfall)
  | replaceable(Ranking)
  | substitution(Handover)
  | elected(Council)
  | resignation(Text)
  | succession(Succession)
  | remaining(Council)
  | prospects(List<Prospect>)

fn meet_minimum(
  edit council: Council,
  guarantee: Guarantee,
  draws: Map<Stage, Draw>,
  edit steps: List<Step>,
) {
  shortfall = find_shortfall(council, guarantee)
  steps.push(:shortfall(shortfall))
  replaceable = rank_replaceable(council, shortfall, draws.get(:replacement))
  steps.push(:replaceable(replaceable))
  handovers = substitute(edit council, guarantee.gender, replaceable.losers(), draws.get(:transfer))
  for handover in handovers { steps.push(:substitution(handover)) }
}

// If a tie stops the count, `steps` has the stages that came before it.
pub fn run(election: Election, edit steps: List<Step>) {
  seats = council_size(election)
  steps.push(:size(seats))
  minimum = find_minimum(election.rule, election.workforce, seats, election.draws.get(:minimum))
  steps.push(:minimum(minimum))
  (winners, ranking) = elect(election.lists, seats, election.draws.get(:seats))
  steps.push(:seats(winners, ranking))
  var council = winners
  if minimum.guarantee() is some(guarantee) {
    meet_minimum(edit council, guarantee, election.draws, edit steps)
  } else {
    refuse_unneeded(election.draws.get(:replacement))
    refuse_unneeded(election.draws.get(:transfer))
  }

  steps.push(:elected(council))
  for resignation in election.resignations {
    steps.push(:resignation(resignation.name))
    draw = election.draws.get(Stage.successor(resignation.name))
    steps.push(:succession(resign(edit council, resignation, minimum.guarantee(), draw)))
  }

  if not election.resignations.is_empty() { steps.push(:remaining(council)) }
  steps.push(:prospects(prospects(council, minimum.guarantee())))
}
