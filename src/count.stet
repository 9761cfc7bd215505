// Runs the stages of the count in order.
part account

import ./council { Council, Handover, are_candidates_of, elect, nominate }
import ./election { Election, Guarantee, Seats, Voting, have_distinct_names }
import ./majority { Reservation, fill_open_seats, reserve_seats }
import ./majority {
  both_stages_follow_the_votes, follows_votes, is_elected_by_majority, stand_alone,
}
import ./meeting { StandIn, are_stand_ins, name_stand_ins }
import ./minimum { Minimum, find_minimum }
import ./ranking { Draw, Ranking, Stage, refuse_unneeded }
import ./size { council_size }
import ./substitution { Shortfall, find_shortfall, rank_replaceable, substitute }
import ./substitution { brings_in_by_list_order, passes_by_highest_quotients, unseats_the_weakest }
import ./succession { Prospect, Succession, are_prospects_of, is_withdrawal, prospects }
import ./succession { refuse_repeat, resign, withdraw }
import ./succession { resignation_follows_votes, withdrawal_follows_votes }

// What a stage decided, with all that the report needs to explain it.
pub type Step =
  | size(Seats)
  | minimum(Minimum)
  | seats(Council, Ranking)
  | shortfall(Shortfall)
  | replaceable(Ranking)
  | substitution(Handover)
  | reserved(Reservation)
  | most_votes(Council, Ranking)
  | elected(Council)
  | resignation(Text)
  | succession(Succession)
  | withdrawal(Text, ProofOnly<Council>)
  | remaining(Council)
  | prospects(List<Prospect>)
  | stand_ins(List<StandIn>)

// All that holds of a council once the winners by quotient have given way for the minimum.
spec fn meets_minimum(
  winners: Council,
  council: Council,
  guarantee: Guarantee,
  draws: Map<Stage, Draw>,
) -> Bool {
  gender = guarantee.gender
  held = winners.seats_held_by(gender)
  candidates = held + winners.waiting_of(gender)

  // The minimum is met if there are enough candidates, and no more members are replaced than that
  // takes.
  council.seats_held_by(gender) == max(held, min(guarantee.seats, candidates))
    and council.honors(guarantee)
    and council.seats_filled() == winners.seats_filled()
    and council.has_people_of(winners)
    and council.has_nobody_struck_off()
    and council.keeps_list_order(gender)
    and unseats_the_weakest(winners, council, gender, draws.get(:replacement))
    and brings_in_by_list_order(winners, council, gender)
    and passes_by_highest_quotients(winners, council, gender, draws.get(:transfer))
}

fn meet_minimum(
  edit council: Council,
  election: Election,
  guarantee: Guarantee,
  edit steps: List<Step>,
) {
  proved require council.keeps_list_order(none) and council.has_nobody_struck_off()
  proved require is_true_account(election, steps)
  proved require progress(steps) is Progress { phase: :seats_awarded, council: some(_), .. }
  proved require progress(steps).guarantee == guarantee
  claim is_true_account(election, steps) and progress(steps) == progress(old steps)
  claim if succeeds {
    meets_minimum(old council, council, guarantee, election.draws)
  }

  claim council.seats_filled() == (old council).seats_filled()
  claim council.has_people_of(old council)

  shortfall = find_shortfall(council, guarantee)
  steps.push(:shortfall(shortfall))
  replaceable = rank_replaceable(council, shortfall, election.draws.get(:replacement))
  steps.push(:replaceable(replaceable))
  handovers =
    substitute(edit council, guarantee.gender, replaceable.losers(), election.draws.get(:transfer))
  for handover in handovers {
    invariant is_true_account(election, steps) and progress(steps) == progress(old steps)

    steps.push(:substitution(handover))
  }
}

fn elect_council(
  election: Election,
  seats: Seats,
  guarantee: Guarantee?,
  edit steps: List<Step>,
) -> Council {
  proved require have_distinct_names(election.lists) and election.voting is :by_list
  proved require is_true_account(election, steps)
  proved require progress(steps) == Progress { phase: :minimum_known, seats, guarantee }
  claim is_true_account(election, steps)
  claim if succeeds {
    progress(steps) == Progress { phase: :sitting, seats, guarantee, council: result }
  }

  claim if succeeds { are_candidates_of(result.people, election.lists) }
  claim if succeeds { result.seats_filled() == seats }
  claim if succeeds and guarantee is some(promised) { result.honors(promised) }
  claim if succeeds { result.keeps_list_order(guarantee?.gender) }

  (winners, ranking) = elect(election.lists, seats, election.draws.get(:seats))
  steps.push(:seats(winners, ranking))
  var council = winners
  if guarantee is some(promised) {
    meet_minimum(edit council, election, promised, edit steps)
  } else {
    refuse_unneeded(election.draws.get(:replacement))
    refuse_unneeded(election.draws.get(:transfer))
  }

  steps.push(:elected(council))
  council
}

fn elect_by_majority(
  election: Election,
  seats: Seats,
  guarantee: Guarantee?,
  edit steps: List<Step>,
) -> Council {
  proved require election.is_well_formed() and election.is_by_majority()
  proved require is_true_account(election, steps)
  proved require progress(steps) == Progress { phase: :minimum_known, seats, guarantee }
  claim is_true_account(election, steps)
  claim if succeeds {
    progress(steps) == Progress { phase: :sitting, seats, guarantee, council: result }
  }

  var council = nominate(election.lists)
  draw = election.draws.get(:reserved)
  if guarantee is some(promised) and promised.seats > 0 {
    steps.push(:reserved(reserve_seats(edit council, promised, seats, draw)))
  } else {
    refuse_unneeded(draw)
  }

  spec before = council
  ranking = fill_open_seats(edit council, seats, election.draws.get(:seats))
  proof both_stages_follow_the_votes(before, council, guarantee, draw, election.draws.get(:seats))
  prove is_elected_by_majority(council, election, seats, guarantee)
  steps.push(:most_votes(council, ranking))
  steps.push(:elected(council))
  council
}

fn apply_departures(
  edit council: Council,
  election: Election,
  guarantee: Guarantee?,
  edit steps: List<Step>,
) {
  spec sitting = Progress { phase: :sitting, seats: progress(old steps).seats, guarantee }
  proved require is_true_account(election, steps)
  proved require progress(steps) == Progress { ..sitting, council }
  claim is_true_account(election, steps)
  claim if succeeds {
    progress(steps) == Progress { ..sitting, council, departures: election.departures.size }
  }

  claim council.has_people_of(old council)
  claim if guarantee is some(promised) and (old council).honors(promised) {
    council.honors(promised)
  }

  for at, departure in election.departures {
    invariant is_true_account(election, steps)
    invariant progress(steps) == Progress { ..sitting, council, departures: at }

    refuse_repeat(departure, election.departures[..at])
    match departure.kind {
      :resigned => {
        steps.push(:resignation(departure.name))
        draw = election.draws.get(Stage.successor(departure.name))
        steps.push(:succession(resign(edit council, departure, guarantee, draw)))
      }
      :withdrawn => {
        withdraw(edit council, departure)
        steps.push(:withdrawal(departure.name, proof_only(council)))
      }
    }
  }
}

// The stages that only the other kind of election has.
table foreign_stages(voting: Voting) -> List<Stage> {
  :by_list     => [:reserved]
  :majority(_) => [:replacement, :transfer]
}

// If a tie stops the count, `steps` has the stages that came before it.
pub fn run(election: Election, edit steps: List<Step>) {
  proved require election.is_well_formed() and steps.is_empty()
  claim is_true_account(election, steps)
  claim if succeeds { progress(steps).phase is :finished }

  for stage in foreign_stages(election.voting) { refuse_unneeded(election.draws.get(stage)) }
  seats = council_size(election)
  steps.push(:size(seats))
  minimum = find_minimum(election.rule, election.workforce, seats, election.draws.get(:minimum))
  steps.push(:minimum(minimum))
  guarantee = minimum.guarantee()
  var council = match election.voting {
    :by_list => elect_council(election, seats, guarantee, edit steps)
    :majority(_) => elect_by_majority(election, seats, guarantee, edit steps)
  }

  apply_departures(edit council, election, guarantee, edit steps)
  if election.departures.any(departure => departure.kind is :resigned) {
    steps.push(:remaining(council))
  }

  steps.push(:prospects(prospects(council, guarantee)))
  rows = name_stand_ins(council, election.departures, election.absences, guarantee, election.draws)
  steps.push(:stand_ins(rows))
}
