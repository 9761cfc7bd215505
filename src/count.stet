// Runs the stages of the count in order.
import ./council { Council, elect }
import ./election { Election, Seats }
import ./minimum { Minimum, find_minimum }
import ./ranking { Ranking }
import ./size { council_size }

// What a stage decided, with all that the report needs to explain it.
pub type Step = size(Seats) | minimum(Minimum) | seats(Council, Ranking) | elected(Council)

// If a tie stops the count, `steps` has the stages that came before it.
pub fn run(election: Election, edit steps: List<Step>) {
  seats = council_size(election)
  steps.push(:size(seats))
  minimum = find_minimum(election.rule, election.workforce, seats, election.draws.get(:minimum))
  steps.push(:minimum(minimum))
  (council, ranking) = elect(election.lists, seats, election.draws.get(:seats))
  steps.push(:seats(council, ranking))
  steps.push(:elected(council))
}
