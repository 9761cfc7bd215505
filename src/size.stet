// How many seats the council has.
import ./election { Election, Mistake, Seats }

// § 9 BetrVG: the most workers for a council of 1, 3, 5 and so on up to 35 seats.
const upper_bounds: List<Int> = [
  20, 50, 100, 200, 400, 700, 1000, 1500, 2000, 2500, 3000, 3500, 4000, 4500, 5000, 6000, 7000,
  9000,
]

// Returns none for a workforce that's too small to have a council.
fn statutory_seats(workers: i128) -> Seats? {
  if workers < 5 { return none }
  if upper_bounds.find_where(bound => workers <= bound) is some(step) { return 1 + 2 * step }
  35 + 2 * Int((workers - 9000 + 2999) / 3000)  // Two more for each 3,000 workers or part of them.
}

pub fn council_size(election: Election) -> Seats {
  seats = election.seats
    else statutory_seats(election.workforce.total())
    else fail Mistake { message: "a workforce of fewer than 5 has no council (§ 1 BetrVG)" }

  eligible = election.lists.sum(list => if list.is_eligible() { list.candidates.size } else { 0 })
  if eligible == 0 {
    contender = if election.is_by_majority() { "candidate" } else { "list" }
    fail Mistake { message: "no {contender} has any votes" }
  }

  if eligible < seats {
    few = "only {eligible.with_noun("candidate")}"
    lack = if election.is_by_majority() {
      "{few} with votes"
    } else {
      "the lists with votes have {few}"
    }

    fail Mistake {
      message: "there are {seats} seats, but {lack}. Enter the size of a smaller council "
        + "(§ 11 BetrVG) in a \"seats\" line",
    }
  }

  seats
}
