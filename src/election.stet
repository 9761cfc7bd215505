// What the election committee enters.
import ./quotient { Tally }
import ./ranking { Draw, Stage }

pub table Gender | singular: Str    | plural: Str {
  woman          | "woman"          | "women"
  man            | "man"            | "men"
  diverse        | "diverse person" | "diverse"
}

pub data Workforce { women: Tally, men: Tally, diverse: Tally = 0 }

pub fn Workforce.total(self) -> i128 { i128(@women) + @men + @diverse }

// At least this many seats go to this gender.
pub data Guarantee { gender: Gender, seats: Tally }

pub type Rule = no_minimum | proportional | fixed(Guarantee)

pub data Candidate { name: Text, gender: Gender }

pub data CandidateList { name: Text, votes: Tally, candidates: List<Candidate> }

// Nobody is seated from a list that nobody voted for.
pub fn CandidateList.is_eligible(self) -> Bool { @votes > 0 }

// The count tells lists apart by their names, and candidates by theirs.
pub spec fn have_distinct_names(lists: [CandidateList]) -> Bool {
  every b, later in lists {
    later.candidates.all_distinct(candidate => candidate.name) and every earlier in lists[..b] {
      earlier.name != later.name and every one in earlier.candidates {
        every other in later.candidates { one.name != other.name }
      }
    }
  }
}

// In a majority election each candidate has their own votes, and so stands as a list of one, under
// their own name. Such a list's quotient is those votes, and a draw that names it names them.
pub type Voting = by_list | majority(ballots: Tally)

pub spec fn are_individuals(lists: [CandidateList]) -> Bool {
  every list in lists {
    list.candidates.size == 1 and list.candidates[0].name == list.name
  }
}

pub type Seats = Int where it >= 1

// A member leaves by resigning, and a candidate without a seat by withdrawing.
pub type Leaving = resigned | withdrawn

pub data Departure { line: Int, name: Text, kind: Leaving }

// A member or another candidate who'll miss the next meeting, which comes after all departures.
pub data Absence { line: Int, name: Text }

pub data Election {
  workforce: Workforce,
  seats: Seats?,  // None leaves the council's size to the statute.
  rule: Rule,
  voting: Voting,
  lists: List<CandidateList>,
  departures: List<Departure> = [],  // From the earliest on.
  absences: List<Absence> = [],
  draws: Map<Stage, Draw> = Map(),
}

pub fn Election.is_by_majority(self) -> Bool { @voting is :majority(_) }

pub fn Election.total_votes(self) -> i128 { @lists.sum(list => i128(list.votes)) }

// The count relies on this, and reading a file gives no other election.
pub spec fn Election.is_well_formed(self) -> Bool {
  have_distinct_names(@lists) and if @is_by_majority() { are_individuals(@lists) }
}

// Something that the committee has to correct in its file.
pub data Mistake { line: Int? = none, message: Text }
