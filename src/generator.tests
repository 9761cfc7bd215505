// Generates elections for the model, and writes them as files for the program.
import random
import ./model { Contest, Event, Individual, ModelElection, Rule, Slate, Spot }

// Most of these share quotients, so that ties are common.
const tallies: List<Int> = [0, 6, 6, 12, 12, 18, 24, 24, 25, 36, 60]

// With the tallies, these bring a workforce to either side of 5, 20, 50, 100 and 200.
const diverse_workers: List<Int> = [0, 0, 0, 1, 2, 3, 4, 5, 40, 170]

fn pick<T: Copy>(edit rng: random.Rng, choices: [T]) -> T { choices[rng.below(choices.size)] }

fn has_left(election: ModelElection, spot: Spot) -> Bool {
  election.events.has(:withdraws(spot)) or election.events.has(:resigns(spot))
}

// Mostly a member resigns, however they came by their seat, or someone without one withdraws. Now
// and then, any candidate at all does either.
fn next_event(edit rng: random.Rng, election: ModelElection) -> Event {
  members = election.possible_members()
  is_withdrawal = rng.below(3) == 0
  all = election.spots()
  possible = all.filter(spot => members.has(spot) != is_withdrawal and not has_left(election, spot))
  spot = pick(edit rng, if possible.is_empty() or rng.below(8) == 0 { all } else { possible })
  if is_withdrawal { :withdraws(spot) } else { :resigns(spot) }
}

// Up to four members, often some others who haven't left, and now and then any candidate at all.
fn absences(edit rng: random.Rng, election: ModelElection) -> List<Spot> {
  members = Set.of(election.possible_members())
  var absent = members.keys()
  rng.shuffle(edit absent)
  absent.truncate(rng.below(5))
  has_others = rng.below(2) == 0
  all = election.spots()
  for spot in all {
    if has_others and not members.has(spot) and not has_left(election, spot) and rng.below(3) == 0 {
      absent.insert(rng.below(absent.size + 1), spot)
    }
  }

  if rng.below(20) == 0 {
    list = pick(edit rng, Set.of(all.map(spot => spot.list)).keys())
    absent.push(pick(edit rng, all.filter(spot => spot.list == list)))
  }

  absent
}

pub fn random_list_election(edit rng: random.Rng) -> ModelElection {
  var slates = List<Slate>(), eligible = 0
  for list in 0..1 + rng.below(5) {
    votes = pick(edit rng, tallies[if list == 0 { 1 } else { 0 }..])
    mix = pick(edit rng, ["m", "mmw", "mmwwd", "w"])
    var genders = ""
    for _ in 0..1 + rng.below(6) { genders.push_char(Char(pick(edit rng, mix.bytes))) }
    if votes > 0 { eligible += genders.size }
    slates.push(Slate { votes, genders })
  }

  with_candidates(edit rng, eligible, :lists(slates))
}

// Up to 8 candidates in a majority election, who often have equal votes or none.
pub fn random_majority_election(edit rng: random.Rng) -> ModelElection {
  mix = pick(edit rng, ["m", "mmw", "mww", "mmwwd", "w"])
  pools: List<List<Int>> = [tallies, [0, 1, 1, 2], [9, 10, 10, 11, 12]]
  choices = pick(edit rng, pools)
  individuals = List.filled_by(1 + rng.below(8), _ => {
    Individual { votes: pick(edit rng, choices), gender: pick(edit rng, mix.bytes) }
  })

  most = individuals.map(each => each.votes).max() else panic("someone stands")
  ballots = most + pick(edit rng, [0, 0, 1, 6, 40])
  eligible = max(individuals.count(each => each.votes > 0), 1)
  with_candidates(edit rng, eligible, :majority(ballots, individuals))
}

// Short, mixed lists of about one seat each, with a minimum for women. A list often has nobody who
// can stand in, so the minimum and the quotients make one stand-in depend on the earlier ones.
pub fn random_meeting_election(edit rng: random.Rng) -> ModelElection {
  lists = 3 + rng.below(3)
  seats = lists - 1 + rng.below(2)
  rule: Rule = :fixed('w', 1 + rng.below(2))
  slates = List.filled_by(lists, _ => 10 + rng.below(9)).map(votes => {
    Slate { votes, genders: pick(edit rng, ["m", "w", "mm", "mw", "wm", "ww", "mmw", "wmw"]) }
  })

  var election = ModelElection {
    women: 60,
    men: 90,
    diverse: 0,
    seats,
    rule,
    contest: :lists(slates),
  }

  election.absent = absences(edit rng, election)
  election
}

// Makes up the rest of an election: its workforce, size and minimum, and who leaves or is absent.
fn with_candidates(edit rng: random.Rng, eligible: Int, take contest: Contest) -> ModelElection {
  seats = 1 + rng.below(min(eligible, 9))
  rule: Rule = match rng.below(9) {
    0 => :no_minimum
    1..=4 => :proportional
    else => :fixed(pick(edit rng, "wwwmd".bytes), rng.below(seats + 1))
  }

  var election = ModelElection {
    women: pick(edit rng, tallies),
    men: pick(edit rng, tallies),
    diverse: pick(edit rng, diverse_workers),
    seats: if rng.below(4) > 0 { seats } else { none },
    rule,
    contest,
  }

  for _ in 0..rng.below(7) { election.events.push(next_event(edit rng, election)) }
  election.absent = absences(edit rng, election)
  election
}

pub table gender_words(letter: u8) -> (Str, Str) {
  'w'  => ("woman", "women")
  'm'  => ("man", "men")
  else => ("diverse", "diverse")
}

fn candidate_line(election: ModelElection, spot: Spot) -> Text {
  "{gender_words(election.gender(spot)).0} {spot.name()}\n"
}

// The lines of one candidate in a majority election.
pub fn individual_lines(election: ModelElection, spot: Spot) -> Text {
  "{candidate_line(election, spot)}votes {election.votes_for(spot)}\n"
}

pub fn election_file(election: ModelElection) -> Text {
  var text = "workforce women {election.women}\nworkforce men {election.men}\n"
  if election.diverse > 0 { text.add("workforce diverse {election.diverse}\n") }
  if election.seats is some(seats) { text.add("seats {seats}\n") }
  text.add(match election.rule {
    :no_minimum => "minimum none\n"
    :proportional => "minimum proportional\n"
    :fixed(letter, seats) => "minimum {seats} {gender_words(letter).1}\n"
  })

  match election.contest {
    :lists(slates) => for spot in election.spots() {
      if spot.index == 0 {
        text.add("list List {spot.list}\nvotes {slates[spot.list].votes}\n")
      }

      text.add(candidate_line(election, spot))
    }
    :majority(ballots, _) => {
      text.add("majority\nballots {ballots}\n")
      for spot in election.spots() { text.add(individual_lines(election, spot)) }
    }
  }

  for spot in election.absent { text.add("absent {spot.name()}\n") }
  for event in election.events {
    text.add(match event {
      :resigns(spot) => "resigned {spot.name()}\n"
      :withdraws(spot) => "withdrawn {spot.name()}\n"
    })
  }

  text
}
