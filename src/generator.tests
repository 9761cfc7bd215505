// Generates elections for the model, and writes them as files for the program.
import random
import ./model { Event, ModelElection, Poll, Rule, Spot }

// Most of these share quotients, so that ties are common.
const tallies: List<Int> = [0, 6, 6, 12, 12, 18, 24, 24, 25, 36, 60]

// With the tallies, these bring a workforce to either side of 5, 20, 50, 100 and 200.
const diverse_workers: List<Int> = [0, 0, 0, 1, 2, 3, 4, 5, 40, 170]

fn pick<T: Copy>(edit rng: random.Rng, choices: [T]) -> T { choices[rng.below(choices.size)] }

fn has_left(election: ModelElection, spot: Spot) -> Bool {
  election.events.has(:withdraws(spot)) or election.events.has(:resigns(spot))
}

// Mostly a member resigns, however they came by their seat, or someone without one withdraws. Now
// and then, any candidate at all does either.
fn next_event(edit rng: random.Rng, election: ModelElection) -> Event {
  members = election.possible_members()
  var possible = List<Event>(), all = List<Event>()
  is_withdrawal = rng.below(3) == 0
  for list, genders in election.genders {
    for index in 0..genders.size {
      spot = Spot { list, index }
      event: Event = if is_withdrawal { :withdraws(spot) } else { :resigns(spot) }
      if members.has(spot) != is_withdrawal and not has_left(election, spot) {
        possible.push(event)
      }

      all.push(event)
    }
  }

  if possible.is_empty() or rng.below(8) == 0 {
    pick(edit rng, all)
  } else {
    pick(edit rng, possible)
  }
}

// Up to four members, often some others who haven't left, and now and then any candidate at all.
fn absences(edit rng: random.Rng, election: ModelElection) -> List<Spot> {
  members = Set.of(election.possible_members())
  var absent = members.keys()
  rng.shuffle(edit absent)
  absent.truncate(rng.below(5))
  has_others = rng.below(2) == 0
  for list, genders in election.genders {
    for index in 0..genders.size {
      spot = Spot { list, index }
      if has_others
          and not members.has(spot)
          and not has_left(election, spot)
          and rng.below(3) == 0 {
        absent.insert(rng.below(absent.size + 1), spot)
      }
    }
  }

  if rng.below(20) == 0 {
    list = rng.below(election.genders.size)
    absent.push(Spot { list, index: rng.below(election.genders[list].size) })
  }

  absent
}

pub fn random_list_election(edit rng: random.Rng) -> ModelElection {
  var votes = List<Int>(), genders = List<Text>(), eligible = 0
  for list in 0..1 + rng.below(5) {
    votes.push(pick(edit rng, tallies[if list == 0 { 1 } else { 0 }..]))
    mix = pick(edit rng, ["m", "mmw", "mmwwd", "w"])
    var letters = ""
    for _ in 0..1 + rng.below(6) { letters.push_char(Char(pick(edit rng, mix.bytes))) }
    if votes[list] > 0 { eligible += letters.size }
    genders.push(letters)
  }

  with_candidates(edit rng, eligible, votes, genders, none)
}

// Up to 8 candidates in a majority election, who often have equal votes or none.
pub fn random_majority_election(edit rng: random.Rng) -> ModelElection {
  mix = pick(edit rng, ["m", "mmw", "mww", "mmwwd", "w"])
  pools: List<List<Int>> = [tallies, [0, 1, 1, 2], [9, 10, 10, 11, 12]]
  choices = pick(edit rng, pools)
  var votes = List<Int>(), letters = ""
  for _ in 0..1 + rng.below(8) {
    votes.push(pick(edit rng, choices))
    letters.push_char(Char(pick(edit rng, mix.bytes)))
  }

  ballots =
    votes.max().map(most => most + pick(edit rng, [0, 0, 1, 6, 40])) else panic("someone stands")
  eligible = max(votes.count(each => each > 0), 1)
  with_candidates(edit rng, eligible, [], [letters], Poll { ballots, votes })
}

// Short, mixed lists of about one seat each, with a minimum for women. A list often has nobody who
// can stand in, so the minimum and the quotients make one stand-in depend on the earlier ones.
pub fn random_meeting_election(edit rng: random.Rng) -> ModelElection {
  lists = 3 + rng.below(3)
  seats = lists - 1 + rng.below(2)
  var election = ModelElection {
    women: 60,
    men: 90,
    diverse: 0,
    seats,
    rule: :fixed('w', 1 + rng.below(2)),
    votes: List.filled_by(lists, _ => 10 + rng.below(9)),
    genders: List.filled_by(
      lists,
      _ => "{pick(edit rng, ["m", "w", "mm", "mw", "wm", "ww", "mmw", "wmw"])}",
    ),
    events: [],
  }

  election.absent = absences(edit rng, election)
  election
}

// Makes up the rest of an election: its workforce, size and minimum, and who leaves or is absent.
fn with_candidates(
  edit rng: random.Rng,
  eligible: Int,
  take votes: List<Int>,
  take genders: List<Text>,
  take poll: Poll?,
) -> ModelElection {
  seats = 1 + rng.below(min(eligible, 9))
  rule: Rule = match rng.below(9) {
    0 => :no_minimum
    1..=4 => :proportional
    else => :fixed(pick(edit rng, "wwwmd".bytes), rng.below(seats + 1))
  }

  var election = ModelElection {
    women: pick(edit rng, tallies),
    men: pick(edit rng, tallies),
    diverse: pick(edit rng, diverse_workers),
    seats: if rng.below(4) > 0 { seats } else { none },
    rule,
    votes,
    genders,
    events: [],
    poll,
  }

  for _ in 0..rng.below(7) { election.events.push(next_event(edit rng, election)) }
  election.absent = absences(edit rng, election)
  election
}

pub table gender_words(letter: u8) -> (Str, Str) {
  'w'  => ("woman", "women")
  'm'  => ("man", "men")
  else => ("diverse", "diverse")
}

fn candidate_line(election: ModelElection, spot: Spot) -> Text {
  "{gender_words(election.gender(spot)).0} {spot.name()}\n"
}

// The lines of one candidate in a majority election.
pub fn individual_lines(election: ModelElection, index: Int) -> Text {
  spot = Spot { list: 0, index }
  "{candidate_line(election, spot)}votes {election.votes_for(spot)}\n"
}

pub fn election_file(election: ModelElection) -> Text {
  var text = "workforce women {election.women}\nworkforce men {election.men}\n"
  if election.diverse > 0 { text.add("workforce diverse {election.diverse}\n") }
  if election.seats is some(seats) { text.add("seats {seats}\n") }
  text.add(match election.rule {
    :no_minimum => "minimum none\n"
    :proportional => "minimum proportional\n"
    :fixed(letter, seats) => "minimum {seats} {gender_words(letter).1}\n"
  })

  for list, votes in election.votes {
    text.add("list List {list}\nvotes {votes}\n")
    for index in 0..election.genders[list].size {
      text.add(candidate_line(election, Spot { list, index }))
    }
  }

  if election.poll is some(poll) {
    text.add("majority\nballots {poll.ballots}\n")
    for index in 0..poll.votes.size { text.add(individual_lines(election, index)) }
  }

  for spot in election.absent { text.add("absent {spot.name()}\n") }
  for event in election.events {
    text.add(match event {
      :resigns(spot) => "resigned {spot.name()}\n"
      :withdraws(spot) => "withdrawn {spot.name()}\n"
    })
  }

  text
}
