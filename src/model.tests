// A slow model of the count that follows the statute one seat at a time, and shares no code with
// the program. It draws lots at every tie, deciding or not, and follows each way they can fall.

// Genders are the letters w, m and d.
pub type Rule = no_minimum | proportional | fixed(u8, Int)

pub data ModelElection {
  women: Int,
  men: Int,
  diverse: Int,
  seats: Int?,
  rule: Rule,
  contest: Contest,
  events: List<Event> = [],
  absent: List<Spot> = [],
}

// Who stands, and the votes that they got.
pub type Contest = lists(List<Slate>) | majority(ballots: Int, individuals: List<Individual>)

// A list, with a letter for each candidate in order.
pub data Slate { votes: Int, genders: Text }

pub data Individual { votes: Int, gender: u8 }

// What happens after the election.
pub type Event = resigns(Spot) | withdraws(Spot)

// A candidate, by their place in the contest. An individual's `list` is always 0.
pub data Spot { list: Int, index: Int }

pub fn Spot.name(self) -> Text { "{"ABCDE"[@list..@list + 1]}{@index + 1}" }

// One way in which the lots have fallen so far.
data World {
  protected: u8 = '-',
  minimum: Int = 0,
  seated: List<Spot> = [],
  gone: List<Spot> = [],  // Those who have resigned or withdrawn.
  quotients_used: List<Int> = [],
  successor_of: Map<Spot, Spot> = Map(),
  is_refused: Bool = false,
  history: Text = "",
}

// Every divisor up to 12 goes into 27,720, so these values are exact.
pub fn value(tally: Int, divisor: Int) -> Int {
  require divisor <= 12

  tally * 27_720 / divisor
}

fn all_highest<T: Copy>(items: [T], score: fn(T) -> Int) -> List<T> {
  items.filter(item => items.all(other => score(other) <= score(item)))
}

fn branch(worlds: [World], step: fn(World) -> List<World>) -> List<World> {
  var next = List<World>()
  for world in worlds {
    for outcome in step(world) { next.push_unique(outcome) }
  }

  next
}

// Every candidate, in the order entered.
pub fn ModelElection.spots(self) -> List<Spot> {
  match @contest {
    :lists(slates) => {
      var spots = List<Spot>()
      for list, slate in slates {
        for index in 0..slate.genders.size { spots.push(Spot { list, index }) }
      }

      spots
    }
    :majority(_, individuals) => List.filled_by(individuals.size, index => Spot { list: 0, index })
  }
}

pub fn ModelElection.gender(self, spot: Spot) -> u8 {
  match @contest {
    :lists(slates) => slates[spot.list].genders[spot.index]
    :majority(_, individuals) => individuals[spot.index].gender
  }
}

pub fn ModelElection.votes_for(self, spot: Spot) -> Int {
  match @contest {
    :lists(slates) => slates[spot.list].votes
    :majority(_, individuals) => individuals[spot.index].votes
  }
}

// § 9 BetrVG, as far as the generated workforces go. It's 0 where there's no council.
pub fn ModelElection.size(self) -> Int {
  workers = @women + @men + @diverse
  @seats else match workers {
    0..=4 => 0
    5..=20 => 1
    21..=50 => 3
    51..=100 => 5
    101..=200 => 7
    201..=400 => 9
    else => panic("no generated workforce is this large")
  }
}

fn ModelElection.possible_minimums(self) -> List<World> {
  if @rule is :fixed(protected, minimum) { return [World { protected, minimum }] }
  if @rule is :no_minimum or @size() < 3 or @women == @men { return [World {}] }

  // A split is right if each side's last quotient is at least the other side's next.
  (fewer, more) = (min(@women, @men), max(@women, @men))
  var worlds = List<World>()
  for minimum in 0..@size() {
    rest = @size() - minimum
    if minimum > 0 and value(fewer, minimum) < value(more, rest + 1) { continue }
    if value(more, rest) < value(fewer, minimum + 1) { continue }
    worlds.push(World { protected: if @women < @men { 'w' } else { 'm' }, minimum })
  }

  worlds
}

// The first person waiting on each list that has votes and such a person. In a majority election,
// it's everyone with votes who is waiting.
fn World.next_up(self, election: ModelElection, only_protected: Bool) -> List<Spot> {
  var spots = election.spots().filter(spot => {
    election.votes_for(spot) > 0 and not @seated.has(spot) and not @gone.has(spot)
  })

  if only_protected { spots.retain(spot => election.gender(spot) == @protected) }
  if election.contest is :lists(_) { spots.dedup_by(spot => spot.list) }
  spots
}

fn World.seating(self, spot: Spot) -> World {
  World { ..self, seated: (@seated + [spot]).sorted_by(each => (each.list, each.index)) }
}

fn World.without(self, spot: Spot) -> World {
  World { ..self, seated: @seated.filter(each => each != spot) }
}

fn World.is_short(self, election: ModelElection) -> Bool {
  @seated.count(spot => election.gender(spot) == @protected) < @minimum
}

fn World.award_next_quotient(self, election: ModelElection, spots: [Spot]) -> List<World> {
  best = all_highest(spots, spot => value(election.votes_for(spot), @quotients_used[spot.list] + 1))
  best.map(spot => {
    var world = @seating(spot)
    world.quotients_used[spot.list] += 1
    world
  })
}

fn World.replace_weakest(self, election: ModelElection) -> List<World> {
  spots = @next_up(election, true)
  if not @is_short(election) or spots.is_empty() { return [self] }
  others = @seated.filter(spot => election.gender(spot) != @protected)
  var worlds = List<World>()
  for weakest in all_highest(others, spot => -value(election.votes_for(spot), spot.index + 1)) {
    if spots.first_where(spot => spot.list == weakest.list) is some(colleague) {
      worlds.push(@without(weakest).seating(colleague))
    } else {
      worlds.append(@without(weakest).award_next_quotient(election, spots))
    }
  }

  worlds
}

fn World.successors(self, election: ModelElection, member: Spot) -> List<Spot> {
  var spots = @next_up(election, @without(member).is_short(election))
  if spots.is_empty() { spots = @next_up(election, false) }
  if election.contest is :majority(..) {
    return all_highest(spots, spot => election.votes_for(spot))
  }

  if spots.first_where(spot => spot.list == member.list) is some(colleague) { return [colleague] }
  all_highest(spots, spot => {
    value(election.votes_for(spot), @seated.count(held => held.list == spot.list) + 1)
  })
}

fn World.noting(self, event: Str) -> World { World { ..self, history: "{@history}{event}; " } }

fn World.refusing(self) -> World { World { ..@noting("refused"), is_refused: true } }

fn names(spots: [Spot]) -> Text { spots.map(spot => spot.name()).join(" ") }

// Each way that the member's seat can be filled again, or else the world in which it stays empty.
fn World.vacate(self, election: ModelElection, member: Spot) -> List<World> {
  successors = @successors(election, member)
  left = World { ..@without(member), gone: @gone + [member] }
  if successors.is_empty() { return [left] }
  successors.map(spot => {
    var world = left.seating(spot)
    world.successor_of[member] = spot
    world
  })
}

fn World.successor_name(self, member: Spot) -> Text {
  @successor_of.get(member)?.name() else "nobody"
}

fn World.resign(self, election: ModelElection, member: Spot) -> List<World> {
  if not @seated.has(member) { return [@refusing()] }
  @vacate(election, member).map(world => world.noting(world.successor_name(member)))
}

fn World.withdraw(self, candidate: Spot) -> World {
  if @seated.has(candidate) or @gone.has(candidate) { return @refusing() }
  World { ..self, gone: @gone + [candidate] }
}

fn World.after(self, election: ModelElection, event: Event) -> List<World> {
  if @is_refused { return [self] }
  match event {
    :resigns(member) => @resign(election, member)
    :withdraws(candidate) => [@withdraw(candidate)]
  }
}

// Each way to fill the absent members' seats, as the stand-ins in the order of the lines.
fn World.meetings(self, election: ModelElection) -> List<Text> {
  is_repeated = Set.of(election.absent).size < election.absent.size
  if is_repeated or election.absent.any(spot => @gone.has(spot)) { return ["refused; "] }
  turns = election.absent
    .filter(spot => @seated.has(spot))
    .sorted_by(spot => @minimum > 0 and election.gender(spot) == @protected)
  others = election.absent.filter(spot => not @seated.has(spot))
  var meetings: List<World> = [World { ..self, gone: @gone + others }]
  for member in turns {
    meetings = branch(meetings, world => world.vacate(election, member))
  }

  meetings.map(meeting => {
    election.absent
      .map(spot => if turns.has(spot) { "{meeting.successor_name(spot)}; " } else { "none; " })
      .join("")
  })
}

fn World.endings(self, election: ModelElection) -> List<Text> {
  if @is_refused { return [@history] }
  outlook = @seated.map(spot => "{spot.name()}>{names(@successors(election, spot))}").join(", ")
  @meetings(election).map(stand_ins => @noting(outlook).history + stand_ins)
}

// Seats one more by their votes, if anyone is left.
fn World.seat_most_votes(self, election: ModelElection, only_protected: Bool) -> List<World> {
  best = all_highest(@next_up(election, only_protected), spot => election.votes_for(spot))
  if best.is_empty() { [self] } else { best.map(spot => @seating(spot)) }
}

fn World.fill_other_seats(self, election: ModelElection) -> List<World> {
  var worlds: List<World> = [self]
  for _ in @seated.size..election.size() {
    worlds = branch(worlds, world => world.seat_most_votes(election, false))
  }

  worlds
}

fn World.elect_by_majority(self, election: ModelElection) -> List<World> {
  var worlds: List<World> = [self]
  for _ in 0..@minimum {
    worlds = branch(worlds, world => world.seat_most_votes(election, true))
  }

  // If all who could get a reserved seat are elected however the lots fall, there's no draw, and
  // the seats go to those entered first.
  hopefuls = worlds.flat_map(world => world.seated)
  endings = branch(worlds, world => world.fill_other_seats(election))
  if endings.all(ending => hopefuls.all(spot => ending.seated.has(spot))) {
    worlds.sort_by(world => names(world.seated))
    worlds.truncate(1)
  }

  if @minimum > 0 {
    worlds = worlds.map(world => world.noting(names(world.seated)))
  }

  branch(worlds, world => world.fill_other_seats(election))
}

fn World.elect_by_lists(self, election: ModelElection, slates: [Slate]) -> List<World> {
  var worlds: List<World> = [World { ..self, quotients_used: slates.map(_ => 0) }]
  for _ in 0..election.size() {
    worlds =
      branch(worlds, world => world.award_next_quotient(election, world.next_up(election, false)))
  }

  worlds = worlds.map(world => world.noting(names(world.seated)))
  for _ in 0..election.size() {
    worlds = branch(worlds, world => world.replace_weakest(election))
  }

  worlds
}

fn ModelElection.final_worlds(self) -> List<World> {
  seats = @size()
  uncounted = World {}
  eligible = @spots().count(spot => @votes_for(spot) > 0)
  if seats == 0 or seats > eligible { return [uncounted.refusing()] }
  if @rule is :fixed(_, minimum) and minimum > seats {
    return [uncounted.noting("{seats}").refusing()]
  }

  var worlds = @possible_minimums().map(world => world.noting("{seats}").noting("{world.minimum}"))
  worlds = branch(worlds, world => {
    match @contest {
      :lists(slates) => world.elect_by_lists(self, slates)
      :majority(..) => world.elect_by_majority(self)
    }
  })

  worlds = worlds.map(world => world.noting(names(world.seated)))
  for event in @events { worlds = branch(worlds, world => world.after(self, event)) }
  worlds
}

// Those who hold a seat in the end, for each way that the lots can fall.
pub fn ModelElection.possible_members(self) -> List<Spot> {
  @final_worlds().flat_map(world => world.seated)
}

// Each different course that the count can take, as the outcomes of its stages.
pub fn ModelElection.histories(self) -> List<Text> {
  var histories = @final_worlds().flat_map(world => world.endings(self)).sorted()
  histories.dedup()
  histories
}
