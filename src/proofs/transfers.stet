// Why the seats that `substitute` passes on one at a time end up with the winners of the ranking
// that `rank_transfers` made beforehand. `vacated` has the list of each member who is still to go.
part of substitution

spec fn vacated_lists(council: Council, members: [Contender]) -> [Text] {
  members.map(member => council.people.get(member.id)?.list else "")
}

spec fn waiting_on(people: [Person], gender: Gender, list: Str) -> Int {
  people.count(person => person.can_step_in(gender) and person.list == list)
}

// The most seats that the list can end up with. No substitution changes that.
spec fn ceiling(council: Council, gender: Gender, vacated: [Text], list: Text) -> Int {
  council.seats_of(list) + waiting_on(council.people, gender, list) - vacated.count_of(list)
}

spec fn count_beyond(contenders: [Contender], list: Str, seats: Int) -> Int {
  contenders.count(each => each.name == list and each.quotient.divisor > seats)
}

spec fn is_unused_quotient(council: Council, contender: Contender) -> Bool {
  council.people.get(contender.id) is some(person)
    and contender.name == person.list
    and contender.quotient.tally == person.list_votes
    and contender.quotient.divisor > council.seats_of(person.list)
}

// What `rank_transfers` works out, and from what.
data Plan { start: Council, gender: Gender, vacated: List<Text>, ranking: Ranking, draw: Draw? }

// It ranks each list's unused quotients up to its ceiling, and as many lose as will be left
// waiting.
spec fn Plan.is_sound(self) -> Bool {
  opaque
  @ranking.losers().size == @start.waiting_of(@gender) - @vacated.size
    and @ranking.is_settled_by(@draw)
    and (every each in @ranking.order {
      is_unused_quotient(@start, each)
        and each.quotient.divisor <= ceiling(@start, @gender, @vacated, each.name)
    })
    and every list: Text {
      every seats: Int {
        if seats >= @start.seats_of(list) {
          count_beyond(@ranking.order, list, seats)
            == max(ceiling(@start, @gender, @vacated, list) - seats, 0)
        }
      }
    }
}

// The quotient that gives the person's list its nth seat.
spec fn quotient_for(person: Person, nth: Divisor) -> Contender {
  quotient = Quotient { tally: person.list_votes, divisor: nth }
  Contender { id: 0, name: person.list, quotient }
}

// With `left` members still to go, no list has gained a seat that the ranking denies it.
spec fn Plan.is_followed(self, now: Council, left: Int) -> Bool {
  opaque
  0 <= left <= @vacated.size
    and now.has_people_of(@start)
    and now.waiting_of(@gender) == @ranking.losers().size + left
    and (every list: Text {
      ceiling(now, @gender, @vacated[..left], list) == ceiling(@start, @gender, @vacated, list)
        and (waiting_on(now.people, @gender, list) == 0
          or now.seats_of(list) >= @start.seats_of(list))
    })
    and every person in @start.people {
      if now.seats_of(person.list) > @start.seats_of(person.list) {
        @outranks_losers(quotient_for(person, now.seats_of(person.list)))
      }
    }
}

spec fn Plan.outranks_losers(self, contender: Contender) -> Bool {
  every loser in @ranking.losers() { outranks(contender, loser, @draw) }
}

proof fn counts_are_equal(fewer: [Text], more: [Text]) {
  require fewer.size == more.size
  require every name: Text { fewer.count_of(name) <= more.count_of(name) }
  claim every name: Text { fewer.count_of(name) == more.count_of(name) }

  if fewer.size > 0 {
    if more.find_where(name => name == fewer[0]) is some(at) {
      counts_are_equal(fewer[1..], more.without(at))
    }
  }
}

spec fn waiting_lists(people: [Person], gender: Gender) -> [Text] {
  claim result.size == people.count(person => person.can_step_in(gender))
  claim every list: Text { result.count_of(list) == waiting_on(people, gender, list) }

  people.filter(person => person.can_step_in(gender)).map(person => person.list)
}

spec fn names_of(contenders: [Contender]) -> [Text] {
  claim result.size == contenders.size
  claim every list: Text { result.count_of(list) == count_beyond(contenders, list, 0) }

  contenders.map(each => each.name)
}

// If a seat has to leave its list, one of the winning quotients is still unused. Otherwise no list
// would have more people waiting than vacancies and losers, and as the totals agree, none fewer.
proof fn a_winner_is_left(plan: Plan, now: Council, left: Int, member: Person) {
  require plan.is_sound(), plan.is_followed(now, left), left > 0
  require member.list == plan.vacated[left - 1],
    waiting_on(now.people, plan.gender, member.list) == 0

  spec is_left = any winner in plan.ranking.winners() {
    winner.quotient.divisor > now.seats_of(winner.name)
  }

  claim is_left

  if not is_left {
    waiting = waiting_lists(now.people, plan.gender)
    places = plan.vacated[..left] + names_of(plan.ranking.losers())
    prove every list: Text { waiting.count_of(list) <= places.count_of(list) } by {
      seats = now.seats_of(list)

      // With no winner left, all of the list's unused quotients are losers.
      prove count_beyond(plan.ranking.winners(), list, seats) == 0
      prove count_beyond(plan.ranking.order, list, seats)
        == count_beyond(plan.ranking.losers(), list, seats)
      prove count_beyond(plan.ranking.losers(), list, seats)
        <= count_beyond(plan.ranking.losers(), list, 0)
    }

    counts_are_equal(waiting, places)
    prove places.count_of(member.list) > 0
  }
}

// The best offer is at least as strong as that winner's list's, which is at least the winner's.
proof fn best_offer_outranks_losers(
  plan: Plan,
  now: Council,
  left: Int,
  member: Person,
  offers: [Contender],
) {
  require plan.is_sound(), plan.is_followed(now, left), left > 0
  require member.list == plan.vacated[left - 1],
    waiting_on(now.people, plan.gender, member.list) == 0
  require offers.size > 0, now.are_all_offers(offers, plan.gender)
  require every offer in offers { is_not_behind(offers[0], offer, plan.draw) }
  claim plan.outranks_losers(quotient_for(now.people[offers[0].id], offers[0].quotient.divisor))

  a_winner_is_left(plan, now, left, member)
  if plan.ranking.winners().first_where(each => each.quotient.divisor > now.seats_of(each.name))
      is some(winner) {
    prove waiting_on(now.people, plan.gender, winner.name) > 0
    prove offers.any(each => each.name == winner.name)
    if offers.first_where(each => each.name == winner.name) is some(offer) {
      prove offer.quotient.tally == winner.quotient.tally
      prove is_not_behind(offer, winner, plan.draw)
      prove every loser in plan.ranking.losers() { outranks(offers[0], loser, plan.draw) } by {
        rank_carries_over(offer, winner, loser, plan.draw)
        rank_carries_over(offers[0], offer, loser, plan.draw)  // And from that offer to the best.
      }
    }
  }
}

proof fn handover_follows_plan(
  plan: Plan,
  before: Council,
  after: Council,
  left: Int,
  outgoing: Size,
  incoming: Size,
) {
  require left >= 0, plan.is_followed(before, left + 1), left < plan.vacated.size
  require outgoing < before.people.size, incoming < before.people.size

  spec member = before.people[outgoing]
  spec newcomer = before.people[incoming]

  require member.is_seated(), member.gender != plan.gender, member.list == plan.vacated[left]
  require newcomer.can_step_in(plan.gender)
  require after.people
    == before.people
      .with_item_at(outgoing, Person { ..member, standing: :waiting })
      .with_item_at(incoming, Person { ..newcomer, standing: :seated })
  require newcomer.list == member.list
    or (waiting_on(before.people, plan.gender, member.list) == 0
      and plan.outranks_losers(quotient_for(newcomer, before.seats_of(newcomer.list) + 1)))

  claim plan.is_followed(after, left)

  prove every list: Text {
    after.seats_of(list)
      == before.seats_of(list) - Int(list == member.list) + Int(list == newcomer.list)
  }

  prove every list: Text {
    waiting_on(after.people, plan.gender, list)
      == waiting_on(before.people, plan.gender, list) - Int(list == newcomer.list)
  }

  prove every person in plan.start.people {
    if person.list == newcomer.list { person.list_votes == newcomer.list_votes }
  }
}

// A list that held a seat by a losing quotient would have to outrank itself.
proof fn losers_stay_unused(plan: Plan, now: Council, left: Int) {
  require plan.is_sound(), plan.is_followed(now, left)
  claim every loser in plan.ranking.losers() {
    loser.quotient.divisor > now.seats_of(loser.name)
  } by {
    prove if loser.quotient.divisor <= now.seats_of(loser.name) {
      outranks(
        quotient_for(plan.start.people[loser.id], now.seats_of(loser.name)),
        loser,
        plan.draw,
      )
    }
  }
}

// In the end, each list has as many losers as people waiting, so its next quotient is one of them.
proof fn next_quotient_lost(plan: Plan, end: Council, list: Text) {
  require plan.is_sound(), plan.is_followed(end, 0), waiting_on(end.people, plan.gender, list) > 0

  spec losers = plan.ranking.losers()
  claim any loser in losers {
    loser.name == list and loser.quotient.divisor == end.seats_of(list) + 1
  }

  losers_stay_unused(plan, end, 0)
  prove every name: Text {
    count_beyond(losers, name, 0) <= waiting_on(end.people, plan.gender, name)
  } by {
    seats = max(end.seats_of(name), plan.start.seats_of(name))
    prove count_beyond(losers, name, 0) == count_beyond(losers, name, seats)
  }

  counts_are_equal(names_of(losers), waiting_lists(end.people, plan.gender))
  next = end.seats_of(list) + 1
  prove count_beyond(losers, list, next) <= count_beyond(plan.ranking.order, list, next)
  prove count_beyond(losers, list, next) < count_beyond(losers, list, 0)
}

proof fn plan_is_carried_out(plan: Plan, end: Council) {
  require plan.is_sound(), plan.is_followed(end, 0)
  claim passes_by_highest_quotients(plan.start, end, plan.gender, plan.draw)

  prove every other in end.people {
    every person in plan.start.people {
      if other.can_step_in(plan.gender)
          and end.seats_of(person.list) > plan.start.seats_of(person.list) {
        holds_seat_against(end, person, other, plan.draw)
      }
    }
  } by {
    next_quotient_lost(plan, end, other.list)
    if plan.ranking.losers().first_where(
      each => each.name == other.list and each.quotient.divisor == end.seats_of(other.list) + 1
    ) is some(loser) {
      prove loser.quotient.tally == other.list_votes
      prove outranks(quotient_for(person, end.seats_of(person.list)), loser, plan.draw)
    }
  }
}
