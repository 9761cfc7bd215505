// § 22 WO: fills the seats of a majority election, the minimum's first.
part proofs/votes

import ./council { Council, Person, are_candidates_of }
import ./election { Election, Gender, Guarantee, Seats }
import ./ranking { Contender, Draw, Ranking, award, refuse_unneeded, strongest_first }
import ./ranking { is_drawn_over }

// Everyone is alone on a list with their own name, so its votes are theirs.
pub spec fn stand_alone(people: [Person]) -> Bool {
  every person in people { person.list == person.name and person.position == 1 }
}

// The protected gender has no seat to spare, and the member is of it and the other isn't.
spec fn is_needed(council: Council, guarantee: Guarantee?, member: Person, other: Person) -> Bool {
  guarantee is some(Guarantee { gender, seats })
    and member.gender == gender
    and other.gender != gender
    and council.seats_held_by(gender) <= seats
}

// Nobody holds a seat while someone with more votes is waiting, unless the minimum needs them.
pub spec fn follows_votes(council: Council, guarantee: Guarantee?) -> Bool {
  every member in council.people {
    every other in council.people {
      if member.is_seated()
          and other.standing is :waiting
          and other.list_votes > member.list_votes {
        is_needed(council, guarantee, member, other)
      }
    }
  }
}

// Nobody holds a seat while someone with equal votes is waiting, unless the minimum needs them or
// they won a draw. That's a draw against the other, unless it was for a seat that's closed to them.
spec fn follows_draws(
  council: Council,
  guarantee: Guarantee?,
  reserved: Draw?,
  open: Draw?,
) -> Bool {
  every member in council.people {
    every other in council.people {
      if member.is_seated()
          and other.standing is :waiting
          and other.list_votes == member.list_votes {
        is_needed(council, guarantee, member, other)
          or is_drawn_over(open, member.name, other.name)
          or (guarantee?.gender == member.gender
            and reserved is some(lots)
            and lots.won.has(member.name)
            and (other.gender != member.gender or lots.lost.has(other.name)))
      }
    }
  }
}

// All that holds of the council that a majority election gives.
pub spec fn is_elected_by_majority(
  council: Council,
  election: Election,
  seats: Int,
  guarantee: Guarantee?,
) -> Bool {
  are_candidates_of(council.people, election.lists)
    and stand_alone(council.people)
    and council.seats_filled() == seats
    and council.has_nobody_struck_off()
    and (if guarantee is some(promised) { council.honors(promised) })
    and follows_votes(council, guarantee)
    and follows_draws(council, guarantee, election.draws.get(:reserved), election.draws.get(:seats))
}

// They're all those who can step in, once each, with their own names and votes.
spec fn are_contenders(council: Council, wanted: Gender?, contenders: [Contender]) -> Bool {
  (every each in contenders {
    council.people.get(each.id) is some(person)
      and person.can_step_in(wanted)
      and each.name == person.name
      and each.quotient == person.quotient()
  })
    and contenders.all_distinct(each => each.id)
    and every id, person in council.people {
      if person.can_step_in(wanted) { contenders.any(each => each.id == id) }
    }
}

// Those who are waiting, in the order entered. A quotient here is just the candidate's votes.
fn contenders_of(council: Council, wanted: Gender?) -> List<Contender> {
  claim are_contenders(council, wanted, result)

  var contenders = List<Contender>()
  for id, person in council.people {
    if person.can_step_in(wanted) {
      contenders.push(Contender { id, name: person.name, quotient: person.quotient() })
    }
  }

  contenders
}

spec fn with_at_least(council: Council, votes: Int) -> Int {
  council.people.count(person => person.list_votes >= votes)
}

// Only the minimum's seats are filled, by the protected gender's candidates with the most votes. A
// tie among them went by the draw, unless there's a seat for everyone with that many votes or more.
pub spec fn has_reserved(council: Council, guarantee: Guarantee?, seats: Int, draw: Draw?) -> Bool {
  some(promised) = guarantee else return every person in council.people { not person.is_seated() }
  council.honors(promised)
    and council.seats_held_by(promised.gender) <= promised.seats
    and every member in council.people {
      if member.is_seated() {
        member.gender == promised.gender and every other in council.people {
          if other.can_step_in(promised.gender) {
            member.list_votes > other.list_votes
              or (member.list_votes == other.list_votes
                and (is_drawn_over(draw, member.name, other.name)
                  or with_at_least(council, other.list_votes) <= seats))
          }
        }
      }
    }
}

// The ranking has the protected gender's candidates. Its tie needed no draw unless `is_by_draw`.
pub data Reservation { guarantee: Guarantee, ranking: Ranking, is_by_draw: Bool }

// Gives the minimum's seats to the protected gender's candidates with the most votes.
pub fn reserve_seats(
  edit council: Council,
  guarantee: Guarantee,
  seats: Seats,
  draw: Draw?,
) -> Reservation {
  proved require stand_alone(council.people)
  proved require every person in council.people { person.standing is :waiting }
  claim council.has_people_of(old council) and council.has_nobody_struck_off()
  claim if succeeds {
    result.guarantee == guarantee and has_reserved(council, guarantee, seats, draw)
  }

  contenders = contenders_of(council, guarantee.gender)
  places = min(guarantee.seats, contenders.size)
  var ranking = Ranking { order: strongest_first(contenders, none), places }

  // All who are tied are elected anyway if there's a seat for everyone with that many votes.
  is_by_draw = ranking.deciding_tie() is some(tie)
    and council.people.count(person => person.list_votes >= tie.tally) > seats
  if is_by_draw {
    ranking = award(:reserved, contenders, places, draw)
  } else {
    refuse_unneeded(draw)
  }

  spec before = council
  proof ranked_by_votes(council, guarantee.gender, contenders, ranking.order)
  council.seat(ranking.winners())
  proof reservation_is_right(before, council, guarantee, seats, ranking, draw)
  Reservation { guarantee, ranking, is_by_draw }
}

// Whoever gains a seat has more votes than anyone left waiting, or as many and won the draw against
// them.
pub spec fn seats_most_votes(before: Council, after: Council, draw: Draw?) -> Bool {
  after.has_people_of(before) and every id, member in after.people {
    if member.standing != before.people[id].standing {
      before.people[id].standing is :waiting
        and member.is_seated()
        and every other in after.people {
          if other.standing is :waiting {
            member.list_votes > other.list_votes
              or (member.list_votes == other.list_votes
                and is_drawn_over(draw, member.name, other.name))
          }
        }
    }
  }
}

// Gives the seats that are still open to those with the most votes, of any gender.
pub fn fill_open_seats(edit council: Council, seats: Seats, draw: Draw?) -> Ranking {
  proved require stand_alone(council.people)
  claim if succeeds {
    council.seats_filled() == seats and seats_most_votes(old council, council, draw)
  }

  contenders = contenders_of(council, none)
  ranking = award(:seats, contenders, seats - council.seats_filled(), draw)
  council.seat(ranking.winners())
  ranking
}
