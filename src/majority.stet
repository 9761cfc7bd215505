// § 22 WO: fills the seats of a majority election, the minimum's first.
import ./council { Council }
import ./election { Gender, Guarantee, Seats }
import ./ranking { Contender, Draw, Ranking, award, refuse_unneeded, strongest_first }

// Those who are waiting, in the order entered. A quotient here is just the candidate's votes.
fn contenders_of(council: Council, wanted: Gender?) -> List<Contender> {
  var contenders = List<Contender>()
  for id, person in council.people {
    if person.can_step_in(wanted) {
      contenders.push(Contender { id, name: person.name, quotient: person.quotient() })
    }
  }

  contenders
}

// The ranking has the protected gender's candidates. Its tie needed no draw unless `is_by_draw`.
pub data Reservation { guarantee: Guarantee, ranking: Ranking, is_by_draw: Bool }

// Gives the minimum's seats to the protected gender's candidates with the most votes.
pub fn reserve_seats(
  edit council: Council,
  guarantee: Guarantee,
  seats: Seats,
  draw: Draw?,
) -> Reservation {
  contenders = contenders_of(council, guarantee.gender)
  places = min(guarantee.seats, contenders.size)
  var ranking = Ranking { order: strongest_first(contenders, none), places }

  // All who are tied are elected anyway if there's a seat for everyone with that many votes or
  // more.
  is_by_draw = ranking.deciding_tie() is some(tie)
    and council.people.count(person => not tie.beats(person.quotient())) > seats
  if is_by_draw {
    ranking = award(:reserved, contenders, places, draw)
  } else {
    refuse_unneeded(draw)
  }

  council.seat(ranking.winners())
  Reservation { guarantee, ranking, is_by_draw }
}

// Gives the seats that are still open to those with the most votes, of any gender.
pub fn fill_seats(edit council: Council, seats: Seats, draw: Draw?) -> Ranking {
  ranking = award(:seats, contenders_of(council, none), seats - council.seats_filled(), draw)
  council.seat(ranking.winners())
  ranking
}
