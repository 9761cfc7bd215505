// Why giving the seats to the highest quotients of women and men leaves neither with a right to one
// of the other's seats.
part of minimum

spec fn are_quotients_of(
  contenders: [Contender],
  gender: Gender,
  workers: Int,
  seats: Int,
) -> Bool {
  contenders.size == seats + 1 and every at, each in contenders {
    each.id == Int(gender)
      and each.name == gender.plural
      and each.quotient.tally == workers
      and each.quotient.divisor == at + 1
  }
}

spec fn seats_won(shares: Ranking, gender: Gender) -> Int {
  shares.winners().count(winner => winner.id == Int(gender))
}

spec fn are_different(contenders: [Contender]) -> Bool {
  every j in 0..contenders.size {
    every i in 0..j {
      contenders[i].id != contenders[j].id
        or contenders[i].quotient.divisor != contenders[j].quotient.divisor
    }
  }
}

// A gender that won n seats won one by a divisor of n or more.
proof fn a_late_quotient_won(shares: Ranking, gender: Gender) {
  require are_different(shares.order), seats_won(shares, gender) > 0

  spec goal = any winner in shares.winners() {
    winner.id == Int(gender) and winner.quotient.divisor >= seats_won(shares, gender)
  }

  claim goal

  if not goal {
    own = shares.winners().filter(winner => winner.id == Int(gender))
    pigeonhole_in_range(own, each => each.quotient.divisor, 1, seats_won(shares, gender))
  }
}

// It lost with one of its first n + 1 quotients.
proof fn an_early_quotient_lost(own: [Contender], side: Side, shares: Ranking) {
  require are_quotients_of(own, side.gender, side.workers, shares.places)
  require side.seats == seats_won(shares, side.gender), side.seats < shares.places

  spec goal = any at in 0..side.seats + 1 { not shares.winners().has(own[at]) }
  claim goal

  if not goal {
    won = shares.winners().filter(winner => winner.id == Int(side.gender))
    pigeonhole(own[..side.seats + 1], each => each, won)
  }
}

spec fn is_fairly_ranked(shares: Ranking, draw: Draw?) -> Bool {
  every winner in shares.winners() {
    every loser in shares.losers() {
      lead(winner, loser) > 0
        or (lead(winner, loser) == 0 and is_drawn_over(draw, winner.name, loser.name))
    }
  }
}

proof fn side_holds(
  ours: [Contender],
  side: Side,
  theirs: [Contender],
  other: Side,
  shares: Ranking,
  draw: Draw?,
) {
  require are_quotients_of(ours, side.gender, side.workers, shares.places)
  require are_quotients_of(theirs, other.gender, other.workers, shares.places)
  require side.seats == seats_won(shares, side.gender),
    other.seats == seats_won(shares, other.gender)
  require side.seats + other.seats == shares.places
  require are_different(shares.order), is_fairly_ranked(shares, draw)
  require every each in shares.order {
    if each.id == Int(side.gender) { ours.has(each) }
  }

  require every each in theirs { shares.order.has(each) }
  claim side.holds_against(other, draw)

  if side.seats > 0 {
    a_late_quotient_won(shares, side.gender)
    an_early_quotient_lost(theirs, other, shares)
    if shares.winners().first_where(
      each => each.id == Int(side.gender) and each.quotient.divisor >= side.seats
    ) is some(winner)
        and theirs[..other.seats + 1].first_where(each => not shares.winners().has(each))
          is some(loser) {
      prove shares.losers().has(loser)
      prove winner.quotient.tally == side.workers and loser.quotient.tally == other.workers
      prove side.workers * (other.seats + 1) - other.workers * side.seats >= lead(winner, loser)
    }
  }
}

proof fn winners_are_proportional(
  women: [Contender],
  men: [Contender],
  workforce: Workforce,
  shares: Ranking,
  draw: Draw?,
) {
  require are_quotients_of(women, :woman, workforce.women, shares.places)
  require are_quotients_of(men, :man, workforce.men, shares.places)
  require is_permutation(shares.order, women + men), is_fairly_ranked(shares, draw)

  spec hers = Side { gender: :woman, workers: workforce.women, seats: seats_won(shares, :woman) }
  spec his = Side { gender: :man, workers: workforce.men, seats: seats_won(shares, :man) }
  claim hers.seats + his.seats == shares.places
  claim hers.holds_against(his, draw) and his.holds_against(hers, draw)

  side_holds(women, hers, men, his, shares, draw)
  side_holds(men, his, women, hers, shares, draw)
}
