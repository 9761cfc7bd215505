// Works out the guaranteed minimum from the committee's rule.
part proofs/shares

import ./election { Gender, Guarantee, Mistake, Rule, Seats, Workforce }
import ./quotient { Quotient, Tally }
import ./ranking { Contender, Draw, Ranking, award, is_drawn_over, lead, refuse_unneeded }

pub type Minimum =
  | not_asked_for
  | council_too_small
  | no_minority
  | fixed(Guarantee)
  | proportional(Guarantee, Ranking)

pub fn Minimum.guarantee(self) -> Guarantee? {
  match self {
    :not_asked_for | :council_too_small | :no_minority => none
    :fixed(guarantee) | :proportional(guarantee, _) => guarantee
  }
}

// A gender's workers, and the seats that fall to it.
spec data Side { gender: Gender, workers: Int, seats: Int }

// Its last seat has a higher quotient than the other's next, or an equal one that won the draw.
spec fn Side.holds_against(self, other: Side, draw: Draw?) -> Bool {
  margin = @workers * (other.seats + 1) - other.workers * @seats
  @seats == 0
    or margin > 0
    or (margin == 0 and is_drawn_over(draw, @gender.plural, other.gender.plural))
}

// It protects the smaller gender, and neither gender has a right to one of the other's seats.
spec fn is_proportional(
  guarantee: Guarantee,
  workforce: Workforce,
  seats: Int,
  draw: Draw?,
) -> Bool {
  for_women = if guarantee.gender is :woman { guarantee.seats } else { seats - guarantee.seats }
  women = Side { gender: :woman, workers: workforce.women, seats: for_women }
  men = Side { gender: :man, workers: workforce.men, seats: seats - for_women }
  guarantee.gender == (if women.workers < men.workers { women.gender } else { men.gender })
    and guarantee.seats <= seats
    and women.holds_against(men, draw)
    and men.holds_against(women, draw)
}

// It's the minimum that the rule asks for.
pub spec fn Minimum.follows(
  self,
  rule: Rule,
  workforce: Workforce,
  seats: Int,
  draw: Draw?,
) -> Bool {
  match rule {
    :no_minimum => @guarantee() is none
    :fixed(guarantee) => @guarantee() == guarantee
    :proportional if seats < 3 or workforce.women == workforce.men => @guarantee() is none
    :proportional => @guarantee() is some(share) and is_proportional(share, workforce, seats, draw)
  }
}

// There's one more than the seats, since a gender that wins them all can still be next in line.
fn quotients_of(gender: Gender, workers: Tally, seats: Seats) -> List<Contender> {
  claim are_quotients_of(result, gender, workers, seats)

  var contenders = List<Contender>()
  for earlier in 0..seats + 1 {
    quotient = Quotient { tally: workers, divisor: earlier + 1 }
    contenders.push(Contender { id: Int(gender), name: gender.plural, quotient })
  }

  contenders
}

// § 5 WO: the seats are shared between women and men by highest quotients.
fn proportional_share(workforce: Workforce, seats: Seats, draw: Draw?) -> Minimum {
  claim if succeeds {
    result.guarantee() is some(share) and is_proportional(share, workforce, seats, draw)
  }

  contenders =
    quotients_of(:woman, workforce.women, seats) + quotients_of(:man, workforce.men, seats)
  shares = award(:minimum, contenders, seats, draw)
  proof winners_are_proportional(
    contenders[..seats + 1],
    contenders[seats + 1..],
    workforce,
    shares,
    draw,
  )
  minority: Gender = if workforce.women < workforce.men { :woman } else { :man }
  won = shares.winners().count(winner => winner.id == Int(minority))
  :proportional(Guarantee { gender: minority, seats: won }, shares)
}

pub fn find_minimum(rule: Rule, workforce: Workforce, seats: Seats, draw: Draw?) -> Minimum {
  claim if succeeds { result.follows(rule, workforce, seats, draw) }

  minimum: Minimum = match rule {
    :no_minimum => :not_asked_for
    :fixed(guarantee) if guarantee.seats > seats => fail Mistake {
      message: "the minimum is {guarantee.seats}, but the council has only {seats.with_noun("seat")}",
    }
    :fixed(guarantee) => :fixed(guarantee)
    :proportional if seats < 3 => :council_too_small  // § 15 (2) BetrVG
    :proportional if workforce.women == workforce.men => :no_minority
    :proportional => return proportional_share(workforce, seats, draw)
  }

  refuse_unneeded(draw)
  minimum
}
