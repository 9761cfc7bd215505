// Works out the guaranteed minimum from the committee's rule.
import ./election { Gender, Guarantee, Mistake, Rule, Seats, Workforce }
import ./quotient { Quotient }
import ./ranking { Contender, Draw, Ranking, award, refuse_unneeded }

pub type Minimum =
  | not_asked_for
  | council_too_small
  | no_minority
  | fixed(Guarantee)
  | proportional(Guarantee, Ranking)

pub fn Minimum.guarantee(self) -> Guarantee? {
  match self {
    :not_asked_for | :council_too_small | :no_minority => none
    :fixed(guarantee) | :proportional(guarantee, _) => guarantee
  }
}

// It's the minimum that the rule asks for. How many seats a proportional one has is only tested.
pub spec fn Minimum.follows(self, rule: Rule, workforce: Workforce, seats: Int) -> Bool {
  match rule {
    :no_minimum => @guarantee() is none
    :fixed(guarantee) => @guarantee() == guarantee
    :proportional if seats >= 3 and workforce.women < workforce.men =>
      @guarantee()?.gender == Gender.woman
    :proportional if seats >= 3 and workforce.men < workforce.women =>
      @guarantee()?.gender == Gender.man
    :proportional => @guarantee() is none
  }
}

// § 5 WO: the seats are shared between women and men by highest quotients.
fn proportional_share(workforce: Workforce, seats: Seats, draw: Draw?) -> Minimum {
  var contenders = List<Contender>()
  for (gender, tally) in [(Gender.woman, workforce.women), (Gender.man, workforce.men)] {
    for divisor in 1..=seats {
      quotient = Quotient { tally, divisor }
      contenders.push(Contender { id: Int(gender), name: gender.plural, quotient })
    }
  }

  shares = award(:minimum, contenders, seats, draw)
  minority: Gender = if workforce.women < workforce.men { :woman } else { :man }
  won = shares.winners().count(winner => winner.id == Int(minority))
  :proportional(Guarantee { gender: minority, seats: won }, shares)
}

pub fn find_minimum(rule: Rule, workforce: Workforce, seats: Seats, draw: Draw?) -> Minimum {
  claim if succeeds { result.follows(rule, workforce, seats) }

  minimum: Minimum = match rule {
    :no_minimum => :not_asked_for
    :fixed(guarantee) if guarantee.seats > seats => fail Mistake {
      message: "the minimum is {guarantee.seats}, but the council has only {seats.with_noun("seat")}",
    }
    :fixed(guarantee) => :fixed(guarantee)
    :proportional if seats < 3 => :council_too_small  // § 15 (2) BetrVG
    :proportional if workforce.women == workforce.men => :no_minority
    :proportional => return proportional_share(workforce, seats, draw)
  }

  refuse_unneeded(draw)
  minimum
}
