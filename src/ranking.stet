// Gives a number of places to the highest quotients. Every step of the count that needs a draw
// decides through `award`, so this is the one place where one is asked for and applied.
import ./quotient { Quotient }

// The steps that can end in a tie. An election file has their `words` after "draw".
pub type Stage =
  | minimum
  | reserved
  | seats
  | replacement
  | transfer
  | successor(of: Text)
  | stand_in(of: Text)

pub fn Stage.words(self) -> Text {
  match self {
    :minimum => "minimum"
    :reserved => "reserved"
    :seats => "seats"
    :replacement => "replacement"
    :transfer => "transfer"
    :successor(member) => "successor {member}"
    :stand_in(member) => "stand-in {member}"
  }
}

// `id` is for the caller to find its own record by, and `name` is how a draw names the contender.
pub data Contender { id: Size, name: Text, quotient: Quotient }

// The result of drawing lots, and the line of the election file that gives it.
pub data Draw { line: Int, won: List<Text>, lost: List<Text> }

// The contenders from the strongest down. The first `places` of them win.
pub data Ranking { order: List<Contender>, places: Size } where places <= order.size

pub data DrawNeeded { stage: Stage, ranking: Ranking }

// A draw that isn't about the deciding tie, or is given where there's none.
pub data WrongDraw { line: Int, tie: Ranking? }

pub fn Ranking.winners(self) -> [Contender] { @order[..@places] }

pub fn Ranking.losers(self) -> [Contender] { @order[@places..] }

// All who have the highest quotient that won no place.
pub fn Ranking.strongest_losers(self) -> List<Contender> {
  first = @losers().first() else return []
  @losers().filter(each => each.quotient.ties(first.quotient))
}

// The quotient that a winner shares with a loser, if any does.
pub fn Ranking.deciding_tie(self) -> Quotient? {
  if @places == 0 or @places == @order.size { return none }
  weakest = @order[@places - 1].quotient
  if weakest.ties(@order[@places].quotient) { weakest } else { none }
}

// Whether the contender is part of the deciding tie.
pub fn Ranking.is_tied(self, contender: Contender) -> Bool {
  @deciding_tie() is some(tie) and contender.quotient.ties(tie)
}

pub fn Ranking.tied_winners(self) -> List<Contender> { @winners().filter(each => @is_tied(each)) }

pub fn Ranking.tied_losers(self) -> List<Contender> { @losers().filter(each => @is_tied(each)) }

fn has_won(draw: Draw?, contender: Contender) -> Bool {
  draw is some(held) and held.won.has(contender.name)
}

fn goes_before(a: Contender, b: Contender, draw: Draw?) -> Bool {
  a.quotient.beats(b.quotient)
    or (a.quotient.ties(b.quotient) and has_won(draw, a) and not has_won(draw, b))
}

// Above zero if a's quotient is the higher, and zero if they're equal. It has no rounding or limit.
pub spec fn lead(a: Contender, b: Contender) -> Int {
  a.quotient.tally * b.quotient.divisor - b.quotient.tally * a.quotient.divisor
}

pub spec fn is_drawn_over(draw: Draw?, winner: Str, loser: Str) -> Bool {
  draw is some(lots) and lots.won.has(winner) and lots.lost.has(loser)
}

pub proof fn lead_carries_over(a: Contender, b: Contender, c: Contender) {
  claim if lead(a, b) >= 0 and lead(b, c) >= 0 {
    lead(a, c) >= 0 and (lead(a, c) == 0) == (lead(a, b) == 0 and lead(b, c) == 0)
  }

  prove lead(a, c) * b.quotient.divisor
    == lead(a, b) * c.quotient.divisor + lead(b, c) * a.quotient.divisor
}

pub spec fn is_not_behind(a: Contender, b: Contender, draw: Draw?) -> Bool {
  lead(a, b) > 0 or (lead(a, b) == 0 and (has_won(draw, a) or not has_won(draw, b)))
}

// a has the higher quotient, or else an equal one and a draw that it won and b didn't.
pub spec fn outranks(a: Contender, b: Contender, draw: Draw?) -> Bool {
  lead(a, b) > 0
    or (lead(a, b) == 0 and is_drawn_over(draw, a.name, b.name) and not has_won(draw, b))
}

pub proof fn rank_carries_over(a: Contender, b: Contender, c: Contender, draw: Draw?) {
  claim if is_not_behind(a, b, draw) and outranks(b, c, draw) { outranks(a, c, draw) }

  lead_carries_over(a, b, c)
}

pub spec fn Ranking.is_settled_by(self, draw: Draw?) -> Bool {
  every winner in @winners() {
    every loser in @losers() { outranks(winner, loser, draw) }
  }
}

// No two with the same name tie, so a draw can tell apart any who do.
pub spec fn can_be_drawn(contenders: [Contender]) -> Bool {
  every j in 0..contenders.size {
    every i in 0..j {
      contenders[i].name != contenders[j].name or lead(contenders[i], contenders[j]) != 0
    }
  }
}

// Among equal quotients, the winners of the draw come first, and the rest keep their order.
pub fn strongest_first(contenders: [Contender], draw: Draw?) -> List<Contender> {
  claim is_permutation(result, contenders) and result.size == contenders.size
  claim every j in 0..result.size {
    every i in 0..j { is_not_behind(result[i], result[j], draw) }
  }

  var order = copy contenders
  order.sort_with((a, b) => goes_before(a, b, draw))
  order
}

fn names_exactly(names: [Text], contenders: [Contender]) -> Bool {
  claim if result and contenders.all_distinct(each => each.name) {
    every name in names { contenders.any(each => each.name == name) }
  } by {
    pigeonhole(contenders, each => each.name, names)
  }

  names.size == contenders.size and contenders.all(each => names.has(each.name))
}

fn Draw.settles(self, ranking: Ranking) -> Bool {
  claim if result and can_be_drawn(ranking.order) {
    every loser in ranking.losers() { not (ranking.is_tied(loser) and @won.has(loser.name)) }
  }

  prove every a in ranking.order {
    every b in ranking.order {
      if ranking.is_tied(a) and ranking.is_tied(b) { lead(a, b) == 0 }
    }
  } by {
    lead_carries_over(a, ranking.order[ranking.places - 1], b)
  }

  prove if can_be_drawn(ranking.order) { ranking.tied_winners().all_distinct(each => each.name) }

  names_exactly(@won, ranking.tied_winners()) and names_exactly(@lost, ranking.tied_losers())
}

// Fails if a tie decides who wins, unless the draw is among exactly those who are tied.
pub fn award(stage: Stage, contenders: [Contender], places: Size, draw: Draw?) -> Ranking {
  require places <= contenders.size
  claim if succeeds {
    is_permutation(result.order, contenders) and result.places == places
  }

  // Nobody beats someone who is ranked above them.
  claim if succeeds {
    every j in 0..result.order.size {
      every i in 0..j { lead(result.order[i], result.order[j]) >= 0 }
    }
  }

  // Nobody loses to an equal quotient unless the committee's draw says so.
  claim if succeeds {
    every i in 0..places {
      every j in places..result.order.size {
        if lead(result.order[i], result.order[j]) == 0 {
          is_drawn_over(draw, result.order[i].name, result.order[j].name)
        }
      }
    }
  }

  claim if succeeds and can_be_drawn(contenders) { result.is_settled_by(draw) }

  // With no draw given, only a deciding tie stops the count.
  claim if fails and draw is none {
    0 < places < contenders.size
      and lead(
        strongest_first(contenders, draw)[places - 1],
        strongest_first(contenders, draw)[places],
      ) == 0
  }

  ranking = Ranking { order: strongest_first(contenders, draw), places }
  spec order = ranking.order
  prove every i in 0..places {
    every j in places..order.size {
      if lead(order[i], order[j]) == 0 { ranking.is_tied(order[i]) and ranking.is_tied(order[j]) }
    }
  } by {
    lead_carries_over(order[i], order[places - 1], order[j])
    lead_carries_over(order[places - 1], order[places], order[j])
  }

  if ranking.deciding_tie() is none {
    refuse_unneeded(draw)
    return ranking
  }

  held = draw else fail DrawNeeded { stage, ranking }
  if not held.settles(ranking) { fail WrongDraw { line: held.line, tie: ranking } }
  ranking
}

// A draw without a tie is probably left over from other figures, so it's never just skipped.
pub fn refuse_unneeded(draw: Draw?) {
  if draw is some(held) { fail WrongDraw { line: held.line, tie: none } }
}
