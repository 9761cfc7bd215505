// Why the two stages of a majority election give a council that follows the votes.
part of majority

proof fn ranked_by_votes(
  council: Council,
  wanted: Gender?,
  contenders: [Contender],
  order: [Contender],
) {
  require stand_alone(council.people)
  require are_contenders(council, wanted, contenders) and is_permutation(order, contenders)
  claim are_contenders(council, wanted, order)
  claim every each in order { each.quotient.divisor == 1 }
}

proof fn reservation_is_right(
  before: Council,
  after: Council,
  guarantee: Guarantee,
  seats: Int,
  ranking: Ranking,
  draw: Draw?,
) {
  spec order = ranking.order

  require every person in before.people { person.standing is :waiting }
  require are_contenders(before, guarantee.gender, order)
    and after.has_seated(ranking.winners(), before)
  require ranking.places == min(guarantee.seats, order.size)
    and after.seats_filled() == ranking.places
  require every i in 0..ranking.places {
    every j in ranking.places..order.size {
      order[i].quotient.tally > order[j].quotient.tally
        or (order[i].quotient.tally == order[j].quotient.tally
          and (is_drawn_over(draw, order[i].name, order[j].name)
            or with_at_least(before, order[j].quotient.tally) <= seats))
    }
  }

  claim has_reserved(after, guarantee, seats, draw)
}

// The protected gender gains no seat unless one of its candidates does.
proof fn seats_gained(before: [Person], after: [Person], gender: Gender) {
  require before.size == after.size
  require every id, person in before {
    after[id].gender == person.gender and if person.is_seated() { after[id].is_seated() }
  }

  spec had = before.count(person => person.standing is :seated and person.gender == gender)
  spec has = after.count(person => person.standing is :seated and person.gender == gender)
  claim had <= has
  claim had == has or any id, person in after {
    person.is_seated() and person.gender == gender and not before[id].is_seated()
  }

  if before.size > 0 {
    seats_gained(before[..before.size - 1], after[..after.size - 1], gender)
  }
}

pub proof fn both_stages_follow_the_votes(
  before: Council,
  after: Council,
  guarantee: Guarantee?,
  reserved: Draw?,
  open: Draw?,
) {
  require has_reserved(before, guarantee, after.seats_filled(), reserved)
    and seats_most_votes(before, after, open)
  claim if guarantee is some(promised) { after.honors(promised) }
  claim follows_votes(after, guarantee)
  claim follows_draws(after, guarantee, reserved, open)

  if guarantee is some(promised) {
    seats_gained(before.people, after.people, promised.gender)

    // Someone who is left waiting, with as many votes as a rival for a reserved seat, shows that
    // their tie wasn't one in which all are elected.
    prove every other in after.people {
      every rival in before.people {
        if other.standing is :waiting
            and rival.can_step_in(promised.gender)
            and rival.list_votes == other.list_votes {
          with_at_least(before, other.list_votes) > after.seats_filled()
        }
      }
    }
  }
}
