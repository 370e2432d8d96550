// What the player has to find, who is ruled out of it, and how an announcement is judged.
import ./evidence { Evidence, fits }
import ./ranking { Ranking, Swimmer, everyone, place_counts_those_ahead }

part proofs/goal

pub type Goal = podium | middle

// A goal asks who holds each of `place_count` places in a row, starting at `first_place`.
pub fn Goal.first_place(self, size: Size) -> Int {
  claim if self == :podium { result == 0 }

  // As many are ahead of the middle swimmer as are behind it.
  claim if self == :middle and size % 2 == 1 { result == size - 1 - result }

  match self {
    :podium => 0
    :middle => size / 2
  }
}

pub fn Goal.place_count(self) -> Size {
  match self {
    :podium => 3
    :middle => 1
  }
}

// A podium takes three swimmers, and only an odd field has a middle.
pub spec fn is_playable(goal: Goal, size: Int) -> Bool {
  if goal == :podium { size >= 3 } else { size % 2 == 1 }
}

// An answer is proved if it has a swimmer for each of the goal's places, and every ranking that
// fits gives them those very places.
pub spec fn is_proved(evidence: Evidence, goal: Goal, named: [Swimmer]) -> Bool {
  named.size == goal.place_count()
    and (every swimmer in named { evidence.has(swimmer) })
    and every ranking: Ranking {
      if fits(ranking, evidence.size, evidence.heats) {
        every at, swimmer in named {
          ranking.places[swimmer] == goal.first_place(evidence.size) + at
        }
      }
    }
}

pub spec fn has_proved_answer(evidence: Evidence, goal: Goal) -> Bool {
  any named: List<Swimmer> { is_proved(evidence, goal, named) }
}

// Whether some ranking that fits gives the swimmer one of the goal's places.
pub spec fn could_place(evidence: Evidence, goal: Goal, swimmer: Swimmer) -> Bool {
  first = goal.first_place(evidence.size)
  evidence.has(swimmer) and any ranking: Ranking {
    fits(ranking, evidence.size, evidence.heats)
      and first <= ranking.places[swimmer] < first + goal.place_count()
  }
}

// The best and the worst places that a swimmer could still have.
pub data Span { best: Int, worst: Int }

pub fn span_of(evidence: Evidence, swimmer: Swimmer) -> Span {
  require evidence.has(swimmer)
  claim result.best == evidence.count_faster(swimmer)
  claim result.worst == evidence.size - 1 - evidence.count_slower(swimmer)
  claim every ranking: Ranking {
    if fits(ranking, evidence.size, evidence.heats) {
      result.best <= ranking.places[swimmer] <= result.worst
    }
  } by {
    stays_in_span(evidence, ranking, swimmer)
  }

  Span {
    best: evidence.count_faster(swimmer),
    worst: evidence.size - 1 - evidence.count_slower(swimmer),
  }
}

pub fn is_ruled_out(evidence: Evidence, goal: Goal, swimmer: Swimmer) -> Bool {
  require evidence.has(swimmer)
  claim if goal == :podium { result == (evidence.count_faster(swimmer) >= 3) }
  claim if goal == :middle and evidence.size % 2 == 1 {
    result
      == (max(evidence.count_faster(swimmer), evidence.count_slower(swimmer)) > evidence.size / 2)
  }

  // Nobody loses a medal that they could still have won.
  claim every ranking: Ranking {
    if result and fits(ranking, evidence.size, evidence.heats) {
      if goal == :podium {
        ranking.places[swimmer] >= 3
      } else {
        ranking.places[swimmer] != evidence.size / 2
      }
    }
  }

  // Nobody is kept in who can no longer make it.
  claim result or could_place(evidence, goal, swimmer)

  span = span_of(evidence, swimmer)
  first = goal.first_place(evidence.size)
  proof span_has_no_gaps(evidence, swimmer, max(span.best, first))
  span.best >= first + goal.place_count() or span.worst < first
}

pub fn contenders(evidence: Evidence, goal: Goal) -> List<Swimmer> {
  claim every swimmer in result { could_place(evidence, goal, swimmer) }
  claim every swimmer in 0..evidence.size {
    if could_place(evidence, goal, swimmer) { result.has(swimmer) }
  }

  // Nobody is listed twice, so the size is a true count.
  claim every later in 0..result.size {
    every earlier in 0..later { result[earlier] < result[later] }
  }

  everyone(evidence.size).filter(swimmer => not is_ruled_out(evidence, goal, swimmer))
}

// Whether the heats so far settle every place that the goal asks for.
pub fn is_settled(evidence: Evidence, goal: Goal) -> Bool {
  require evidence.size >= goal.place_count()
  claim result == has_proved_answer(evidence, goal)

  proof answer_is_proved_when_pinned(evidence, goal)
  prove every named: List<Swimmer> {
    if is_proved(evidence, goal, named) { are_contenders_pinned(evidence, goal) }
  } by {
    proved_answer_pins_contenders(evidence, goal, named)
  }

  contenders(evidence, goal).all(swimmer => {
    span = span_of(evidence, swimmer)
    span.best == span.worst
  })
}

// Judges an announcement, which names a swimmer for each of the goal's places. It returns a ranking
// that shows it to be premature, or none if it's proved.
pub fn refute(evidence: Evidence, goal: Goal, named: [Swimmer]) -> Ranking? {
  require every swimmer in named { evidence.has(swimmer) }
  spec first = goal.first_place(evidence.size)
  claim never panics
  claim if result is some(ranking) {
    fits(ranking, evidence.size, evidence.heats)
      and any at, swimmer in named { ranking.places[swimmer] != first + at }
  }

  claim if result is none {
    every ranking: Ranking {
      if fits(ranking, evidence.size, evidence.heats) {
        every at, swimmer in named { ranking.places[swimmer] == first + at }
      }
    }
  }

  for at, swimmer in named {
    if refute_place(evidence, swimmer, goal.first_place(evidence.size) + at) is some(ranking) {
      return ranking
    }
  }

  none
}

// Returns a ranking that fits and has the swimmer in some other place, if there is one.
fn refute_place(evidence: Evidence, swimmer: Swimmer, place: Int) -> Ranking? {
  require evidence.has(swimmer)
  claim (result is none) == (span_of(evidence, swimmer) == Span { best: place, worst: place })
  claim if result is some(ranking) {
    fits(ranking, evidence.size, evidence.heats) and ranking.places[swimmer] != place
  }

  proof span_is_tight(evidence, swimmer)
  span = span_of(evidence, swimmer)
  if span.best != place { return evidence.best_for(swimmer) }
  if span.worst != place { return evidence.worst_for(swimmer) }
  none
}

proof fn stays_in_span(evidence: Evidence, ranking: Ranking, swimmer: Swimmer) {
  require evidence.has(swimmer), fits(ranking, evidence.size, evidence.heats)
  claim evidence.count_faster(swimmer) <= ranking.places[swimmer]
  claim ranking.places[swimmer] <= evidence.size - 1 - evidence.count_slower(swimmer)

  place_counts_those_ahead(ranking, swimmer)
}

// Both ends of a swimmer's span can really happen.
pub proof fn span_is_tight(evidence: Evidence, swimmer: Swimmer) {
  require evidence.has(swimmer)
  claim evidence.best_for(swimmer).places[swimmer] == span_of(evidence, swimmer).best
  claim evidence.worst_for(swimmer).places[swimmer] == span_of(evidence, swimmer).worst

  field = range_list(0, evidence.size)
  best = evidence.best_for(swimmer)
  place_counts_those_ahead(best, swimmer)
  count_same(field, other => evidence.beats(other, swimmer), other => best.is_ahead(other, swimmer))
  worst = evidence.worst_for(swimmer)
  place_counts_those_ahead(worst, swimmer)
  count_same(
    field,
    other => evidence.beats(swimmer, other),
    other => worst.is_ahead(swimmer, other),
  )
}

// So can every place between them.
pub proof fn span_has_no_gaps(evidence: Evidence, swimmer: Swimmer, place: Int) {
  require evidence.has(swimmer)
  claim if span_of(evidence, swimmer).best <= place <= span_of(evidence, swimmer).worst {
    any ranking: Ranking {
      fits(ranking, evidence.size, evidence.heats) and ranking.places[swimmer] == place
    }
  }

  if span_of(evidence, swimmer).best <= place <= span_of(evidence, swimmer).worst {
    leaves_the_span_free(evidence, swimmer)
    dropped = clearing_for(evidence, swimmer).drop(swimmer, place)
    prove every a in 0..evidence.size {
      every b in 0..evidence.size {
        if evidence.beats(a, b) { dropped.is_ahead(a, b) }
      }
    }

    prove fits(dropped, evidence.size, evidence.heats)
  }
}

// While a goal is open, there are two contenders whose places aren't known, so there's a heat to
// run.
pub proof fn two_are_unplaced(evidence: Evidence, goal: Goal) {
  require evidence.size >= goal.place_count(), not has_proved_answer(evidence, goal)
  claim any a in 0..evidence.size {
    any b in 0..evidence.size {
      a != b and is_unplaced(evidence, goal, a) and is_unplaced(evidence, goal, b)
    }
  }

  named = answer_of(evidence.ranking(), goal)
  first = goal.first_place(evidence.size)
  prove every ranking: Ranking {
    every at, swimmer in named {
      if fits(ranking, evidence.size, evidence.heats) and ranking.places[swimmer] != first + at {
        is_unplaced(evidence, goal, swimmer) and any other in 0..evidence.size {
          other != swimmer and is_unplaced(evidence, goal, other)
        }
      }
    }
  } by {
    usurper = ranking.order()[first + at]
    prove usurper != swimmer and is_unplaced(evidence, goal, usurper)
  }
}

pub spec fn is_unplaced(evidence: Evidence, goal: Goal, swimmer: Swimmer) -> Bool {
  could_place(evidence, goal, swimmer)
    and span_of(evidence, swimmer).best < span_of(evidence, swimmer).worst
}
