part of goal

// The best ranking for a swimmer, with all those that it beats sent to the back. Only proofs use
// it.
fn clearing_for(evidence: Evidence, swimmer: Swimmer) -> Ranking {
  require evidence.has(swimmer)
  claim fits(result, evidence.size, evidence.heats)
  claim every other in 0..evidence.size {
    result.is_ahead(other, swimmer) == evidence.beats(other, swimmer)
  }

  claim every a in 0..evidence.size {
    every b in 0..evidence.size {
      if evidence.beats(swimmer, b) and not evidence.beats(swimmer, a) { result.is_ahead(a, b) }
    }
  }

  best = evidence.best_for(swimmer)
  Ranking.by(
    List.filled_by(
      evidence.size,
      other => best.places[other] + if evidence.beats(swimmer, other) { evidence.size } else { 0 },
    )
  )
}

// There the swimmer is at the top of its span, and nobody that it beats is within the span.
proof fn leaves_the_span_free(evidence: Evidence, swimmer: Swimmer) {
  require evidence.has(swimmer)

  spec clearing = clearing_for(evidence, swimmer)
  claim clearing.places[swimmer] == span_of(evidence, swimmer).best
  claim every other in 0..evidence.size {
    if evidence.beats(swimmer, other) { clearing.places[other] > span_of(evidence, swimmer).worst }
  } by {
    place_counts_those_ahead(clearing, other)
    prove range_list(0, evidence.size).count(last => clearing.is_ahead(other, last))
      < evidence.count_slower(swimmer)
  }

  place_counts_those_ahead(clearing, swimmer)
  count_same(
    range_list(0, evidence.size),
    other => evidence.beats(other, swimmer),
    other => clearing.is_ahead(other, swimmer),
  )
}

// Whoever could have one of the goal's places has only one place left.
pub spec fn are_contenders_pinned(evidence: Evidence, goal: Goal) -> Bool {
  every swimmer in 0..evidence.size {
    if could_place(evidence, goal, swimmer) {
      span_of(evidence, swimmer).best == span_of(evidence, swimmer).worst
    }
  }
}

// Those who have the goal's places in a ranking. Only proofs use it.
pub fn answer_of(ranking: Ranking, goal: Goal) -> List<Swimmer> {
  require ranking.places.size >= goal.place_count()
  claim result.size == goal.place_count()
  claim every at, swimmer in result {
    ranking.places.get(swimmer) == goal.first_place(ranking.places.size) + at
  }

  order = ranking.order()
  List.filled_by(goal.place_count(), at => order[goal.first_place(order.size) + at])
}

proof fn answer_is_proved_when_pinned(evidence: Evidence, goal: Goal) {
  require evidence.size >= goal.place_count()
  claim if are_contenders_pinned(evidence, goal) { has_proved_answer(evidence, goal) }

  named = answer_of(evidence.ranking(), goal)
  prove every swimmer in named { could_place(evidence, goal, swimmer) }

  // A pinned swimmer has the same place in every other ranking.
  prove if are_contenders_pinned(evidence, goal) { is_proved(evidence, goal, named) }
}

// A swimmer who could have a place is the one who was named for it.
pub proof fn proved_answer_pins_contenders(evidence: Evidence, goal: Goal, named: [Swimmer]) {
  require is_proved(evidence, goal, named)
  claim are_contenders_pinned(evidence, goal)

  prove every swimmer in named {
    span_of(evidence, swimmer).best == span_of(evidence, swimmer).worst
  } by {
    span_is_tight(evidence, swimmer)
  }

  prove every swimmer in 0..evidence.size {
    every ranking: Ranking {
      if fits(ranking, evidence.size, evidence.heats)
          and 0 <= ranking.places[swimmer] - goal.first_place(evidence.size) < named.size {
        named[ranking.places[swimmer] - goal.first_place(evidence.size)] == swimmer
      }
    }
  }
}
