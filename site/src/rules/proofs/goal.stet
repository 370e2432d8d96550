part of goal

// The best ranking for a swimmer, with all those that it beats sent to the back. Only proofs use
// it.
fn clearing_for(evidence: Evidence, swimmer: Swimmer) -> Ranking {
  require evidence.has(swimmer)
  claim fits(result, evidence.size, evidence.heats)
  claim every other in 0..evidence.size {
    result.is_ahead(other, swimmer) == evidence.beats(other, swimmer)
  }

  claim every a in 0..evidence.size {
    every b in 0..evidence.size {
      if evidence.beats(swimmer, b) and not evidence.beats(swimmer, a) { result.is_ahead(a, b) }
    }
  }

  best = evidence.best_for(swimmer)
  Ranking.by(
    List.filled_by(
      evidence.size,
      other => best.places[other] + if evidence.beats(swimmer, other) { evidence.size } else { 0 },
    )
  )
}

// There the swimmer is at the top of its span, and nobody that it beats is within the span.
proof fn leaves_the_span_free(evidence: Evidence, swimmer: Swimmer) {
  require evidence.has(swimmer)

  spec clearing = clearing_for(evidence, swimmer)
  claim clearing.places[swimmer] == span_of(evidence, swimmer).best
  claim every other in 0..evidence.size {
    if evidence.beats(swimmer, other) { clearing.places[other] > span_of(evidence, swimmer).worst }
  } by {
    place_counts_those_ahead(clearing, other)
    prove range_list(0, evidence.size).count(last => clearing.is_ahead(other, last))
      < evidence.count_slower(swimmer)
  }

  place_counts_those_ahead(clearing, swimmer)
  count_same(
    range_list(0, evidence.size),
    other => evidence.beats(other, swimmer),
    other => clearing.is_ahead(other, swimmer),
  )
}
