part of sketch

proof fn spreads_as_evidence_does(sketch: Sketch, evidence: Evidence, heat: Heat, next: Evidence) {
  require sketch.mirrors(evidence), evidence.allows(heat), next.follows(evidence, heat)
  claim every swimmer in 0..evidence.size {
    every other in 0..largest_field {
      is_passed(heat, heat.size, sketch.faster, sketch.slower, swimmer, other)
        == next.beats(other, swimmer)
    }
  }

  claim every swimmer in 0..evidence.size {
    every other in 0..largest_field {
      is_passed(heat.reversed(), heat.size, sketch.slower, sketch.faster, swimmer, other)
        == next.beats(swimmer, other)
    }
  } by {
    prove every at, finisher in heat { heat.reversed()[heat.size - 1 - at] == finisher }
  }
}

// The ways for a swimmer to win are the ways for the others to finish behind it.
proof fn winner_leads(sketch: Sketch, entrants: [Swimmer], winner: Swimmer, others: [Swimmer]) {
  require entrants.has(winner), 0 <= winner < sketch.faster.size
  require every at, entrant in entrants {
    every earlier in 0..at { entrants[earlier] != entrant }
  }

  require every rival in entrants { not has_bit32(sketch.faster[winner], rival) }
  require others == entrants.filter(rival => rival != winner)
  claim every rest: Heat {
    if sketch.could_end(others, rest) { sketch.could_end(entrants, [winner] + rest) }
  }

  claim every heat: Heat {
    if sketch.could_end(entrants, heat) and heat[0] == winner {
      sketch.could_end(others, heat[1..])
    }
  }
}

proof fn counts_as_evidence_does(sketch: Sketch, evidence: Evidence) {
  require sketch.mirrors(evidence)
  claim every swimmer in 0..evidence.size {
    sketch.faster[swimmer].count_ones() == evidence.count_faster(swimmer)
      and sketch.slower[swimmer].count_ones() == evidence.count_slower(swimmer)
  } by {
    field = range_list(0, evidence.size)
    counts_members(sketch.faster[swimmer], evidence.size)
    count_same(
      field,
      other => has_bit32(sketch.faster[swimmer], other),
      other => evidence.beats(other, swimmer),
    )
    counts_members(sketch.slower[swimmer], evidence.size)
    count_same(
      field,
      other => has_bit32(sketch.slower[swimmer], other),
      other => evidence.beats(swimmer, other),
    )
  }
}

proof fn counts_members(shoal: Shoal, size: Int) {
  require 0 <= size <= largest_field
  require every swimmer in size..largest_field { not has_bit32(shoal, swimmer) }
  claim shoal.count_ones() == range_list(0, size).count(swimmer => has_bit32(shoal, swimmer))

  counts_low_bits(shoal, size, 64)
}

proof fn counts_low_bits(shoal: Shoal, size: Int, bits: Int) {
  require 0 <= size <= largest_field, 0 <= bits <= 64
  require every swimmer in size..largest_field { not has_bit32(shoal, swimmer) }
  decreases bits
  claim count_ones(u64(shoal), bits)
    == range_list(0, min(size, bits)).count(swimmer => has_bit32(shoal, swimmer))

  if bits > 0 { counts_low_bits(shoal, size, bits - 1) }
}

// The entrants could always finish as they do in a ranking that fits.
proof fn some_order_fits(sketch: Sketch, evidence: Evidence, entrants: [Swimmer]) {
  require sketch.mirrors(evidence), sketch.has_lineup(entrants)
  claim any heat: Heat { sketch.could_end(entrants, heat) }

  prove sketch.could_end(entrants, in_ranked_order(evidence, entrants))
}

// Only proofs use this.
fn in_ranked_order(evidence: Evidence, entrants: [Swimmer]) -> Heat {
  require every entrant in entrants { evidence.has(entrant) }
  claim is_permutation(result, entrants)
  claim every earlier, winner in result {
    every later in earlier..result.size { not evidence.beats(result[later], winner) }
  }

  ranking = evidence.ranking()
  entrants.sorted_by(entrant => ranking.places[entrant])
}
