part of sketch

proof fn spreads_as_evidence_does(sketch: Sketch, evidence: Evidence, heat: Heat, next: Evidence) {
  require sketch.mirrors(evidence), evidence.allows(heat), next.follows(evidence, heat)
  claim every swimmer in 0..evidence.size {
    every other in 0..largest_field {
      is_passed(heat, heat.size, sketch.faster, sketch.slower, swimmer, other)
        == next.beats(other, swimmer)
    }
  }

  claim every swimmer in 0..evidence.size {
    every other in 0..largest_field {
      is_passed(heat.reversed(), heat.size, sketch.slower, sketch.faster, swimmer, other)
        == next.beats(swimmer, other)
    }
  } by {
    prove every at, finisher in heat { heat.reversed()[heat.size - 1 - at] == finisher }
  }
}

// The ways for a swimmer to win are the ways for the others to finish behind it.
proof fn winner_leads(sketch: Sketch, entrants: [Swimmer], winner: Swimmer, others: [Swimmer]) {
  require entrants.has(winner), 0 <= winner < sketch.faster.size
  require every at, entrant in entrants {
    every earlier in 0..at { entrants[earlier] != entrant }
  }

  require every rival in entrants { not has_bit32(sketch.faster[winner], rival) }
  require others == entrants.filter(rival => rival != winner)
  claim every rest: Heat {
    if sketch.could_end(others, rest) { sketch.could_end(entrants, [winner] + rest) }
  }

  claim every heat: Heat {
    if sketch.could_end(entrants, heat) and heat[0] == winner {
      sketch.could_end(others, heat[1..])
    }
  } by {
    prove heat == [winner] + heat[1..]
  }

  prove entrants.count_of(winner) == 1
  prove is_permutation([winner] + others, entrants)
}
