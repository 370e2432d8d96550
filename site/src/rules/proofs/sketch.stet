part of sketch

proof fn spreads_as_evidence_does(sketch: Sketch, evidence: Evidence, heat: Heat, next: Evidence) {
  require sketch.mirrors(evidence), evidence.allows(heat), next.follows(evidence, heat)
  claim every swimmer in 0..evidence.size {
    every other in 0..largest_field {
      is_passed(heat, heat.size, sketch.faster, sketch.slower, swimmer, other)
        == next.beats(other, swimmer)
    }
  }

  claim every swimmer in 0..evidence.size {
    every other in 0..largest_field {
      is_passed(heat.reversed(), heat.size, sketch.slower, sketch.faster, swimmer, other)
        == next.beats(swimmer, other)
    }
  } by {
    prove every at, finisher in heat { heat.reversed()[heat.size - 1 - at] == finisher }
  }
}
