// The Current is the player's opponent. It has no ranking in mind, and ends each heat in whichever
// way gives the least away.
import ./evidence { Evidence, Heat }
import ./goal { Goal }
import ./ranking { Swimmer }
import ./sketch { Sketch }

// Whether these are different swimmers, who are all in the field.
pub fn is_lineup(evidence: Evidence, entrants: [Swimmer]) -> Bool {
  claim result == every later in 0..entrants.size {
    evidence.has(entrants[later])
      and every earlier in 0..later { entrants[earlier] != entrants[later] }
  }

  for at, entrant in entrants {
    if not evidence.has(entrant) or entrants[..at].has(entrant) { return false }
  }

  true
}

pub fn decide(evidence: Evidence, goal: Goal, entrants: [Swimmer]) -> Heat {
  require is_lineup(evidence, entrants)
  claim is_permutation(result, entrants) and evidence.allows(result)

  wanted = Sketch(evidence, goal).worst_outcome(entrants).heat
  if wanted.sorted() == entrants.sorted() and evidence.allows(wanted) { return wanted }

  // The search isn't proved, so if it ever went wrong, an honest result would stand in for it.
  ranking = evidence.ranking()
  entrants.sorted_by(entrant => ranking.places[entrant])
}
