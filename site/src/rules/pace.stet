// How many heats a round would take in all, if the coach took it over.
import ./coach { suggest }
import ./current { decide }
import ./evidence { Evidence }
import ./round { Round }

// The heats run so far, plus those that the coach would need from here against the Current.
pub fn pace_of(evidence: Evidence, round: Round) -> Int {
  require evidence.size == round.size

  next = after_coached_heat(evidence, round) else return evidence.heats.size
  pace_of(next, round)
}

// Returns none if the coach has no heat left to pick.
fn after_coached_heat(evidence: Evidence, round: Round) -> Evidence? {
  require evidence.size == round.size

  heat = decide(evidence, round.goal, try suggest(evidence, round))
  evidence.after(heat) else panic("the Current goes against no earlier heat")
}
