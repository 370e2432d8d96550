// The Current is the player's opponent. It has no ranking in mind, and ends each heat in whichever
// way gives the least away.
import ./doubt { helps_no_more, least_room_is_settled }
import ./evidence { Evidence, Heat }
import ./goal { Goal, has_proved_answer, is_playable }
import ./ranking { Swimmer }
import ./sketch { Sketch, largest_field }

// Whether these are different swimmers, who are all in the field.
pub fn is_lineup(evidence: Evidence, entrants: [Swimmer]) -> Bool {
  claim result == every later in 0..entrants.size {
    evidence.has(entrants[later])
      and every earlier in 0..later { entrants[earlier] != entrants[later] }
  }

  for at, entrant in entrants {
    if not evidence.has(entrant) or entrants[..at].has(entrant) { return false }
  }

  true
}

pub fn decide(evidence: Evidence, goal: Goal, entrants: [Swimmer]) -> Heat {
  require is_lineup(evidence, entrants), evidence.size <= largest_field
  claim never panics except ["deep recursion"]
  claim is_permutation(result, entrants) and evidence.allows(result)

  // No other result that fits would be less helpful.
  claim every other: Heat {
    if is_permutation(other, entrants) and evidence.after(other) returns some(instead) {
      if evidence.after(result) returns some(chosen) { helps_no_more(chosen, instead, goal) }
    }
  }

  // A round is only settled by this heat if every result that fits would settle it.
  claim every other: Heat {
    if is_permutation(other, entrants) and evidence.after(other) returns some(instead) {
      if evidence.after(result) returns some(chosen) {
        if is_playable(goal, evidence.size) and has_proved_answer(chosen, goal) {
          has_proved_answer(instead, goal)
        }
      }
    }
  } by {
    if is_playable(goal, evidence.size) {
      if evidence.after(other) is some(instead) { least_room_is_settled(instead, goal) }
      if evidence.after(result) is some(chosen) { least_room_is_settled(chosen, goal) }
    }
  }

  Sketch(evidence, goal).worst_outcome(entrants).heat
}
