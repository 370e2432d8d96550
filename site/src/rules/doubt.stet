// What it means for a result to be unhelpful. The search's claims are stated in these terms.
import ./evidence { Evidence }
import ./goal { Goal }
import ./ranking { Swimmer }

// How far a swimmer is from being ruled out.
pub spec fn room_of(evidence: Evidence, goal: Goal, swimmer: Swimmer) -> Int {
  (faster, slower) = (evidence.count_faster(swimmer), evidence.count_slower(swimmer))
  half = evidence.size / 2
  match goal {
    :podium => if faster < 3 { 3 - faster } else { 0 }
    :middle => if faster <= half and slower <= half {
      (half + 1 - faster) * (half + 1 - slower)
    } else {
      0
    }
  }
}

pub spec fn total_room(evidence: Evidence, goal: Goal) -> Int {
  range_list(0, evidence.size).sum(swimmer => room_of(evidence, goal, swimmer))
}

// How many pairs of swimmers are in a known order.
pub spec fn known_pairs(evidence: Evidence) -> Int {
  range_list(0, evidence.size).sum(swimmer => evidence.count_faster(swimmer))
}

// Whether `a` leaves the field more room than `b` does, or as much room and no more pairs in order.
pub spec fn helps_no_more(a: Evidence, b: Evidence, goal: Goal) -> Bool {
  total_room(a, goal) > total_room(b, goal)
    or (total_room(a, goal) == total_room(b, goal) and known_pairs(a) <= known_pairs(b))
}
