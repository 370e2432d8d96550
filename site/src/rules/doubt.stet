// What it means for a result to be unhelpful. The search's claims are stated in these terms.
import ./evidence { Evidence, fits }
import ./goal {
  Goal, has_proved_answer, is_playable, is_proved, answer_of, is_ruled_out,
  proved_answer_pins_contenders, span_of,
}
import ./ranking { Ranking, Swimmer }

part proofs/doubt

// How far a swimmer is from being ruled out.
pub spec fn room_of(evidence: Evidence, goal: Goal, swimmer: Swimmer) -> Int {
  (faster, slower) = (evidence.count_faster(swimmer), evidence.count_slower(swimmer))
  half = evidence.size / 2
  match goal {
    :podium => if faster < 3 { 3 - faster } else { 0 }
    :middle => if faster <= half and slower <= half {
      (half + 1 - faster) * (half + 1 - slower)
    } else {
      0
    }
  }
}

pub spec fn total_room(evidence: Evidence, goal: Goal) -> Int {
  range_list(0, evidence.size).sum(swimmer => room_of(evidence, goal, swimmer))
}

// How many pairs of swimmers are in a known order.
pub spec fn known_pairs(evidence: Evidence) -> Int {
  range_list(0, evidence.size).sum(swimmer => evidence.count_faster(swimmer))
}

// Whether `a` leaves the field more room than `b` does, or as much room and no more pairs in order.
pub spec fn helps_no_more(a: Evidence, b: Evidence, goal: Goal) -> Bool {
  total_room(a, goal) > total_room(b, goal)
    or (total_room(a, goal) == total_room(b, goal) and known_pairs(a) <= known_pairs(b))
}

// The room is at its least just when the goal is settled. So the result with the most room never
// ends a round that could go on.
pub proof fn least_room_is_settled(evidence: Evidence, goal: Goal) {
  require is_playable(goal, evidence.size)
  claim total_room(evidence, goal) >= least_room(goal)
  claim (total_room(evidence, goal) == least_room(goal)) == has_proved_answer(evidence, goal)

  ranking = evidence.ranking()
  field = range_list(0, evidence.size)
  final_room_adds_up(ranking, goal)
  prove every swimmer in field {
    final_room(ranking, goal, swimmer) <= room_of(evidence, goal, swimmer)
  } by {
    room_only_shrinks(evidence, ranking, goal, swimmer)
  }

  sum_le(
    field,
    swimmer => final_room(ranking, goal, swimmer),
    swimmer => room_of(evidence, goal, swimmer),
  )
  prove (total_room(evidence, goal) == least_room(goal))
    == has_no_spare_room(evidence, ranking, goal)
  if has_no_spare_room(evidence, ranking, goal) { no_spare_room_settles(evidence, ranking, goal) }
  prove every named: List<Swimmer> {
    if is_proved(evidence, goal, named) { has_no_spare_room(evidence, ranking, goal) }
  } by {
    settled_has_no_spare_room(evidence, ranking, goal, named)
  }
}

// The three medalists keep 3, 2 and 1, and the middle swimmer keeps 1.
pub spec fn least_room(goal: Goal) -> Int {
  if goal == :podium { 6 } else { 1 }
}
