part of doubt

// The room that a swimmer would have left if the whole ranking were known.
spec fn final_room(ranking: Ranking, goal: Goal, swimmer: Swimmer) -> Int {
  place = ranking.places.get(swimmer) else return 0
  if goal == :podium { max(3 - place, 0) } else { Int(place == ranking.places.size / 2) }
}

spec fn has_no_spare_room(evidence: Evidence, ranking: Ranking, goal: Goal) -> Bool {
  every swimmer in 0..evidence.size {
    room_of(evidence, goal, swimmer) == final_room(ranking, goal, swimmer)
  }
}

proof fn final_room_adds_up(ranking: Ranking, goal: Goal) {
  require is_playable(goal, ranking.places.size)
  claim range_list(0, ranking.places.size).sum(swimmer => final_room(ranking, goal, swimmer))
    == least_room(goal)

  field = range_list(0, ranking.places.size)
  order = ranking.order()
  if goal == :podium {
    sum_differs_at(
      field,
      order[0],
      swimmer => final_room(ranking, goal, swimmer),
      swimmer => if swimmer == order[0] { 0 } else { final_room(ranking, goal, swimmer) },
    )
    sum_differs_at(
      field,
      order[1],
      swimmer => if swimmer == order[0] { 0 } else { final_room(ranking, goal, swimmer) },
      swimmer => Int(swimmer == order[2]),
    )
    sum_differs_at(field, order[2], swimmer => Int(swimmer == order[2]), _ => 0)
  } else {
    sum_differs_at(
      field,
      order[order.size / 2],
      swimmer => final_room(ranking, goal, swimmer),
      _ => 0,
    )
  }
}

proof fn room_only_shrinks(evidence: Evidence, ranking: Ranking, goal: Goal, swimmer: Swimmer) {
  require is_playable(goal, evidence.size),
    fits(ranking, evidence.size, evidence.heats),
    evidence.has(swimmer)
  claim final_room(ranking, goal, swimmer) <= room_of(evidence, goal, swimmer)

  span = span_of(evidence, swimmer)
  prove span.best <= ranking.places[swimmer] <= span.worst
}

// In any other ranking, the goal's places can only go to those who have them in this one.
proof fn no_spare_room_settles(evidence: Evidence, ranking: Ranking, goal: Goal) {
  require is_playable(goal, evidence.size), fits(ranking, evidence.size, evidence.heats)
  require has_no_spare_room(evidence, ranking, goal)
  claim has_proved_answer(evidence, goal)

  named = answer_of(ranking, goal)
  prove every other: Ranking {
    if fits(other, evidence.size, evidence.heats) {
      every at, swimmer in named {
        other.places[swimmer] == goal.first_place(evidence.size) + at
      }
    }
  } by {
    rivals = answer_of(other, goal)
    prove every rival in rivals {
      final_room(other, goal, rival) <= final_room(ranking, goal, rival)
    } by {
      room_only_shrinks(evidence, other, goal, rival)
    }

    // Only the winner has room enough to be first, and so on down the podium.
    prove rivals[0] == named[0]
    prove if goal == :podium { rivals[1] == named[1] and rivals[2] == named[2] }
  }
}

proof fn settled_has_no_spare_room(
  evidence: Evidence,
  ranking: Ranking,
  goal: Goal,
  named: [Swimmer],
) {
  require is_playable(goal, evidence.size), fits(ranking, evidence.size, evidence.heats)
  require is_proved(evidence, goal, named)
  claim has_no_spare_room(evidence, ranking, goal)

  proved_answer_pins_contenders(evidence, goal, named)
  prove every swimmer in 0..evidence.size {
    room_of(evidence, goal, swimmer) == final_room(ranking, goal, swimmer)
  } by {
    span = span_of(evidence, swimmer)
    prove is_ruled_out(evidence, goal, swimmer) or span.best == span.worst
  }
}
