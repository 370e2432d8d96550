part of ranking

// Whoever comes before `a` comes before `b` too, and so does `a` itself.
proof fn places_follow_keys(keys: [Int]) {
  claim every a in 0..keys.size { 0 <= place_by(keys, a) < keys.size }
  claim every a in 0..keys.size {
    every b in 0..keys.size {
      if comes_before(keys, a, b) { place_by(keys, a) < place_by(keys, b) }
    }
  }
}

spec fn is_within(ranking: Ranking, swimmer: Int, from: Int, to: Int) -> Bool {
  0 <= swimmer < ranking.places.size and from <= ranking.places[swimmer] < to
}

// How many of the first `size` swimmers have a place in `from..to`.
spec fn count_within(ranking: Ranking, size: Int, from: Int, to: Int) -> Int {
  range_list(0, size).count(swimmer => is_within(ranking, swimmer, from, to))
}

proof fn spans_add_up(ranking: Ranking, size: Int, from: Int, middle: Int, to: Int) {
  require size >= 0, from <= middle <= to
  decreases size
  claim count_within(ranking, size, from, to)
    == count_within(ranking, size, from, middle) + count_within(ranking, size, middle, to)

  if size > 0 { spans_add_up(ranking, size - 1, from, middle, to) }
}

// This is the pigeonhole principle.
proof fn places_hold_one_each(ranking: Ranking, from: Int, to: Int) {
  require from <= to
  decreases to - from
  claim count_within(ranking, ranking.places.size, from, to) <= to - from

  if from < to {
    // The last place holds at most one more than those before it.
    places_hold_one_each(ranking, from, to - 1)
    spans_add_up(ranking, ranking.places.size, from, to - 1, to)
  }
}

// No place is empty, since the others haven't room for the whole field.
proof fn someone_holds(ranking: Ranking, place: Int) {
  require 0 <= place < ranking.places.size
  claim any swimmer in 0..ranking.places.size { ranking.places[swimmer] == place }

  size = ranking.places.size
  places_hold_one_each(ranking, 0, place)
  places_hold_one_each(ranking, place + 1, size)

  // The field is those ahead of the place, those in it and those behind it.
  spans_add_up(ranking, size, 0, place, place + 1)
  spans_add_up(ranking, size, 0, place + 1, size)
  prove count_within(ranking, size, 0, size) == size
}
