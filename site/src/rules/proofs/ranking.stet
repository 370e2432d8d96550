part of ranking

// Whatever passes the narrow test passes the wide one, so the wide one counts at least as many.
pub proof fn count_grows(size: Int, narrow: fn(Int) -> Bool, wide: fn(Int) -> Bool) {
  require size >= 0,
    every i in 0..size {
      if narrow(i) { wide(i) }
    }

  decreases size
  claim range_list(0, size).count(narrow) <= range_list(0, size).count(wide)
  claim every i in 0..size {
    if wide(i) and not narrow(i) {
      range_list(0, size).count(narrow) < range_list(0, size).count(wide)
    }
  }

  if size > 0 { count_grows(size - 1, narrow, wide) }
}

proof fn places_follow_keys(keys: [Int]) {
  claim every a in 0..keys.size { 0 <= place_by(keys, a) < keys.size }
  claim every a in 0..keys.size {
    every b in 0..keys.size {
      if comes_before(keys, a, b) { place_by(keys, a) < place_by(keys, b) }
    }
  }

  prove every a in 0..keys.size { 0 <= place_by(keys, a) < keys.size } by {
    count_grows(keys.size, other => comes_before(keys, other, a), _ => true)
  }

  prove every a in 0..keys.size {
    every b in 0..keys.size {
      if comes_before(keys, a, b) { place_by(keys, a) < place_by(keys, b) }
    }
  } by {
    count_grows(
      keys.size,
      other => comes_before(keys, other, a),
      other => comes_before(keys, other, b),
    )
  }
}

spec fn is_within(ranking: Ranking, swimmer: Int, from: Int, to: Int) -> Bool {
  0 <= swimmer < ranking.places.size and from <= ranking.places[swimmer] < to
}

// How many of the first `size` swimmers have a place in `from..to`.
spec fn count_within(ranking: Ranking, size: Int, from: Int, to: Int) -> Int {
  range_list(0, size).count(swimmer => is_within(ranking, swimmer, from, to))
}

proof fn spans_add_up(ranking: Ranking, size: Int, from: Int, middle: Int, to: Int) {
  require size >= 0, from <= middle <= to
  decreases size
  claim count_within(ranking, size, from, to)
    == count_within(ranking, size, from, middle) + count_within(ranking, size, middle, to)

  if size > 0 { spans_add_up(ranking, size - 1, from, middle, to) }
}

proof fn place_holds_one(ranking: Ranking, size: Int, place: Int) {
  require size >= 0
  decreases size
  claim count_within(ranking, size, place, place + 1) <= 1

  if size > 0 { place_holds_one(ranking, size - 1, place) }
}

// This is the pigeonhole principle.
proof fn places_hold_one_each(ranking: Ranking, from: Int, to: Int) {
  require from <= to
  decreases to - from
  claim count_within(ranking, ranking.places.size, from, to) <= to - from

  if from < to {
    places_hold_one_each(ranking, from, to - 1)
    place_holds_one(ranking, ranking.places.size, to - 1)
    spans_add_up(ranking, ranking.places.size, from, to - 1, to)
  }
}
