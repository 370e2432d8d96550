// A complete, strict ranking of a field of swimmers.
part proofs/ranking

// The swimmers in a field are numbered from 0.
pub type Swimmer = Int

// Each swimmer has a place, where 0 is the fastest, and no two share one.
pub type Ranking { pub readonly places: List<Int> }
  claim every place in @places { 0 <= place < @places.size }
  claim every a in 0..@places.size {
    every b in 0..@places.size { a == b or @places[a] != @places[b] }
  }

pub fn everyone(size: Size) -> List<Swimmer> {
  claim result == range_list(0, size)

  List.filled_by(size, swimmer => swimmer)
}

// Ranks the swimmers from the lowest key to the highest.
pub fn Ranking.by(keys: [Int]) -> Ranking {
  claim result.places.size == keys.size
  claim every a in 0..keys.size {
    every b in 0..keys.size {
      if keys[a] < keys[b] { result.places[a] < result.places[b] }
    }
  }

  proof places_follow_keys(keys)
  Ranking { places: List.filled_by(keys.size, swimmer => place_by(keys, swimmer)) }
}

fn place_by(keys: [Int], swimmer: Swimmer) -> Int {
  require 0 <= swimmer < keys.size

  everyone(keys.size).count(other => comes_before(keys, other, swimmer))
}

// A tie goes to the swimmer with the lower number.
fn comes_before(keys: [Int], a: Swimmer, b: Swimmer) -> Bool {
  0 <= a < keys.size
    and 0 <= b < keys.size
    and (keys[a] < keys[b] or (keys[a] == keys[b] and a < b))
}

pub fn Ranking.is_ahead(self, a: Swimmer, b: Swimmer) -> Bool {
  0 <= a < @places.size and 0 <= b < @places.size and @places[a] < @places[b]
}

// Lists the whole field, fastest first.
pub fn Ranking.order(self) -> List<Swimmer> {
  claim result.size == @places.size
  claim every swimmer, place in @places { result[place] == swimmer }
  claim every place, swimmer in result {
    0 <= swimmer < @places.size and @places[swimmer] == place
  } by {
    someone_holds(self, place)
  }

  var order = List.filled(@places.size, 0)
  for swimmer, place in @places { order[place] = swimmer }
  order
}

// Drops a swimmer to a later place, and moves up those that it falls behind.
pub fn Ranking.drop(self, swimmer: Swimmer, to: Int) -> Ranking {
  require 0 <= swimmer < @places.size, @places[swimmer] <= to < @places.size
  claim result.places.size == @places.size and result.places[swimmer] == to
  claim every other, place in @places {
    other == swimmer or result.places[other] == place - Int(@places[swimmer] < place <= to)
  }

  from = @places[swimmer]
  Ranking {
    places: @places.map(place => if place == from { to } else { place - Int(from < place <= to) }),
  }
}

// A swimmer's place is the number of swimmers who are ahead of it.
pub proof fn place_counts_those_ahead(ranking: Ranking, swimmer: Swimmer) {
  require 0 <= swimmer < ranking.places.size
  claim range_list(0, ranking.places.size).count(other => ranking.is_ahead(other, swimmer))
    == ranking.places[swimmer]
  claim range_list(0, ranking.places.size).count(other => ranking.is_ahead(swimmer, other))
    == ranking.places.size - 1 - ranking.places[swimmer]

  size = ranking.places.size
  place = ranking.places[swimmer]
  places_hold_one_each(ranking, 0, place)
  places_hold_one_each(ranking, place, place + 1)
  places_hold_one_each(ranking, place + 1, size)
  spans_add_up(ranking, size, 0, place, place + 1)
  spans_add_up(ranking, size, 0, place + 1, size)
  count_same(
    range_list(0, size),
    other => ranking.is_ahead(other, swimmer),
    other => is_within(ranking, other, 0, place),
  )
  count_same(
    range_list(0, size),
    other => ranking.is_ahead(swimmer, other),
    other => is_within(ranking, other, place + 1, size),
  )
}
