expect Ranking.by([30, 10, 20]).places == [2, 0, 1]
expect Ranking.by([30, 10, 20]).order() == [1, 2, 0]
expect Ranking.by([5, 5, 1, 5]).order() == [2, 0, 1, 3]
expect Ranking.by([]).order().is_empty()

test "a ranking's order is a stable sort by the keys" (keys: List<Int>) {
  expect Ranking.by(keys).order() == everyone(keys.size).sorted_by(swimmer => keys[swimmer])
}

expect Ranking.by([0, 1, 2, 3]).drop(0, 2).order() == [1, 2, 0, 3]
