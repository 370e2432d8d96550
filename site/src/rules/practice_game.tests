import ./model { Entrant, agrees, all_orders, small_field, without_repeats }
import ./wins { quick_rock_pool }

test "only the arranged heats are marked, and each counts like any other" {
  var practice = PracticeGame(Game.replay(:rock_pool, [:heat([0, 1])]))
  expect practice.arrange([8, 7, 0]) is none
  practice.play(:announcement([4]))
  practice.play(:heat([2, 3]))
  expect practice.arrange([8, 1]) is none
  expect practice.arranged == [1, 3]
  expect practice.game == Game.replay(:rock_pool, [
    :heat([0, 1]),
    :heat([8, 7, 0]),
    :announcement([4]),
    :heat([2, 3]),
    :heat([8, 1]),
  ])
}

test "an order that can't be run, or goes against a heat or a chain of them, changes nothing" {
  start = PracticeGame(Game.replay(:rock_pool, [:heat([0, 1]), :heat([1, 2])]))
  bad: List<Heat> = [[], [3], [3, 3], [3, 9], [3, 4, 5, 6, 7], [1, 0], [2, 0], [2, 5, 6, 0]]
  for order in bad {
    var practice = copy start
    expect practice.arrange(order) is not none and practice == start
  }
}

test "a clash names two swimmers who are the wrong way round, even by a chain of heats" {
  var practice = PracticeGame(Game.replay(:kelp_cup, [:heat([0, 1]), :heat([1, 2])]))
  expect practice.arrange([3, 2, 4, 0]) == :clash(faster: 0, slower: 2)
  expect practice.arrange([3, 0, 4, 2]) is none
}

test "nothing can be arranged after a win" {
  var practice = PracticeGame(Game(:rock_pool))
  for move in quick_rock_pool {
    if move is :heat(order) { expect practice.arrange(order) is none } else { practice.play(move) }
  }

  expect practice.game.is_won() and practice.arrange([0, 8]) == :cannot_race
  expect practice.arranged == [0, 1, 2]
}

test "an order is taken just when some ranking agrees with it and every earlier heat" (
  orders: List<List<Entrant>>,
) {
  var practice = PracticeGame(Game(:kelp_cup)), rankings = all_orders(small_field)
  var taken = List<Heat>()
  for entrants in orders {
    order = without_repeats(entrants)
    is_possible = order.size >= 2 and rankings.any(ranking => agrees(ranking, order))
    expect (practice.arrange(order) is none) == is_possible
    if is_possible {
      rankings.retain(ranking => agrees(ranking, order))
      taken.push(order)
    }
  }

  expect practice.game.evidence.heats == taken and practice.arranged.size == taken.size
}
