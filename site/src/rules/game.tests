import ./wins { quick_rock_pool, sorting_heats }

fn won_after(extra: [Move]) -> Game {
  Game.replay(:rock_pool, sorting_heats + extra + [:announcement([4])])
}

test "a proved announcement wins, and nothing changes after it" {
  game = won_after([])
  expect game.winners == [4] and game.score() == 3
  expect won_after([:announcement([4]), :heat([0, 8]), :coach_asked, :announcement([5])]) == game
}

test "a lucky guess is a false call, and costs a heat" {
  game = Game.replay(:rock_pool, sorting_heats[..1] + [:announcement([4])])
  expect not game.is_won() and game.false_calls == 1 and game.score() == 2 and game.pearls() == 0
}

test "pearls go by the score against a par of 4, and coaching costs the third" {
  pearls =
    [0, 1, 2, 3, 4].map(extra => won_after(List.filled(extra, Move.announcement([0]))).pearls())
  expect pearls == [3, 3, 2, 2, 1]
  expect won_after([:coach_asked]).pearls() == 2
}

test "a false call costs one each time it's made, and coaching lasts through any other move" {
  guess = Move.announcement([4])
  game = Game.replay(:rock_pool, [
    :coach_asked,
    guess,
    guess,
    :coach_asked,
    :heat([0, 1]),
    :heat([1, 0]),
  ])
  expect (game.false_calls, game.score(), game.is_coached) == (2, 3, true)
}

test "a move that breaks the rules is ignored" {
  start: List<Move> = [:heat([0, 1])]
  bad: List<Move> = [
    :heat([1, 0]), :heat([2]), :heat([2, 3, 4, 5, 6]), :heat([2, 2]), :heat([2, 9]),
    :announcement([]), :announcement([2, 3]), :announcement([9]),
  ]
  expect Game.replay(:rock_pool, start + bad) == Game.replay(:rock_pool, start)
}

test "any saved moves can be replayed" (round: Round, moves: List<Move>) {
  expect Game.replay(round, moves).score() <= moves.size
}

test "a rewound game has the heats up to that step, and none of the other moves" {
  game = Game.replay(:rock_pool, [:coach_asked, :announcement([0])] + quick_rock_pool)
  step = each(0..=3)
  expect game.rewound(step) == Game.replay(:rock_pool, sorting_heats[..step])
}
