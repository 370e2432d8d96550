fn win_the_rock_pool(edit logbook: Logbook, false_calls: Size) {
  logbook.start_over(:rock_pool, logbook.attempt_at(:rock_pool, 1), 1)
  heats: List<Move> = [:heat([0, 1, 2, 3]), :heat([3, 4, 5, 6]), :heat([6, 7, 8])]
  for move in heats + List.filled(false_calls, Move.announcement([0])) + [:announcement([4])] {
    expect logbook.record(:rock_pool, logbook.attempt_at(:rock_pool, 1), move)
  }
}

test "a round keeps the most pearls that it has ever earned" {
  var logbook = Logbook {}
  win_the_rock_pool(edit logbook, 2)
  expect logbook.best_pearls(:rock_pool) == 2
  win_the_rock_pool(edit logbook, 9)
  expect logbook.best_pearls(:rock_pool) == 2
  win_the_rock_pool(edit logbook, 0)
  expect logbook.best_pearls(:rock_pool) == 3 and logbook.best_pearls(:kelp_cup) == 0
}

test "a saved count of pearls that no win could earn is ignored, and a real win replaces it" {
  var logbook = Logbook {}
  logbook.pearls["rock_pool"] = each(99, 4, -1, Int.max_value(), Int.min_value())
  expect logbook.best_pearls(:rock_pool) == 0
  win_the_rock_pool(edit logbook, 9)
  expect logbook.best_pearls(:rock_pool) == 1
}
