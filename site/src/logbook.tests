import ./rules/wins { sorting_heats }

fn win_the_rock_pool(edit logbook: Logbook, false_calls: Size) {
  logbook.start_over(:rock_pool, logbook.attempt_at(:rock_pool, 1), 1)
  slips = List.filled(false_calls, Move.announcement([0]))
  for move in sorting_heats + slips + [:announcement([4])] {
    expect logbook.record(:rock_pool, logbook.attempt_at(:rock_pool, 1), move)
  }
}

test "a round keeps the most pearls that it has ever earned" {
  var logbook = Logbook {}
  win_the_rock_pool(edit logbook, 2)
  expect logbook.best_pearls(:rock_pool) == 2
  win_the_rock_pool(edit logbook, 9)
  expect logbook.best_pearls(:rock_pool) == 2
  win_the_rock_pool(edit logbook, 0)
  expect logbook.best_pearls(:rock_pool) == 3 and logbook.best_pearls(:kelp_cup) == 0
}

test "a saved count of pearls that no win could earn is ignored, and a real win replaces it" {
  var logbook = Logbook {}
  logbook.pearls["rock_pool"] = each(99, 4, -1, Int.max_value(), Int.min_value())
  expect logbook.best_pearls(:rock_pool) == 0
  win_the_rock_pool(edit logbook, 9)
  expect logbook.best_pearls(:rock_pool) == 1
}

test "a logbook that's been saved is sound, and reads back as it was" (logbook: Logbook) {
  text = json.encode(logbook)
  expect not is_damaged(text) and read_save(text) == logbook
}

test "whatever a logbook holds, one damaged part takes nothing else with it" (
  logbook: Logbook,
  round: Round,
) {
  var save = json.parse(json.encode(logbook)).tree(), expected = copy logbook
  junk = json.from_text("lagoon")
  match each("last_round", "attempts", "pearls") {
    "last_round" => {
      expect save.put("last_round", junk)
      expected.last_round = :kelp_cup
    }
    "attempts" => {
      expect save.put_at(["attempts", round.name], junk)
      _ = expected.attempts.swap_remove(round.name)
    }
    else => {
      expect save.put_at(["pearls", round.name], junk)
      _ = expected.pearls.swap_remove(round.name)
    }
  }

  expect is_damaged(save.json()) and (read_save(save.json()) else Logbook()) == expected
}
