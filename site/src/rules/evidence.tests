import ./model {
  Entrant, agrees, evidence_of, orders_that_fit, small_evidence, small_field, without_repeats,
}

test "being faster carries from one heat to another" {
  evidence = evidence_of(6, [[0, 1, 2], [3, 4], [1, 3]])
  expect evidence.beats(0, 4) and not evidence.beats(4, 0)
  expect not evidence.beats(2, 3) and not evidence.beats(3, 2)
  expect everyone(6).map(swimmer => evidence.count_faster(swimmer)) == [0, 1, 2, 2, 3, 0]
  expect everyone(6).map(swimmer => evidence.count_slower(swimmer)) == [4, 3, 0, 1, 0, 0]
}

test "a heat is refused if it closes a circle, repeats a swimmer or has a stranger" {
  evidence = evidence_of(4, [[0, 1], [1, 2]])
  expect evidence.after([2, 3, 0]) is none
  expect evidence.after([3, 3]) is none
  expect evidence.after([3, 4]) is none
  expect evidence.after([-1, 3]) is none
  expect evidence.after([0, 3, 2]) is not none
}

test "a result is allowed just when some ranking that fits has it" (
  heats: List<List<Entrant>>,
  entrants: List<Entrant>,
) {
  evidence = small_evidence(heats)
  heat = without_repeats(entrants)
  expect evidence.allows(heat) == orders_that_fit(evidence).any(order => agrees(order, heat))
}

test "one swimmer beats another just when every ranking that fits says so" (
  heats: List<List<Entrant>>,
) {
  evidence = small_evidence(heats)
  orders = orders_that_fit(evidence)
  expect orders.has(evidence.ranking().order())
  for a in 0..small_field {
    expect orders.has(evidence.best_for(a).order()) and orders.has(evidence.worst_for(a).order())
    for b in 0..small_field {
      expect evidence.beats(a, b) == orders.all(order => agrees(order, [a, b]))
    }
  }
}
