import ./model { Entrant, evidence_of, orders_that_fit, small_evidence, small_field }

// The well-known way to find a podium: five groups, and then their winners.
fn after_six_heats() -> Evidence {
  groups: List<List<Int>> = [
    [0, 1, 2, 3, 4],
    [5, 6, 7, 8, 9],
    [10, 11, 12, 13, 14],
    [15, 16, 17, 18, 19],
    [20, 21, 22, 23],
  ]
  evidence_of(24, groups + [[0, 5, 10, 15, 20]])
}

test "six swimmers are left after the winners' heat, and one more heat settles them" {
  evidence = after_six_heats()
  expect contenders(evidence, :podium) == [0, 1, 2, 5, 6, 10]
  expect not is_settled(evidence, :podium)
  expect refute(evidence, :podium, [0, 5, 10]) is not none

  finished = evidence.after([5, 1, 10, 6, 2]) else panic("that result is possible")
  expect is_settled(finished, :podium)
  expect refute(finished, :podium, [0, 5, 1]) is none
  expect refute(finished, :podium, [0, 1, 5]) is not none
}

test "knowing the three medalists isn't enough without their order" {
  evidence = evidence_of(4, [[0, 1, 3], [0, 2, 3]])
  expect contenders(evidence, :podium) == [0, 1, 2]
  expect not is_settled(evidence, :podium)
  expect refute(evidence, :podium, [0, 1, 2])?.order() == some([0, 2, 1, 3])
}

test "the middle swimmer can be proved while both halves are unsorted" {
  evidence = evidence_of(5, [[0, 2, 3], [1, 2, 4]])
  expect contenders(evidence, :middle) == [2]
  expect refute(evidence, :middle, [2]) is none
}

test "the contenders are those whom some ranking gives a wanted place" (
  heats: List<List<Entrant>>,
  goal: Goal,
) {
  evidence = small_evidence(heats)
  answers = orders_that_fit(evidence).map(order => answer_in(order, goal))
  expect contenders(evidence, goal)
    == everyone(small_field).filter(swimmer => answers.any(answer => answer.has(swimmer)))
  expect is_settled(evidence, goal) == answers.all(answer => answer == answers[0])
}

test "an announcement stands just when every ranking agrees with it" (
  heats: List<List<Entrant>>,
  goal: Goal,
) {
  evidence = small_evidence(heats)
  orders = orders_that_fit(evidence)
  for guess in orders {
    named = answer_in(guess, goal)
    if refute(evidence, goal, named) is some(ranking) {
      expect orders.has(ranking.order()) and answer_in(ranking.order(), goal) != named
    } else {
      expect orders.all(order => answer_in(order, goal) == named)
    }
  }
}

fn answer_in(order: [Int], goal: Goal) -> List<Int> {
  if goal == :podium { [order[0], order[1], order[2]] } else { [order[2]] }
}
