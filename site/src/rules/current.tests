import ./goal { is_settled }
import ./model { Entrant, all_orders, evidence_of, small_evidence, without_repeats }

test "a proven winner wins again, since losing would rule out all those behind it" {
  evidence = evidence_of(8, [[5, 6, 7]])
  expect decide(evidence, :podium, [0, 1, 5])[0] == 5
}

test "a swimmer who is already ruled out comes last, which rules out nobody else" {
  evidence = evidence_of(8, [[4, 5, 6, 0]])
  expect decide(evidence, :podium, [0, 1, 2]) == [1, 2, 0]
}

test "a heat that's run again ends the same way" {
  evidence = evidence_of(8, [[6, 2, 4]])
  expect decide(evidence, :middle, [2, 4, 6]) == [6, 2, 4]
}

test "a round is never settled while some result would keep it open" (
  heats: List<List<Entrant>>,
  entrants: List<Entrant>,
  goal: Goal,
) {
  evidence = small_evidence(heats)
  lineup = without_repeats(entrants)
  results =
    all_orders(lineup.size).filter_map(order => evidence.after(order.map(lane => lineup[lane])))
  chosen = evidence.after(decide(evidence, goal, lineup)) else panic("it's allowed")
  expect is_settled(chosen, goal) == results.all(other => is_settled(other, goal))
}
