import random
import ./goal { contenders, is_settled }
import ./model { Entrant, all_orders, evidence_of, small_evidence, without_repeats }
import ./ranking { everyone }
import ./round { Round }

test "a proven winner wins again, since losing would rule out all those behind it" {
  evidence = evidence_of(8, [[5, 6, 7]])
  expect decide(evidence, :podium, [0, 1, 5])[0] == 5
}

test "a swimmer who is already ruled out comes last, which rules out nobody else" {
  evidence = evidence_of(8, [[4, 5, 6, 0]])
  expect decide(evidence, :podium, [0, 1, 2]) == [1, 2, 0]
}

test "a heat that's run again ends the same way" {
  evidence = evidence_of(8, [[6, 2, 4]])
  expect decide(evidence, :middle, [2, 4, 6]) == [6, 2, 4]
}

test "a round is never settled while some result would keep it open" (
  heats: List<List<Entrant>>,
  entrants: List<Entrant>,
  goal: Goal,
) {
  evidence = small_evidence(heats)
  lineup = without_repeats(entrants)
  results =
    all_orders(lineup.size).filter_map(order => evidence.after(order.map(lane => lineup[lane])))
  chosen = evidence.after(decide(evidence, goal, lineup)) else panic("it's allowed")
  expect is_settled(chosen, goal) == results.all(other => is_settled(other, goal))
}

test "on each round's own field and lanes, no result is less helpful than the Current's" (
  seed: u16,
) {
  set_time_limit(120s)
  _ = count_close_calls(each(Round.all), seed)
}

// Without this, the test above could pass by never giving the Current a choice that matters.
test "each round comes to a heat that some results would settle, and the Current's doesn't" {
  set_time_limit(120s)
  round = each(Round.all)
  expect (round, everyone(4).any(seed => count_close_calls(round, seed) > 0)) == (round, true)
}

// Plays a round to its end, and compares each of the Current's results with every other that fits.
// It counts the heats after which the round is open only because of the Current's choice.
fn count_close_calls(round: Round, seed: Int) -> Int {
  var rng = random.new(seed), evidence = Evidence(round.size), close_calls = 0
  while not is_settled(evidence, round.goal) {
    // Contenders get most of the lanes, so that the round does end.
    favorites = contenders(evidence, round.goal) + rng.sample(everyone(round.size), 2)
    field = everyone(round.size).filter(swimmer => favorites.has(swimmer))
    lineup = rng.sample(field, min(round.lanes, field.size))
    results =
      all_orders(lineup.size).filter_map(order => evidence.after(order.map(lane => lineup[lane])))
    evidence = evidence.after(decide(evidence, round.goal, lineup)) else panic("it's allowed")
    expect results.map(other => plain_doubt(other, round.goal)).max()
      == plain_doubt(evidence, round.goal)

    settling = results.count(other => is_settled(other, round.goal))
    expect is_settled(evidence, round.goal) == (settling == results.size)
    if 0 < settling < results.size { close_calls += 1 }
  }

  close_calls
}

// How far the field is from being ruled out, and then how many pairs are still in no known order.
fn plain_doubt(evidence: Evidence, goal: Goal) -> (Int, Int) {
  var room = 0, open_pairs = 0
  for swimmer in 0..evidence.size {
    (faster, slower) = (evidence.count_faster(swimmer), evidence.count_slower(swimmer))
    half = evidence.size / 2
    if goal == :podium and faster < 3 { room += 3 - faster }
    if goal == :middle and faster <= half and slower <= half {
      room += (half + 1 - faster) * (half + 1 - slower)
    }

    open_pairs += evidence.size - 1 - faster - slower
  }

  (room, open_pairs / 2)
}
