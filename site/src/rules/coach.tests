import random
import ./current { decide, is_lineup }

// Neither the coach nor the Current uses chance, so one run of each round shows that par can be
// made.
test "the coach settles each round in exactly par" {
  set_time_limit(120s)
  for round in Round.all {
    var evidence = Evidence(round.size)
    while suggest(evidence, round) is some(lineup) {
      expect 2 <= lineup.size <= round.lanes and evidence.heats.size < 30
      evidence = evidence.after(decide(evidence, round.goal, lineup)) else panic("it's allowed")
    }

    expect (round, evidence.heats.size) == (round, round.par)
  }
}

test "after any muddle, the coach suggests a heat that finds out something new" (
  seed: u16,
  round: Round,
) {
  set_time_limit(120s)
  var rng = random.new(seed), evidence = Evidence(round.size)
  for _ in 0..rng.below(30) {
    lineup = rng.sample(everyone(round.size), round.lanes)
    evidence = evidence.after(decide(evidence, round.goal, lineup)) else panic("it's allowed")
  }

  lineup = suggest(evidence, round) else return
  expect 2 <= lineup.size <= round.lanes and is_lineup(evidence, lineup)
  expect lineup.any(
    a => lineup.any(b => a != b and not evidence.beats(a, b) and not evidence.beats(b, a))
  )
}
