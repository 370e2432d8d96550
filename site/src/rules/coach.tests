import random
import ./current { decide, is_lineup }

// Neither the coach nor the Current uses chance, so one run of each round shows that par can be
// made.
test "the coach settles each round in exactly par" {
  set_time_limit(120s)
  for round in Round.all {
    var evidence = Evidence(round.size)
    while suggest(evidence, round) is some(lineup) {
      expect 2 <= lineup.size <= round.lanes and evidence.heats.size < 30
      evidence = evidence.after(decide(evidence, round.goal, lineup)) else panic("it's allowed")
    }

    expect (round, evidence.heats.size) == (round, round.par)
  }
}

test "after any muddle, the coach suggests a heat that finds out something new" (
  seed: u16,
  round: Round,
) {
  set_time_limit(120s)
  var rng = random.new(seed), evidence = Evidence(round.size)
  for _ in 0..rng.below(30) {
    lineup = rng.sample(everyone(round.size), round.lanes)
    evidence = evidence.after(decide(evidence, round.goal, lineup)) else panic("it's allowed")
  }

  lineup = suggest(evidence, round) else return
  expect 2 <= lineup.size <= round.lanes and is_lineup(evidence, lineup)
  expect lineup.any(
    a => lineup.any(b => a != b and not evidence.beats(a, b) and not evidence.beats(b, a))
  )
}

// A practice's arranged heats can end in ways that the Current never would.
test "after heats that ended in any way, the coach suggests one that finds out something new" (
  seed: u16,
  round: Round,
) {
  set_time_limit(120s)
  var rng = random.new(seed), evidence = Evidence(round.size)
  places = rng.sample(everyone(round.size), round.size)
  for _ in 0..rng.below(30) {
    heat = rng.sample(everyone(round.size), round.lanes).sorted_by(swimmer => places[swimmer])
    evidence = evidence.after(heat) else panic("one ranking fits them all")
  }

  lineup = suggest(evidence, round) else return
  expect lineup.any(
    a => lineup.any(b => a != b and not evidence.beats(a, b) and not evidence.beats(b, a))
  )
}

// The README says that par can be beaten, which needs the Current to fall for heats like these.
test "two rounds can be won in fewer heats than the coach needs" {
  half_tide: List<List<Int>> = [
    [1, 10, 12, 13],
    [3, 6, 8, 12],
    [0, 7, 9, 14],
    [5, 8, 9, 11],
    [4, 5, 7, 10],
    [0, 2, 5, 12],
    [0, 2, 4, 13],
  ]
  deep_middle: List<List<Int>> = [
    [0, 2, 6, 11, 14],
    [3, 12, 13, 15, 18],
    [1, 9, 17, 20, 21],
    [4, 6, 7, 13, 17],
    [7, 9, 16, 19, 22],
    [5, 8, 9, 10, 13],
    [8, 11, 12, 14, 19],
    [3, 5, 11, 14, 22],
  ]
  for (round, lineups) in [(Round.half_tide, half_tide), (Round.deep_middle, deep_middle)] {
    var evidence = Evidence(round.size)
    for lineup in lineups {
      evidence = evidence.after(decide(evidence, round.goal, lineup)) else panic("it's allowed")
    }

    expect is_settled(evidence, round.goal) and lineups.size < round.par
  }
}
