import random
import ./ranking { everyone }
import ./round { Round }

test "no full first heat is blamed or praised, whoever is in it" (seed: u16, round: Round) {
  var rng = random.new(seed)
  game = Game.replay(round, [:heat(rng.sample(everyone(round.size), round.lanes))])
  for rise in [-1, 1] { expect mark_of(game, 0, rise) == :luck(rise) }
}

fn second_mark(round: Round, second: List<Int>) -> Mark? {
  mark_of(Game.replay(round, [:heat(everyone(round.lanes)), :heat(second)]), 1, 1)
}

test "a later heat is only luck if neither it nor the coach's has anyone who has raced" {
  expect second_mark(:kelp_cup, [10, 11, 12, 13, 14]) == :luck(1)
  expect second_mark(:kelp_cup, [10, 11, 12, 13, 4]) == :cost(1)

  // Here the coach would have raced swimmer 1 again.
  expect second_mark(:rock_pool, [4, 5, 6, 7]) == :cost(1)
}
