import random
import ./game { Game, Move }
import ./ranking { everyone }
import ./wins { quick_half_tide, slow_narrows, won_by_coach }

fn paces(round: Round, moves: [Move]) -> List<Int> {
  game = Game.replay(round, moves)
  expect game.is_won()
  List.filled_by(game.evidence.heats.size + 1, step => pace_of(game.rewound(step).evidence, round))
}

test "the pace rises with a heat that's worse than the coach's, and falls with a better one" {
  expect paces(:narrows, slow_narrows) == [10, 10, 10, 10, 10, 11, 11, 11, 12, 12, 12, 12, 12]
  expect paces(:half_tide, quick_half_tide) == [8, 8, 8, 8, 7, 7, 7, 7]
}

test "the pace is par all through a round that follows the coach" {
  set_time_limit(120s)
  round = each(Round.all)
  expect paces(round, won_by_coach(round)) == List.filled(round.par + 1, round.par)
}

test "after any muddle, following the coach wins in just the pace" (seed: u16, round: Round) {
  set_time_limit(120s)
  var rng = random.new(seed), game = Game(round), opening = List<Move>()
  for _ in 0..rng.below(20) {
    // These results needn't be the Current's, since an earlier release may have given them.
    move = Move.heat(rng.sample(everyone(round.size), 2 + rng.below(round.lanes - 1)))
    game.play(move)
    opening.push(move)
  }

  won = Game.replay(round, won_by_coach(round, opening))
  expect won.is_won() and won.score() == pace_of(game.evidence, round)
}
