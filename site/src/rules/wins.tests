// Some wins for the tests to share. Each heat is in its finishing order.
import ./coach { suggest }
import ./current { decide }
import ./game { Game, Move }
import ./round { Round }

// Swimmer 0 meets everyone, and the Narrows takes two heats over par.
pub const slow_narrows: List<Move> = [
  :heat([0, 1, 2, 3]), :heat([0, 4, 5, 6]), :heat([0, 7, 8, 9]), :heat([0, 10, 11, 12]),
  :heat([0, 13, 14, 15]), :heat([0, 16, 17, 18]), :heat([0, 19, 20, 21]), :heat([0, 22, 23]),
  :heat([1, 4, 7, 22]), :heat([10, 13, 16, 19]), :heat([10, 1, 2, 11]), :heat([1, 13]),
  :announcement([0, 10, 1]),
]

// These put all nine of the Rock Pool in order, so 4 is in the middle.
pub const sorting_heats: List<Move> = [:heat([0, 1, 2, 3]), :heat([3, 4, 5, 6]), :heat([6, 7, 8])]

pub const quick_rock_pool: List<Move> = sorting_heats + [:announcement([4])]

// This is one under par.
pub const quick_half_tide: List<Move> = [
  :heat([1, 10, 12, 13]), :heat([3, 6, 8, 12]), :heat([0, 7, 9, 14]), :heat([8, 5, 11, 9]),
  :heat([10, 4, 5, 7]), :heat([12, 0, 2, 5]), :heat([4, 0, 2, 13]), :announcement([0]),
]

// This makes par, though its first heat raises the pace.
pub const unlucky_cup: List<Move> = [
  :heat([0, 7, 12, 14, 15]), :heat([4, 6, 21, 22, 23]), :heat([1, 3, 9, 10, 17]),
  :heat([8, 13, 16, 19, 20]), :heat([4, 2, 5, 11, 18]), :heat([0, 1, 4, 8, 6]),
  :heat([1, 4, 3, 7, 12]), :announcement([0, 1, 4]),
]

// Plays these moves, and then the coach's heats, and ends with the winning announcement.
pub fn won_by_coach(round: Round, opening: [Move] = []) -> List<Move> {
  var moves: List<Move> = opening, game = Game.replay(round, opening)
  while suggest(game.evidence, round) is some(lineup) {
    move = Move.heat(decide(game.evidence, round.goal, lineup))
    game.play(move)
    moves.push(move)
  }

  first = round.goal.first_place(round.size)
  moves + [:announcement(game.evidence.ranking().order()[first..first + round.goal.place_count()])]
}
