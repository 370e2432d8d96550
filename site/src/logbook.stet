// What's saved in the browser. It has only the moves, and everything else is worked out from those
// by the rules.
import json { Json }
import ./rules/game { Game, Move }
import ./rules/round { Round }

// `seed` decides the draw of creatures.
pub data Attempt { seed: Int, moves: List<Move> = [] }
Attempt is Json

// The maps go by a round's name. `pearls` has the best of all the attempts at each.
pub data Logbook {
  last_round: Round = :kelp_cup,
  attempts: Map<Text, Attempt> = Map(),
  pearls: Map<Text, Int> = Map(),
}

Logbook is Json

pub fn Logbook.best_pearls(self, round: Round) -> Int { @pearls.get(round.name) else 0 }

// `seed` is only used if this is the round's first move.
pub fn Logbook.record(edit self, round: Round, seed: Int, move: Move) {
  edit attempt = @attempts.get_or_insert(round.name, Attempt { seed })
  attempt.moves.push(move)
  earned = Game.replay(round, attempt.moves).pearls()
  if earned > @best_pearls(round) { @pearls[round.name] = earned }
}

pub fn Logbook.start_over(edit self, round: Round, seed: Int) {
  @attempts[round.name] = Attempt { seed }
}
