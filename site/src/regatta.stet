// The page's state: the game that's being played, and the heat that's being picked.
import ./cast { Creature, draw }
import ./rules/current { decide }
import ./rules/game { Game, Move }
import ./rules/ranking { Swimmer }
import ./rules/round { Round }

pub var round = Round.kelp_cup
var seed = Random.below(1_000_000_000)
var moves: List<Move> = []

pub var picks: List<Swimmer> = []

pub live cast: List<Creature> = draw(@seed, @round.size)
pub live names: List<Text> = @cast.map(creature => creature.title)
pub live game = Game.replay(@round, @moves)
pub live can_race = @game.can_race(@picks)

pub fn toggle(swimmer: Swimmer) {
  if @picks.has(swimmer) {
    @picks.retain(other => other != swimmer)
  } else if @picks.size < @round.lanes {
    @picks.push(swimmer)
  }
}

pub fn clear_picks() { @picks = [] }

pub fn swim() {
  if not @can_race { return }
  @moves.push(:heat(decide(@game.evidence, @round.goal, @picks)))
  @picks = []
}
