// The round that's open, and the real attempt at it.
import ./logbook { Attempt }
import ./rules/game { Game, Move }
import ./rules/round { Round }
import ./save

// A round's attempt, as the player saw it at some moment.
pub data Seen { round: Round, attempt: Attempt }

pub var round: Round = save.logbook.last_round
var first_seed = new_seed()

pub live attempt: Attempt = save.logbook.attempt_at(@round, @first_seed)
pub live game = Game.replay(@round, @attempt.moves)
pub live seen = Seen { round: @round, attempt: @attempt }

// The attempt that the stage is about. This tab's moves carry it along, and any other change leaves
// it behind until `controls.catch_up` has cleared the stage.
var staged: Seen = @seen
pub live is_stage_behind = @staged != @seen

pub fn restage() { @staged = @seen }

// The claim in app.stet about when the coach speaks looks for a call of this. `Game.is_won`
// wouldn't do there, since it could have been asked of a practice.
pub fn is_won() -> Bool {
  claim result == @game.is_won()

  @game.is_won()
}

fn new_seed() -> Int { Random.below(1_000_000_000) }

pub fn open(next: Round) {
  @round = next
  save.change(it => it.last_round = next)
}

// Returns false if another tab turns out to have changed `target`. The move then doesn't count.
pub fn record(move: Move, target: Seen) -> Bool {
  counts = save.change(it => it.record(target.round, target.attempt, move))
  if counts { restage() }
  counts
}

pub fn start_over(target: Seen) {
  seed = new_seed()
  save.change(it => it.start_over(target.round, target.attempt, seed))
}
