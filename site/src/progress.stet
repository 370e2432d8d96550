// The state that outlasts a reload: the round that's open, and the moves that were made in each.
import json
import storage
import ./controls
import ./logbook { Attempt, Logbook }
import ./rules/game { Game, Move }
import ./rules/round { Round }

const save_key = "heats-in-the-kelp"

// Earlier releases saved in `:local`. That logbook is carried on from, until there's a newer one.
var earlier = json.try_decode<Logbook>(Storage.get(:local, save_key) else "") else Logbook()

// Only `:unsent` outlasts a browser that's killed.
live saved = storage.slot(save_key, @earlier, area: :unsent, on.outside_change: catch_up())

pub var round: Round = @saved.value.last_round
var first_seed = new_seed()

pub live logbook: Logbook = @saved.value
pub live attempt: Attempt = @logbook.attempt_at(@round, @first_seed)
pub live game = Game.replay(@round, @attempt.moves)

// The attempt as this tab last left it, which is the one that the stage is about.
var staged: Attempt = @attempt

fn new_seed() -> Int { Random.below(1_000_000_000) }

// Another tab has saved. What's under way here is only out of date if it was in the open round.
fn catch_up() {
  if @attempt == @staged { return }
  @staged = @attempt
  controls.clear_stage()
}

pub fn open(next: Round) {
  @round = next
  @saved.change(it => it.last_round = next)
  @staged = @attempt
}

// Returns false if another tab turns out to have changed the attempt. The move then doesn't count.
pub fn record(move: Move) -> Bool {
  (current, seen) = (@round, copy @attempt)
  counts = @saved.change(it => it.record(current, seen, move))
  if counts { @staged = @attempt }
  counts
}

pub fn start_over() {
  (current, seen, seed) = (@round, copy @attempt, new_seed())
  @saved.change(it => it.start_over(current, seen, seed))
  @staged = @attempt
}
