// The state that outlasts a reload: the round that's open, and the moves that were made in each.
import storage
import widgets/toasts
import ./controls
import ./logbook { Attempt, Logbook, is_damaged, read_save }
import ./rules/game { Game, Move }
import ./rules/round { Round }

const save_key = "heats-in-the-kelp"

// A round's attempt, as the player saw it at some moment.
pub data Seen { round: Round, attempt: Attempt }

// Earlier releases saved in `:local`. That logbook is carried on from, until there's a newer one.
var earlier = read_save(Storage.get(:local, save_key) else "") else Logbook()

// Only `:unsent` outlasts a browser that's killed.
live saved = storage.slot(
  save_key,
  @earlier,
  from_text: read_save,
  area: :unsent,
  on.outside_change: catch_up(),
)

pub var round: Round = @saved.value.last_round
var first_seed = new_seed()

pub live logbook: Logbook = @saved.value
pub live attempt: Attempt = @logbook.attempt_at(@round, @first_seed)
pub live game = Game.replay(@round, @attempt.moves)
pub live seen = Seen { round: @round, attempt: @attempt }

// The attempt as this tab last left it, which is the one that the stage is about.
var staged: Attempt = @attempt

// The save as it was when it was last checked, so that the same damage is only reported once.
var checked: Text? = none

// The slot doesn't tell of another tab's save if it can't read any of it.
live other_tabs = storage.watch(save_key, on.outside_change: check_for_damage())

task check_on_loading { check_for_damage() }

fn check_for_damage() {
  stored = Storage.get(:unsent, save_key) else Storage.get(:local, save_key)
  if stored == @checked { return }
  @checked = stored
  if stored is some(text) and is_damaged(text) {
    toasts.show("Some saved progress couldn't be read.", kind: :warning, duration: 0s)
  }
}

// Saving drops the damaged parts, so any that this tab hasn't heard of are reported first.
fn change<R: Owned>(make_change: pure fn(edit Logbook) -> R) -> R {
  check_for_damage()
  outcome = @saved.change(make_change)

  // This notes the save as sound, so that the same damage is reported if it comes again.
  check_for_damage()
  outcome
}

pub fn is_won() -> Bool {
  claim result == @game.is_won()

  @game.is_won()
}

fn new_seed() -> Int { Random.below(1_000_000_000) }

// Another tab has saved. What's under way here is only out of date if it was in the open round.
fn catch_up() {
  if @attempt == @staged { return }
  @staged = @attempt
  controls.leave_attempt()
}

pub fn open(next: Round) {
  @round = next
  change(it => it.last_round = next)
  @staged = @attempt
}

// Returns false if another tab turns out to have changed `target`. The move then doesn't count.
pub fn record(move: Move, target: Seen) -> Bool {
  counts = change(it => it.record(target.round, target.attempt, move))
  if counts { @staged = @attempt }
  counts
}

pub fn start_over(target: Seen) {
  seed = new_seed()
  change(it => it.start_over(target.round, target.attempt, seed))
  @staged = @attempt
}
