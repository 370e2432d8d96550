// Looking back over a won round, a heat at a time. Nothing here is saved.
import worker
import ./practice
import ./progress
import ./rules/coach { suggest }
import ./rules/evidence { Heat }
import ./rules/game { Game }
import ./rules/pace { pace_of }
import ./rules/ranking { Swimmer }

// The number of heats that had been run at the step that's shown. It's none outside a debrief.
pub var step: Int? = none

// There's one for each step, which is none until it has been worked out.
pub var paces: List<Int?> = []

live is_open = @step is not none

// A practice hides the debrief that it came from.
pub live shown_step: Int? = if practice.is_on { none } else { @step }
pub live is_shown = @shown_step is not none
pub live heats: List<Heat> = progress.game.evidence.heats

// The game as it stood at the step.
pub live game: Game? = @step.map(step => progress.game.rewound(step))

// The heat that was run next, if there was one.
pub live next_heat: Heat = if @shown_step is some(step) { @heats.get(step) else [] } else { [] }

// This is empty if the answer was already proved.
pub live coach_heat: List<Swimmer> = if @is_shown and progress.is_won() and @game is some(game) {
  suggest(game.evidence, game.round) else []
} else {
  []
}

// A long round's paces take many seconds, so they're found off the page's thread.
task find_paces {
  run while @is_open

  if not progress.is_won() { panic("only a win has a debrief") }
  won = copy progress.game
  while most_wanted() is some(step) {
    found = await worker.run(() => pace_of(won.rewound(step).evidence, won.round))

    // If the worker can't be loaded, the page does the work itself, with pauses to answer in.
    if found is none { await sleep(100ms) }
    @paces[step] = found else pace_of(won.rewound(step).evidence, won.round)
  }
}

// The first step with no pace yet, from the one that's shown onward, and then from the start.
fn most_wanted() -> Int? {
  from = try @step
  @paces[from..].find(none).map(offset => from + offset) else @paces.find(none)
}

// How much the heat after this step raised the pace, once that's known.
pub fn rise_after(step: Int) -> Int? { (try try @paces.get(step + 1)) - (try @paces[step]) }

pub fn open() {
  if not progress.is_won() or @is_open { return }
  @step = 0
  @paces = List.filled(@heats.size + 1, none)
}

pub fn close() { @step = none }

pub fn go_to(target: Int) {
  if @is_shown and 0 <= target <= @heats.size { @step = target }
}

pub fn move_by(steps: Int) {
  if @step is some(step) { go_to(step + steps) }
}
