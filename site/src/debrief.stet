// Looking back over a won round, a heat at a time. Nothing here is saved.
import ./progress
import ./rules/evidence { Heat }
import ./rules/game { Game }

// The number of heats that had been run at the step that's shown. It's none outside a debrief.
pub var step: Int? = none

pub live is_open = @step is not none
pub live heats: List<Heat> = progress.game.evidence.heats

// The game as it stood at the step.
pub live game: Game? = @step.map(step => progress.game.rewound(step))

// The heat that was run next, if there was one.
pub live next_heat: Heat = if @step is some(step) { @heats.get(step) else [] } else { [] }

pub fn open() {
  if progress.game.is_won() { @step = 0 }
}

pub fn close() { @step = none }

pub fn go_to(target: Int) {
  if @is_open and 0 <= target <= @heats.size { @step = target }
}

pub fn move_by(steps: Int) {
  if @step is some(step) { go_to(step + steps) }
}
