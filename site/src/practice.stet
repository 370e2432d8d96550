// Playing on from a step of a debrief, which stays open beneath. Nothing here is saved.
import ./debrief
import ./rules/game { Game, Move }

pub var game: Game? = none

pub live is_on = @game is not none
pub live has_moves = @is_on and @game != debrief.game

// This also starts a practice over, since the debrief keeps its step.
pub fn begin() { @game = debrief.game }

pub fn play(move: Move) {
  if edit @game is some(game) { game.play(move) }
}

pub fn end() { @game = none }
