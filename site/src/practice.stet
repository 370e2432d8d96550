// Playing on from a step of a debrief, which stays open beneath. Nothing here is saved.
import ./debrief
import ./rules/evidence { Heat }
import ./rules/game { Game, Move }
import ./rules/practice_game { PracticeGame }

var played: PracticeGame? = none

pub live game: Game? = @played?.game
pub live is_on = @played is not none
pub live has_moves = @is_on and @game != debrief.game

// The position of each arranged heat among the game's heats.
pub live arranged: List<Int> = @played?.arranged else []

// This also starts a practice over, since the debrief keeps its step.
pub fn begin() { @played = debrief.game.map(game => PracticeGame(game)) }

pub fn play(move: Move) {
  if edit @played is some(played) { played.play(move) }
}

// Returns false if the heat can't end in this order. It then doesn't count.
pub fn arrange(order: Heat) -> Bool {
  if edit @played is some(played) { played.arrange(order) } else { false }
}

pub fn end() { @played = none }
