// Which game is on the stage. `regatta.game` is that game as it's drawn, and `progress.game` is
// always the real attempt's.
import ./progress
import ./rules/evidence { Heat }
import ./rules/game { Game, Move }
import ./rules/practice_game { PracticeGame, Refusal }

// A step of a debrief. `game` is the real win as it stood after `number` heats.
pub data Step { number: Int, game: Game }

// Only the real attempt is saved, and it's `:real` whether or not it's won. A practice keeps the
// step that it began from, which it starts over from and returns to.
pub type Mode = real | debrief(Step) | practice(Step, PracticeGame)

pub var mode = Mode.real

pub fn show_real() { @mode = :real }

pub fn show_step(number: Int) {
  @mode = :debrief(Step { number, game: progress.game.rewound(number) })
}

// This also starts a practice over.
pub fn begin_practice() {
  if @mode is :debrief(step) | :practice(step, _) {
    @mode = :practice(step, PracticeGame(step.game))
  }
}

pub fn leave_practice() {
  if @mode is :practice(step, _) { @mode = :debrief(step) }
}

// Makes a move in the game that's on the stage. Returns false if it doesn't count.
pub fn play(move: Move) -> Bool {
  if @mode is :real { return progress.record(move, progress.seen) }
  if edit @mode is :practice(_, played) {
    played.play(move)
  } else {
    panic("a debrief has no moves")
  }

  true
}

// Runs a heat in the practice that ends in this order, or says why it can't.
pub fn arrange(order: Heat) -> Refusal? {
  if edit @mode is :practice(_, played) { return played.arrange(order) }
  panic("only a practice can arrange a heat")
}
