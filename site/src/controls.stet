// What the player can do that touches both the heats and the announcement.
import ./announcing
import ./coaching
import ./progress
import ./question
import ./regatta
import ./rules/ranking { Swimmer }
import ./rules/round { Round }
import ./showing

pub live chosen: List<Swimmer> = if announcing.is_open { announcing.named } else { regatta.picks }

pub live can_start_over = match showing.mode {
  :real => not progress.attempt.moves.is_empty()
  :debrief(_) => false
  :practice(step, played) => played.game != step.game
}

pub fn choose(swimmer: Swimmer) {
  if regatta.game.is_won() or showing.mode is :debrief(_) { return }
  if announcing.is_open { announcing.toggle(swimmer) } else { regatta.toggle(swimmer) }
}

pub fn go_to(round: Round) {
  if round == regatta.round { return }
  leave_attempt()
  progress.open(round)
}

pub action start_over() {
  skip if running

  if showing.mode is :practice(_, _) {
    begin_practice()
    return
  }

  (detail, decline) = if progress.game.is_won() {
    ("Its heats and their debrief will be washed away. Your best pearls stay.", "Keep my win")
  } else {
    ("Its heats will be washed away.", "Keep going")
  }

  agreed = await question.ask(
    "Start this round over?",
    detail: detail,
    accept: "Wash them away",
    decline: decline,
  ) else return
  progress.start_over(agreed)
  clear_stage()
}

pub fn begin_practice() {
  clear_stage()
  showing.begin_practice()
}

pub fn leave_practice() {
  clear_stage()
  showing.leave_practice()
}

// Drops all that's about the open attempt and isn't saved.
pub fn leave_attempt() {
  claim showing.mode is :real

  // An open question goes with the action that's waiting for its answer.
  start_over.stop()
  coaching.ask.stop()
  clear_stage()
  showing.show_real()
}

// A half-made heat or announcement means nothing once the game under it has changed.
fn clear_stage() {
  regatta.clear_course()
  announcing.cancel()
}
