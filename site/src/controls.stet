// What the player can do that touches both the heats and the announcement.
import ./announcing
import ./coaching
import ./debrief
import ./practice
import ./progress
import ./question
import ./regatta
import ./rules/ranking { Swimmer }
import ./rules/round { Round }

pub live chosen: List<Swimmer> = if announcing.is_open { announcing.named } else { regatta.picks }

pub fn choose(swimmer: Swimmer) {
  if regatta.game.is_won() or debrief.is_shown { return }
  if announcing.is_open { announcing.toggle(swimmer) } else { regatta.toggle(swimmer) }
}

pub fn go_to(round: Round) {
  if round == regatta.round { return }
  leave_attempt()
  progress.open(round)
}

pub action start_over() {
  skip if running

  if practice.is_on {
    begin_practice()
    return
  }

  (detail, decline) = if progress.game.is_won() {
    ("Its heats and their debrief will be washed away. Your best pearls stay.", "Keep my win")
  } else {
    ("Its heats will be washed away.", "Keep going")
  }

  agreed = await question.ask(
    "Start this round over?",
    detail: detail,
    accept: "Wash them away",
    decline: decline,
  ) else return
  clear_stage()
  progress.start_over(agreed)
}

pub fn begin_practice() {
  clear_stage()
  practice.begin()
}

pub fn leave_practice() {
  clear_stage()
  practice.end()
}

// Drops all that's about the open attempt and isn't saved.
pub fn leave_attempt() {
  // An open question goes with the action that's waiting for its answer.
  start_over.stop()
  coaching.ask.stop()
  leave_practice()
  debrief.close()
}

// A half-made heat or announcement means nothing once the game under it has changed.
fn clear_stage() {
  regatta.clear_course()
  announcing.cancel()
}
