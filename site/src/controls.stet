// What the player can do that touches both the heats and the announcement.
import ./announcing
import ./coaching
import ./progress
import ./question
import ./regatta
import ./rules/ranking { Swimmer }
import ./rules/round { Round }
import ./showing

pub live chosen: List<Swimmer> = if announcing.is_open { announcing.named } else { regatta.picks }

pub live can_start_over = match showing.mode {
  :real => not progress.attempt.moves.is_empty()
  :debrief(_) => false
  :practice(step, played) => played.game != step.game
}

pub fn choose(swimmer: Swimmer) {
  if regatta.game.is_won() or showing.mode is :debrief(_) { return }
  if announcing.is_open { announcing.toggle(swimmer) } else { regatta.toggle(swimmer) }
}

pub fn go_to(round: Round) {
  if round == regatta.round { return }

  // Opening a round saves, and nothing may be saved during a debrief or a practice.
  showing.show_real()
  progress.open(round)
}

pub action start_over() {
  skip if running

  if showing.mode is :practice(_, _) {
    begin_practice()
    return
  }

  (detail, decline) = if progress.game.is_won() {
    ("Its heats and their debrief will be washed away. Your best pearls stay.", "Keep my win")
  } else {
    ("Its heats will be washed away.", "Keep going")
  }

  agreed = await question.ask(
    "Start this round over?",
    detail: detail,
    accept: "Wash them away",
    decline: decline,
  ) else return
  progress.start_over(agreed)
}

pub fn begin_practice() {
  clear_stage()
  showing.begin_practice()
}

pub fn leave_practice() {
  clear_stage()
  showing.leave_practice()
}

// Drops all that's under way when another round is opened, this one is started over, or another tab
// changes it. A file's tasks run before the page is drawn, so a stage that's behind never shows.
task catch_up {
  run while progress.is_stage_behind

  // An open question goes with the action that's waiting for its answer.
  start_over.stop()
  coaching.ask.stop()
  clear_stage()
  showing.show_real()
  progress.restage()
}

// A half-made heat or announcement means nothing once the game under it has changed.
fn clear_stage() {
  regatta.clear_course()
  announcing.cancel()
}
